// Works out the zoom at which the map can be read in a small frame.
import extra/zoomable/zoom { Zoom }

// The smallest labels, of 14 units, are then over 12 pixels.
pub const readable_scale = 0.9

// The pixels that are kept clear in the frame. The zoom's buttons go below.
pub const above = 8.0
pub const below = 40.0

pub data Point { x: F64, y: F64 }

// The size of the frame in pixels, and of the drawing in its own units.
pub data Framing { frame: Point, drawing: Point }

pub fn Framing.readable_zoom(self) -> F64 { max(readable_scale / @fitted_scale(), 1.0) }

// Puts a point of the drawing as near the middle as it can go without showing what's past an edge.
pub fn Framing.centered_on(self, point: Point, zoom: F64) -> Zoom {
  scale = @fitted_scale() * zoom
  across = shift(point.x * scale, @drawing.x * scale, @frame.x)
  down = shift(point.y * scale, @drawing.y * scale, @clear_height())

  // The drawing's middle is above the frame's, and zooming would carry it further up.
  lift = (below - above) / 2.0 * (zoom - 1.0)
  Zoom(scale: zoom, x: 0.5 + across / (@frame.x * zoom), y: 0.5 + (down - lift) / (@frame.y * zoom))
}

// The pixels for each unit while the whole map shows.
fn Framing.fitted_scale(self) -> F64 { min(@frame.x / @drawing.x, @clear_height() / @drawing.y) }

fn Framing.clear_height(self) -> F64 { @frame.y - above - below }

// How far from a length's middle to look, in order to see a point on it.
fn shift(point: F64, length: F64, visible: F64) -> F64 {
  spare = max(length - visible, 0.0) / 2.0
  (point - length / 2.0).clamp(-spare, spare)
}
