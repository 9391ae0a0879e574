// Draws the map of both names' codes, with the track that each has traveled by this turn.
import page
import extra/zoomable { Zoom, Zoomable }
import ../coding/code_map { CodeMap, Line, Station, map_of }
import ../coding/comparison { Both, Side }
import ../coding/walk { Turn, Walk }
import ./map_zoom { Framing, Point, above, below, readable_scale }

const column_width = 88.0
const row_height = 46.0
const margin = 30.0
const symbol_width = 12.0

// A narrow window, or a large phone that's held sideways. railway.css has this query too.
const small_screen =
  "screen and (max-width: 56rem), screen and (max-width: 960px) and (max-height: 480px)"

pub view Railway(walk: Walk, position: Int) {
  live layout = map_of(walk)
  turns = walk.turns

  <figure class="railway">
    <figcaption class="eyebrow">"The codes, symbol by symbol"</figcaption>
    if @layout is some(map) {
      <ZoomedMap map={map} turn={turns[position]} position={position}/>
    } else if Side.all.all(side => turns[turns.size - 1].progress.of(side).codes == [""]) {
      <p class="empty">"Every letter is silent under these rules, so there's no code to draw."</p>
    } else {
      <p class="empty">
        "These codes won't fit on a map, but they're all listed with each spelling."
      </p>
    }
  </figure>
}

// On a small screen the map starts large enough to read, so it has to follow the walk.
view ZoomedMap(map: CodeMap, turn: Turn, position: Int) {
  var zoom = Zoom()
  var first_zoom = 1.0
  var screen_width = Window.size().0
  var is_small = Window.matches_media(small_screen)

  // The height itself is left out, since a phone changes that as the page scrolls.
  task watch_screen {
    loop {
      await Window.wait_for(["resize"])
      @screen_width = Window.size().0
      @is_small = Window.matches_media(small_screen)
    }
  }

  task follow {
    restart on map, position, @screen_width, @is_small

    await next_draw()
    framing = if @is_small { framing_of(map) } else { none }
    wanted = framing?.readable_zoom() else 1.0

    // A zoom that someone has chosen lasts until the map or the screen changes its size.
    if wanted != @first_zoom {
      @first_zoom = wanted
      @zoom = Zoom(scale: wanted)
    }

    if framing is some(it) { @zoom = it.centered_on(front_of(map, turn), @zoom.scale) }
  }

  <Zoomable label="Map of the codes" zoom={edit @zoom} most={4.0 * @first_zoom}>
    <Drawing map={map} turn={turn} position={position}/>
  </Zoomable>
}

fn framing_of(map: CodeMap) -> Framing? {
  frame = try page.rect(".railway .zoomable-frame")
  Framing { frame: Point { x: frame.width, y: frame.height }, drawing: corner_of(map) }
}

// The furthest station that has been reached, or the finished codes once both names are read.
fn front_of(map: CodeMap, turn: Turn) -> Point {
  head = map.stations.filter(it => is_head(it, turn)).max_by(it => it.code.size)
    else panic("a name is always at a station")
  is_over = Side.all.all(side => turn.progress.of(side).is_finished)
  x = if is_over { x_of_labels(map) + column_width } else { x_of(head.code.size) }
  Point { x, y: y_of(head.row) }
}

view Drawing(map: CodeMap, turn: Turn, position: Int) {
  labels_x = x_of_labels(map)
  Point { x: width, y: height } = corner_of(map)

  <svg
    viewBox="0 0 {width} {height}"
    style.max-width="{width * 1.15}px"
    style.margin="{above}px auto {below}px"
    style.--readable-height="{height * readable_scale}px"
    role="img"
    aria-label="The codes as branching tracks"
  >
    for station in map.stations if station.code != "" {
      from_row = map.row_of(station.code.first_bytes(station.code.size - 1))
      <Tracks station={station} from_row={from_row} position={position}/>
    }
    for row, line in map.lines {
      <Terminus
        line={line}
        from_row={map.row_of(line.code)}
        x={labels_x}
        y={y_of(F64(row))}
        turn={turn}
      />
    }
    for station in map.stations {
      <Stop station={station} turn={turn} position={position}/>
    }
  </svg>
}

// The track into a station, for each name that comes this way. Two run side by side.
view Tracks(station: Station, from_row: F64, position: Int) {
  column = station.code.size
  (x, y) = (x_of(column), y_of(station.row))
  from_y = y_of(from_row)
  is_double = station.arrivals.first is not none and station.arrivals.second is not none

  for side in Side.all {
    arrival = station.arrivals.of(side) else continue
    outward = if side == :first { -1.0 } else { 1.0 }
    offset = if is_double { outward * 3.0 } else { 0.0 }
    path = track(x_of(column - 1), from_y + offset, x, y + offset)
    <g class="side-{side.name}" class.traveled={arrival.turn <= position}>
      <path class="bed" d={path}/>
      <path class="rail" d={path} pathLength="1"/>
      <text class="letters" x={x - 19.0} y={y + 5.0 + outward * 15.0}>{arrival.letters}</text>
    </g>
  }
}

view Stop(station: Station, turn: Turn, position: Int) {
  visitors = Side.all.filter(side => station.arrivals.of(side) is some(it) and it.turn <= position)
  (x, y) = (x_of(station.code.size), y_of(station.row))

  <g
    class="stop {ink_of(visitors)}"
    class.reached={not visitors.is_empty()}
    class.head={is_head(station, turn)}
  >
    <circle cx={x} cy={y} r={if station.code == "" { 7 } else { 14 }}/>
    if not visitors.is_empty() and station.code != "" {
      <text x={x} y={y + 5.5}>{station.code.last_bytes(1)}</text>
    }
  </g>
}

view Terminus(line: Line, from_row: F64, x: F64, y: F64, turn: Turn) {
  owners = Side.all.filter(side => line.belongs_to.of(side) and turn.progress.of(side).is_finished)
  width = label_width(line.code.size)

  if not owners.is_empty() {
    <g class="terminus {ink_of(owners)}">
      <path d={track(x_of(line.code.size), y_of(from_row), x, y)}/>
      <rect x={x} y={y - 15.0} width={width} height="30" rx="5"/>
      <text class="name" x={x + width / 2.0} y={y + 5.5}>{line.code}</text>
      <text class="owner" x={x + width + 8.0} y={y + 5.0}>
        if owners is [only] { {only.name} } else { "shared" }
      </text>
    </g>
  }
}

fn is_head(station: Station, turn: Turn) -> Bool {
  Side.all.any(side => turn.progress.of(side).codes.has(station.code))
}

fn ink_of(sides: [Side]) -> Literal {
  match sides {
    [] => "neither"
    [:first] => "side-first"
    [:second] => "side-second"
    else => "both"
  }
}

// It changes rows at once, and then runs level, which leaves room for the letters beside it.
fn track(from_x: F64, from_y: F64, x: F64, y: F64) -> Text {
  (bend, level) = (from_x + column_width * 0.32, from_x + column_width * 0.6)
  "M{from_x} {from_y} C{bend + 8.0} {from_y} {bend - 8.0} {y} {level} {y} H{x}"
}

// The drawing's bottom right corner.
fn corner_of(map: CodeMap) -> Point {
  Point {
    x: x_of_labels(map) + label_width(columns_in(map)) + 80.0,
    y: y_of(F64(map.lines.size - 1)) + margin,
  }
}

fn columns_in(map: CodeMap) -> Int { map.lines.map(line => line.code.size).max() else 0 }

fn x_of_labels(map: CodeMap) -> F64 { x_of(columns_in(map)) + column_width * 0.7 }

fn x_of(column: Int) -> F64 { margin / 2.0 + F64(column) * column_width }

fn y_of(row: F64) -> F64 { margin + row * row_height }

fn label_width(symbols: Int) -> F64 { F64(symbols) * symbol_width + 20.0 }
