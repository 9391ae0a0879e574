// Lays out both names' codes as a railway map. Codes that begin alike share a track, which has a
// station for each symbol and forks where they differ.
import ./branches { distinct }
import ./comparison { Both, Side }
import ./walk { Turn }

// A map that had more lines, or longer ones, would be too small to read.
const max_lines = 48
const max_stations_on_a_line = 40

// When a name first reaches a station. `letters` are the ones that took it there, and are empty for
// the later symbols of a reading such as SH.
pub data Arrival { turn: Size, letters: Text }

// `code` is what has been written on the way here, so its size is the station's column.
pub data Station { key code: Text, row: F64, arrivals: Both<Arrival?> }

// A finished code, and which of the names have it.
pub data Line { key code: Text, belongs_to: Both<Bool> }

// Each line ends in a row of its own, which is its position in `lines`. The start is a station too,
// whose code is empty.
pub data CodeMap { stations: List<Station> = [], lines: List<Line> = [] }

// Returns none if there are no codes, or too many to draw.
pub fn map_of(turns: [Turn]) -> CodeMap? {
  ends = (try turns.last()).progress
  codes = distinct(ends.first.codes + ends.second.codes).filter(code => code != "")
  if codes.is_empty() or codes.size > max_lines { return none }
  if codes.any(code => code.size > max_stations_on_a_line) { return none }

  lines = codes.map(code => {
    belongs_to = Both { first: ends.first.codes.has(code), second: ends.second.codes.has(code) }
    Line { code, belongs_to }
  })

  var map = CodeMap {}
  _ = map.add_station("", lines, turns)
  map
}

pub fn CodeMap.row_of(self, code: Str) -> F64 {
  @stations.first_where(station => station.code == code)?.row else panic("no such station")
}

pub fn Line.is_shared(self) -> Bool { @belongs_to.first and @belongs_to.second }

// Adds the station through which all of `lines` pass, and all that lies beyond it. Returns its row.
fn CodeMap.add_station(edit self, code: Str, lines: [Line], turns: [Turn]) -> F64 {
  next_of = lines.group_by(line => Text(line.code.first_bytes(code.size + 1)))
  branches = next_of.values().sorted_by(branch => band_of(branch))

  var rows = List<F64>()
  for branch in branches {
    next = branch[0].code.first_bytes(code.size + 1)
    rows.push(if next == code { @add_line(branch[0]) } else { @add_station(next, branch, turns) })
  }

  middle = (rows[0] + rows[rows.size - 1]) / 2.0
  row = main_branch(branches).map(main => rows[main]) else middle
  arrivals = Both { first: arrival(code, :first, turns), second: arrival(code, :second, turns) }
  @stations.push(Station { code, row, arrivals })
  row
}

fn CodeMap.add_line(edit self, line: Line) -> F64 {
  @lines.push(line)
  F64(@lines.size - 1)
}

// The first name's own branches are drawn above those that both take, and the second's below.
type Band = upper | middle | lower

fn band_of(branch: [Line]) -> Int {
  if not branch.any(line => line.belongs_to.second) { return Int(Band.upper) }
  Int(if branch.any(line => line.belongs_to.first) { Band.middle } else { Band.lower })
}

// The track runs straight on toward a shared code, or else along a branch that both names take.
fn main_branch(branches: [List<Line>]) -> Int? {
  if branches.find_where(branch => branch.any(line => line.is_shared())) is some(main) {
    return main
  }

  branches.find_where(branch => band_of(branch) == Int(Band.middle))
}

fn arrival(code: Str, side: Side, turns: [Turn]) -> Arrival? {
  turn =
    try turns.find_where(it => it.progress.of(side).codes.any(so_far => so_far.starts_with(code)))
  step = turns[turn].steps.of(side) else return Arrival { turn, letters: "" }
  begins_reading = turns[turn - 1].progress.of(side).codes.has(code.first_bytes(code.size - 1))
  Arrival { turn, letters: if begins_reading { step.letters } else { "" } }
}
