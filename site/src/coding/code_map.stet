// Lays out both names' codes as a railway map. Codes that begin alike share a track, which has a
// station for each symbol and forks where they differ.
import ./comparison { Both, Side }
import ./lists { distinct }
import ./walk { Walk }

// A map that had more lines, or longer ones, would be too small to read.
const max_lines = 48
const max_stations_on_a_line = 40

// When a name first reaches a station. `letters` are the ones that took it there, and are empty for
// the later symbols of a reading such as SH.
pub data Arrival { turn: Size, letters: Text }

// `code` is what has been written on the way here, so its size is the station's column.
pub data Station { key code: Text, row: F64, arrivals: Both<Arrival?> }

// A finished code, and which of the names have it.
pub data Line { key code: Text, belongs_to: Both<Bool> }

// Each line ends in a row of its own, which is its position in `lines`. The start is a station too,
// whose code is empty.
pub type CodeMap { pub readonly stations: List<Station>, pub readonly lines: List<Line> }
  // Every line has a station to end at, and every track has one to come from.
  claim every line in @lines { has_station(@stations, line.code) }
  claim every station in @stations { station.code == "" or has_track(@stations, station) }

pub spec fn has_station(stations: [Station], code: [u8]) -> Bool {
  any station in stations { station.code.bytes == code }
}

pub spec fn has_track(stations: [Station], station: Station) -> Bool {
  station.code.size > 0
    and station.code.bytes.is_ascii()
    and has_station(stations, station.code.bytes[..station.code.size - 1])
}

// Returns none if there are no codes, or too many to draw.
pub fn map_of(walk: Walk) -> CodeMap? {
  spec last = walk.turns[walk.turns.size - 1].progress

  // The lines are just the names' codes, and one is drawn as shared only if both names have it.
  claim if result is some(map) {
    every code: Text {
      (any line in map.lines { line.code == code })
        == (code != "" and (last.first.codes.has(code) or last.second.codes.has(code)))
    }
  }

  claim if result is some(map) {
    every line in map.lines {
      line.belongs_to.first == last.first.codes.has(line.code)
        and line.belongs_to.second == last.second.codes.has(line.code)
    }
  }

  claim never panics except ["deep recursion"]
  claim terminates

  ends = walk.turns[walk.turns.size - 1].progress
  codes = distinct(ends.first.codes + ends.second.codes).filter(code => code != "")
  if codes.is_empty() or codes.size > max_lines { return none }
  if codes.any(code => code.size > max_stations_on_a_line) { return none }

  lines = codes.map(code => {
    belongs_to = Both { first: ends.first.codes.has(code), second: ends.second.codes.has(code) }
    Line { code, belongs_to }
  })

  var draft = Draft {}
  _ = draft.add_station("", lines, walk)
  CodeMap { stations: draft.stations, lines: draft.lines }
}

pub fn CodeMap.row_of(self, code: Str) -> F64 {
  proved require has_station(@stations, code)
  claim never panics

  @stations.first_where(station => station.code == code)?.row else panic("no such station")
}

pub fn Line.is_shared(self) -> Bool { @belongs_to.first and @belongs_to.second }

// A station is added after those beyond it, so until the end some tracks have none to come from.
type Draft { stations: List<Station> = [], lines: List<Line> = [] }

// Adds the station through which all of `lines` pass, and all that lies beyond it. Returns its row.
fn Draft.add_station(edit self, code: Str, lines: [Line], walk: Walk) -> F64 {
  proved require lines.size > 0 and pass_through(lines, code)
  decreases max_stations_on_a_line - code.size
  claim every station in old @stations { has_station(@stations, station.code) }
  claim (old @lines).is_prefix_of(@lines)
  claim has_station(@stations, code)
  claim every station in @stations {
    has_station(old @stations, station.code)
      or station.code == code
      or has_track(@stations, station)
  }

  claim every line in @lines { (old @lines).has(line) or lines.has(line) }
  claim every line in lines {
    has_station(@stations, line.code) and has_line(@lines, line.code)
  }

  branches = branches_after(code, lines)
  var rows = List<F64>()
  for done, branch in branches {
    invariant every earlier in branches[..done] {
      every line in earlier { has_station(@stations, line.code) or line.code == code }
    }

    invariant every earlier in branches[..done] {
      every line in earlier { has_line(@lines, line.code) }
    }

    invariant every station in @stations {
      has_station(old @stations, station.code)
        or has_track(@stations, station)
        or is_next(station.code, code)
    }

    next = branch[0].code.first_bytes(code.size + 1)
    rows.push(if next == code { @add_line(branch[0]) } else { @add_station(next, branch, walk) })
  }

  middle = (rows[0] + rows[rows.size - 1]) / 2.0
  row = main_branch(branches).map(main => rows[main]) else middle
  arrivals = Both { first: arrival(code, :first, walk), second: arrival(code, :second, walk) }
  @stations.push(Station { code, row, arrivals })
  row
}

// Groups the lines by the next station that they come to, from top to bottom.
fn branches_after(code: Str, lines: [Line]) -> List<List<Line>> {
  claim every branch in result { is_branch(branch, code, lines) }
  claim every line in lines {
    any branch in result { branch.has(line) }
  }

  next_of = lines.group_by(line => Text(line.code.first_bytes(code.size + 1)))
  next_of.values().sorted_by(branch => band_of(branch))
}

spec fn is_branch(branch: [Line], code: Str, lines: [Line]) -> Bool {
  branch.size > 0 and every line in branch {
    lines.has(line)
      and line.code.first_bytes(code.size + 1) == branch[0].code.first_bytes(code.size + 1)
  }
}

spec fn pass_through(lines: [Line], code: [u8]) -> Bool {
  every line in lines {
    line.code.bytes.starts_with(code)
      and line.code.bytes.is_ascii()
      and line.code.size <= max_stations_on_a_line
  }
}

spec fn is_next(next: [u8], code: [u8]) -> Bool {
  next.is_ascii() and next.size == code.size + 1 and next[..code.size] == code
}

spec fn has_line(lines: [Line], code: Text) -> Bool {
  any line in lines { line.code == code }
}

fn Draft.add_line(edit self, line: Line) -> F64 {
  @lines.push(line)
  F64(@lines.size - 1)
}

// The first name's own branches are drawn above those that both take, and the second's below.
type Band = upper | middle | lower

fn band_of(branch: [Line]) -> Int {
  if not branch.any(line => line.belongs_to.second) { return Int(Band.upper) }
  Int(if branch.any(line => line.belongs_to.first) { Band.middle } else { Band.lower })
}

// The track runs straight on toward a shared code, or else along a branch that both names take.
fn main_branch(branches: [List<Line>]) -> Int? {
  if branches.find_where(branch => branch.any(line => line.is_shared())) is some(main) {
    return main
  }

  branches.find_where(branch => band_of(branch) == Int(Band.middle))
}

fn arrival(code: Str, side: Side, walk: Walk) -> Arrival? {
  turns = walk.turns
  turn =
    try turns.find_where(it => it.progress.of(side).codes.any(so_far => so_far.starts_with(code)))
  step = turns[turn].steps.of(side) else return Arrival { turn, letters: "" }
  begins_reading = turns[turn - 1].progress.of(side).codes.has(code.first_bytes(code.size - 1))
  Arrival { turn, letters: if begins_reading { step.letters } else { "" } }
}
