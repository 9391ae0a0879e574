import ./helpers { Piece, name_from, trails }
import ./matching { Method }
import ./rule_book { starter_text }
import ./walk { walk }

fn map_for(first: Str, second: Str, rules: Str = starter_text) -> CodeMap? {
  map_of(walk(trails(first, second, :sound_rules, rules: rules)))
}

fn arrivals_at(map: CodeMap, code: Str) -> List<(Int, Text)> {
  station = map.stations.first_where(it => it.code == code) else panic("no such station")
  Side.all.filter_map(side => station.arrivals.of(side).map(it => (Int(it.turn), it.letters)))
}

test "the first name's own codes are at the top, and the track runs straight to a shared one" {
  map = map_for("Leighton", "Layton") else panic("it has three lines")
  expect map.lines.map(line => line.code) == ["LGTN", "LFTN", "LTN"]
  expect ["", "L", "LT", "LTN", "LG", "LF"].map(code => map.row_of(code))
    == [2.0, 2.0, 2.0, 2.0, 0.0, 1.0]
}

test "names that part fork evenly" {
  map = map_for("Mat", "Man") else panic("it has two lines")
  expect ["M", "MT", "MN"].map(code => map.row_of(code)) == [0.5, 0.0, 1.0]
}

test "a station knows when each name reaches it, and by which letters" {
  map = map_for("Dixon", "Dickson") else panic("it has one line")
  expect arrivals_at(map, "DK") == [(3, "X"), (3, "CK")]
  expect arrivals_at(map, "DKS") == [(3, ""), (4, "S")]
}

test "there's no map of nothing, or of too much" {
  expect map_for("A", "A", rules: "A = silent") is none
  expect map_for("Cha".repeat(6), "Lee") is none
  expect map_for("A", "B", rules: "A = {"X".repeat(41)}") is none
}

test "the map draws up to 48 codes, of up to 40 symbols" {
  readings = List.filled_by(48, n => "{n}").join(" or ")
  expect map_for("A", "A", rules: "A = {readings}")?.lines.size == 48
  expect map_for("A", "B", rules: "A = {readings}") is none
  expect map_for("A", "A", rules: "A = {"X".repeat(40)}")?.stations.size == 41
}

test "each name has just the lines and stations of its own codes, and none overlap" (
  first: List<Piece>,
  second: List<Piece>,
  method: Method,
) {
  pair = trails(name_from(first), name_from(second), method)
  map = map_of(walk(pair)) else return
  expect Set.of(map.stations.map(it => "{it.code.size} {it.row}")).size == map.stations.size

  for side in Side.all {
    codes = pair.of(side).codes
    expect map.lines.filter(line => line.belongs_to.of(side)).map(line => line.code).sorted()
      == codes.sorted()

    reached = map.stations.filter(it => it.code != "" and it.arrivals.of(side) is not none)
    starts = codes.flat_map(code => List.filled_by(code.size, i => Text(code.first_bytes(i + 1))))
    expect reached.map(station => station.code).sorted() == distinct(starts).sorted()
  }
}
