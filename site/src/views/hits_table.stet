// The entries that were found, each with the codes that it shares.
import browser
import csv
import fields
import icons { Icon }
import router
import extra/data_table
import ../coding/comparison { Both, Side }
import ../coding/matching { Method }
import ../coding/search { Hit, Source }

// An added spelling that an entry matches, and the codes that they share, between spaces.
data Share { key name: Text, codes: Text }

// `first` and `second` have the codes that the entry shares with each spelling, between spaces.
// `other_codes` has those of `others` without their names, which mustn't count in narrowing.
// It's stepped through `beside` a spelling that it matches by `method`.
data Row {
  line: Int,
  surname: Text,
  entry: Text,
  first: Text,
  second: Text,
  others: List<Share>,
  other_codes: Text,
  found_by: Text,
  beside: Source,
  method: Method,
}

pub Row is fields.Fields

const others_heading = "Shares with others"

pub view HitsTable(hits: [Hit], names: Both<Text>, has_others: Bool) {
  // An entry that both methods find is likelier to be the right one, so those come first.
  live rows = hits.sorted_by(hit => -methods_of(hit).size).map(row_for)
  live columns = [
    data_table.column("entry", "Entry"),
    data_table.column("line", "Line", numeric: true, searchable: false),
    data_table.column("first", heading(names, :first), sortable: false),
    data_table.column("second", heading(names, :second), sortable: false),
    data_table.column("other_codes", others_heading, sortable: false),
    data_table.column("found_by", "Found by", searchable: false),
    data_table.column("surname", "Surname", sortable: false),
  ].filter(column => has_others or column.field != "other_codes")
  live table = data_table.table(@rows, row => "{row.line}", @columns)

  <div class="row tools">
    <data_table.Search table={@table} label="Narrow by name, year or code"/>
    <button class="end" on.click={download(@table.matching_rows(), names, has_others)}>
      <Icon name={icons.download}/>"Download this list"
    </button>
  </div>
  <data_table.Table table={@table} label="Entries found">
    view cell(row, field) {
      match field {
        "line" => <span class="line">"{row.line}"</span>
        "entry" => <span class="entry">{row.entry}</span>
        "first" => <SharedCodes side={:first} codes={row.first}/>
        "second" => <SharedCodes side={:second} codes={row.second}/>
        "other_codes" => <SharedWithOthers shares={row.others}/>
        "found_by" => <span class="found-by">{row.found_by}</span>
        else => <CompareLink row={row} names={names}/>
      }
    }
  </data_table.Table>
  <data_table.Footer table={@table}/>
}

view SharedCodes(side: Side, codes: Str) {
  <span class="shares side-{side.name}">
    for i, code in codes.words().list() key i { <code class="code">{code}</code> " " }
    if codes.is_empty() { <span class="muted">"none"</span> }
  </span>
}

view SharedWithOthers(shares: [Share]) {
  <span class="others side-added">
    for share in named_together(shares) {
      <span class="shares">
        "{share.name} "
        for i, code in share.codes.words().list() key i { <code class="code">{code}</code> " " }
      </span>
    }
    if shares.is_empty() { <span class="muted">"none"</span> }
  </span>
}

// Two spellings can have the same codes in different orders.
fn named_together(shares: [Share]) -> List<Share> {
  shares
    .group_by(share => share.codes.words().list().map(code => Text(code)).sorted())
    .values()
    .map(alike => Share { name: alike.map(share => share.name).join(", "), codes: alike[0].codes })
}

// It puts the entry's surname beside a spelling that it matches, and keeps the rest of the address.
// Being a link, it lets Back return to the visitor's own two spellings.
view CompareLink(row: Row, names: Both<Text>) {
  (first, second) = match row.beside {
    :compared(:first) => (names.first, row.surname)
    :compared(:second) => (row.surname, names.second)
    :added(_, name) => (name, row.surname)
  }

  <a
    href={router.with_current_query("/?first={first}&second={second}&method={row.method.name}")}
    aria-label="Step through {row.surname}, line {row.line}"
    on.click={Window.scroll_into_view("masthead")}
  >
    {row.surname}
  </a>
}

fn row_for(hit: Hit) -> Row {
  leading = hit.leading_evidence()
  others = shares_with_others(hit)
  Row {
    line: hit.entry.line,
    surname: hit.entry.surname,
    entry: hit.entry.text,
    first: codes_shared(hit, :compared(:first)),
    second: codes_shared(hit, :compared(:second)),
    others,
    other_codes: others.map(share => share.codes).join(" "),
    found_by: found_by(methods_of(hit)),
    beside: leading.source,
    method: leading.method,
  }
}

fn codes_shared(hit: Hit, source: Source) -> Text {
  hit.evidence.filter(it => it.source == source).flat_map(it => it.found.codes).join(" ")
}

fn shares_with_others(hit: Hit) -> List<Share> {
  var shares = List<Share>()
  for evidence in hit.evidence {
    :added(_, name) = evidence.source else continue
    if shares.any(share => share.name == name) { continue }
    shares.push(Share { name, codes: codes_shared(hit, evidence.source) })
  }

  shares
}

fn methods_of(hit: Hit) -> List<Method> {
  Method.all.filter(method => hit.evidence.any(it => it.method == method))
}

fn found_by(methods: [Method]) -> Text {
  if methods is [only] { only.title } else { "Both methods" }
}

fn heading(names: Both<Text>, side: Side) -> Text {
  name = names.of(side).trim()
  if name.is_empty() { "Shares with the {side.name}" } else { "Shares with {name}" }
}

fn download(rows: [Row], names: Both<Text>, has_others: Bool) {
  var headings: List<Text> = ["Line", "Entry", heading(names, :first), heading(names, :second)]
  if has_others { headings.push(others_heading) }
  headings.extend(["Found by", "Surname"])

  // A code such as 078 is marked as text, or a spreadsheet would drop its zero.
  var out = csv.Writer.for_people(',', columns: List.filled_by(headings.size, i => if i == 0 {
    :general
  } else {
    :words
  }))

  out.write_row(headings)
  for row in rows {
    var cells: List<Text> = ["{row.line}", row.entry, row.first, row.second]
    if has_others {
      cells.push(row.others.map(it => "{it.name}: {it.codes}").join("; "))
    }

    out.write_row(cells + [row.found_by, row.surname])
  }

  // Without a byte order mark, Excel garbles the accents in a name.
  Files.download(File(["\u{feff}{out.take_text()}"], "entries-to-search.csv"))
}
