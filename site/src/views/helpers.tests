// What the page tests share: ways to set a search up, and to read back what the page shows.
import test_tabs { BrowserTab, css, open_tab }
import ../coding/layouts { Layout }

pub fn searched_for(spelling: Str, layout: Layout, index: [Text]) -> BrowserTab {
  tab = open_tab("/?first={spelling}&second=")
  tab.type("The index", "")
  tab.type("Where the surname is", layout.name)
  tab.paste("The index", index.join("\n"))
  tab
}

pub const family = """
  Brown, Samuel
  ", Eliza
  Byrne, James
  BROWN, Wm.
  Bruen, Owen
  Brown (Byrne), Mary
  O'Byrne, Nora
  Burns, Tim
  Obyrne, Kate
  Kelly (Burns), Ann
  Byrnes, Pat
  """

pub fn searched_for_byrne(index: Str = family) -> BrowserTab {
  searched_for("Byrne", :surname_first, [Text(index)])
}

const prefixed = """
  O'Brien, Nora
  Brien, Tim
  Bryan, Kate
  DeLong, Paul
  Long, Ann
  Berg, Jan
  van der Berg, Piet
  Kelly (Brien), Mary
  Donald, Hugh
  """

pub fn searched_among_prefixes(first: Str) -> BrowserTab {
  tab = searched_for_byrne(index: prefixed)
  tab.type("First spelling", first)
  tab
}

pub fn short_forms(tab: BrowserTab) -> List<Text> { tab.texts(css(".short-forms p")) }

pub fn summary(tab: BrowserTab) -> Text { tab.texts(css(".found")).join("") }

pub fn spellings(tab: BrowserTab) -> (Text, Text, Text) {
  (tab.value("First spelling"), tab.value("Second spelling"), tab.value("Also search for"))
}

// The lines in the table, in the index's order.
pub fn lines(tab: BrowserTab) -> List<Int> {
  tab.texts(css("tbody .line")).map(line => line.to_int() else panic("not a number")).sorted()
}

pub fn downloaded(tab: BrowserTab) -> List<Text> {
  tab.click("Download this list")
  file = tab.downloads().last() else panic("nothing was downloaded")
  file.text().trim_prefix("\u{feff}").lines().map(line => Text(line))
}

// Opens each group of the net, and gives its heading and then its entries.
pub fn netted(tab: BrowserTab) -> List<Text> {
  for heading in tab.texts(css(".net details:not([open]) summary")) { tab.click(heading) }
  tab.texts(css(".net summary, .net li"))
}
