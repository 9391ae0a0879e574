import site
import widgets/tabs
import ./coding/comparison { Both, compare }
import ./coding/matching { Method }
import ./coding/rule_book { read_rule_book, starter_text }
import ./views/spellings { Spellings }
import ./views/verdict { MethodVerdict }

const config = site.Config { base: "./" }

// The spellings and the method are in the address, so a comparison can be bookmarked or sent on.
view Page(
  edit first: Text = "Leighton",
  edit second: Text = "Layton",
  edit method: Method = :soundex,
) at "/" {
  live book = read_rule_book(starter_text)
  live names = Both { first: @first, second: @second }
  live comparisons = Method.all.map(method => compare(@names, method, @book.rules))

  <title>"How Surnames Sound Alike"</title>
  <main>
    <header class="masthead">
      <h1>"How Surnames " <em>"Sound Alike"</em></h1>
      <p>
        "Clerks wrote down what they heard. Follow two spellings letter by letter, see where they "
        "meet or part, and find the entries to search."
      </p>
    </header>
    <Spellings first={edit @first} second={edit @second}/>
    <section class="comparison" aria-label="Comparison">
      <tabs.Tabs
        id="method"
        aria-label="Method"
        items={Method.all}
        selected={@method}
        on.select={@method = value}
      >
        view label(tab) { <MethodVerdict comparison={@comparisons[Int(tab)]}/> }
      </tabs.Tabs>
      <tabs.Panel id="method" class="sheet">""</tabs.Panel>
    </section>
  </main>
}
