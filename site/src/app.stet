import widgets/tabs
import widgets/toasts
import widgets/tooltips
import ./coding/branches { max_codes }
import ./coding/comparison { Both, Comparison, Side, compare }
import ./coding/matching { Method }
import ./coding/sound_rules { Rule }
import ./views/index_search { IndexSearch }
import ./views/rule_editor { RuleEditor }
import ./views/spellings { Spellings }
import ./views/stepper { Stepper }
import ./views/verdict { MethodVerdict }

// The spellings, the method and the rulings are in the address, so they can be bookmarked or sent
// on.
view Page(
  edit first: Text = "Leighton",
  edit second: Text = "Layton",
  edit method: Method = :soundex,
  edit also: Text = "",
  edit ruled_out: List<Text> = [],
) at "/" {
  live names = Both { first: @first, second: @second }
  live comparisons = Method.all.map(method => compare(@names, method, rule_editor.book.rules))

  <title>"How Surnames Sound Alike"</title>
  <main>
    <header id="masthead" class="masthead">
      <h1>"How Surnames " <em>"Sound Alike"</em></h1>
      <p>
        "Clerks wrote down what they heard. Follow two spellings letter by letter, see where they "
        "meet or part, and find the entries to search."
      </p>
    </header>
    <Spellings first={edit @first} second={edit @second} method={@method}/>
    <section class="comparison" aria-label="Comparison">
      <tabs.Tabs
        id="method"
        aria-label="Method"
        items={Method.all}
        selected={@method}
        on.select={@method = value}
      >
        view label(tab) { <MethodVerdict comparison={@comparisons[Int(tab)]}/> }
      </tabs.Tabs>
      <tabs.Panel id="method" class="sheet">
        <Working
          key="{@method.name} {@first}/{@second}"
          comparison={@comparisons[Int(@method)]}
          names={@names}
          rules={rule_editor.book.rules}
        />
        if @method == :sound_rules { <RuleEditor/> }
      </tabs.Panel>
    </section>
    <IndexSearch
      comparisons={@comparisons}
      names={@names}
      also={edit @also}
      ruled_out={edit @ruled_out}
    />
    <Colophon/>
  </main>
  <toasts.ToastList/>
  <tooltips.Tooltips/>
}

view Colophon() {
  <footer class="colophon">
    <p>
      <strong>"Soundex"</strong>
      " reduces a name to its initial and three digits. Many census indexes are filed by it, but it "
      "can't see past the initial, so it keeps Kohn from Cohn."
    </p>
    <p>
      <strong>"The sound rules"</strong>
      " are yours to edit. Wherever a group of letters has two readings the name branches, so it can "
      "have several codes."
    </p>
    <p>
      <strong>"A match"</strong>
      " means that two names share a code. It's a lead to follow, and no proof of kinship. The index "
      "and the rules stay in this browser."
    </p>
  </footer>
}

view Working(comparison: Comparison, names: Both<Text>, rules: [Rule]) {
  match (comparison.trails.first, comparison.trails.second) {
    (none, _) => <TooManyCodes side={:first}/>
    (_, none) => <TooManyCodes side={:second}/>
    (some(first), some(second)) => if first.steps.is_empty() and second.steps.is_empty() {
      <p class="empty">"Type a surname above, or try one of the pairs."</p>
    } else {
      <Stepper
        method={comparison.method}
        trails={Both { first, second }}
        names={names}
        rules={rules}
      />
    }
  }
}

view TooManyCodes(side: Side) {
  <p class="empty">
    "The {side.name} spelling has more than {max_codes} codes under these rules, which is too many "
    "to follow. Shorten it, or give the rules fewer readings."
  </p>
}
