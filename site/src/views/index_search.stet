// The codes to look under, and what they find in the pasted index.
import ../coding/added { read_added }
import ../coding/comparison { Both, Comparison }
import ../coding/letters { read_as }
import ../coding/net { cast_net }
import ../coding/rulings { Rulings, unfound }
import ../coding/search { CodedEntry, Hit, Target, added_targets, search, tallies, targets_in }
import ../coding/surnames { surnames_found }
import ./also_search { AlsoSearch }
import ./hits_table { HitsTable }
import ./long_codes { MoreCodes, shown_codes }
import ./long_list { ShowMore, and_more, long_list }
import ./net_groups { NetGroups }
import ./pasted_index { PastedIndex }
import ./rule_editor
import ./spellings_found { SpellingsFound }

pub view IndexSearch(
  comparisons: [Comparison],
  names: Both<Text>,
  edit also: Text,
  edit ruled_out: List<Text>,
) {
  live added = read_added(@also, names)
  live targets = targets_in(comparisons) + added_targets(@added.searched(), rule_editor.book.rules)
  live hits = search(pasted_index.coded, @targets)
  live surnames = surnames_found(@hits)
  live idle = unfound(@ruled_out, @surnames)
  live rulings = Rulings(@ruled_out, @added.typed(names))
  live kept = @rulings.kept(@hits)
  live groups = cast_net(pasted_index.words, @targets, @hits, @rulings)
  live unsearchable = pasted_index.coded.filter(coded => coded.is_unsearchable())

  <section class="sheet stack" aria-labelledby="search-title">
    <header>
      <h2 id="search-title">"Entries to search"</h2>
      <span class="found muted" role="status">
        {summary_of(@kept.size, @hits.size - @kept.size, pasted_index.coded.size)}
      </span>
    </header>
    <AlsoSearch field={edit @also} added={@added} targets={@targets}/>
    <div class="inputs">
      <PastedIndex/>
      <div class="stack">
        for comparison in comparisons {
          <CodesToLookUnder comparison={comparison} targets={@targets} hits={@hits}/>
        }
      </div>
    </div>
    if not @unsearchable.is_empty() { <Unsearchable entries={@unsearchable}/> }
    if not @surnames.is_empty() or not @idle.is_empty() {
      <SpellingsFound
        found={@surnames}
        unfound={@idle}
        rulings={@rulings}
        ruled_out={edit @ruled_out}
      />
    }
    if not @kept.is_empty() {
      <HitsTable hits={@kept} names={names} has_others={not @added.searched().is_empty()}/>
    } else if @hits.is_empty() and @groups.is_empty() and not pasted_index.coded.is_empty() {
      <p class="empty no-hits">
        if @added.typed(names).all(name => read_as(name) == "") {
          "Type a spelling above, and the index is searched for it."
        } else {
          "No entry shares a code with these spellings. Check where the surname is, or try another spelling."
        }
      </p>
    }
    if not @groups.is_empty() { <NetGroups groups={@groups}/> }
  </section>
}

fn summary_of(kept: Int, ruled_out: Int, entries: Int) -> Text {
  if entries == 0 { return "Paste an index, and it's searched for every code." }
  found = "{kept.with_commas()} of {entries.with_noun("entry", "entries")} found"
  if ruled_out == 0 { found } else { "{found}, and {ruled_out.with_commas()} more ruled out" }
}

view CodesToLookUnder(comparison: Comparison, targets: [Target], hits: [Hit]) {
  var shows_all = false
  live counted = tallies(comparison.method, targets, hits)

  <div class="look-under by-{comparison.method.name}">
    <h3 class="eyebrow">"{comparison.method.title}: look under"</h3>
    <ul>
      for tally in shown_codes(@counted, @shows_all) {
        Both { first, second } = tally.belongs_to
        <li
          class.side-first={first and not second}
          class.side-second={second and not first}
          class.side-added={not first and not second}
        >
          <code class="code" class.shared={first and second}>{tally.code}</code>
          " "
          <span class.muted={tally.entries == 0}>
            {tally.entries.with_noun("entry", "entries")}
          </span>
        </li>
      }
    </ul>
    <MoreCodes count={@counted.size} shows_all={edit @shows_all}/>
    if comparison.verdict() is :too_many_codes {
      <p class="danger">"A spelling has too many codes, so it isn't searched by these rules."</p>
    } else if @counted.is_empty() {
      <p class="muted">"There are no codes to look under."</p>
    }
  </div>
}

view Unsearchable(entries: [CodedEntry]) {
  // The wrong layout can set a whole index aside, which would be slow to draw unasked.
  live list = long_list(entries.size)

  <details class="unsearchable" tabindex="-1">
    <summary>
      "Check {entries.size.with_noun("entry", "entries")} by eye, which couldn't be fully searched"
    </summary>
    <ul>
      for coded in entries.first_items(@list.shown) key coded.entry.line {
        <li>
          "Line {coded.entry.line}: {coded.entry.text} "
          <span class="muted">"({why_unsearchable(coded)})"</span>
        </li>
      }
      if @list.rest > 0 { <li>{and_more(@list.rest)}</li> }
    </ul>
    if @list.rest > 0 { <ShowMore list={@list}/> }
  </details>
}

fn why_unsearchable(coded: CodedEntry) -> Str {
  trail = coded.sound_rules else return "too many codes, so only Soundex was used"
  if trail.steps.is_empty() {
    "no surname in the letters A to Z"
  } else {
    "silent under the rules, so only Soundex was used"
  }
}
