// The entries that aren't in the table but have a word that shares a code, in a group for each
// word.
import ../coding/net { Group }
import ./long_list { TheRest, long_list }

pub view NetGroups(groups: [Group]) {
  live list = long_list(groups.size)

  <section class="net" aria-labelledby="net-title">
    <h3 id="net-title">"Check these by eye"</h3>
    <p class="muted">
      "The surname that was read wasn't found or is ruled out, but each has a word that shares a code."
    </p>
    for group in groups.first_items(@list.shown) { <NetGroup group={group}/> }
    <TheRest list={@list} noun="word"/>
  </section>
}

view NetGroup(group: Group) {
  // A common given name is in thousands of entries, which would be slow to draw at each keystroke.
  var is_open = false
  live list = long_list(group.entries.size)

  <details open={@is_open}>
    <summary on.click.prevent={@is_open = not @is_open}>
      <strong>{group.word}</strong>
      " {group.entries.size.with_noun("entry", "entries")}"
      for code in group.codes { " " <code class="code">{code}</code> }
    </summary>
    if @is_open {
      <ul>
        for entry in group.entries.first_items(@list.shown) {
          <li>"Line {entry.line}: {entry.text}"</li>
        }
      </ul>
      <TheRest list={@list}/>
    }
  </details>
}
