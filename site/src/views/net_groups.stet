// The entries that aren't in the table but have a word that shares a code, in a group for each
// word.
import ../coding/net { Group }

pub view NetGroups(groups: [Group]) {
  var shown: Size = 100

  <section class="net" aria-labelledby="net-title">
    <h3 id="net-title">"Check these by eye"</h3>
    <p class="muted">
      "The surname that was read wasn't found or is ruled out, but each has a word that shares a code."
    </p>
    for group in groups.first_items(@shown) { <NetGroup group={group}/> }
    if groups.size > @shown {
      <p>
        "And {(groups.size - @shown).with_noun("more word", "more words")}. "
        <button class="small" on.click={@shown *= 2}>"Show more words"</button>
      </p>
    }
  </section>
}

view NetGroup(group: Group) {
  // A common given name is in thousands of entries, which would be slow to draw at each keystroke.
  var is_open = false
  var shown: Size = 100

  <details open={@is_open}>
    <summary on.click.prevent={@is_open = not @is_open}>
      <strong>{group.word}</strong>
      " {group.entries.size.with_noun("entry", "entries")}"
      for code in group.codes { " " <code class="code">{code}</code> }
    </summary>
    if @is_open {
      <ul>
        for entry in group.entries.first_items(@shown) {
          <li>"Line {entry.line}: {entry.text}"</li>
        }
      </ul>
      if group.entries.size > @shown {
        <p>
          "And {(group.entries.size - @shown).with_commas()} more. "
          <button class="small" on.click={@shown *= 2}>"Show more"</button>
        </p>
      }
    }
  </details>
}
