// Each surname that was found, with its count and the codes that it shares.
import ../coding/surnames { Surname }

pub view SpellingsFound(found: [Surname]) {
  // The list stands above the table, and mustn't push that out of reach.
  var shown: Size = 24

  <section class="surnames" aria-labelledby="surnames-title">
    <h3 id="surnames-title" class="eyebrow">"Spellings found"</h3>
    <ul>
      for surname in found.first_items(@shown) { <Listed surname={surname}/> }
    </ul>
    if found.size > @shown {
      <p>
        "And {(found.size - @shown).with_noun("more spelling", "more spellings")}. "
        <button class="small" on.click={@shown *= 2}>"Show more spellings"</button>
      </p>
    }
  </section>
}

view Listed(surname: Surname) {
  <li>
    <div class="about">
      <strong>{surname.written}</strong>
      if surname.entries == 0 {
        " no entries"
      } else {
        " {surname.entries.with_noun("entry", "entries")}"
      }
      <span class="under">
        for code in surname.codes { " " <code class="code">{code}</code> }
      </span>
    </div>
  </li>
}
