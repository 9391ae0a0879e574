// Each surname that was found, with its count and the codes that it shares, and a way to rule it
// out.
import ../coding/letters { read_as }
import ../coding/rulings { Rulings, Status }
import ../coding/surnames { Surname }
import ./long_list { TheRest, long_list }

pub view SpellingsFound(
  found: [Surname],
  unfound: [Surname],
  rulings: Rulings,
  edit ruled_out: List<Text>,
) {
  // The list stands above the table, and mustn't push that out of reach.
  live list = long_list(found.size, at_first: 24)

  action focus_item(position: Size) {
    restart if running

    await next_draw()
    Window.focus_match(".surnames li", position)
  }

  <section class="surnames" aria-labelledby="surnames-title" tabindex="-1">
    <h3 id="surnames-title" class="eyebrow">"Spellings found"</h3>
    <ul>
      for surname in found.first_items(@list.shown) + unfound {
        <Listed
          surname={surname}
          status={rulings.status(surname.letters)}
          on.rule_out={@ruled_out.push(surname.written)}
          on.bring_back={@ruled_out.retain(name => read_as(name) != surname.letters)}
        />
      }
    </ul>
    <TheRest list={@list} noun="spelling" on.more={focus_item(value)}/>
  </section>
}

view Listed(surname: Surname, status: Status, on.rule_out, on.bring_back) {
  count = if surname.entries == 0 {
    "no entries"
  } else {
    surname.entries.with_noun("entry", "entries")
  }

  verb = if status == :kept { "Rule out" } else { "Bring back" }

  <li class.ruled-out={status == :ruled_out} tabindex="-1">
    <div class="about">
      <strong>{surname.written}</strong>
      " {count}"
      <span class="under">
        for code in surname.codes { " " <code class="code">{code}</code> }
        if status != :kept { " " <em class="muted">{mark(status)}</em> }
      </span>
    </div>
    // One button does both, so that it keeps the focus.
    if status != :typed {
      <button
        class="small"
        aria-label="{verb} {surname.written}"
        on.click={if status == :kept { on.rule_out() } else { on.bring_back() }}
      >
        {verb}
      </button>
    }
  </li>
}

table mark(status: Status) -> Str {
  :kept      => ""
  :ruled_out => "Ruled out"
  :typed     => "Being searched"
  :waiting   => "Being searched, so its ruling waits"
}
