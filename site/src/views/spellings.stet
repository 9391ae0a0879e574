// The two fields in which the spellings are typed, and some pairs to try.
import router
import ../coding/comparison { Side }
import ../coding/letters { read_as }

const examples: List<(Text, Text)> = [
  ("Leighton", "Layton"),
  ("Schmidt", "Smith"),
  ("Jaeger", "Yeager"),
  ("Knowles", "Noles"),
  ("Schwarz", "Swartz"),
  ("Nowicki", "Novitsky"),
  ("Washington", "Wiggins"),
]

pub view Spellings(edit first: Text, edit second: Text) {
  <section class="spellings" aria-label="Spellings">
    <Spelling side={:first} label="First spelling" name={edit @first}/>
    <Spelling side={:second} label="Second spelling" name={edit @second}/>
    <div class="examples" role="group" aria-label="Examples">
      <span class="muted">"Try"</span>
      for (one, other) in examples key one {
        <button
          class="small"
          aria-pressed={@first == one and @second == other}
          on.click={try_pair(one, other)}
        >
          "{one} & {other}"
        </button>
      }
    </div>
  </section>
}

// It goes by the address, so that Back returns to the visitor's own two spellings.
fn try_pair(first: Str, second: Str) {
  router.step(router.with_current_query("/?first={first}&second={second}"))
}

view Spelling(side: Side, label: Str, edit name: Text) {
  <div class="spelling side-{side.name}">
    <label>
      <span class="eyebrow">{label}</span>
      <input
        value={edit @name}
        maxlength="60"
        placeholder="A surname"
        autocomplete="off"
        spellcheck="false"
      />
    </label>
    <small class="read-as">{how_it_is_read(@name)}</small>
  </div>
}

fn how_it_is_read(name: Str) -> Text {
  letters = read_as(name)
  if letters == name.trim().upper_ascii() { return "" }
  if letters.is_empty() { "Only the letters A to Z can be coded." } else { "Read as {letters}" }
}
