// The two fields in which the spellings are typed, some pairs to try, and a way to start afresh.
import icons { Icon }
import router
import ../coding/added { max_characters }
import ../coding/comparison { Side }
import ../coding/letters { is_read_as_written, read_as }
import ../coding/matching { Method }

const examples: List<(Text, Text)> = [
  ("Leighton", "Layton"),
  ("Schmidt", "Smith"),
  ("Jaeger", "Yeager"),
  ("Knowles", "Noles"),
  ("Schwarz", "Swartz"),
  ("Nowicki", "Novitsky"),
  ("Washington", "Wiggins"),
]

pub view Spellings(edit first: Text, edit second: Text, method: Method) {
  <section class="spellings" aria-label="Spellings">
    <Spelling side={:first} label="First spelling" name={edit @first}/>
    <Spelling side={:second} label="Second spelling" name={edit @second}/>
    <div class="afresh">
      <div class="examples" role="group" aria-label="Examples">
        <span class="muted">"Try"</span>
        for (one, other) in examples key one {
          <button
            class="small"
            aria-pressed={@first == one and @second == other}
            on.click={start_afresh(one, other, method)}
          >
            "{one} & {other}"
          </button>
        }
      </div>
      <button class="small" on.click={start_afresh("", "", method)}>
        <Icon name={icons.user_plus}/>"New visitor"
      </button>
    </div>
  </section>
}

// The new address has no added spellings or rulings, and Back returns to the one that had them.
fn start_afresh(first: Str, second: Str, method: Method) {
  router.step("/?first={first}&second={second}&method={method.name}")
}

view Spelling(side: Side, label: Str, edit name: Text) {
  <div class="spelling side-{side.name}">
    <label>
      <span class="eyebrow">{label}</span>
      <input
        value={edit @name}
        maxlength={max_characters}
        placeholder="A surname"
        autocomplete="off"
        spellcheck="false"
      />
    </label>
    <small class="read-as">{how_it_is_read(@name)}</small>
  </div>
}

fn how_it_is_read(name: Str) -> Text {
  if is_read_as_written(name) { return "" }
  letters = read_as(name)
  if letters.is_empty() { "Only the letters A to Z can be coded." } else { "Read as {letters}" }
}
