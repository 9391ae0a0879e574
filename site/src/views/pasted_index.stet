// The index that's searched, which is kept in this browser, and the field into which it's pasted.
import icons { Icon }
import json { Json }
import storage
import ../coding/index { entries_in }
import ../coding/layouts { Layout }
import ../coding/net { code_words }
import ../coding/search { code_entry }
import ./replacing { OpenButton, keeper }
import ./rule_editor

const sample_text: Str = embed "sample_index.txt"
const sample_lines: List<Text> = sample_text.lines().map(line => Text(line))

data Index { text: Text = sample_text, layout: Layout = :surname_first }
Index is Json

live saved = storage.slot("index", Index {}, on.outside_change: @kept.load())
var index: Index = @saved.value
live kept = keeper<Index>(() => @index, @saved, 20s, on.put: @index = value)
live entries = entries_in(@index.text, @index.layout)
pub live coded = @entries.map(entry => code_entry(entry, rule_editor.book.rules))
pub live words = code_words(@entries, rule_editor.book.rules)

pub view PastedIndex() {
  live is_sample = @index.text == sample_text
  live made_up = @entries.count(entry => sample_lines.has(entry.text))

  <div class="pasted stack">
    <label>
      <span class="eyebrow">"The index"</span>
      <textarea
        aria-label="The index"
        value={edit @index.text}
        placeholder="Paste an index here, with one entry on each line."
        wrap="off"
        spellcheck="false"
      ></textarea>
    </label>
    <div class="row">
      <OpenButton
        on.text={@kept.replace_with(
          Index { text: value, layout: @index.layout },
          "The index was replaced.",
        )}
      >
        "Open an index"
      </OpenButton>
      if @index.text.is_empty() {
        <button class="small" on.click={@index = Index {}}>
          <Icon name={icons.book_open}/>"Use the sample"
        </button>
      } else {
        <button
          class="small"
          on.click={@kept.replace_with(
            Index { text: "", layout: @index.layout },
            "The index was cleared.",
          )}
        >
          <Icon name={icons.eraser}/>"Clear the index"
        </button>
      }
      if @is_sample {
        <small class="muted">"This sample is made up. Clear it, and paste your own."</small>
      } else if @made_up > 0 {
        count = @made_up.with_noun("made-up entry", "made-up entries")
        <small class="danger">"This index still has {count} from the sample."</small>
      }
    </div>
    <label>
      <span class="eyebrow">"Where the surname is"</span>
      <select aria-label="Where the surname is" value={edit @index.layout}>
        for layout in Layout.all { <option value={layout.name}>{layout.label}</option> }
      </select>
    </label>
    if @entries.first() is some(entry) and not entry.surname.is_empty() {
      <small class="preview muted">"The first surname is read as “{entry.surname}”."</small>
    }
  </div>
}
