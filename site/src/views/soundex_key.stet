// Soundex's table of digits, with the letters that are being read picked out.
import ../coding/comparison { Both }
import ../coding/letters { Letter, letters_of, text_of }
import ../coding/soundex { digit_of }
import ../coding/steps { Step }

pub view SoundexKey(steps: Both<Step?>) {
  groups = letters_of("ABCDEFGHIJKLMNOPQRSTUVWXYZ").group_by(letter => heading_for(letter))

  <dl class="key" aria-label="Soundex's digits">
    for heading in groups.keys().sorted() {
      <div>
        <dt>{heading}</dt>
        <dd>
          for letter in groups.get(heading) else [] {
            text = text_of([letter])
            <span
              class.first={steps.first?.letters == text}
              class.second={steps.second?.letters == text}
            >
              {text}
            </span>
          }
        </dd>
      </div>
    }
  </dl>
}

fn heading_for(letter: Letter) -> Text { "{Char(digit_of(letter) else return "no digit")}" }
