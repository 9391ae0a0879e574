// What one method makes of the two spellings, as its tab shows it.
import icons { Icon }
import ../coding/comparison { Comparison }

// A tab has room for this many codes. The rest are counted here, and listed in its panel.
const codes_in_tab = 3

pub view MethodVerdict(comparison: Comparison) {
  <span class="method">
    <span class="title">{comparison.method.title}</span>
    <span class="verdict verdict-{comparison.method.name}">
      match comparison.verdict() {
        :matched(found) => {
          <strong class="matched"><Icon name={icons.check}/>"Match: "</strong>
          "both give "
          for code in found.codes.first_items(codes_in_tab) {
            <code class="code shared">{code}</code>
            " "
          }
          if found.codes.size > codes_in_tab { "and {found.codes.size - codes_in_tab} more" }
        }
        :unmatched => {
          <strong><Icon name={icons.split}/>"No match: "</strong>
          "they share no code"
        }
        :needs_two_names => "Type two spellings to compare"
        :too_many_codes => "Too many codes to compare"
      }
    </span>
  </span>
}
