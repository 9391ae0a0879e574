// A name can have 500 codes, so a list of them starts short, and says how many more there are.

const codes_at_first = 20

pub fn shown_codes<T>(codes: [T], shows_all: Bool) -> [T] {
  if shows_all { codes } else { codes.first_items(codes_at_first) }
}

// It stays once it's pressed, so that the focus isn't lost.
pub view MoreCodes(count: Size, edit shows_all: Bool) {
  if count > codes_at_first {
    <button class="small" aria-expanded={@shows_all} on.click={@shows_all = not @shows_all}>
      if @shows_all {
        "Show fewer codes"
      } else {
        "Show {(count - codes_at_first).with_noun("more code", "more codes")}"
      }
    </button>
  }
}
