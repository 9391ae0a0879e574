// A list that could be slow to draw starts short, counts the rest, and doubles on request.

pub helper long_list(size: Size, at_first: Size = 100) {
  pub var shown: Size = at_first
  pub live rest = max(size - @shown, 0)

  pub fn show_more() { @shown *= 2 }
}

// Counts what the list leaves out, by `noun` if there is one. `on.more` gets the position of the
// first item that a press adds.
pub view TheRest(list: long_list, noun: Str = "", on.more: Size) {
  if list.rest > 0 {
    <p>
      "{and_more(list.rest, noun: noun)} "
      <ShowMore list={list} noun={noun} on.more={on.more(value)}/>
    </p>
  }
}

pub view ShowMore(list: long_list, noun: Str = "", on.more: Size) {
  fn show_more() {
    first_new = list.shown
    list.show_more()
    on.more(first_new)
  }

  <button class="small" on.click={show_more()}>
    if noun.is_empty() { "Show more" } else { "Show more {noun}s" }
  </button>
}

pub fn and_more(rest: Int, noun: Str = "") -> Text {
  if noun.is_empty() {
    "And {rest.with_commas()} more."
  } else {
    "And {rest.with_noun("more {noun}", "more {noun}s")}."
  }
}
