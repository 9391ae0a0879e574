// Pairs the brackets in a line, to pass over what they hold or to keep both in a surname.
import ./characters { trim_to_letters_or_digits }

// `rewrite` gets each outermost pair of round brackets, with all that's in it. A bracket that isn't
// closed before the next tab is left as it is.
pub fn with_round_pairs_rewritten(text: Str, rewrite: fn(Str) -> Text) -> Text {
  var rewritten = "", done: Size = 0
  for (start, end) in round_pairs_in(text) {
    rewritten.add(text[done..start])
    rewritten.add(rewrite(text[start..end]))
    done = end
  }

  rewritten + text[done..]
}

// Where each outermost pair starts and ends, from the left.
fn round_pairs_in(text: Str) -> List<(Size, Size)> {
  claim every pair in result {
    pair.0 < pair.1 <= text.size and text[pair.0] == '(' and text[pair.1 - 1] == ')'
  }

  claim every i in 1..result.size { result[i - 1].1 <= result[i].0 }

  var pairs = List<(Size, Size)>(), opened = List<Size>()
  for at, byte in text.bytes {
    // The pairs so far end before this byte, and a bracket that's still open isn't inside one.
    invariant every pair in pairs { pair.1 <= at }
    invariant every start in opened {
      start < at
        and text[start] == '('
        and every pair in pairs { start < pair.0 or pair.1 <= start }
    }

    invariant every later in 0..opened.size {
      every earlier in 0..later { opened[earlier] < opened[later] }
    }

    if byte == '(' { opened.push(at) }
    if byte == '\t' { opened.clear() }
    if byte == ')' and opened.pop() is some(start) {
      while pairs.last() is some((inner, _)) and inner > start { pairs.pop() }
      pairs.push((start, at + 1))
    }
  }

  pairs
}

// Cutting a name out of its line can part a bracket from its partner. One that's inside the name
// gets its partner back if that's right beside the name, as in Smit[h]. Any other is left out.
pub fn with_whole_pairs(name: Text, line: Str) -> Text {
  if half_pairs_in(name).is_empty() { return name }

  inner = trim_to_letters_or_digits(name)
  halves = half_pairs_in(inner)
  var whole = Text(inner)
  for _, bracket in halves {
    whole = match bracket {
      ')' => "({whole}"
      ']' => "[{whole}"
      else => "{whole}]"
    }
  }

  if line.contains(whole) { return whole }

  var kept = ""
  for at, char in inner.char_list() {
    if not halves.has(at) { kept.push_char(char) }
  }

  kept
}

// The brackets that have no partner, by their places. A name ends before any opening round one.
fn half_pairs_in(name: Str) -> Map<Size, Char> {
  var halves = List<(Size, Char)>()
  for at, char in name.char_list() {
    if char == ']' and halves.last() is some((_, '[')) {
      halves.pop()
    } else if char is '[' | ']' | ')' {
      halves.push((at, char))
    }
  }

  Map.of(halves, half => half)
}
