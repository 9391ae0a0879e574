// What several parts need of a list of texts, whether those are codes, words or spellings.

// Keeps the first of each, in their order.
pub fn distinct(texts: [Text]) -> List<Text> {
  claim every text: Text { result.has(text) == texts.has(text) }
  claim result.size <= texts.size and result.all_distinct(text => text)

  Set.of(texts).keys()
}

expect distinct(["Lee", "Ng", "LEE", "Lee"]) == ["Lee", "Ng", "LEE"]
