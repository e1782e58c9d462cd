import ../samples

// A row can stay in its first layout for as long as its passage isn't revised.
test "an old passage keeps the marks that attempts have, though two of its names become one" {
  sent = samples.love_named(["a'", "a\u{2019}"])
  first = PassageV1 {
    reference: sent.reference,
    words: sent.words,
    diagrams: sent.diagrams,
    constructions: Set(),
  }

  second = PassageV2.upgrade(first)
  expect second.diagrams.map(it => it.marks[3]) == [[0], [1]]
  expect Passage.upgrade(second).diagrams.map(it => it.marks[3]) == [[0, 2], [1, 2]]
}
