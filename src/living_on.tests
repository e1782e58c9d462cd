import ./samples { Twin, love_draft, love_named }

fn forebears(before: [Text], after: [Text]) -> List<List<Size>> {
  forebears_in(love_named(before), love_named(after))
}

test "a diagram that stayed lives on only as itself" {
  expect forebears(["a", "a"], ["a", "a", "a"]) == [[0], [1], []]
  expect forebears(["a", "a"], ["c", "a"]) == [[0], [1]]
  expect forebears(["a", "b"], ["a", "a"]) == [[0], [1]]
}

test "one that moved lives on as each diagram in which it's unchanged" {
  expect forebears(["a", "b"], ["b", " A", "c", "a"]) == [[1], [0], [], [0]]
}

// The diagrams all have one name, and these translations.
fn forebears_by_translation(before: [Text], after: [Text]) -> List<List<Size>> {
  [olds, news] = [before, after].map(all => {
    Passage(love_draft(all.map(translation => Twin { name: "a", translation })))
  }) else panic("there are two")

  forebears_in(olds, news)
}

test "twins that are named alike are told apart, unless they're all retranslated or dropped" {
  expect forebears_by_translation(["x", "y"], ["y", "x"]) == [[1], [0]]
  expect forebears_by_translation(["x", "y"], ["z", "x"]) == [[1], [0]]
  expect forebears_by_translation(["x", "y"], ["v", "w"]) == [[0, 1], [0, 1]]
  expect forebears_by_translation(["x", "y"], ["y"]) == [[1, 0]]
}

test "a renamed diagram lives on as the twin at its position" {
  expect forebears(["a", "b"], ["a", "c"]) == [[0], [1]]
  expect forebears(["a", "", "c"], ["", "c", "c"]) == [[1], [], [2]]
  expect forebears(["a", "b"], ["", ""]) == [[0], [1]]
}
