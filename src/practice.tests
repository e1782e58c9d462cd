// Each passage is a need and when it was last tried. They're called "0", "1" and so on.
fn chosen(passages: [(Size, Size)], latest: Text? = none) -> Text? {
  candidates = List.filled_by(passages.size, i => Candidate {
    id: "{i}",
    need: passages[i].0,
    last_tried: passages[i].1,
  })

  choose(candidates, latest)?.id
}

test "with nothing missed, passages come in order, and then round again" {
  expect chosen([]) is none
  expect chosen([(0, 0), (0, 0)]) == "0"
  expect chosen([(0, 1), (0, 0), (0, 0)], "0") == "1"
  expect chosen([(0, 4), (0, 2), (0, 3)], "0") == "1"
}

test "a missed construction comes first, in a new sentence if there is one" {
  expect chosen([(0, 0), (1, 1), (1, 2)], "2") == "1"
  expect chosen([(5, 1), (1, 0), (5, 2)], "2") == "1"
  expect chosen([(1, 0), (3, 0), (2, 0)]) == "1"
}

test "the latest passage comes again only if there's no other" {
  expect chosen([(3, 1), (0, 0)], "0") == "1"
  expect chosen([(3, 1)], "0") == "0"
}
