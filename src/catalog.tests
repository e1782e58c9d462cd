import ./samples { named_library }

test "a name is known if some passage gives it to a word, and a relation isn't one" {
  expect has_name(named_library(), each("command", "genitive absolute", "objective genitive"))
  expect not has_name(named_library(), each("modifier", "genitive"))
}

test "the names for a kind of word come once each and in order, up to the limit" {
  var library = named_library(), shouted = samples.draft(samples.kingdom_json)
  shouted.diagrams[0].nodes[4].construction = " Possessive  GENITIVE"
  library.put("shouted", Passage(shouted))
  expect first_names(library, :genitive, 9)
    == ["objective genitive", "possessive genitive", "subjective genitive"]
  expect first_names(library, :genitive, 2) == ["objective genitive", "possessive genitive"]
  expect first_names(library, :participle, 9) == ["genitive absolute"]
  expect first_names(library, :indicative, 9).is_empty()

  library.remove("love")
  expect first_names(library, :genitive, 9) == ["possessive genitive"]
  expect not has_name(library, "objective genitive")
}
