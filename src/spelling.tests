test "a form is the same wherever it stands in a sentence" {
  expect form_key(each("Τὸ", "τὸ", "“τὸ")) == form_key("τό")
  expect form_key(each("λόγος,", "λόγος·", "[λόγος]", "ΛΌΓΟΣ", "λόγος ")) == form_key("λόγος")
  expect form_key("ὄνομά") == form_key("ὄνομα")
  expect form_key("δῶρόν") == form_key("δῶρον")
}

test "a form is the same however it was typed" {
  expect form_key(each("λο\u{301}γος", "λ\u{1f79}γος", "λό\u{ad}γος")) == form_key("λ\u{3cc}γος")
  expect form_key("τη\u{345}\u{342}") == form_key("τ\u{1fc7}")
}

test "forms that differ by an accent, a breathing or an iota subscript are kept apart" {
  (a, b) = each(
    ("ἡ", "ἥ"),
    ("ἡ", "ἤ"),
    ("μένει", "μενεῖ"),
    ("ἥ", "ἧ"),
    ("αὐτοῦ", "αὑτοῦ"),
    ("ἡμέρᾳ", "ἡμέρα"),
    ("ἡμέρᾳ", "ἡμέραι"),
    ("ὅ,τι", "ὅτι"),
  )
  expect form_key(a) != form_key(b)
}
