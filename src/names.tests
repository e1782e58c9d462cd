// Otherwise a student who sends back one of their choices could be refused.
test "a name that's shown is unchanged when it's normalized again" (text: Text) {
  shown = normalized(each("", "İ", "ΓΕΝΙΚΗΣ ", "J\u{30c}", "ᾼ\u{344}") + text)
  expect normalized(shown) == shown
}
