import random
import ./model { pick }
import ./samples { apostrophes }

fn is_same_form(a: Str, b: Str) -> Bool { Spelling(a).matches(Spelling(b)) }

test "a form is the same wherever it stands in a sentence" {
  expect is_same_form(each("Τὸ", "τὸ", "“τὸ"), "τό")
  expect is_same_form(each("λόγος,", "λόγος·", "[λόγος]", "ΛΌΓΟΣ", "λόγος "), "λόγος")
  expect is_same_form("ὄνομά", "ὄνομα")
  expect is_same_form("δῶρόν", "δῶρον")
}

test "a form is the same however it was typed" {
  expect is_same_form(each("λο\u{301}γος", "λ\u{1f79}γος", "λό\u{ad}γος"), "λ\u{3cc}γος")
  expect is_same_form("τη\u{345}\u{342}", "τ\u{1fc7}")
}

test "forms that differ by an accent, a breathing or an iota subscript are kept apart" {
  (a, b) = each(
    ("ἡ", "ἥ"),
    ("ἡ", "ἤ"),
    ("μένει", "μενεῖ"),
    ("ἥ", "ἧ"),
    ("αὐτοῦ", "αὑτοῦ"),
    ("ἡμέρᾳ", "ἡμέρα"),
    ("ἡμέρᾳ", "ἡμέραι"),
    ("ὅ,τι", "ὅτι"),
  )
  expect not is_same_form(a, b)
}

// No two of these are the same form.
const words: List<Text> = [
  "ἡ", "ἥ", "ἤ", "ἦ", "ὁ", "ὅ", "ἐν", "ἕν", "εἰς", "εἷς", "οὐ", "οὗ", "οὔτε", "αὐτῷ", "αὑτῷ",
  "υἱός", "ἰησοῦς", "ἔργα", "ῥῆμα", "ᾧ", "ᾅδης", "ᾠδῇ", "ἡμέρα", "ἡμέρᾳ", "ἡμέραι", "σῴζεται",
  "δικαιοσύνῃ", "ῥᾳδιουργίαι", "πρωΐ", "λόγος", "ὅς", "ὅσ’", "πᾶς", "πᾶσ’", "σ’", "τοῦτ’", "ἀλλ’",
  "παρ’", "τοῦτ’ ἔστιν", "’γώ",
]

// Each breathing and accent that a word may begin with, and the signs for it that go before a
// capital.
const signs: List<(Text, List<Text>)> = [
  ("\u{313}\u{301}", ["\u{1fce}", "\u{1fbf}\u{1ffd}", "\u{313}\u{301}"]),
  ("\u{314}\u{301}", ["\u{1fde}", "\u{1ffe}\u{384}"]),
  ("\u{313}\u{342}", ["\u{1fcf}"]),
  ("\u{314}\u{342}", ["\u{1fdf}", "\u{1ffe}\u{1fc0}"]),
  ("\u{313}", ["\u{1fbf}", "\u{1fbd}"]),
  ("\u{314}", ["\u{1ffe}", "\u{314}"]),
]

// Types the word in one of the ways that digital texts do. If it `may_be_unclear`, that includes
// ways which could be another word too.
fn retyped(edit rng: random.Rng, word: Str, may_be_unclear: Bool) -> Text {
  var text = unicode.nfd(word)
  match rng.below(3) {
    0 => text = capitalized(text)
    1 => if may_be_unclear { text = unicode.upper(text) }
    else => {}
  }

  text = text.replace("’", pick(edit rng, apostrophes))
  if word.ends_with("’") and rng.below(8) == 0 { text = word.replace("’", "\u{313}") }
  if rng.below(2) == 0 and not word.contains("’") {
    text = with_breathing_first(edit rng, text, may_be_unclear)
  }

  if rng.below(2) == 0 { text = unicode.nfc(text) }
  (open, close) = pick(
    edit rng,
    [("", ""), ("", ","), ("[", "]"), ("“", ".”"), ("‘", "’")][..4 + Int(may_be_unclear)],
  )
  "{open}{text}{close}"
}

fn capitalized(text: Str) -> Text {
  first = text.char_list()[0]
  "{unicode.upper_char(first)}{text[first.utf8_size()..]}"
}

fn with_breathing_first(edit rng: random.Rng, text: Str, may_be_unclear: Bool) -> Text {
  for (marks, typed) in signs {
    (first, rest) = text.cut_text(marks)
    if rest is some(others) {
      is_quote = may_be_unclear and marks.char_count() == 1 and rng.below(3) == 0
      return pick(edit rng, if is_quote { apostrophes[..4] } else { typed }) + first + others
    }
  }

  text
}

test "a form is the same whatever its capitals, apostrophes and breathing are typed as" (
  seed: u32,
) {
  var rng = random.new(seed)
  for word in words {
    (one, another) = (retyped(edit rng, word, true), retyped(edit rng, word, true))
    expect is_same_form(one, word) and is_same_form(one, another)
  }
}

test "different forms stay apart when they're typed in other ways" (seed: u32) {
  var rng = random.new(seed)
  typed = words.map(word => retyped(edit rng, word, false))
  for at, one in typed {
    for other in typed[..at] { expect not is_same_form(one, other) }
  }
}

// The first of these decomposes into a mark that's longer than a Greek letter.
test "any text is the same form as itself" (text: Text) {
  word = each("\u{cc0}", "", "\u{1ffe}", "’ρ", "ΑΙ") + text
  expect is_same_form(word, word)
}
