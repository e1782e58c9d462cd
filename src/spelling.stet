// When two words of a sentence are the same form.
import unicode

const grave = '\u{300}'
const acute = '\u{301}'
const circumflex = '\u{342}'
const smooth = '\u{313}'
const rough = '\u{314}'
const subscript = '\u{345}'

// A word without what it owes to its place in a sentence, or to how it was typed. It's only for
// comparing. It has a key for each word that it could be: ΠΑ͂Σ’ is either πᾶσ’, or πᾶς at the end of
// a quotation, and those two aren't the same form.
pub type Spelling { pub readonly keys: List<Text> } where not keys.is_empty()

pub fn Spelling.new(text: Str) -> Spelling {
  visible = without_ignorables(text)
  (before, rest) = unicode.split_prefix_where(visible, it => is_around_word(it) or is_mark(it))
  (word, after) = unicode.split_suffix_where(rest, is_around_word)

  // Case folding would turn an iota subscript into an iota, so this uses `lower`.
  var keys = List<Text>()
  for ended in with_endings(unicode.nfd(word), after) {
    for letters in with_subscripts(ended) {
      for whole in with_breathings(before, unicode.lower(letters)) {
        keys.push_unique(key_of(whole))
      }
    }
  }

  Spelling { keys }
}

pub fn Spelling.matches(self, other: Spelling) -> Bool { @keys.any(key => other.keys.has(key)) }

// Only a sigma keeps the apostrophe of an elision, to tell ὅσ’ from ὅς.
fn with_endings(word: Str, after: Str) -> List<Text> {
  // Some texts type that apostrophe as a breathing on the last consonant.
  has_comma =
    word.ends_with("\u{313}") and word.char_list() is [.., last, _] and not is_vowel_or_mark(last)
  bare = if has_comma { word.trim_suffix("\u{313}") } else { word }
  has_apostrophe = has_comma or unicode.split_prefix_where(after, is_apostrophe).0 != ""
  if bare.ends_with("σ") {
    return if has_apostrophe { ["{bare}'"] } else { [bare, "{bare}'"] }
  }

  if has_apostrophe and (bare.ends_with("ς") or bare.ends_with("Σ")) {
    [bare, "{bare}'"]
  } else {
    [bare]
  }
}

// In capitals, ᾳ looks like αι. A word may have one in its stem and the other in its ending.
fn with_subscripts(word: Str) -> List<Text> {
  if not word.contains("ΑΙ") { return [word] }
  stem = word.trim_suffix("ΑΙ")
  ending = word[stem.size..]
  ["ΑΙ", "Α{subscript}"].flat_map(in_stem => {
    ["ΑΙ", "Α{subscript}"].map(
      in_ending => stem.replace("ΑΙ", in_stem) + ending.replace("ΑΙ", in_ending)
    )
  })
}

// Puts a breathing that was typed before the word onto the letter that it's for.
fn with_breathings(before: Str, word: Str) -> List<Text> {
  if before.is_empty() { return [word] }
  (opening, _) = unicode.split_prefix_where(word.trim_prefix("ρ"), is_vowel_or_mark)
  if opening.is_empty() or opening.contains("{smooth}") or opening.contains("{rough}") {
    return [word]
  }

  // A diphthong has its breathing on the second letter.
  letters = word.char_list()
  first = letters[0].utf8_size()
  places: List<Int> = if letters is [_, 'ι' | 'υ', ..] {
    [first, first + 'ι'.utf8_size()]
  } else {
    [first]
  }

  marks_typed_as(before).flat_map(marks => places.map(at => "{word[..at]}{marks}{word[at..]}"))
}

// Returns each breathing, with its accent, that the signs before a word could stand for.
fn marks_typed_as(before: Str) -> List<Text> {
  signs = unicode.nfd(before).char_list()
  last = signs.last() else return [""]
  if signs is [.., first, _]
      and breathing_for(first) is some(breathing)
      and accent_for(last) is some(accent) {
    return ["{breathing}{accent}"]
  }

  if breathing_for(last) is some(breathing) { return ["{breathing}"] }

  // An apostrophe may be either breathing, or just open a quotation.
  if is_apostrophe(last) { ["", "{smooth}", "{rough}"] } else { [""] }
}

table breathing_for(sign: Char) -> Char? {
  '\u{313}' or '\u{1fbd}' or '\u{1fbf}' => smooth
  '\u{314}' or '\u{1ffe}'               => rough
  else                                  => none
}

table accent_for(sign: Char) -> Char? {
  '\u{300}' or '\u{301}' or '`' or '\u{b4}' or '\u{384}' => acute
  '\u{342}' or '\u{1fc0}' => circumflex
  else                    => none
}

fn key_of(letters: Str) -> Text {
  var key = "", has_accent = false
  for char in letters.chars {
    if char == grave or char == acute or char == circumflex {
      // A second accent comes from an enclitic, and a grave is an acute before another word.
      if not has_accent {
        key.push_char(if char == grave { acute } else { char })
      }

      has_accent = true
    } else {
      key.push_char(if char == 'ς' { 'σ' } else if is_apostrophe(char) { '\'' } else { char })
    }
  }

  if key.contains("ι") { with_iotas_below(key) } else { key }
}

// Capitals have an iota subscript beside its vowel, as in ΤΩ͂Ι and Ἅιδης. Any other iota after η or
// ω has a mark, and αι has its marks on the iota.
fn with_iotas_below(letters: Str) -> Text {
  chars = letters.char_list()
  var moved = "", may_follow = false
  for at, char in chars {
    is_subscript =
      char == 'ι' and may_follow and not (chars.get(at + 1) is some(next) and is_mark(next))
    moved.push_char(if is_subscript { subscript } else { char })
    may_follow =
      char is 'η' | 'ω' or (is_mark(char) and (may_follow or (at > 0 and chars[at - 1] == 'α')))
  }

  moved
}

// These are the quotation marks, accents, primes and Greek signs that get typed for one.
pub fn is_apostrophe(char: Char) -> Bool {
  char is '\'' | '\u{2018}' | '\u{2019}' | '\u{201b}' | '\u{ff07}' | '\u{55a}' | '\u{2b9}'
    | '\u{2bb}'..='\u{2bd}' | '\u{a78b}' | '\u{a78c}' | '`' | '\u{b4}' | '\u{2032}' | '\u{315}'
    | '\u{374}' | '\u{384}' | '\u{1fbd}' | '\u{1fbf}' | '\u{1fef}' | '\u{1ffd}'
}

fn is_around_word(char: Char) -> Bool {
  char.is_space() or unicode.is_punctuation_or_symbol(char) or is_apostrophe(char)
}

fn is_mark(char: Char) -> Bool { unicode.category(char) is :nonspacing_mark }

fn is_vowel_or_mark(char: Char) -> Bool {
  unicode.lower_char(char) is 'α' | 'ε' | 'η' | 'ι' | 'ο' | 'υ' | 'ω' or is_mark(char)
}

fn without_ignorables(text: Str) -> Text {
  var kept = ""
  for char in text.chars {
    if not unicode.is_default_ignorable(char) { kept.push_char(char) }
  }

  kept
}
