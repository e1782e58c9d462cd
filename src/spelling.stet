// When two words of a sentence are the same form.
import unicode

const grave = '\u{300}'
const acute = '\u{301}'
const circumflex = '\u{342}'

// The word without what it owes to its place in a sentence, or to how it was typed. It's only for
// comparing. Case folding would turn an iota subscript into an iota, so this uses `lower`.
pub fn form_key(text: Str) -> Text {
  letters = unicode.nfd(unicode.lower(unicode.trim_where(text, is_around_word)))
  var key = "", has_accent = false
  for char in letters.chars {
    if char == grave or char == acute or char == circumflex {
      // A second accent comes from an enclitic, and a grave is an acute before another word.
      if not has_accent {
        key.push_char(if char == grave { acute } else { char })
      }

      has_accent = true
    } else if not unicode.is_default_ignorable(char) {
      key.push_char(char)
    }
  }

  key
}

fn is_around_word(char: Char) -> Bool {
  char.is_space() or unicode.is_punctuation_or_symbol(char) or unicode.is_default_ignorable(char)
}
