// When two names of constructions are one name.
import unicode
import ./spelling { is_apostrophe }

// A name as it's compared and shown. Two names are one if this is the same for both.
pub fn normalized(name: Str) -> Text { folded(as_seen(name)) }

// The name without invisible characters, and with ' for any apostrophe.
pub fn as_seen(name: Str) -> Text {
  var seen = ""
  for char in name.chars {
    is_control = unicode.category(char) is :control and not char.is_space()
    if is_control or unicode.is_default_ignorable(char) { continue }
    seen.push_char(if is_apostrophe(char) { '\'' } else { char })
  }

  seen
}

// The name in lower case, with single spaces and in one Unicode encoding.
pub fn folded(name: Str) -> Text { unicode.words(unicode.nfc(unicode.lower(name))).join(" ") }
