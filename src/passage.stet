// A sentence as its instructor describes it.
import json { Json }
import ./grammar { Parsing }

// The longest sentence in the New Testament has a little over 200 words.
pub const max_words = 256
pub const max_readings = 32

pub type Label = Text
  where not it.is_blank() and it.char_count() <= 100, "needs 1 to 100 characters"

pub type Readings = List<Parsing> where 1 <= it.size <= max_readings
pub type Words = List<Word> where 1 <= it.size <= max_words

// `readings` has all that the form could be in any sentence, and not only in this one.
pub data Word is Json { text: Label, gloss: Label? = none, readings: Readings }

// A passage as the instructor sends it.
pub data Draft is Json { reference: Label, words: Words }

pub data Passage { reference: Label, words: Words }

pub fn Passage.new(draft: Draft) -> Passage {
  Passage { reference: draft.reference, words: draft.words }
}

pub fn Passage.text(self) -> Text { @words.map(word => word.text).join(" ") }
