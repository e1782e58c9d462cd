// Passages that the tests share.
import json
import ./passage { Draft, Passage }

pub const wept_json = `
  {
    "reference": "John 11:35",
    "words": [
      {"text": "ἐδάκρυσεν", "gloss": "weep",
       "readings": [["verb", "aorist", "active", "indicative", "third_person", "singular"]]},
      {"text": "ὁ", "readings": [["article", "nominative", "singular", "masculine"]]},
      {"text": "Ἰησοῦς", "readings": [["noun", "nominative", "singular", "masculine"]]}
    ]
  }
  `

pub fn wept() -> Passage { Passage(json.decode<Draft>(wept_json)) }
