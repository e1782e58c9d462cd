{
  "reference": "Mark 1:15",
  "words": [
    {"text": "ἤγγικεν", "gloss": "come near",
     "readings": [["verb", "perfect", "active", "indicative", "third_person", "singular"]]},
    {"text": "ἡ", "readings": [["article", "nominative", "singular", "feminine"]]},
    {"text": "βασιλεία", "gloss": "kingdom", "readings": [["noun", "nominative", "singular", "feminine"]]},
    {"text": "τοῦ", "readings": [
      ["article", "genitive", "singular", "masculine"],
      ["article", "genitive", "singular", "neuter"]]},
    {"text": "θεοῦ", "gloss": "God", "readings": [["noun", "genitive", "singular", "masculine"]]}
  ],
  "diagrams": [
    {"translation": "The kingdom of God has come near.", "nodes": [
      {"relation": "main_verb"},
      {"head": 2, "relation": "article"},
      {"head": 0, "relation": "subject"},
      {"head": 4, "relation": "article", "parsing": ["article", "genitive", "singular", "masculine"]},
      {"head": 2, "relation": "modifier", "construction": "possessive genitive"}
    ]}
  ]
}
