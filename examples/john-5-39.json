{
  "reference": "John 5:39",
  "words": [
    {"text": "ἐραυνᾶτε", "gloss": "search", "readings": [
      ["verb", "present", "active", "indicative", "second_person", "plural"],
      ["verb", "present", "active", "imperative", "second_person", "plural"],
      ["verb", "present", "active", "subjunctive", "second_person", "plural"]]},
    {"text": "τὰς", "readings": [["article", "accusative", "plural", "feminine"]]},
    {"text": "γραφάς", "gloss": "scripture", "readings": [["noun", "accusative", "plural", "feminine"]]}
  ],
  "diagrams": [
    {"translation": "You search the scriptures.", "nodes": [
      {"relation": "main_verb",
       "parsing": ["verb", "present", "active", "indicative", "second_person", "plural"]},
      {"head": 2, "relation": "article"},
      {"head": 0, "relation": "direct_object"}
    ]},
    {"translation": "Search the scriptures!", "nodes": [
      {"relation": "main_verb", "construction": "command",
       "parsing": ["verb", "present", "active", "imperative", "second_person", "plural"]},
      {"head": 2, "relation": "article"},
      {"head": 0, "relation": "direct_object"}
    ]}
  ]
}
