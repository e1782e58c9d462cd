// Passages, answers and other samples that the tests share.
import json
import server/saved_state
import ./access { Student }
import ./answers {
  Answer, Connection, Construction, DependentRelation, Form, MainVerb, NoConstruction,
}
import ./catalog { Catalog }
import ./grammar { Parsing }
import ./passage { Diagram, Draft, Label, Passage }

// It has one diagram, and each word has one reading.
pub const wept_json = `
  {
    "reference": "John 11:35",
    "words": [
      {"text": "ἐδάκρυσεν", "gloss": "weep",
       "readings": [["verb", "aorist", "active", "indicative", "third_person", "singular"]]},
      {"text": "ὁ", "readings": [["article", "nominative", "singular", "masculine"]]},
      {"text": "Ἰησοῦς", "readings": [["noun", "nominative", "singular", "masculine"]]}
    ],
    "diagrams": [
      {"translation": "Jesus wept.", "nodes": [
        {"relation": "main_verb"},
        {"head": 2, "relation": "article"},
        {"head": 0, "relation": "subject"}
      ]}
    ]
  }
  `

// Either the light or the person is coming. φῶς could be accusative, but never is here.
pub const light_json = `
  {
    "reference": "John 1:9, shortened",
    "words": [
      {"text": "φῶς", "readings": [
        ["noun", "nominative", "singular", "neuter"], ["noun", "accusative", "singular", "neuter"]]},
      {"text": "φωτίζει",
       "readings": [["verb", "present", "active", "indicative", "third_person", "singular"]]},
      {"text": "ἄνθρωπον", "readings": [["noun", "accusative", "singular", "masculine"]]},
      {"text": "ἐρχόμενον", "readings": [
        ["verb", "present", "middle", "participle", "nominative", "singular", "neuter"],
        ["verb", "present", "middle", "participle", "accusative", "singular", "neuter"],
        ["verb", "present", "middle", "participle", "accusative", "singular", "masculine"]]}
    ],
    "diagrams": [
      {"translation": "Light, as it comes, shines on a person.", "nodes": [
        {"head": 1, "relation": "subject", "parsing": ["noun", "nominative", "singular", "neuter"]},
        {"relation": "main_verb"},
        {"head": 1, "relation": "direct_object"},
        {"head": 0, "relation": "modifier", "construction": "Circumstantial participle",
         "parsing": ["verb", "present", "middle", "participle", "nominative", "singular", "neuter"]}
      ]},
      {"translation": "Light shines on a person who comes.", "nodes": [
        {"head": 1, "relation": "subject", "parsing": ["noun", "nominative", "singular", "neuter"]},
        {"relation": "main_verb"},
        {"head": 1, "relation": "direct_object"},
        {"head": 2, "relation": "modifier", "construction": "attributive participle",
         "parsing": ["verb", "present", "middle", "participle", "accusative", "singular", "masculine"]}
      ]}
    ]
  }
  `

// The verb is a statement or a command, and its subject is implied either way.
pub const search_json = `
  {
    "reference": "John 5:39",
    "words": [
      {"text": "ἐραυνᾶτε", "readings": [
        ["verb", "present", "active", "indicative", "second_person", "plural"],
        ["verb", "present", "active", "imperative", "second_person", "plural"],
        ["verb", "present", "active", "subjunctive", "second_person", "plural"]]},
      {"text": "τὰς", "readings": [["article", "accusative", "plural", "feminine"]]},
      {"text": "γραφάς", "readings": [["noun", "accusative", "plural", "feminine"]]}
    ],
    "diagrams": [
      {"translation": "You search the scriptures.", "nodes": [
        {"relation": "main_verb",
         "parsing": ["verb", "present", "active", "indicative", "second_person", "plural"]},
        {"head": 2, "relation": "article"},
        {"head": 0, "relation": "direct_object"}
      ]},
      {"translation": "Search the scriptures!", "nodes": [
        {"relation": "main_verb",
         "parsing": ["verb", "present", "active", "imperative", "second_person", "plural"]},
        {"head": 2, "relation": "article"},
        {"head": 0, "relation": "direct_object"}
      ]}
    ]
  }
  `

pub const pray_json = `
  {
    "reference": "1 Thessalonians 5:17, shortened",
    "words": [{"text": "προσεύχεσθε", "readings": [["verb", "imperative"]]}],
    "diagrams": [{"nodes": [{"relation": "main_verb"}]}]
  }
  `

// The shortest that has two diagrams: either the word saves, or someone saves it.
pub const word_json = `
  {
    "reference": "invented",
    "words": [
      {"text": "σῴζει", "readings": [["verb"]]},
      {"text": "ῥῆμα", "readings": [["noun"]]}
    ],
    "diagrams": [
      {"nodes": [{"relation": "main_verb"}, {"head": 0, "relation": "subject"}]},
      {"nodes": [{"relation": "main_verb"}, {"head": 0, "relation": "direct_object"}]}
    ]
  }
  `

// The article comes twice, and only the first lists both of its readings.
pub const darkness_json = `
  {
    "reference": "invented",
    "words": [
      {"text": "τὸ", "readings": [["article", "nominative"], ["article", "accusative"]]},
      {"text": "φῶς", "readings": [["noun", "nominative"]]},
      {"text": "φωτίζει", "readings": [["verb"]]},
      {"text": "τὸ", "readings": [["article", "accusative"]]},
      {"text": "σκότος", "readings": [["noun", "accusative"]]}
    ],
    "diagrams": [{"nodes": [
      {"head": 1, "relation": "article", "parsing": ["article", "nominative"]},
      {"head": 2, "relation": "subject"},
      {"relation": "main_verb"},
      {"head": 4, "relation": "article"},
      {"head": 2, "relation": "direct_object"}
    ]}]
  }
  `

// This and the next have the same form, φῶς, and each lists only the reading that it uses.
pub const shines_json = `
  {
    "reference": "John 1:5, shortened",
    "words": [
      {"text": "τὸ", "readings": [["article", "nominative", "singular", "neuter"]]},
      {"text": "φῶς", "readings": [["noun", "nominative", "singular", "neuter"]]},
      {"text": "φαίνει",
       "readings": [["verb", "present", "active", "indicative", "third_person", "singular"]]}
    ],
    "diagrams": [{"nodes": [
      {"head": 1, "relation": "article"},
      {"head": 2, "relation": "subject"},
      {"relation": "main_verb"}
    ]}]
  }
  `

pub const hates_json = `
  {
    "reference": "John 3:20, shortened",
    "words": [
      {"text": "μισεῖ",
       "readings": [["verb", "present", "active", "indicative", "third_person", "singular"]]},
      {"text": "τὸ", "readings": [["article", "accusative", "singular", "neuter"]]},
      {"text": "Φῶς.", "readings": [["noun", "accusative", "singular", "neuter"]]}
    ],
    "diagrams": [{"nodes": [
      {"relation": "main_verb"},
      {"head": 2, "relation": "article"},
      {"head": 0, "relation": "direct_object",
       "parsing": ["noun", "accusative", "singular", "neuter"]}
    ]}]
  }
  `

// Two of its words have names.
pub const mute_json = `
  {
    "reference": "Matthew 9:33",
    "words": [
      {"text": "ἐκβληθέντος", "readings": [["verb", "aorist", "participle", "genitive"]]},
      {"text": "τοῦ", "readings": [["article", "genitive"]]},
      {"text": "δαιμονίου", "readings": [["noun", "genitive"]]},
      {"text": "ἐλάλησεν", "readings": [["verb", "aorist", "indicative"]]},
      {"text": "ὁ", "readings": [["article", "nominative"]]},
      {"text": "κωφός", "readings": [["adjective", "nominative"]]}
    ],
    "diagrams": [{"nodes": [
      {"head": 3, "relation": "adverbial", "construction": "genitive absolute"},
      {"head": 2, "relation": "article"},
      {"head": 0, "relation": "subject"},
      {"relation": "main_verb"},
      {"head": 5, "relation": "article"},
      {"head": 3, "relation": "subject", "construction": "substantival adjective"}
    ]}]
  }
  `

// The two diagrams differ only in their translations, and in what they call Χριστοῦ.
pub const love_json = `
  {
    "reference": "2 Corinthians 5:14",
    "words": [
      {"text": "ἡ", "readings": [["article", "nominative"]]},
      {"text": "ἀγάπη", "readings": [["noun", "nominative"]]},
      {"text": "τοῦ", "readings": [["article", "genitive"]]},
      {"text": "Χριστοῦ", "readings": [["noun", "genitive"]]},
      {"text": "συνέχει", "readings": [["verb", "present", "indicative"]]},
      {"text": "ἡμᾶς", "readings": [["pronoun", "accusative"]]}
    ],
    "diagrams": [
      {"translation": "Christ's love controls us.", "nodes": [
        {"head": 1, "relation": "article"},
        {"head": 4, "relation": "subject"},
        {"head": 3, "relation": "article"},
        {"head": 1, "relation": "modifier", "construction": "subjective genitive"},
        {"relation": "main_verb"},
        {"head": 4, "relation": "direct_object"}
      ]},
      {"translation": "Love for Christ controls us.", "nodes": [
        {"head": 1, "relation": "article"},
        {"head": 4, "relation": "subject"},
        {"head": 3, "relation": "article"},
        {"head": 1, "relation": "modifier", "construction": "objective genitive"},
        {"relation": "main_verb"},
        {"head": 4, "relation": "direct_object"}
      ]}
    ]
  }
  `

pub const kingdom_json = `
  {
    "reference": "Mark 1:15",
    "words": [
      {"text": "ἤγγικεν", "readings": [["verb", "perfect", "indicative"]]},
      {"text": "ἡ", "readings": [["article", "nominative"]]},
      {"text": "βασιλεία", "readings": [["noun", "nominative"]]},
      {"text": "τοῦ", "readings": [["article", "genitive"]]},
      {"text": "θεοῦ", "readings": [["noun", "genitive"]]}
    ],
    "diagrams": [{"nodes": [
      {"relation": "main_verb"},
      {"head": 2, "relation": "article"},
      {"head": 0, "relation": "subject"},
      {"head": 4, "relation": "article"},
      {"head": 2, "relation": "modifier", "construction": "possessive genitive"}
    ]}]
  }
  `

// The sample about searching, with a name for the verb in its second diagram.
pub fn command_draft() -> Draft {
  var command = draft(search_json)
  command.diagrams[1].nodes[0].construction = "command"
  command
}

// The four samples that name constructions.
pub fn named_library() -> Catalog {
  var library = Catalog()
  library.put("love", love())
  library.put("kingdom", Passage(draft(kingdom_json)))
  library.put("mute", Passage(draft(mute_json)))
  library.put("search", Passage(command_draft()))
  library
}

pub fn draft(text: Str) -> Draft { json.decode<Draft>(text) }

pub fn wept() -> Passage { Passage(draft(wept_json)) }

pub fn light() -> Passage { Passage(draft(light_json)) }

pub fn love() -> Passage { Passage(draft(love_json)) }

// A diagram of the sample about love, by what it calls Χριστοῦ. "" names nothing.
pub data Twin { name: Text, translation: Text }

pub fn love_draft(twins: [Twin]) -> Draft {
  var love = draft(love_json)
  love.diagrams = twins.map(twin => {
    var diagram = copy love.diagrams[0]
    diagram.nodes[3].construction = Label.of(twin.name)
    diagram.translation = twin.translation
    diagram
  })

  love
}

// That sample, with a diagram for each of these names. They all have the same translation.
pub fn love_named(names: [Text]) -> Passage {
  Passage(love_draft(names.map(name => Twin { name, translation: "Love controls us." })))
}

pub fn search() -> Passage { Passage(draft(search_json)) }

pub fn verb(word: Size) -> Answer { :main_verb(MainVerb { word }) }

pub fn form(word: Size, take parsing: Parsing) -> Answer { :form(Form { word, parsing }) }

pub fn link(word: Size, head: Size, relation: DependentRelation) -> Answer {
  :connection(Connection { word, head, relation })
}

pub fn named(word: Size, name: Str) -> Answer { :construction(Construction { word, name }) }

pub fn unnamed(word: Size) -> Answer { :no_construction(NoConstruction { word }) }

// The answers that finish the sample about the light, by its second diagram.
pub fn light_answers() -> List<Answer> {
  passage = light() catch _ { panic("the sample is valid") }
  nodes = passage.diagrams[1].nodes
  [
    verb(1),
    form(1, nodes[1].parsing),
    link(0, 1, :subject),
    form(0, nodes[0].parsing),
    link(2, 1, :direct_object),
    form(2, nodes[2].parsing),
    link(3, 2, :modifier),
    form(3, nodes[3].parsing),
    named(3, "attributive participle"),
  ]
}

// The answers that place and parse every word as the diagram does.
pub fn drawing(diagram: Diagram) -> List<Answer> {
  var answers = List<Answer>()
  for word, node in diagram.nodes {
    answers.push(if node.head is some(head) { link(word, head, node.relation) } else { verb(word) })
    answers.push(form(word, node.parsing))
  }

  if not diagram.nodes.any(node => node.relation is :subject) { answers.push(:implied_subject) }
  answers
}

// A student, for tests that call src/replies.stet without a server.
pub fn ann() -> Student {
  access.writer_for(saved_state.fake_tx("ann", Moment.epoch()))
}

// What gets typed for an apostrophe. The first four are also typed for a breathing.
pub const apostrophes: List<Text> = [
  "'",
  "\u{2019}",
  "\u{2018}",
  "\u{2bc}",
  "\u{1fbd}",
  "\u{1fbf}",
  "\u{b4}",
  "`",
  "\u{2032}",
  "\u{374}",
  "\u{ff07}",
]
