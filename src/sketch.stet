// The student's own diagram, which is put together from their accepted answers.
import ./answers { Answer, is_open }
import ./grammar { Feature, Relation, includes }
import ./passage { Node, Passage }

// What the student has said of one word. `parsing` is in the order that grammars use.
pub data Entry { parsing: List<Feature>, place: Place? }
pub data Place { head: Size?, relation: Relation }

// Returns the word that the answer puts in the diagram, and where.
pub fn placement(answer: Answer) -> (Size, Place)? {
  match answer {
    :main_verb(verb) => (verb.word, Place { head: none, relation: :main_verb })
    :connection(link) => (link.word, Place { head: link.head, relation: link.relation })
    :form(_) | :implied_subject | :construction(_) | :no_construction(_) => none
  }
}

fn place_of(answers: [Answer], word: Int) -> Place? {
  claim (result is not none) == has_placed(answers, word)
  claim if result is some(place) {
    any answer in answers {
      placement(answer) is some((at, said)) and at == word and said == place
    }
  }

  for answer in answers {
    if placement(answer) is some((at, place)) and at == word { return place }
  }

  none
}

fn parsing_of(answers: [Answer], word: Int) -> List<Feature> {
  forms = answers.filter(answer => answer is :form(form) and form.word == word)
  Feature.all.filter(
    feature => forms.any(answer => answer is :form(form) and form.parsing.has(feature))
  )
}

// The entry says nothing that the node doesn't.
pub spec fn is_part_of(entry: Entry, node: Node) -> Bool {
  (every feature in entry.parsing { node.parsing.has(feature) })
    and (entry.place is none
      or entry.place is some(place) and place.head == node.head and place.relation == node.relation)
}

pub spec fn has_placed(answers: [Answer], word: Int) -> Bool {
  any answer in answers {
    (answer is :main_verb(verb) and verb.word == word)
      or (answer is :connection(link) and link.word == word)
  }
}

pub spec fn has_said(answers: [Answer], word: Int, feature: Feature) -> Bool {
  any answer in answers {
    answer is :form(form) and form.word == word and form.parsing.has(feature)
  }
}

// Whether they've said which construction the word has, or that it has none.
pub spec fn has_named(answers: [Answer], word: Int) -> Bool {
  any answer in answers {
    (answer is :construction(said) and said.word == word)
      or (answer is :no_construction(denied) and denied.word == word)
  }
}

// Whether the answer adds something to the student's diagram.
pub spec fn is_new(answers: [Answer], answer: Answer) -> Bool {
  match answer {
    :main_verb(verb) => not has_placed(answers, verb.word)
    :form(form) => any feature in form.parsing { not has_said(answers, form.word, feature) }
    :connection(link) => not has_placed(answers, link.word)
    :implied_subject => not answers.has(:implied_subject)
    :construction(said) => not has_named(answers, said.word)
    :no_construction(said) => not has_named(answers, said.word)
  }
}

// Whether an accepted answer is stored. After a revision, naming a word again may rule out more.
pub spec fn is_kept(answers: [Answer], answer: Answer) -> Bool {
  is_new(answers, answer)
    or (answer.named_word() is not none and every given in answers {
      given.named_word() != answer.named_word() or given.mark() != answer.mark()
    })
}

// The entry has all that the answers say of the word, and no more.
pub spec fn is_record_of(entry: Entry, answers: [Answer], word: Int) -> Bool {
  (entry.place is not none) == has_placed(answers, word) and every feature: Feature {
    entry.parsing.has(feature) == has_said(answers, word, feature)
  }
}

pub fn entry_of(passage: Passage, answers: [Answer], word: Size) -> Entry {
  require word < passage.words.size
  claim is_record_of(result, answers, word)
  claim every diagram in passage.diagrams {
    if is_open(diagram, answers) { is_part_of(result, diagram.nodes[word]) }
  }

  Entry { parsing: parsing_of(answers, word), place: place_of(answers, word) }
}

// Entry i is about word i, so no word can be left out or appear twice.
pub fn sketch(passage: Passage, answers: [Answer]) -> List<Entry> {
  claim result.size == passage.words.size
  claim every word, entry in result { is_record_of(entry, answers, word) }
  claim every diagram in passage.diagrams {
    if is_open(diagram, answers) {
      every word, entry in result { is_part_of(entry, diagram.nodes[word]) }
    }
  }

  List.filled_by(passage.words.size, word => entry_of(passage, answers, word))
}

pub fn is_named(answers: [Answer], word: Int) -> Bool {
  claim result == has_named(answers, word)

  answers.any(answer => answer.named_word() == word)
}

// The construction that each word shows. It's the diagram's name and not the student's, since the
// instructor may have corrected it.
pub fn names_shown(passage: Passage, answers: [Answer]) -> List<Text?> {
  claim result.size == passage.words.size
  claim every word, name in result { name is none or has_named(answers, word) }
  claim every at, diagram in passage.diagrams {
    if is_open(diagram, answers)
        and every earlier in 0..at { not is_open(passage.diagrams[earlier], answers) } {
      every word, name in result { not has_named(answers, word) or name == diagram.name(word) }
    }
  }

  first = passage.diagrams.first_where(diagram => is_open(diagram, answers))
  List.filled_by(passage.words.size, word => {
    if first is some(diagram) and is_named(answers, word) { diagram.name(word) } else { none }
  })
}
