// What to ask next. The questions go from the main verb outward, and none of them takes for granted
// something that's true of only some of the diagrams that are still open.
part proofs/finishing, proofs/questions

import ./answers {
  Answer, Connection, Construction, Form, MainVerb, NoConstruction, fits, is_main_subject, is_open,
  main_subject, word_of,
}
import ./grammar { includes }
import ./passage { Diagram, Passage, reaches_main_verb }
import ./sketch { Entry, has_named, has_placed, has_said, is_named, is_new, placement, sketch }

pub type Question =
  | main_verb
  | form(word: Size)
  | subject(verb: Size)
  | dependent(head: Size)  // Which word depends on this one?
  | head(word: Size)       // Which word does this one depend on?
  | construction(word: Size)

// Returns none if there's nothing left to ask.
pub fn next_question(passage: Passage, answers: [Answer]) -> Question? {
  // Whichever open diagram the student has in mind, it has an answer that they haven't given yet.
  claim if result is some(question) {
    every diagram in passage.diagrams {
      if is_open(diagram, answers) { has_answer(diagram, sketch(passage, answers), question) }
    }
  }

  // The verb comes first, then its form, then its subject, and then the form of each placed word.
  claim if result is some(question) {
    every diagram in passage.diagrams {
      if is_open(diagram, answers) {
        is_in_turn(diagram, sketch(passage, answers), answers, question)
      }
    }
  }

  // It only asks for a word's head if an open diagram hangs that word on a placed one.
  claim if result is some(:head(word))
      and passage.diagrams.any(diagram => is_open(diagram, answers)) {
    any diagram in passage.diagrams {
      is_open(diagram, answers) and is_next_to_placed(diagram, sketch(passage, answers), word)
    }
  }

  // By the time that names are asked for, the sketch has each word's whole parsing, head and
  // relation, just as any open diagram does.
  claim if result is none | some(:construction(_)) {
    every diagram in passage.diagrams {
      if is_open(diagram, answers) { is_copy(sketch(passage, answers), diagram) }
    }
  }

  claim every diagram in passage.diagrams {
    if is_open(diagram, answers) {
      (result is none | some(:construction(_))) == is_drawn(diagram, answers)
    }
  }

  // It then asks about the first word that needs a name, until there's none.
  claim if result is some(:construction(word)) {
    needs_name(passage, answers, word)
      and every earlier in 0..word { not needs_name(passage, answers, earlier) }
  }

  claim if result is none {
    every word in 0..passage.words.size { not needs_name(passage, answers, word) }
  }

  entries = sketch(passage, answers)
  verb = entries.find_where(entry => entry.place is some(place) and place.head is none)
    else return :main_verb
  if not is_parsed(passage, verb, entries[verb]) { return :form(verb) }
  if not answers.has(:implied_subject) and not entries.any(entry => is_subject(entry, verb)) {
    return :subject(verb)
  }

  // Each word is parsed as soon as it's placed.
  for word, entry in entries {
    if entry.place is not none and not is_parsed(passage, word, entry) { return :form(word) }
  }

  unplaced = entries.find_where(entry => entry.place is none)
    else return :construction(try next_to_name(passage, answers))
  open = passage.diagrams.filter(diagram => is_open(diagram, answers))
  for answer in answers {
    (head, _) = placement(answer) else continue
    if open.all(diagram => has_unplaced_dependent(diagram, entries, head)) {
      return :dependent(head)
    }
  }

  // The open diagrams disagree about where the sentence goes on, so ask about a word that one of
  // them would put next.
  prove every diagram in open { hangs_on_placed_word(diagram, entries) } by {
    some_word_comes_next(passage, diagram, entries, verb, unplaced)
  }

  :head(next_in_any(open, entries) else unplaced)
}

fn next_to_name(passage: Passage, answers: [Answer]) -> Size? {
  open = passage.diagrams.map(diagram => is_open(diagram, answers))
  for word in 0..passage.words.size {
    if (any at, diagram in passage.diagrams { open[at] and diagram.name(word) is not none })
        and not is_named(answers, word) {
      return word
    }
  }

  none
}

spec fn needs_name(passage: Passage, answers: [Answer], word: Int) -> Bool {
  not has_named(answers, word) and any diagram in passage.diagrams {
    is_open(diagram, answers) and diagram.name(word) is not none
  }
}

fn is_parsed(passage: Passage, word: Size, entry: Entry) -> Bool {
  require word < passage.words.size
  claim every diagram in passage.diagrams {
    if includes(diagram.nodes[word].parsing, entry.parsing) {
      result == includes(entry.parsing, diagram.nodes[word].parsing)
    }
  }

  passage.words[word].readings.any(reading => includes(entry.parsing, reading))
}

fn is_subject(entry: Entry, verb: Size) -> Bool {
  entry.place is some(place) and place.head == verb and place.relation is :subject
}

fn has_unplaced_dependent(diagram: Diagram, entries: [Entry], head: Size) -> Bool {
  any word, entry in entries { entry.place is none and diagram.nodes[word].head == head }
}

// Returns the first unplaced word that some diagram hangs on a placed one.
fn next_in_any(diagrams: [Diagram], entries: [Entry]) -> Size? {
  claim if result is some(word) { word < entries.size and entries[word].place is none }
  claim if result is some(word) {
    any diagram in diagrams { is_next_to_placed(diagram, entries, word) }
  }

  claim if result is none {
    every diagram in diagrams { not hangs_on_placed_word(diagram, entries) }
  }

  for word, entry in entries {
    if entry.place is none
        and diagrams.any(
          diagram => diagram.nodes[word].head is some(head) and entries[head].place is not none
        ) {
      return word
    }
  }

  none
}

spec fn has_answer(diagram: Diagram, entries: [Entry], question: Question) -> Bool {
  nodes = diagram.nodes
  match question {
    :main_verb => any word, node in nodes { node.head is none and entries[word].place is none }
    :form(word) => word < nodes.size
      and any feature in nodes[word].parsing { not entries[word].parsing.has(feature) }
    :subject(verb) => verb < nodes.size and nodes[verb].head is none  // `is_in_turn` says more.
    :dependent(head) => any word, node in nodes {
      node.head == head and entries[word].place is none
    }
    :head(word) =>
      word < nodes.size and nodes[word].head is not none and entries[word].place is none
    :construction(word) => word < nodes.size  // `needs_name` says more.
  }
}

// Whether the answers place and parse every word of the diagram, and settle its subject.
pub spec fn is_drawn(diagram: Diagram, answers: [Answer]) -> Bool {
  (answers.has(:implied_subject) or main_subject(diagram) is not none)
    and every word, node in diagram.nodes {
      has_placed(answers, word)
        and every feature in node.parsing { has_said(answers, word, feature) }
    }
}

spec fn is_copy(entries: [Entry], diagram: Diagram) -> Bool {
  entries.size == diagram.nodes.size and every word, node in diagram.nodes {
    entries[word].place is some(place)
      and place.head == node.head
      and place.relation == node.relation
      and (every feature in node.parsing { entries[word].parsing.has(feature) })
      and (every feature in entries[word].parsing { node.parsing.has(feature) })
  }
}

spec fn is_in_turn(
  diagram: Diagram,
  entries: [Entry],
  answers: [Answer],
  question: Question,
) -> Bool {
  nodes = diagram.nodes
  has_verb = every word, node in nodes { node.head is not none or entries[word].place is not none }
  has_parsed_verb = has_verb and every word, node in nodes {
    node.head is not none or includes(entries[word].parsing, node.parsing)
  }

  has_subject = answers.has(:implied_subject)
    or any word, entry in entries { entry.place is not none and is_main_subject(diagram, word) }
  has_parsed_all = every word, entry in entries {
    entry.place is none or includes(entry.parsing, nodes[word].parsing)
  }

  match question {
    :main_verb => not has_verb
    :form(word) => has_verb
      and entries[word].place is not none
      and (nodes[word].head is none or (has_parsed_verb and has_subject))
    :subject(_) => has_parsed_verb and not has_subject
    :dependent(head) =>
      has_parsed_verb and has_subject and has_parsed_all and entries[head].place is not none
    :head(_) | :construction(_) => has_parsed_verb and has_subject and has_parsed_all
  }
}

spec fn is_next_to_placed(diagram: Diagram, entries: [Entry], word: Int) -> Bool {
  diagram.nodes.get(word)?.head is some(head) and entries.get(head)?.place is not none
}
