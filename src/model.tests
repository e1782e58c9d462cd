// Random sentences, and a slow model of how they're judged, which calls none of the real code.
import random
import ./answers { Answer, Verdict }
import ./grammar { Feature, Parsing, Relation }
import ./passage { Diagram, Draft, DraftDiagram, DraftNode, Passage, Word }
import ./samples { form, link, verb }

// The sentences use few readings and relations, so that their diagrams often agree in part.
const readings: List<Parsing> = [
  [:verb, :middle, :singular],
  [:verb, :passive, :singular],
  [:noun, :nominative, :singular],
  [:noun, :accusative, :plural],
]

// Some of these look alike, as they do when a passage is pasted from several sources.
const spellings: List<Text> = [
  "λ\u{3cc}γος",
  "λ\u{1f79}γος",
  "λο\u{301}γος",
  "φῶς",
  "φῶς\u{a0}",
  "\u{feff}φῶς",
  "ζωή",
]

pub fn pick<T: Copy>(edit rng: random.Rng, choices: [T]) -> T { choices[rng.below(choices.size)] }

pub fn random_diagram(edit rng: random.Rng, size: Size) -> DraftDiagram {
  var order = List.filled_by(size, word => word)
  if rng.below(3) == 0 { rng.shuffle(edit order) }
  var nodes = List.filled(size, DraftNode { parsing: readings[rng.below(2)], relation: :main_verb })
  for at in 1..size {
    nodes[order[at]] = DraftNode {
      parsing: pick(edit rng, readings[1..]),
      head: order[rng.below(at)],
      relation: pick(edit rng, [Relation.subject, Relation.modifier]),
    }
  }

  DraftDiagram { nodes }
}

pub fn random_draft(edit rng: random.Rng) -> Draft {
  size = 1 + rng.below(5)
  Draft {
    reference: "random",
    words: List.filled_by(size, _ => Word { text: pick(edit rng, spellings), readings }),
    diagrams: List.filled_by(1 + rng.below(5), _ => random_diagram(edit rng, size)),
  }
}

pub fn random_passage(edit rng: random.Rng) -> Passage { Passage(random_draft(edit rng)) }

// Half of these come from an approved diagram, and the rest from any other over the same words.
pub fn random_answer(edit rng: random.Rng, passage: Passage) -> Answer {
  if rng.below(2) == 0 {
    return pick(edit rng, truths(pick(edit rng, passage.diagrams)))
  }

  other = Passage(Draft {
    reference: "other",
    words: passage.words,
    diagrams: [random_diagram(edit rng, passage.words.size)],
  })

  pick(edit rng, truths(other.diagrams[0]))
}

// Every statement that's true of a diagram, written out one by one.
pub fn truths(diagram: Diagram) -> List<Answer> {
  var all = List<Answer>(), has_subject = false
  for word, node in diagram.nodes {
    for mask in 1..8 {
      all.push(
        form(word, [0, 1, 2].filter(bit => ((mask >> bit) & 1) == 1).map(bit => node.parsing[bit]))
      )
    }

    if node.head is some(head) {
      all.push(link(word, head, node.relation))
      if node.relation is :subject and diagram.nodes[head].relation is :main_verb {
        has_subject = true
      }
    } else {
      all.push(verb(word))
    }
  }

  if not has_subject { all.push(:implied_subject) }
  all
}

pub fn has_all(diagram: Diagram, answers: [Answer]) -> Bool {
  all = truths(diagram)
  answers.all(answer => all.has(answer))
}

pub fn verdict_on(passage: Passage, accepted: [Answer], answer: Answer) -> Verdict {
  if passage.diagrams.any(it => has_all(it, accepted + [answer])) { return :accepted }
  if passage.diagrams.any(it => has_all(it, [answer])) { return :other_reading }
  match answer {
    // Every word has every reading. The verbs have no mood, so they may be participles with a case.
    :form(said) => {
      may_be_true = passage.diagrams.any(diagram => {
        parsing = diagram.nodes[said.word].parsing
        parsing.has(:verb) and said.parsing.all(it => parsing.has(it) or it.category is :case)
      })

      if may_be_true { :extra_detail } else { :possible_form }
    }
    :connection(said) if passage.diagrams.any(it => it.nodes[said.word].head == said.head) =>
      :wrong_relation
    else => :wrong_connection
  }
}

pub fn wrong_features(passage: Passage, accepted: [Answer], answer: Answer) -> List<Feature>? {
  :form(said) = answer else return none
  if verdict_on(passage, accepted, answer) is not :possible_form { return none }

  // All that these readings leave out is a verb's case. The answers are in the grammar's order.
  parsing = passage.diagrams.filter(it => has_all(it, accepted))[0].nodes[said.word].parsing
  said.parsing.filter(feature => {
    is_left_out = parsing.has(:verb) and feature.category is :case
    not is_left_out and not passage.diagrams.any(it => has_all(it, [form(said.word, [feature])]))
  })
}
