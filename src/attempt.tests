import random
import ./grammar { Feature, Parsing, Relation }
import ./passage { Draft, DraftDiagram, DraftNode, Word }
import ./questions { Question }
import ./samples { form, light, link, verb }
import ./sketch { Place, sketch }

test "only an accepted answer that says something new is kept" {
  var attempt = Attempt()
  for answer in [
    verb(1),
    verb(1),
    verb(3),
    form(3, [:neuter, :singular]),
    form(3, [:singular]),
    link(3, 2, :modifier),
  ] {
    _ = attempt.answer(light(), answer)
  }

  expect attempt.answers == [verb(1), form(3, [:neuter, :singular])]
}

// The rest of this file tries random sentences. They use few readings and relations, so that their
// diagrams often agree in part.
const readings: List<Parsing> = [
  [:verb, :middle, :singular],
  [:verb, :passive, :singular],
  [:noun, :nominative, :singular],
  [:noun, :accusative, :plural],
]

fn pick<T: Copy>(edit rng: random.Rng, choices: [T]) -> T { choices[rng.below(choices.size)] }

fn random_diagram(edit rng: random.Rng, size: Size) -> DraftDiagram {
  var order = List.filled_by(size, word => word)
  if rng.below(3) == 0 { rng.shuffle(edit order) }
  var nodes = List.filled(size, DraftNode { parsing: readings[rng.below(2)], relation: :main_verb })
  for at in 1..size {
    nodes[order[at]] = DraftNode {
      parsing: pick(edit rng, readings[1..]),
      head: order[rng.below(at)],
      relation: pick(edit rng, [Relation.subject, Relation.modifier]),
    }
  }

  DraftDiagram { nodes }
}

fn random_passage(edit rng: random.Rng) -> Passage {
  size = 1 + rng.below(5)
  Passage(Draft {
    reference: "random",
    words: List.filled(size, Word { text: "λόγος", readings }),
    diagrams: List.filled_by(1 + rng.below(5), _ => random_diagram(edit rng, size)),
  })
}

// The model: every statement that's true of a diagram, written out one by one.
fn truths(diagram: Diagram) -> List<Answer> {
  var all = List<Answer>(), has_subject = false
  for word, node in diagram.nodes {
    for mask in 1..8 {
      all.push(
        form(word, [0, 1, 2].filter(bit => ((mask >> bit) & 1) == 1).map(bit => node.parsing[bit]))
      )
    }

    if node.head is some(head) {
      all.push(link(word, head, node.relation))
      if node.relation is :subject and diagram.nodes[head].relation is :main_verb {
        has_subject = true
      }
    } else {
      all.push(verb(word))
    }
  }

  if not has_subject { all.push(:implied_subject) }
  all
}

// The model's verdict on an answer that no diagram has.
fn refusal_of(passage: Passage, answer: Answer) -> Verdict {
  match answer {
    // Every word has every reading. The verbs have no mood, so they may be participles with a case.
    :form(said) => {
      may_be_true = passage.diagrams.any(diagram => {
        parsing = diagram.nodes[said.word].parsing
        parsing.has(:verb) and said.parsing.all(it => parsing.has(it) or it.category is :case)
      })

      if may_be_true { :extra_detail } else { :possible_form }
    }
    :connection(said) if passage.diagrams.any(it => it.nodes[said.word].head == said.head) =>
      :wrong_relation
    else => :wrong_connection
  }
}

test "verdicts agree with a model that lists each diagram's truths" (seed: u32) {
  var rng = random.new(seed)
  passage = random_passage(edit rng)
  approved = passage.diagrams.map(diagram => truths(diagram))
  var attempt = Attempt(), open = copy approved
  for _ in 0..20 {
    source = if rng.below(2) == 0 {
      passage.diagrams
    } else {
      Passage(Draft {
        reference: "other",
        words: passage.words,
        diagrams: [random_diagram(edit rng, passage.words.size)],
      }).diagrams
    }

    answer = pick(edit rng, truths(pick(edit rng, source)))
    verdict = attempt.answer(passage, answer)
    if open.any(it => it.has(answer)) {
      expect verdict is :accepted
      open.retain(it => it.has(answer))
    } else if approved.any(it => it.has(answer)) {
      expect verdict is :other_reading
    } else {
      expect verdict == refusal_of(passage, answer)
    }
  }
}

fn replies_to(answer: Answer, question: Question) -> Bool {
  match (question, answer) {
    (:main_verb, :main_verb(_)) | (:subject(_), :implied_subject) => true
    (:form(word), :form(said)) => said.word == word
    (:subject(head), :connection(said)) => said.head == head and said.relation is :subject
    (:dependent(head), :connection(said)) => said.head == head
    (:head(word), :connection(said)) => said.word == word
    else => false
  }
}

test "a student who follows any one diagram ends with that diagram" (seed: u32) {
  var rng = random.new(seed)
  passage = random_passage(edit rng)
  for diagram in passage.diagrams {
    var attempt = Attempt()
    while next_question(passage, attempt.answers) is some(question) {
      fresh = truths(diagram).filter(answer => not is_repeat(attempt.answers, answer))
      replies = fresh.filter(answer => replies_to(answer, question))
      expect not replies.is_empty()
      answer = pick(edit rng, if rng.below(5) == 0 { fresh } else { replies })  // Some run ahead.
      expect attempt.answer(passage, answer) is :accepted
    }

    entries = sketch(passage, attempt.answers)
    expect entries.map(it => it.parsing) == diagram.nodes.map(it => it.parsing)
    expect entries.map(it => it.place)
      == diagram.nodes.map(it => some(Place { head: it.head, relation: it.relation }))
    expect attempt.answers.size <= 4 * passage.words.size + 1
  }
}
