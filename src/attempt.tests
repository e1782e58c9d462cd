import random
import ./model { pick, random_passage, truths }
import ./questions { Question }
import ./revision { revised }
import ./samples { form, light, link, love_named, named, verb }
import ./sketch { Place, sketch }

test "only an accepted answer that says something new is kept" {
  var attempt = Attempt()
  for answer in [
    verb(1),
    verb(1),
    verb(3),
    form(3, [:neuter, :singular]),
    form(3, [:singular]),
    link(3, 2, :modifier),
  ] {
    _ = attempt.answer(Catalog(), light(), answer)
  }

  expect attempt.answers == [verb(1), form(3, [:neuter, :singular])]
}

test "verdicts agree with a model that lists each diagram's truths" (seed: u32) {
  var rng = random.new(seed)
  passage = random_passage(edit rng)
  var attempt = Attempt(), accepted = List<Answer>()
  for _ in 0..20 {
    answer = model.random_answer(edit rng, passage)
    expected = model.verdict_on(passage, accepted, answer)
    expect attempt.answer(Catalog(), passage, answer) == expected
    if expected is :accepted { accepted.push(answer) }
  }
}

fn replies_to(answer: Answer, question: Question) -> Bool {
  match (question, answer) {
    (:main_verb, :main_verb(_)) | (:subject(_), :implied_subject) => true
    (:form(word), :form(said)) => said.word == word
    (:subject(head), :connection(said)) => said.head == head and said.relation is :subject
    (:dependent(head), :connection(said)) => said.head == head
    (:head(word), :connection(said)) => said.word == word
    else => false
  }
}

test "a student who follows any one diagram ends with that diagram" (seed: u32) {
  var rng = random.new(seed)
  passage = random_passage(edit rng)
  for diagram in passage.diagrams {
    var attempt = Attempt()
    while next_question(passage, attempt.answers) is some(question) {
      fresh = truths(diagram).filter(answer => not is_repeat(attempt.answers, answer))
      replies = fresh.filter(answer => replies_to(answer, question))
      expect not replies.is_empty()
      answer = pick(edit rng, if rng.below(5) == 0 { fresh } else { replies })  // Some run ahead.
      expect attempt.answer(Catalog(), passage, answer) is :accepted
    }

    entries = sketch(passage, attempt.answers)
    expect entries.map(it => it.parsing) == diagram.nodes.map(it => it.parsing)
    expect entries.map(it => it.place)
      == diagram.nodes.map(it => some(Place { head: it.head, relation: it.relation }))
    expect attempt.answers.size <= 4 * passage.words.size + 1
  }
}

test "a repeated name is judged anew, and is kept only if a revision has changed what it fits" {
  before = love_named(["a", "a"])
  after = revised(before, love_named(["b", "c"])) else panic("both are renamed")
  var attempt = Attempt()
  for _ in 0..2 { _ = attempt.answer(Catalog(), before, named(3, "a")) }
  expect attempt.answers.size == 1
  expect after.diagrams.map(it => is_open(it, attempt.answers)) == [true, true]

  expect attempt.answer(Catalog(), after, named(3, "a")) is :unknown_construction
  for _ in 0..2 {
    expect attempt.answer(Catalog(), after, named(3, "c")) is :accepted
  }

  expect attempt.answers.size == 2
  expect after.diagrams.map(it => is_open(it, attempt.answers)) == [false, true]
}
