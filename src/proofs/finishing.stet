// Proves that a student can always finish: each question has a reply that's accepted, and each
// accepted reply leaves less to say.
part of questions

spec fn replies_to(answer: Answer, question: Question) -> Bool {
  match question {
    :main_verb => answer is :main_verb(_)
    :form(word) => answer is :form(form) and form.word == word
    :subject(verb) => answer is :implied_subject
      or (answer is :connection(link) and link.head == verb and link.relation is :subject)
    :dependent(head) => answer is :connection(link) and link.head == head
    :head(word) => answer is :connection(link) and link.word == word
    :construction(word) => answer.named_word() == word
  }
}

spec fn has_reply(diagram: Diagram, answers: [Answer], question: Question) -> Bool {
  any reply: Answer {
    replies_to(reply, question) and fits(diagram, reply) and is_new(answers, reply)
  }
}

// Whichever open diagram the student follows, it has a reply that says something new.
pub proof fn each_question_has_a_reply(
  passage: Passage,
  number: Size,
  answers: [Answer],
  question: Question,
) {
  require number < passage.diagrams.size, is_open(passage.diagrams[number], answers)
  require next_question(passage, answers) == question
  claim has_reply(passage.diagrams[number], answers, question)

  diagram = passage.diagrams[number]
  nodes = diagram.nodes
  match question {
    :main_verb => if nodes.find_where(node => node.head is none) is some(word) {
      is_a_reply(diagram, answers, question, :main_verb(MainVerb { word }))
    }
    :form(word) =>
      is_a_reply(diagram, answers, question, :form(Form { word, parsing: nodes[word].parsing }))
    :subject(head) => match main_subject(diagram) {
      some(word) => is_a_reply(diagram, answers, question, :connection(Connection {
        word,
        head,
        relation: :subject,
      }))
      none => is_a_reply(diagram, answers, question, :implied_subject)
    }
    :dependent(head) => prove every word, node in nodes {
      if node.head == head and not has_placed(answers, word) {
        has_reply(diagram, answers, question)
      }
    } by {
      is_a_reply(diagram, answers, question, :connection(Connection {
        word,
        head,
        relation: node.relation,
      }))
    }
    :head(word) => if nodes[word].head is some(head) {
      is_a_reply(diagram, answers, question, :connection(Connection {
        word,
        head,
        relation: nodes[word].relation,
      }))
    }
    :construction(word) => match diagram.name(word) {
      some(name) =>
        is_a_reply(diagram, answers, question, :construction(Construction { word, name }))
      none => is_a_reply(diagram, answers, question, :no_construction(NoConstruction { word }))
    }
  }
}

proof fn is_a_reply(diagram: Diagram, answers: [Answer], question: Question, reply: Answer) {
  require replies_to(reply, question), fits(diagram, reply), is_new(answers, reply)
  claim has_reply(diagram, answers, question)
}

// How many places, features and names the student has yet to give, and one more for an implied
// subject.
spec fn left_to_say(diagram: Diagram, answers: [Answer]) -> Int {
  range_list(0, diagram.nodes.size).sum(word => left_of_word(diagram, answers, word))
    + Int(not answers.has(:implied_subject))
}

spec fn left_of_word(diagram: Diagram, answers: [Answer], word: Int) -> Int {
  claim result >= 0

  node = diagram.nodes.get(word) else return 0
  Int(not has_placed(answers, word))
    + Int(not has_named(answers, word))
    + node.parsing.count(feature => not has_said(answers, word, feature))
}

// `Attempt.answer` keeps each accepted answer that's new, so the questions come to an end.
pub proof fn each_new_answer_leaves_less(diagram: Diagram, answers: [Answer], answer: Answer) {
  require fits(diagram, answer), is_new(answers, answer)
  claim 0 <= left_to_say(diagram, answers + [answer]) < left_to_say(diagram, answers)

  after = answers + [answer]
  words = range_list(0, diagram.nodes.size)

  if word_of(answer) is some(word) {
    // The word that the answer is about has less left, and no other word has more.
    word_has_less(diagram, answers, answer, word)
    sum_is_less(
      words,
      word,
      it => left_of_word(diagram, after, it),
      it => left_of_word(diagram, answers, it),
    )
  }
}

proof fn sum_is_less(items: [Int], at: Int, f: fn(Int) -> Int, g: fn(Int) -> Int) {
  require 0 <= at < items.size,
    f(items[at]) < g(items[at]),
    every item in items { f(item) <= g(item) }
  claim items.sum(f) < items.sum(g)
}

proof fn word_has_less(diagram: Diagram, answers: [Answer], answer: Answer, word: Int) {
  require fits(diagram, answer), is_new(answers, answer)
  claim left_of_word(diagram, answers + [answer], word) <= left_of_word(diagram, answers, word)
  claim if word_of(answer) == word {
    left_of_word(diagram, answers + [answer], word) < left_of_word(diagram, answers, word)
  }
}
