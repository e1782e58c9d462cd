// What a student is sent of their attempt. It shows an approved diagram only once they've finished.
import json { Json }
import ./answers { Answer, is_open }
import ./attempt { Attempt }
import ./catalog { Catalog }
import ./choices { choices_for, offers_own_names }
import ./grammar { Category, Feature, Relation }
import ./passage { Node, Passage }
import ./questions { Question }
import ./sketch { Entry, has_placed, has_said, names_shown, sketch }
import ./wording

pub data AttemptView is Json {
  reference: Text,
  words: List<WordView>,
  open_diagrams: Int,
  finished: Bool,
  question: QuestionView?,
  approved: List<DiagramView>?,
}

// A word, with what the student has said of it so far.
pub data WordView is Json {
  word: Size,
  text: Text,
  gloss: Text?,
  parsing: List<Feature>,
  head: Size?,
  relation: Relation?,
  construction: Text?,
}

pub type QuestionKind = main_verb | form | subject | dependent | head | construction

pub data QuestionView {
  kind: QuestionKind,
  word: Size? = none,
  missing: List<Category>? = none,
  prompt: Text,
  choices: List<Text>? = none,
}

pub QuestionView is Json { kind as "type" }

pub data DiagramView is Json { is_yours: Bool, translation: Text?, nodes: List<Node> }

pub fn attempt_view(library: Catalog, passage: Passage, attempt: Attempt) -> AttemptView {
  claim result.words.size == passage.words.size
  claim every at, shown in result.words {
    shown.word == at and shown.text == passage.words[at].text
  }

  claim result.finished == attempt.is_finished(passage)
  claim (result.question is none) == result.finished
  claim if attempt.question(passage) is some(asked) {
    result.question is some(shown) and asks(shown, asked)
  }

  claim if attempt.question(passage) is some(:construction(word)) {
    result.question?.choices is some(choices)
      and offers_own_names(choices, passage, attempt.answers, word)
  }

  claim if not result.finished { result.approved is none }
  claim every at, shown in result.words {
    shown.construction == names_shown(passage, attempt.answers)[at]
  }

  // Every word that the student has placed or parsed is shown so, and no other is.
  claim every at, shown in result.words {
    (shown.relation is not none) == has_placed(attempt.answers, at) and every feature: Feature {
      shown.parsing.has(feature) == has_said(attempt.answers, at, feature)
    }
  }

  // A finished diagram is an approved one.
  claim if result.finished {
    every diagram in passage.diagrams {
      if is_open(diagram, attempt.answers) {
        every at, node in diagram.nodes { shows(result.words[at], node) }
      }
    }
  }

  answers = attempt.answers
  question = attempt.question(passage)
  AttemptView {
    reference: passage.reference,
    words: word_views(passage, sketch(passage, answers), names_shown(passage, answers)),
    open_diagrams: passage.diagrams.count(diagram => is_open(diagram, answers)),
    finished: question is none,
    question: question.map(asked => question_view(library, passage, answers, asked)),
    approved: if question is none { diagram_views(passage, answers) } else { none },
  }
}

spec fn shows(shown: WordView, node: Node) -> Bool {
  shown.head == node.head
    and shown.relation == node.relation
    and (every feature in node.parsing { shown.parsing.has(feature) })
    and (every feature in shown.parsing { node.parsing.has(feature) })
}

spec fn asks(shown: QuestionView, question: Question) -> Bool {
  match question {
    :main_verb => shown.kind is :main_verb and shown.word is none
    :form(word) => shown.kind is :form and shown.word == word
    :subject(word) => shown.kind is :subject and shown.word == word
    :dependent(word) => shown.kind is :dependent and shown.word == word
    :head(word) => shown.kind is :head and shown.word == word
    :construction(word) => shown.kind is :construction and shown.word == word
  }
}

fn word_views(passage: Passage, entries: [Entry], names: [Text?]) -> List<WordView> {
  List.filled_by(passage.words.size, at => WordView {
    word: at,
    text: passage.words[at].text,
    gloss: passage.words[at].gloss,
    parsing: entries[at].parsing,
    head: entries[at].place?.head,
    relation: entries[at].place?.relation,
    construction: names[at],
  })
}

fn question_view(
  library: Catalog,
  passage: Passage,
  answers: [Answer],
  question: Question,
) -> QuestionView {
  prompt = wording.prompt(passage, answers, question)
  match question {
    :main_verb => QuestionView { kind: :main_verb, prompt }
    :form(word) => QuestionView {
      kind: :form,
      word,
      missing: wording.missing_categories(passage, answers, word),
      prompt,
    }
    :subject(word) => QuestionView { kind: :subject, word, prompt }
    :dependent(word) => QuestionView { kind: :dependent, word, prompt }
    :head(word) => QuestionView { kind: :head, word, prompt }
    :construction(word) => QuestionView {
      kind: :construction,
      word,
      prompt,
      choices: choices_for(library, passage, answers, word),
    }
  }
}

fn diagram_views(passage: Passage, answers: [Answer]) -> List<DiagramView> {
  passage.diagrams.map(diagram => DiagramView {
    is_yours: is_open(diagram, answers),
    translation: diagram.translation,
    nodes: diagram.nodes.map(node => node.shown()),
  })
}
