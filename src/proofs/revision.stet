// Proves that a revision passes on the answers with the marks, and leaves finished attempts
// finished.
part of revision

// Of the marks that were in use, a diagram that wasn't added has just those of its forebears.
spec fn are_marks_from(marks: [Mark], before: Passage, forebears: [Size], word: Int) -> Bool {
  forebears.is_empty() or every mark: Mark {
    if any approved in before.diagrams { approved.has_mark(word, mark) } {
      marks.has(mark) == any old_at, approved in before.diagrams {
        forebears.has(old_at) and approved.has_mark(word, mark)
      }
    }
  }
}

spec fn has_marks_from(diagram: Diagram, before: Passage, forebears: [Size]) -> Bool {
  diagram.marks.size == diagram.nodes.size
    and every word, marks in diagram.marks { are_marks_from(marks, before, forebears, word) }
}

proof fn answers_follow_marks(
  before: Passage,
  after: Passage,
  forebears: [Size],
  at: Size,
  diagram: Diagram,
) {
  require at < after.diagrams.size, diagram.nodes == after.diagrams[at].nodes
  require every old_at: Size { forebears.has(old_at) == lives_on(before, after, old_at, at) }
  require has_marks_from(diagram, before, forebears)
  claim fits_as_forebears(before, after, at, diagram)

  prove every old_at, approved in before.diagrams {
    if lives_on(before, after, old_at, at) { are_twins(approved, diagram) }
  }

  prove every old_at, approved in before.diagrams {
    every answer: Answer {
      if lives_on(before, after, old_at, at) and answer.named_word() is none {
        fits(diagram, answer) == fits(approved, answer)
      }
    }
  }
}

proof fn unchanged_diagrams_stay_open(before: Passage, after: Passage, latest: Passage) {
  require changes_no_diagram(before, after), latest.diagrams.size == after.diagrams.size
  require every at, diagram in latest.diagrams { fits_as_forebears(before, after, at, diagram) }
  claim opens_the_same(before, latest)

  unchanged_diagrams_stay(before, after)
}

// Answers that fitted one diagram together still do.
pub proof fn accepted_answers_stand(before: Passage, after: Passage, attempt: Attempt) {
  require keeps_diagrams(before, after)
  require attempt.can_go_on(before)
  claim after.diagrams.any(diagram => is_open(diagram, attempt.answers))
}

// `later` is the attempt after any more answers. Once it has stopped asking for names, as
// `Progress.answer` has it do, neither those nor a revision can give it another question.
pub proof fn finished_attempts_stay_finished(
  before: Passage,
  after: Passage,
  earlier: Attempt,
  later: Attempt,
) {
  require keeps_diagrams(before, after), earlier.can_go_on(before), later.can_go_on(after)
  require earlier.is_finished(before), not later.asks_for_names
  require every answer in earlier.answers { later.answers.has(answer) }
  require next_question(after, earlier.answers) returns _
  claim later.is_finished(after)

  prove every approved in before.diagrams {
    every diagram in after.diagrams {
      if is_open(approved, earlier.answers)
          and has_marks_of(diagram, approved)
          and are_twins(approved, diagram) {
        is_open(diagram, earlier.answers) and is_drawn(diagram, earlier.answers)
      }
    }
  } by {
    twin_is_drawn(approved, diagram, earlier)
  }

  prove next_question(after, earlier.answers) is none | some(:construction(_))
  prove every diagram in after.diagrams {
    if is_open(diagram, later.answers) { is_drawn(diagram, later.answers) }
  } by {
    stays_drawn(diagram, earlier.answers, later.answers)
  }
}

proof fn twin_is_drawn(approved: Diagram, diagram: Diagram, attempt: Attempt) {
  require has_marks_of(diagram, approved), are_twins(approved, diagram)
  require is_open(approved, attempt.answers), is_drawn(approved, attempt.answers)
  claim is_open(diagram, attempt.answers) and is_drawn(diagram, attempt.answers)
}

proof fn stays_drawn(diagram: Diagram, earlier: [Answer], later: [Answer]) {
  require is_drawn(diagram, earlier), every answer in earlier { later.has(answer) }
  claim is_drawn(diagram, later)
}
