// Why passing on the marks passes on the answers.
part of revision

// These four take `forebears_in` through the rule for living on, a step at a time.
proof fn copies_match(
  before: Passage,
  after: Passage,
  closer: [List<Size>],
  looser: [List<Size>],
  all: [List<Size>],
) {
  require adds_leftovers(all, closer, looser)
  require are_matches(
    closer,
    after,
    (old_at, at) => old_at == at and is_copy(before, after, old_at, at),
  )
  require are_matches(looser, after, (old_at, at) => is_copy(before, after, old_at, at))
  claim are_matches(all, after, (old_at, at) => keeps_all(before, after, old_at, at))
}

proof fn names_match(
  before: Passage,
  after: Passage,
  closer: [List<Size>],
  looser: [List<Size>],
  all: [List<Size>],
) {
  require adds_leftovers(all, closer, looser), are_unchanged(looser, before, after)
  require are_matches(closer, after, (old_at, at) => keeps_all(before, after, old_at, at))
  claim are_matches(all, after, (old_at, at) => keeps_names(before, after, old_at, at))

  prove every at, olds in closer { olds.is_empty() or keeps_all(before, after, olds[0], at) }
}

proof fn places_match(
  before: Passage,
  after: Passage,
  closer: [List<Size>],
  looser: [List<Size>],
  all: [List<Size>],
) {
  require adds_leftovers(all, closer, looser)
  require are_matches(closer, after, (old_at, at) => keeps_names(before, after, old_at, at))
  require are_matches(looser, after, (old_at, at) => {
    old_at == at
      and before.diagrams.get(at) is some(approved)
      and after.diagrams.get(at) is some(diagram)
      and is_same_reading(approved, diagram)
  })

  claim are_matches(all, after, (old_at, at) => is_matched(before, after, old_at, at))

  prove every at, olds in closer { olds.is_empty() or keeps_names(before, after, olds[0], at) }
}

proof fn dropped_ones_match(
  before: Passage,
  after: Passage,
  matched: [List<Size>],
  unchanged: [List<Size>],
  all: [List<Size>],
) {
  require are_matches(matched, after, (old_at, at) => is_matched(before, after, old_at, at))
  require are_unchanged(unchanged, before, after), all.size == matched.size
  require every at, olds in all {
    every old_at: Size {
      olds.has(old_at)
        == (matched[at].has(old_at)
          or (unchanged[at].has(old_at) and not matched.any(it => it.has(old_at))))
    }
  }

  claim are_matches(all, after, (old_at, at) => lives_on(before, after, old_at, at))
}

spec fn are_unchanged(all: [List<Size>], before: Passage, after: Passage) -> Bool {
  are_matches(all, after, (old_at, at) => {
    before.diagrams.get(old_at) is some(approved)
      and after.diagrams.get(at) is some(diagram)
      and is_unchanged(approved, diagram)
  })
}

// Of the marks that were in use, a diagram that isn't new has just those of its forebears.
spec fn are_marks_from(marks: [Mark], before: Passage, forebears: [Size], word: Int) -> Bool {
  forebears.is_empty() or every mark: Mark {
    if any approved in before.diagrams { approved.has_mark(word, mark) } {
      marks.has(mark) == any old_at, approved in before.diagrams {
        forebears.has(old_at) and approved.has_mark(word, mark)
      }
    }
  }
}

spec fn has_marks_from(diagram: Diagram, before: Passage, forebears: [Size]) -> Bool {
  diagram.marks.size == diagram.nodes.size
    and every word, marks in diagram.marks { are_marks_from(marks, before, forebears, word) }
}

proof fn answers_follow_marks(
  before: Passage,
  after: Passage,
  forebears: [Size],
  at: Size,
  diagram: Diagram,
) {
  require at < after.diagrams.size, diagram.nodes == after.diagrams[at].nodes
  require every old_at: Size { forebears.has(old_at) == lives_on(before, after, old_at, at) }
  require has_marks_from(diagram, before, forebears)
  claim fits_as_forebears(before, after, at, diagram)

  prove every old_at, approved in before.diagrams {
    if lives_on(before, after, old_at, at) { is_same_reading(approved, diagram) }
  }

  prove every old_at, approved in before.diagrams {
    every answer: Answer {
      if lives_on(before, after, old_at, at) and answer.named_word() is none {
        fits(diagram, answer) == fits(approved, answer)
      }
    }
  }
}

proof fn copies_stay_open(before: Passage, after: Passage, latest: Passage) {
  require changes_no_diagram(before, after), latest.diagrams.size == after.diagrams.size
  require every at, diagram in latest.diagrams { fits_as_forebears(before, after, at, diagram) }
  claim opens_the_same(before, latest)

  prove every at in 0..after.diagrams.size { keeps_all(before, after, at, at) }
  prove every at in 0..after.diagrams.size { is_matched(before, after, at, at) }
  prove every old_at in 0..before.diagrams.size {
    every at in 0..after.diagrams.size { lives_on(before, after, old_at, at) == (old_at == at) }
  }
}

// `later` is the attempt after any more answers. Once it has stopped asking for names, as
// `Progress.answer` has it do, neither those nor a revision can give it another question.
pub proof fn finished_attempts_stay_finished(
  before: Passage,
  after: Passage,
  earlier: Attempt,
  later: Attempt,
) {
  require keeps_diagrams(before, after), earlier.can_go_on(before), later.can_go_on(after)
  require earlier.is_finished(before), not later.asks_for_names
  require every answer in earlier.answers { later.answers.has(answer) }
  require next_question(after, earlier.answers) returns _
  claim later.is_finished(after)

  prove every approved in before.diagrams {
    every diagram in after.diagrams {
      if is_open(approved, earlier.answers)
          and has_marks_of(diagram, approved)
          and is_same_reading(approved, diagram) {
        is_open(diagram, earlier.answers) and is_drawn(diagram, earlier.answers)
      }
    }
  } by {
    heir_is_drawn(approved, diagram, earlier)
  }

  prove next_question(after, earlier.answers) is none | some(:construction(_))
  prove every diagram in after.diagrams {
    if is_open(diagram, later.answers) { is_drawn(diagram, later.answers) }
  } by {
    stays_drawn(diagram, earlier.answers, later.answers)
  }
}

proof fn heir_is_drawn(approved: Diagram, diagram: Diagram, attempt: Attempt) {
  require has_marks_of(diagram, approved), is_same_reading(approved, diagram)
  require is_open(approved, attempt.answers), is_drawn(approved, attempt.answers)
  claim is_open(diagram, attempt.answers) and is_drawn(diagram, attempt.answers)
}

proof fn stays_drawn(diagram: Diagram, earlier: [Answer], later: [Answer]) {
  require is_drawn(diagram, earlier), every answer in earlier { later.has(answer) }
  claim is_drawn(diagram, later)
}
