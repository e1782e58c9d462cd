// How a passage may change while students are working on it. Attempts are always judged by its
// latest version, so a reading is valid from the moment that the instructor adds it.
part proofs/revision

import ./answers { Answer, fits, is_open }
import ./attempt { Attempt }
import ./living_on {
  are_forebears, are_twins, changes_no_diagram, forebears_in, is_added, lives_on,
  unchanged_diagrams_stay,
}
import ./marks { Mark, assign_marks, merged }
import ./passage { Diagram, Passage }
import ./questions { is_drawn, next_question }

// Returns none if one of the old diagrams doesn't live on, or if a renaming is doubtful.
pub fn revised(before: Passage, after: Passage) -> Passage? {
  claim (result is not none)
    == ((every old_at in 0..before.diagrams.size {
      any at in 0..after.diagrams.size { lives_on(before, after, old_at, at) }
    }) and every at in 0..after.diagrams.size { not is_doubtful_renaming(before, after, at) })

  claim if result is some(latest) {
    latest.has_content_of(after) and keeps_diagrams(before, latest)
  }

  claim if result is some(latest) {
    every at, diagram in latest.diagrams { fits_as_forebears(before, after, at, diagram) }
  }

  // A revision that changes no diagram goes through, and opens or closes none for any student.
  claim if changes_no_diagram(before, after) {
    result is some(latest) and opens_the_same(before, latest)
  }

  forebears = forebears_in(before, after)
  if any old_at in 0..before.diagrams.size { not forebears.any(it => it.has(old_at)) } {
    return none
  }

  for at in 0..after.diagrams.size {
    if is_doubtful(before, after, forebears, at) { return none }
  }

  latest = after.with_marks(
    List.filled_by(after.words.size, word => marks_for(before, after, forebears, word))
  )
  prove every at, diagram in latest.diagrams { has_marks_from(diagram, before, forebears[at]) }
  prove every old_at, approved in before.diagrams {
    every at, diagram in latest.diagrams {
      if forebears[at].has(old_at) {
        has_marks_of(diagram, approved) and are_twins(approved, diagram)
      }
    }
  }

  prove every at, diagram in latest.diagrams { fits_as_forebears(before, after, at, diagram) } by {
    answers_follow_marks(before, after, forebears[at], at, diagram)
  }

  proof if changes_no_diagram(before, after) { unchanged_diagrams_stay_open(before, after, latest) }
  latest
}

// A renamed diagram is only known by its position. If it gains a twin or another translation, the
// instructor may have meant it to be its twin, and its students would get the opposite reading.
fn is_doubtful(before: Passage, after: Passage, forebears: [List<Size>], at: Size) -> Bool {
  proved require at < after.diagrams.size, are_forebears(forebears, before, after)
  claim result == is_doubtful_renaming(before, after, at)

  (olds, news) = (before.diagrams, after.diagrams)
  is_renamed = forebears[at].has(at) and olds[at].names != news[at].names
  if not is_renamed { return false }

  prove every other, own in forebears { own.is_empty() or lives_on(before, after, own[0], other) }
  twins = news.count(it => are_twins(it, news[at]))
  twins > 1
    and (olds[at].translation != news[at].translation
      or twins > olds.count(it => are_twins(it, news[at]))
      or any other, it in news { forebears[other].is_empty() and are_twins(it, news[at]) })
}

spec fn is_doubtful_renaming(before: Passage, after: Passage, at: Int) -> Bool {
  approved = before.diagrams.get(at) else return false
  diagram = after.diagrams.get(at) else return false
  twins = after.diagrams.count(it => are_twins(it, diagram))
  adds_twin = twins > before.diagrams.count(it => are_twins(it, diagram))
    or any other, twin in after.diagrams {
      are_twins(twin, diagram) and is_added(before, after, other)
    }

  is_renamed = lives_on(before, after, at, at) and approved.names != diagram.names
  is_renamed and twins > 1 and (adds_twin or approved.translation != diagram.translation)
}

// Returns the word's marks in each revised diagram.
fn marks_for(
  before: Passage,
  after: Passage,
  forebears: [List<Size>],
  word: Size,
) -> List<List<Mark>> {
  proved require forebears.size == after.diagrams.size
  proved require every old_at in 0..before.diagrams.size {
    any it in forebears { it.has(old_at) }
  }

  proved require every it in forebears {
    every old_at in it { old_at < before.diagrams.size }
  }

  claim result.size == forebears.size
  claim every at, marks in result { are_marks_from(marks, before, forebears[at], word) }

  names = after.diagrams.map(diagram => diagram.name(word))
  assign_marks(names, forebears.map(it => inherited_marks(before, it, word)))
}

// Returns none for a diagram that was added.
fn inherited_marks(before: Passage, forebears: [Size], word: Size) -> List<Mark>? {
  claim (result is none) == forebears.is_empty()
  claim if result is some(marks) {
    every mark: Mark {
      marks.has(mark) == any old_at in forebears { before.diagrams[old_at].has_mark(word, mark) }
    }
  }

  if forebears.is_empty() { return none }
  merged(forebears.map(old_at => before.diagrams[old_at].marks[word]))
}

// A diagram that wasn't added fits just the accepted answers that one of its forebears did. So no
// answer is lost, and none comes to fit a reading that it had ruled out.
spec fn fits_as_forebears(before: Passage, after: Passage, at: Int, diagram: Diagram) -> Bool {
  if is_added(before, after, at) { return true }

  every answer: Answer {
    if answer.is_storable() and any approved in before.diagrams { fits(approved, answer) } {
      fits(diagram, answer) == any old_at, approved in before.diagrams {
        lives_on(before, after, old_at, at) and fits(approved, answer)
      }
    }
  }
}

spec fn opens_the_same(before: Passage, latest: Passage) -> Bool {
  before.diagrams.size == latest.diagrams.size and every attempt: Attempt {
    if attempt.can_go_on(before) {
      every at, diagram in latest.diagrams {
        is_open(diagram, attempt.answers) == is_open(before.diagrams[at], attempt.answers)
      }
    }
  }
}

// What the store checks of every change to a passage.
pub fn keeps_diagrams(before: Passage, after: Passage) -> Bool {
  claim if result {
    every attempt: Attempt {
      if attempt.can_go_on(before) { attempt.can_go_on(after) }
    }
  }

  before.diagrams.all(approved => after.diagrams.any(diagram => {
    has_marks_of(diagram, approved) and are_twins(approved, diagram)
  }))
}

fn has_marks_of(diagram: Diagram, older: Diagram) -> Bool {
  every word, marks in older.marks {
    word >= older.nodes.size or marks.all(mark => diagram.has_mark(word, mark))
  }
}
