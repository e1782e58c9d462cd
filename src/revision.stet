// How a passage may change while students are working on it. Attempts are always judged by its
// latest version, so a reading is valid from the moment that the instructor adds it.
part proofs/revision

import ./answers { Answer, fits, is_open }
import ./attempt { Attempt }
import ./grammar { is_same }
import ./marks { Mark, assign_marks, merged }
import ./passage { Diagram, Passage }
import ./questions { is_drawn, next_question }

// Returns none if one of the old diagrams doesn't live on, or may have been taken for its twin.
// Twins have the same heads, relations and parsings.
pub fn revised(before: Passage, after: Passage) -> Passage? {
  claim (result is not none)
    == ((every old_at in 0..before.diagrams.size {
      any at in 0..after.diagrams.size { lives_on(before, after, old_at, at) }
    }) and every at in 0..after.diagrams.size { not is_doubtful_renaming(before, after, at) })

  claim if result is some(latest) {
    latest.has_content_of(after) and keeps_diagrams(before, latest)
  }

  claim if result is some(latest) {
    every at, diagram in latest.diagrams { fits_as_forebears(before, after, at, diagram) }
  }

  // A revision that changes no diagram goes through, and opens or closes none for any student.
  claim if changes_no_diagram(before, after) {
    result is some(latest) and opens_the_same(before, latest)
  }

  forebears = forebears_in(before, after)
  if any old_at in 0..before.diagrams.size { not forebears.any(it => it.has(old_at)) } {
    return none
  }

  for at in 0..after.diagrams.size {
    if is_in_doubt(before, after, forebears, at) { return none }
  }

  latest = after.with_marks(
    List.filled_by(after.words.size, word => marks_for(before, after, forebears, word))
  )
  prove every at, diagram in latest.diagrams { has_marks_from(diagram, before, forebears[at]) }
  prove every old_at, approved in before.diagrams {
    every at, diagram in latest.diagrams {
      if forebears[at].has(old_at) {
        has_marks_of(diagram, approved) and is_same_reading(approved, diagram)
      }
    }
  }

  prove every at, diagram in latest.diagrams { fits_as_forebears(before, after, at, diagram) } by {
    answers_follow_marks(before, after, forebears[at], at, diagram)
  }

  proof if changes_no_diagram(before, after) { copies_stay_open(before, after, latest) }
  latest
}

// A renamed diagram is only known by its position. If it gains a twin or another translation, the
// instructor may have meant it to be its twin, and its students would get the opposite reading.
fn is_in_doubt(before: Passage, after: Passage, forebears: [List<Size>], at: Size) -> Bool {
  proved require at < after.diagrams.size,
    are_matches(forebears, after, (old_at, it) => lives_on(before, after, old_at, it))
  claim result == is_doubtful_renaming(before, after, at)

  (olds, news) = (before.diagrams, after.diagrams)
  if not forebears[at].has(at) or olds[at].names == news[at].names { return false }

  twins = news.count(it => is_same_reading(it, news[at]))
  twins > 1
    and (olds[at].translation != news[at].translation
      or twins > olds.count(it => is_same_reading(it, news[at]))
      or any other, it in news {
        forebears[other].is_empty() and is_same_reading(it, news[at])
      })
}

spec fn is_doubtful_renaming(before: Passage, after: Passage, at: Int) -> Bool {
  approved = before.diagrams.get(at) else return false
  diagram = after.diagrams.get(at) else return false
  twins = after.diagrams.count(it => is_same_reading(it, diagram))
  adds_twin = twins > before.diagrams.count(it => is_same_reading(it, diagram))
    or any other, twin in after.diagrams {
      is_same_reading(twin, diagram) and is_new(before, after, other)
    }

  lives_on(before, after, at, at)
    and approved.names != diagram.names
    and twins > 1
    and (adds_twin or approved.translation != diagram.translation)
}

// Returns the word's marks in each revised diagram.
fn marks_for(
  before: Passage,
  after: Passage,
  forebears: [List<Size>],
  word: Size,
) -> List<List<Mark>> {
  proved require forebears.size == after.diagrams.size
  proved require every old_at in 0..before.diagrams.size {
    any it in forebears { it.has(old_at) }
  }

  proved require every it in forebears {
    every old_at in it { old_at < before.diagrams.size }
  }

  claim result.size == forebears.size
  claim every at, marks in result { are_marks_from(marks, before, forebears[at], word) }

  names = after.diagrams.map(diagram => diagram.name(word))
  assign_marks(names, forebears.map(it => inherited_marks(before, it, word)))
}

// Returns none for a diagram that's new.
fn inherited_marks(before: Passage, forebears: [Size], word: Size) -> List<Mark>? {
  claim (result is none) == forebears.is_empty()
  claim if result is some(marks) {
    every mark: Mark {
      marks.has(mark) == any old_at in forebears { before.diagrams[old_at].has_mark(word, mark) }
    }
  }

  if forebears.is_empty() { return none }
  merged(forebears.map(old_at => before.diagrams[old_at].marks[word]))
}

// For each revised diagram, returns the positions of the old ones that live on as it.
fn forebears_in(before: Passage, after: Passage) -> List<List<Size>> {
  claim are_matches(result, after, (old_at, at) => lives_on(before, after, old_at, at))

  (olds, news) = (before.diagrams, after.diagrams)
  positions = List.filled_by(olds.size, at => Size(at))
  unchanged = List.filled_by(news.size, at => positions.filter(old_at => {
    olds[old_at].names == news[at].names and is_same_reading(olds[old_at], news[at])
  }))

  copies = List.filled_by(news.size, at => {
    unchanged[at].filter(old_at => olds[old_at].translation == news[at].translation)
  })

  in_place = List.filled_by(news.size, at => copies[at].filter(old_at => old_at == at))
  renamed = List.filled_by(news.size, at => {
    positions.filter(old_at => old_at == at and is_same_reading(olds[old_at], news[at]))
  })

  // The closest matches come first.
  copied = failing_that(in_place, copies)
  named_alike = failing_that(copied, unchanged)
  matched = failing_that(named_alike, renamed)

  // A diagram that's dropped joins those that differ from it only in translation.
  forebears = List.filled_by(news.size, at => matched[at] + unmatched(unchanged[at], matched))
  proof {
    copies_match(before, after, in_place, copies, copied)
    names_match(before, after, copied, unchanged, named_alike)
    places_match(before, after, named_alike, renamed, matched)
    dropped_ones_match(before, after, matched, unchanged, forebears)
  }

  forebears
}

// Each list has the old diagrams that match a revised one. This adds the `looser` matches among the
// diagrams that `closer` leaves over.
fn failing_that(closer: [List<Size>], looser: [List<Size>]) -> List<List<Size>> {
  require closer.size == looser.size
  claim adds_leftovers(result, closer, looser)

  List.filled_by(closer.size, at => {
    if closer[at].is_empty() { unmatched(looser[at], closer) } else { closer[at] }
  })
}

fn unmatched(olds: [Size], matches: [List<Size>]) -> List<Size> {
  olds.filter(old_at => not matches.any(it => it.has(old_at)))
}

spec fn adds_leftovers(all: [List<Size>], closer: [List<Size>], looser: [List<Size>]) -> Bool {
  all.size == closer.size == looser.size and every at, olds in all {
    every old_at: Size {
      olds.has(old_at)
        == (closer[at].has(old_at)
          or (looser[at].has(old_at)
            and closer[at].is_empty()
            and not closer.any(it => it.has(old_at))))
    }
  }
}

// For each revised diagram, `all` lists just the old ones that match it.
spec fn are_matches(all: [List<Size>], after: Passage, is_match: fn(Int, Int) -> Bool) -> Bool {
  all.size == after.diagrams.size and every at, olds in all {
    every old_at: Size { olds.has(old_at) == is_match(old_at, at) }
  }
}

spec fn is_new(before: Passage, after: Passage, at: Int) -> Bool {
  every old_at in 0..before.diagrams.size { not lives_on(before, after, old_at, at) }
}

// It's matched with the revised diagram, or it's dropped and differed only in translation.
spec fn lives_on(before: Passage, after: Passage, old_at: Int, at: Int) -> Bool {
  opaque

  claim if result {
    0 <= old_at < before.diagrams.size
      and 0 <= at < after.diagrams.size
      and is_same_reading(before.diagrams[old_at], after.diagrams[at])
  }

  approved = before.diagrams.get(old_at) else return false
  diagram = after.diagrams.get(at) else return false
  is_matched(before, after, old_at, at)
    or (is_unchanged(approved, diagram)
      and every other in 0..after.diagrams.size { not is_matched(before, after, old_at, other) })
}

// It keeps its names, or failing that, it's renamed in its place.
spec fn is_matched(before: Passage, after: Passage, old_at: Int, at: Int) -> Bool {
  opaque
  approved = before.diagrams.get(old_at) else return false
  diagram = after.diagrams.get(at) else return false
  keeps_names(before, after, old_at, at)
    or (old_at == at
      and is_same_reading(approved, diagram)
      and (every other in 0..after.diagrams.size { not keeps_names(before, after, old_at, other) })
      and every other in 0..before.diagrams.size { not keeps_names(before, after, other, at) })
}

// It keeps its translation too, or failing that, only its translation changes.
spec fn keeps_names(before: Passage, after: Passage, old_at: Int, at: Int) -> Bool {
  opaque
  approved = before.diagrams.get(old_at) else return false
  diagram = after.diagrams.get(at) else return false
  keeps_all(before, after, old_at, at)
    or (is_unchanged(approved, diagram)
      and (every other in 0..after.diagrams.size { not keeps_all(before, after, old_at, other) })
      and every other in 0..before.diagrams.size { not keeps_all(before, after, other, at) })
}

// It's just as it was, in its place, or failing that, in another.
spec fn keeps_all(before: Passage, after: Passage, old_at: Int, at: Int) -> Bool {
  opaque
  is_copy(before, after, old_at, at)
    and (old_at == at
      or not (is_copy(before, after, old_at, old_at) or is_copy(before, after, at, at)))
}

spec fn is_copy(before: Passage, after: Passage, old_at: Int, at: Int) -> Bool {
  approved = before.diagrams.get(old_at) else return false
  diagram = after.diagrams.get(at) else return false
  is_unchanged(approved, diagram) and approved.translation == diagram.translation
}

// A diagram that isn't new fits just the accepted answers that one of its forebears did. So no
// answer is lost, and none comes to fit a reading that it had ruled out.
spec fn fits_as_forebears(before: Passage, after: Passage, at: Int, diagram: Diagram) -> Bool {
  if is_new(before, after, at) { return true }

  every answer: Answer {
    if answer.is_storable() and any approved in before.diagrams { fits(approved, answer) } {
      fits(diagram, answer) == any old_at, approved in before.diagrams {
        lives_on(before, after, old_at, at) and fits(approved, answer)
      }
    }
  }
}

spec fn changes_no_diagram(before: Passage, after: Passage) -> Bool {
  before.diagrams.size == after.diagrams.size
    and every at in 0..after.diagrams.size { is_copy(before, after, at, at) }
}

spec fn opens_the_same(before: Passage, latest: Passage) -> Bool {
  before.diagrams.size == latest.diagrams.size and every attempt: Attempt {
    if attempt.can_go_on(before) {
      every at, diagram in latest.diagrams {
        is_open(diagram, attempt.answers) == is_open(before.diagrams[at], attempt.answers)
      }
    }
  }
}

spec fn is_unchanged(a: Diagram, b: Diagram) -> Bool {
  is_same_reading(a, b) and a.names == b.names
}

// What the store checks of every change to a passage.
pub fn keeps_diagrams(before: Passage, after: Passage) -> Bool {
  claim if result {
    every attempt: Attempt {
      if attempt.can_go_on(before) { attempt.can_go_on(after) }
    }
  }

  before.diagrams.all(approved => after.diagrams.any(diagram => {
    has_marks_of(diagram, approved) and is_same_reading(approved, diagram)
  }))
}

fn has_marks_of(diagram: Diagram, older: Diagram) -> Bool {
  every word, marks in older.marks {
    word >= older.nodes.size or marks.all(mark => diagram.has_mark(word, mark))
  }
}

fn is_same_reading(a: Diagram, b: Diagram) -> Bool {
  a.nodes.size == b.nodes.size and every word, node in a.nodes {
    node.head == b.nodes[word].head
      and node.relation == b.nodes[word].relation
      and (node.parsing == b.nodes[word].parsing or is_same(node.parsing, b.nodes[word].parsing))
  }
}

// Answers that fitted one diagram together still do.
pub proof fn accepted_answers_stand(before: Passage, after: Passage, attempt: Attempt) {
  require keeps_diagrams(before, after)
  require attempt.can_go_on(before)
  claim after.diagrams.any(diagram => is_open(diagram, attempt.answers))
}
