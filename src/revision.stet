// How a passage may change while students are working on it. Attempts are always judged by its
// latest version, so a reading is valid from the moment that the instructor adds it.
import ./answers { is_open }
import ./attempt { Attempt }
import ./grammar { is_same }
import ./marks { merged }
import ./passage { Diagram, Passage }

// Returns none if one of the old diagrams doesn't live on.
pub fn revised(before: Passage, after: Passage) -> Passage? {
  forebears = forebears_in(before, after)
  if any old_at in 0..before.diagrams.size { not forebears.any(it => it.has(old_at)) } {
    return none
  }

  after.inheriting((at, word) => {
    if forebears[at].is_empty() { return none }
    merged(forebears[at].map(old_at => before.diagrams[old_at].marks[word]))
  })
}

// For each revised diagram, returns the positions of the old ones that live on as it.
fn forebears_in(before: Passage, after: Passage) -> List<List<Size>> {
  (olds, news) = (before.diagrams, after.diagrams)
  (old_names, new_names) = (olds.map(it => it.names()), news.map(it => it.names()))
  positions = List.filled_by(olds.size, at => Size(at))
  unchanged = List.filled_by(news.size, at => positions.filter(old_at => {
    old_names[old_at] == new_names[at] and is_same_reading(olds[old_at], news[at])
  }))

  List.filled_by(news.size, at => {
    is_renamed = at < olds.size
      and unchanged[at].is_empty()
      and not unchanged.any(it => it.has(at))
      and is_same_reading(olds[at], news[at])
    if is_renamed { [at] } else { unchanged[at] }
  })
}

// What the store checks of every change to a passage.
pub fn keeps_diagrams(before: Passage, after: Passage) -> Bool {
  claim if result {
    every attempt: Attempt {
      if attempt.can_go_on(before) { attempt.can_go_on(after) }
    }
  }

  before.diagrams.all(approved => after.diagrams.any(diagram => {
    has_marks_of(diagram, approved) and is_same_reading(approved, diagram)
  }))
}

fn has_marks_of(diagram: Diagram, older: Diagram) -> Bool {
  every word, marks in older.marks { marks.all(mark => diagram.has_mark(word, mark)) }
}

fn is_same_reading(a: Diagram, b: Diagram) -> Bool {
  a.nodes.size == b.nodes.size and every word, node in a.nodes {
    node.head == b.nodes[word].head
      and node.relation == b.nodes[word].relation
      and is_same(node.parsing, b.nodes[word].parsing)
  }
}

// Answers that fitted one diagram together still do.
pub proof fn accepted_answers_stand(before: Passage, after: Passage, attempt: Attempt) {
  require keeps_diagrams(before, after)
  require attempt.can_go_on(before)
  claim after.diagrams.any(diagram => is_open(diagram, attempt.answers))
}
