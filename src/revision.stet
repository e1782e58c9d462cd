// How a passage may change while students are working on it. Attempts are always judged by its
// latest version, so a reading is valid from the moment that the instructor adds it.
import ./answers { Answer, is_open }
import ./attempt { Attempt }
import ./grammar { is_same }
import ./passage { Diagram, Passage }

// A revision may change anything else, such as a gloss, a translation or a construction's name.
pub fn keeps_diagrams(before: Passage, after: Passage) -> Bool {
  claim if result {
    every attempt: Attempt {
      if attempt.can_go_on(before) { attempt.can_go_on(after) }
    }
  }

  before.diagrams.all(approved => after.diagrams.any(diagram => is_same_reading(approved, diagram)))
}

fn is_same_reading(a: Diagram, b: Diagram) -> Bool {
  a.nodes.size == b.nodes.size and every word, node in a.nodes {
    node.head == b.nodes[word].head
      and node.relation == b.nodes[word].relation
      and is_same(node.parsing, b.nodes[word].parsing)
  }
}

// Answers that fitted one diagram together still do.
pub proof fn accepted_answers_stand(before: Passage, after: Passage, answers: [Answer]) {
  require keeps_diagrams(before, after)
  require before.diagrams.any(diagram => is_open(diagram, answers))
  claim after.diagrams.any(diagram => is_open(diagram, answers))
}
