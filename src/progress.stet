// Which constructions a student has missed, across all of their attempts.
import server/store
import ./answers { Answer, Verdict, fits, is_open, judge, main_subject }
import ./attempt { Attempt }
import ./passage { Diagram, Passage }

// `needs` says how many clean finishes it will take to clear each missed construction.
pub type Progress {
  pub readonly needs: Map<Text, Int> = Map(),
  pub readonly latest: Text? = none,  // the passage that they started last
  attempts_begun: Size = 0,
}
  claim every _, need in @needs { need > 0 }

pub Progress is store.Row

pub fn Progress.new() -> Progress { Progress {} }

pub fn Progress.need(self, construction: Str) -> Int { @needs.get(construction) else 0 }

pub fn Progress.need_for(self, passage: Passage) -> Int {
  var total = 0
  for name in passage.constructions { total += @need(name) }
  total
}

pub fn Progress.begin(edit self, passage_id: Str) -> Attempt {
  @latest = passage_id
  @attempts_begun += 1
  Attempt(@attempts_begun)
}

// Gives the answer to the attempt, and records what it shows of the student.
pub fn Progress.answer(
  edit self,
  edit attempt: Attempt,
  passage: Passage,
  answer: Answer,
) -> Verdict {
  require answer.is_within(passage.words.size)
  claim result == judge(passage, old attempt.answers, answer)

  // A valid reading is never held against a student.
  claim if passage.diagrams.any(diagram => fits(diagram, answer)) {
    every name: Text { @need(name) <= (old self).need(name) }
  }

  // Once the diagram is finished, a student may try other answers freely.
  was_finished = attempt.is_finished(passage)
  verdict = attempt.answer(passage, answer)
  if was_finished { return verdict }

  if verdict.is_mistake {
    for name in missed_by(passage, attempt.answers, answer) {
      if attempt.note_missed(name) { @needs.increment(name) }
    }
  } else if attempt.is_finished(passage) {
    // This credits every diagram's constructions, and not only the student's. Otherwise a passage
    // would keep coming back for one that's only in a reading that they never choose.
    for name in passage.constructions {
      if not attempt.missed.has(name) { @ease(name) }
    }
  }

  verdict
}

fn Progress.ease(edit self, construction: Str) {
  claim every name: Text { @need(name) <= (old self).need(name) }

  need = @need(construction)
  if need > 1 { @needs[construction] = need - 1 } else { _ = @needs.swap_remove(construction) }
}

// Returns the constructions that a wrong answer misread, in any diagram that's still open.
fn missed_by(passage: Passage, earlier: [Answer], answer: Answer) -> Set<Text> {
  var names = Set<Text>()
  for diagram in passage.diagrams {
    if not is_open(diagram, earlier) { continue }
    for word, node in diagram.nodes {
      if misreads(answer, diagram, word) { names.add(node.construction_name()) }
    }
  }

  names
}

// A wrong answer misreads the word that it names, and any main verb or subject that it overlooked.
fn misreads(answer: Answer, diagram: Diagram, word: Size) -> Bool {
  node = diagram.nodes[word]
  match answer {
    :main_verb(verb) => word == verb.word or node.head is none
    :form(form) => word == form.word
    :connection(link) => word == link.word
      or (link.relation is :subject and node.relation is :subject and node.head == link.head)
    :implied_subject => main_subject(diagram) == word
  }
}
