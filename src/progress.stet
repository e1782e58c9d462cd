// Which constructions a student has missed, across all of their attempts.
part proofs/progress, upgrades/progress

import server/store
import ./answers {
  Answer, Verdict, as_kept, fits, is_main_subject, is_open, judge, main_subject, word_of,
}
import ./attempt { Attempt, extends_by }
import ./catalog { Catalog }
import ./names { normalized }
import ./passage { Diagram, Passage, constructions_in }
import ./questions { next_question }
import ./sketch { has_named, names_shown }

// `needs` says how many clean finishes it will take to clear each missed construction.
pub type Progress {
  pub readonly needs: Map<Text, Int> = Map(),
  pub readonly latest: Text? = none,  // the passage that they started last
  pub readonly attempts_begun: Size = 0,
}
  claim every _, need in @needs { need > 0 }

pub fn Progress.new() -> Progress { Progress {} }

pub fn Progress.need(self, construction: Str) -> Int { @needs.get(construction) else 0 }

pub fn Progress.need_for(self, passage: Passage) -> Int {
  claim result >= 0
  claim (result > 0) == any name in passage.constructions { @need(name) > 0 }

  var total = 0
  for name in passage.constructions { total += @need(name) }
  total
}

pub fn Progress.begin(edit self, passage_id: Str) -> Attempt {
  claim @latest == passage_id and identical(@needs, old @needs)
  claim result.answers.is_empty() and result.missed.is_empty() and result.asks_for_names

  @latest = passage_id
  @attempts_begun += 1
  Attempt(@attempts_begun)
}

// Gives the answer to the attempt, and records what it shows of the student. The rules that its
// claims keep are those of NOTES.md.
pub fn Progress.answer(
  edit self,
  edit attempt: Attempt,
  library: Catalog,
  passage: Passage,
  answer: Answer,
) -> Verdict {
  require answer.is_within(passage.words.size)
  spec counts = not (old attempt).is_finished(passage)

  // Rule 1, answers. It's judged, and kept if it's accepted and new.
  claim result == judge(library, passage, old attempt.answers, answer)
  claim if result is :accepted {
    extends_by(attempt.answers, old attempt.answers, as_kept(passage, answer))
  } else {
    attempt.answers == old attempt.answers
  }

  // Rule 2, valid readings. They're never held against a student.
  claim if passage.diagrams.any(diagram => fits(diagram, answer)) {
    every name: Text { @need(name) <= (old self).need(name) }
  }

  // Rule 5, practice. A mistake counts against just the constructions that it misread.
  claim if counts and result.is_mistake {
    are_misses_noted(old attempt, attempt, passage, answer)
      and are_misses_counted(old self, self, old attempt, passage, answer)
  }

  claim if not (counts and result.is_mistake) {
    every name: Text { attempt.missed.has(name) == (old attempt).missed.has(name) }
  }

  // Rule 7, keeping answers. The answer that leaves nothing to ask finishes the attempt for good.
  claim if counts {
    attempt.is_finished(passage) == (next_question(passage, attempt.answers) is none)
  }

  claim if counts and result is :accepted {
    attempt.asks_for_names == (next_question(passage, attempt.answers) is not none)
  }

  claim if not counts { attempt.asks_for_names == old attempt.asks_for_names }

  // Rule 9, finishing. Nothing else changes a count, and it clears only the student's own names.
  claim if not (counts and result.is_mistake) {
    every name: Text {
      falls = counts and attempt.is_finished(passage) and is_eased(passage, attempt, name)
      @need(name) == if falls { max((old self).need(name) - 1, 0) } else { (old self).need(name) }
    }
  }

  claim every name: Text {
    if @need(name) < (old self).need(name) { may_be_cleared(passage, attempt, name) }
  }

  // Rule 9 also leaves no new need for another reading's name. Answers never raise what the student
  // needs apart from this attempt, and at the end that's all there is of such a name.
  claim every name: Text {
    need_apart_from(self, attempt, name) <= need_apart_from(old self, old attempt, name)
  }

  claim if counts and attempt.is_finished(passage) {
    every name: Text {
      if is_only_in_other_readings(passage, attempt.answers, name) {
        @need(name) <= need_apart_from(old self, old attempt, name)
      }
    }
  }

  // Once it's finished, a student may try other answers freely.
  if attempt.is_finished(passage) { return attempt.answer(library, passage, answer) }

  attempt.catch_up()
  verdict = attempt.answer(library, passage, answer)
  if verdict.is_mistake {
    @count_missed(edit attempt, missed_by(passage, attempt.answers, answer))
  } else if attempt.is_finished(passage) {
    attempt.finish_for_good()
    for name in eased(passage, attempt) { @ease(name) }
  }

  verdict
}

spec fn are_misses_noted(before: Attempt, after: Attempt, passage: Passage, wrong: Answer) -> Bool {
  every name: Text {
    after.missed.has(name)
      == (before.missed.has(name) or is_missed(passage, before.answers, wrong, name))
  }
}

spec fn are_misses_counted(
  before: Progress,
  after: Progress,
  attempt: Attempt,
  passage: Passage,
  wrong: Answer,
) -> Bool {
  every name: Text {
    if is_missed(passage, attempt.answers, wrong, name) {
      after.need(name) == raised(before, attempt, name)
    } else {
      after.need(name) == before.need(name)
    }
  }
}

// Apart from taking back what the attempt added, a name is only cleared if the student answered for
// a word that their own diagram gives it to, or if it's a relation that stands in for one.
spec fn may_be_cleared(passage: Passage, attempt: Attempt, name: Str) -> Bool {
  (attempt.missed.has(name) and is_only_in_other_readings(passage, attempt.answers, name))
    or any diagram in passage.diagrams {
      any word, node in diagram.nodes {
        (diagram.name(word) is none and node.relation.label == name)
          or (diagram.name(word) == name
            and is_open(diagram, attempt.answers)
            and has_named(attempt.answers, word))
      }
    }
}

// Returns the constructions whose counts fall as the attempt is finished.
fn eased(passage: Passage, attempt: Attempt) -> Set<Text> {
  claim every name: Text { result.has(name) == is_eased(passage, attempt, name) }

  practiced(passage, attempt.answers).difference(attempt.missed).union(taken_back(passage, attempt))
}

// The attempt practiced it without missing it, or missed it in a reading that wasn't followed.
spec fn is_eased(passage: Passage, attempt: Attempt, name: Str) -> Bool {
  if attempt.missed.has(name) {
    is_only_in_other_readings(passage, attempt.answers, name)
  } else {
    is_practiced(passage, attempt.answers, name)
  }
}

// A mistake counts against every reading that's open. Following their own reading again would never
// clear another's name, so the passage would keep coming back for it.
fn taken_back(passage: Passage, attempt: Attempt) -> Set<Text> {
  claim every name: Text {
    result.has(name)
      == (attempt.missed.has(name) and is_only_in_other_readings(passage, attempt.answers, name))
  }

  given = passage.diagrams.flat_map(diagram => diagram.names.filter_map(name => name))
  own = constructions_in(passage.diagrams.filter(diagram => is_open(diagram, attempt.answers)))
  attempt.missed.intersection(Set.of(given)).difference(own)
}

// A name has to be shown on one of the student's words. They're never asked for a relation that
// stands in for one, so any diagram's counts, or a passage would keep coming back for it.
fn practiced(passage: Passage, answers: [Answer]) -> Set<Text> {
  claim every name: Text { result.has(name) == is_practiced(passage, answers, name) }

  var names = Set.of(names_shown(passage, answers).filter_map(name => name))
  for diagram in passage.diagrams {
    for word, node in diagram.nodes {
      if diagram.name(word) is none { names.add(node.relation.label) }
    }
  }

  names
}

spec fn is_practiced(passage: Passage, answers: [Answer], name: Str) -> Bool {
  (any shown in names_shown(passage, answers) { shown == name })
    or any diagram in passage.diagrams {
      any word, node in diagram.nodes { diagram.name(word) is none and node.relation.label == name }
    }
}

// The instructor gives a word this name, but no diagram that's open gives practice in it.
spec fn is_only_in_other_readings(passage: Passage, answers: [Answer], name: Str) -> Bool {
  (any diagram in passage.diagrams {
    any given in diagram.names { given == name }
  })
    and every diagram in passage.diagrams {
      not is_open(diagram, answers) or every word, node in diagram.nodes {
        if diagram.name(word) is some(given) { given != name } else { node.relation.label != name }
      }
    }
}

// The need without what the attempt has added to it. When an attempt begins, that's the whole need.
spec fn need_apart_from(progress: Progress, attempt: Attempt, name: Str) -> Int {
  max(progress.need(name) - Int(attempt.missed.has(name)), 0)
}

fn Progress.count_missed(edit self, edit attempt: Attempt, names: Set<Text>) {
  claim every name: Text {
    attempt.missed.has(name) == (names.has(name) or (old attempt).missed.has(name))
      and @need(name)
        == if names.has(name) { raised(old self, old attempt, name) } else { (old self).need(name) }
  }

  for construction in names {
    invariant every name: Text {
      if names.has(name) and not _rest.has(name) {
        attempt.missed.has(name) and @need(name) == raised(old self, old attempt, name)
      } else {
        attempt.missed.has(name) == (old attempt).missed.has(name)
          and @need(name) == (old self).need(name)
      }
    }

    // Another passage may have cleared it since this attempt first missed it.
    if attempt.note_missed(construction) or @need(construction) == 0 {
      @needs[construction] = @need(construction) + 1
    }
  }
}

// The need for a construction after it's missed. That adds one, unless this attempt already has.
spec fn raised(progress: Progress, attempt: Attempt, name: Str) -> Int {
  claim result > 0

  if attempt.missed.has(name) { max(progress.need(name), 1) } else { progress.need(name) + 1 }
}

fn Progress.ease(edit self, construction: Str) {
  claim @need(construction) == max((old self).need(construction) - 1, 0)
  claim every name: Text { name == construction or @need(name) == (old self).need(name) }

  need = @need(construction)
  if need > 1 { @needs[construction] = need - 1 } else { _ = @needs.swap_remove(construction) }
}

// Returns the constructions that a wrong answer misread, in any diagram that's still open.
fn missed_by(passage: Passage, earlier: [Answer], answer: Answer) -> Set<Text> {
  claim every name: Text {
    result.has(name) == is_missed(passage, earlier, answer, name)
  }

  var names = Set<Text>()
  for diagram in passage.diagrams {
    if not is_open(diagram, earlier) { continue }
    for word in 0..diagram.nodes.size {
      if misreads(answer, diagram, word) { names.add(diagram.construction(word)) }
    }
  }

  names
}

// A wrong answer misreads the word that it names, and any main verb or subject that it overlooked.
fn misreads(answer: Answer, diagram: Diagram, word: Size) -> Bool {
  node = diagram.nodes[word]
  match answer {
    :main_verb(verb) => word == verb.word or node.head is none
    :form(form) => word == form.word
    :connection(link) => word == link.word
      or (link.relation is :subject and node.relation is :subject and node.head == link.head)
    :implied_subject =>
      node.relation is :subject and node.head is some(head) and diagram.nodes[head].head is none
    :construction(said) => word == said.word
    :no_construction(said) => word == said.word
  }
}

pub spec fn is_missed(passage: Passage, earlier: [Answer], answer: Answer, name: Str) -> Bool {
  any diagram in passage.diagrams {
    is_open(diagram, earlier) and any word in 0..diagram.nodes.size {
      diagram.construction(word) == name
        and (word_of(answer) == word or overlooks(answer, diagram, word))
    }
  }
}

spec fn overlooks(answer: Answer, diagram: Diagram, word: Int) -> Bool {
  node = diagram.nodes.get(word) else return false
  (answer is :main_verb(_) and node.relation is :main_verb)
    or (answer is :implied_subject and is_main_subject(diagram, word))
    or (answer is :connection(link)
      and link.relation is :subject
      and node.relation is :subject
      and node.head == link.head)
}
