// One student's work on one passage.
part upgrades/attempt

import server/store
import ./answers { Answer, Verdict, as_kept, fits, is_open, judge }
import ./catalog { Catalog }
import ./names { normalized }
import ./passage { Diagram, Passage }
import ./questions { Question, next_question }
import ./sketch { is_kept }

// The student's diagram and their next question are worked out from `answers` on each request.
pub type Attempt {
  pub readonly number: Size,                // among the student's attempts, from 1
  pub readonly answers: List<Answer> = [],  // the accepted ones, in order
  pub readonly missed: Set<Text> = Set(),   // constructions

  // It's false once an answer has finished the attempt, so that a name which the instructor adds
  // later can't reopen it. For attempts that were saved without it, see `catch_up`.
  pub readonly asks_for_names: Bool = false,
}
  claim every answer in @answers { answer.is_storable() }

pub fn Attempt.new(number: Size = 1) -> Attempt { Attempt { number, asks_for_names: true } }

// Whether some approved diagram fits all of the answers together.
pub fn Attempt.can_go_on(self, passage: Passage) -> Bool {
  passage.diagrams.any(diagram => is_open(diagram, @answers))
}

// Returns none once the attempt is finished.
pub fn Attempt.question(self, passage: Passage) -> Question? {
  claim if @asks_for_names or result is not none { result == next_question(passage, @answers) }

  question = try next_question(passage, @answers)
  if question is :construction(_) and not @asks_for_names { none } else { question }
}

pub fn Attempt.is_finished(self, passage: Passage) -> Bool { @question(passage) is none }

pub fn Attempt.answer(edit self, library: Catalog, passage: Passage, answer: Answer) -> Verdict {
  require answer.is_within(passage.words.size)
  claim result == judge(library, passage, old @answers, answer)
  claim if result is not :accepted { @answers == old @answers }
  claim if result is :accepted { extends_by(@answers, old @answers, as_kept(passage, answer)) }

  // An accepted answer rules out just the diagrams that it doesn't fit, and never the last one.
  claim if result is :accepted {
    every diagram: Diagram {
      if answer.named_word() is none or passage.diagrams.has(diagram) {
        is_open(diagram, @answers) == (is_open(diagram, old @answers) and fits(diagram, answer))
      }
    }
  }

  claim if (old self).can_go_on(passage) { @can_go_on(passage) }

  verdict = judge(library, passage, @answers, answer)
  if verdict is :accepted {
    kept = as_kept(passage, answer)
    if not is_repeat(@answers, kept) { @answers.push(kept) }
  }

  verdict
}

// Keeps a finished attempt finished, whatever names the instructor adds.
pub fn Attempt.finish_for_good(edit self) { @asks_for_names = false }

pub spec fn extends_by(later: [Answer], earlier: [Answer], answer: Answer) -> Bool {
  later == if is_kept(earlier, answer) { earlier + [answer] } else { earlier }
}

// Returns false if this attempt had already missed the construction.
pub fn Attempt.note_missed(edit self, construction: Str) -> Bool {
  is_first = not @missed.has(construction)
  @missed.add(construction)
  is_first
}

// An answer that says nothing new isn't kept, so an attempt has at most ten or so for each word.
fn is_repeat(earlier: [Answer], answer: Answer) -> Bool {
  require answer.is_storable()
  claim if result {
    every diagram: Diagram {
      if is_open(diagram, earlier) { fits(diagram, answer) }
    }
  }

  claim every diagram: Diagram {
    if is_open(diagram, earlier) and fits(diagram, answer) { result != is_kept(earlier, answer) }
  }

  if answer.named_word() is some(word) {
    return earlier.any(given => given.named_word() == word and given.mark() == answer.mark())
  }

  :form(form) = answer else return earlier.has(answer)
  form.parsing.all(feature => {
    earlier.any(
      given => given is :form(said) and said.word == form.word and said.parsing.has(feature)
    )
  })
}
