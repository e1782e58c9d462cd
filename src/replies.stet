// What each of a student's requests does and returns, given the stored data and who is asking.
part proofs/privacy

import error
import json { Json }
import ./access { Student }
import ./answers { Answer, Verdict, as_kept, judge, wrong_features }
import ./attempt { Attempt, extends_by }
import ./catalog { Catalog, has_construction, has_name }
import ./grammar { Feature }
import ./passage { Label }
import ./practice { Candidate }
import ./progress { Progress, is_missed }
import ./state { State }
import ./views { AttemptView, attempt_view }
import ./wording

fn attempt_at(state: State, student: Student, id: Str) -> Attempt {
  stored = state.attempts.get((student.id(), id))
    else fail error.not_found("you haven't started this passage")
  student.own(stored)
}

spec fn saved_attempt(state: State, student: Student, id: Str) -> Attempt? {
  student.open(try state.attempts.row((student.id(), id)))
}

fn progress_of(state: State, student: Student) -> Progress {
  stored = state.progress.get(student.id()) else return Progress()
  student.own(stored)
}

// This replaces any earlier attempt, which is how a student tries another reading.
pub fn begin(edit state: State, student: Student, id: Str) -> AttemptView {
  claim succeeds == ((old state).passages.row(id) is not none)
  claim if succeeds {
    saved_attempt(state, student, id) is some(attempt)
      and attempt.answers.is_empty()
      and attempt.asks_for_names
      and progress_of(state, student).latest == id
      and identical(progress_of(state, student).needs, progress_of(old state, student).needs)
  }

  passage = error.found(state.passages.get(id))
  var progress = progress_of(state, student)
  attempt = progress.begin(id)
  state.save_work(student.id(), id, attempt, progress)
  attempt_view(state.passages, passage, attempt)
}

pub fn show(state: State, student: Student, id: Str) -> AttemptView {
  claim succeeds
    == (state.passages.row(id) is not none and state.attempts.row((student.id(), id)) is not none)
  claim if succeeds {
    state.passages.row(id) is some(passage)
      and saved_attempt(state, student, id) is some(attempt)
      and identical(result, attempt_view(state.passages, passage, attempt))
  }

  passage = error.found(state.passages.get(id))
  attempt_view(state.passages, passage, attempt_at(state, student, id))
}

pub data Judged is Json {
  verdict: Verdict,
  wrong_features: List<Feature>?,
  feedback: Text,
  attempt: AttemptView,
}

pub fn give_answer(edit state: State, student: Student, id: Str, sent: Answer) -> Judged {
  claim succeeds
    == ((old state).passages.row(id) is some(passage)
      and (old state).attempts.row((student.id(), id)) is not none
      and sent.is_within(passage.words.size)
      and not has_bad_name((old state).passages, sent))

  spec meant = sent.normalized()

  // The answer is judged by the stored passage and this student's stored answers, and is added to
  // those if it's accepted and new.
  claim if succeeds {
    state.passages.row(id) is some(passage)
      and saved_attempt(old state, student, id) is some(earlier)
      and saved_attempt(state, student, id) is some(later)
      and result.verdict == judge(state.passages, passage, earlier.answers, meant)
      and result.wrong_features == wrong_features(passage, earlier.answers, meant, result.verdict)
      and result.feedback == wording.feedback(
        state.passages, passage, earlier.answers, meant, result.verdict, result.wrong_features,
      )
      and (if result.verdict is :accepted {
        extends_by(later.answers, earlier.answers, as_kept(passage, meant))
      } else {
        later.answers == earlier.answers
      })
      and identical(result.attempt, attempt_view(state.passages, passage, later))
  }

  // A student is only pointed to features that they sent, and never to one that's right in some
  // approved reading.
  claim if succeeds and result.wrong_features is some(wrong) {
    sent is :form(form) and state.passages.row(id) is some(passage) and every feature in wrong {
      form.parsing.has(feature)
        and every diagram in passage.diagrams { not diagram.nodes[form.word].parsing.has(feature) }
    }
  }

  claim if succeeds {
    (result.wrong_features is not none) == (result.verdict is :possible_form | :impossible_form)
  }

  // What a mistake misread is saved as something to practice.
  claim if succeeds
      and result.verdict.is_mistake
      and state.passages.row(id) is some(passage)
      and saved_attempt(old state, student, id) is some(earlier)
      and not earlier.is_finished(passage) {
    every name: Text {
      if is_missed(passage, earlier.answers, meant, name) {
        progress_of(state, student).need(name) > 0
      }
    }
  }

  if has_bad_name(state.passages, sent) {
    fail error.bad_request("a name needs 1 to 100 characters")
  }

  answer = sent.normalized()
  passage = error.found(state.passages.get(id))
  before = attempt_at(state, student, id)
  if not answer.is_within(passage.words.size) {
    fail error.bad_request(
      "the words are numbered 0 to {passage.words.size - 1}",
      code: "no_such_word",
    )
  }

  var attempt = copy before, progress = progress_of(state, student)
  verdict = progress.answer(edit attempt, state.passages, passage, answer)
  state.save_work(student.id(), id, attempt, progress)
  wrong = wrong_features(passage, before.answers, answer, verdict)
  Judged {
    verdict,
    wrong_features: wrong,
    feedback: wording.feedback(state.passages, passage, before.answers, answer, verdict, wrong),
    attempt: attempt_view(state.passages, passage, attempt),
  }
}

// An instructor's name can grow past the limit as it's normalized, and a student who is shown that
// must be able to send it back.
fn has_bad_name(library: Catalog, answer: Answer) -> Bool {
  answer is :construction(said) and Label.of(said.name) is none and not has_name(library, said.name)
}

pub data Missed is Json { construction: Text, need: Int }
pub data ProgressView is Json { missed: List<Missed>, latest: Text? }

pub fn show_progress(state: State, student: Student) -> ProgressView {
  spec own = progress_of(state, student)

  // Whatever is listed has the student's own count, and some passage practices it.
  claim every listed in result.missed {
    listed.need > 0 and listed.need == own.need(listed.construction) and any id: Text {
      state.passages.row(id) is some(passage) and passage.constructions.has(listed.construction)
    }
  }

  // Whatever they've missed that a passage practices is listed.
  claim every id: Text {
    if state.passages.row(id) is some(passage) {
      every name in passage.constructions {
        own.need(name) == 0 or any listed in result.missed { listed.construction == name }
      }
    }
  }

  progress = progress_of(state, student)
  missed = progress.needs
    .map((construction, need) => Missed { construction, need })
    .filter(it => has_construction(state.passages, it.construction))
  ProgressView {
    missed: missed.sorted_by(it => (-it.need, it.construction[..])),
    latest: if progress.latest is some(id) and state.passages.has(id) { id } else { none },
  }
}

// `practices` has the passage's constructions that the student has missed.
pub data NextPassage is Json { id: Text, reference: Text, text: Text, practices: List<Text> }

pub fn next_passage(state: State, student: Student) -> NextPassage {
  spec own = progress_of(state, student)
  claim fails == (state.passages.size() == 0)
  claim if succeeds {
    state.passages.row(result.id) is some(chosen) and every name: Text {
      result.practices.has(name) == (chosen.constructions.has(name) and own.need(name) > 0)
    }
  }

  // If another sentence practices a construction that they've missed, so does this one.
  claim if succeeds {
    every id: Text {
      if state.passages.row(id) is some(other) and id != own.latest {
        result.id != own.latest and every name in other.constructions {
          own.need(name) == 0 or not result.practices.is_empty()
        }
      }
    }
  }

  progress = progress_of(state, student)
  chosen = practice.choose(candidates(state, student, progress), progress.latest)
    else fail error.not_found("there are no passages yet")
  passage = state.passages.get(chosen.id) else panic("a candidate is a passage")
  NextPassage {
    id: chosen.id,
    reference: passage.reference,
    text: passage.text(),
    practices: passage.constructions.keys().filter(name => progress.needs.has(name)).sorted(),
  }
}

// The privacy proof can follow a read of the attempts in a list's `map`, but not in a table's.
fn candidates(state: State, student: Student, progress: Progress) -> List<Candidate> {
  claim are_candidates(result, state.passages, progress)

  untried_candidates(state.passages, progress)
    .map(it => Candidate { ..it, last_tried: last_tried(state, student, it.id) })
}

fn untried_candidates(passages: Catalog, progress: Progress) -> List<Candidate> {
  claim are_candidates(result, passages, progress)

  passages.all()
    .map(row => Candidate { id: row.key(), need: progress.need_for(row.value()), last_tried: 0 })
}

fn last_tried(state: State, student: Student, id: Str) -> Size {
  state.attempts.read((student.id(), id), stored => student.own(stored).number) else 0
}

// Every passage is there, and has a need exactly when it has a missed construction.
spec fn are_candidates(all: [Candidate], passages: Catalog, progress: Progress) -> Bool {
  all.size == passages.size()
    and (every id: Text {
      if passages.row(id) is not none {
        any candidate in all { candidate.id == id }
      }
    })
    and every candidate in all {
      passages.row(candidate.id) is some(passage)
        and (candidate.need > 0) == any name in passage.constructions { progress.need(name) > 0 }
    }
}
