// The routes by which a student works through a passage.
import error
import json { Json }
import server/http { Created, Reply, Request, Response, SignedIn }
import server/verbs { Verbs }
import ./access { Student }
import ./answers { Answer, Verdict }
import ./attempt { Attempt }
import ./practice { Candidate }
import ./progress { Progress }
import ./state { State, database }
import ./views { AttemptView, attempt_view }
import ./wording

pub fn add_routes(edit router: http.Router<Text>) {
  router.write("POST /passages/:id/attempt", begin)
  router.read("GET /passages/:id/attempt", show)
  router.read("GET /progress", show_progress)
  router.read("GET /next", next_passage)

  // On the largest passage, a last answer comes close to the usual 250 ms.
  router.with(
    http.Options { cpu: 1s },
    group => group.write("POST /passages/:id/answers", give_answer),
  )
}

fn attempt_at(state: State, student: Student, id: Str) -> Attempt {
  stored = state.attempts.get((student.id(), id))
    else fail error.not_found("you haven't started this passage")
  student.own(stored)
}

fn progress_of(state: State, student: Student) -> Progress {
  stored = state.progress.get(student.id()) else return Progress()
  student.own(stored)
}

// This replaces any earlier attempt, which is how a student tries another reading.
fn begin(caller: SignedIn<Text>, request: Request, id: Str) -> Response {
  database.write(request, caller, (state, tx) => {
    passage = error.found(state.passages.get(id))
    var progress = progress_of(state, access.writer_for(tx))
    attempt = progress.begin(id)
    state.save_work(tx.user_id, id, attempt, progress)
    Created(attempt_view(passage, [])).respond()
  })
}

fn show(caller: SignedIn<Text>, request: Request, id: Str) -> AttemptView {
  database.read(request, state => {
    passage = error.found(state.passages.get(id))
    attempt_view(passage, attempt_at(state, access.student_for(caller), id).answers)
  })
}

data Judged is Json { verdict: Verdict, feedback: Text, attempt: AttemptView }

// The answer is judged in the change that saves it, so two that conflict can't both be accepted.
fn give_answer(caller: SignedIn<Text>, request: Request, id: Str, answer: Answer) -> Response {
  database.write(request, caller, (state, tx) => {
    passage = error.found(state.passages.get(id))
    student = access.writer_for(tx)
    before = attempt_at(state, student, id)
    if not answer.is_within(passage.words.size) {
      fail error.bad_request(
        "the words are numbered 0 to {passage.words.size - 1}",
        code: "no_such_word",
      )
    }

    var attempt = copy before, progress = progress_of(state, student)
    verdict = progress.answer(edit attempt, passage, answer)
    state.save_work(tx.user_id, id, attempt, progress)
    feedback = wording.feedback(passage, before.answers, answer, verdict)
    http.json_of(200, Judged { verdict, feedback, attempt: attempt_view(passage, attempt.answers) })
  })
}

data Missed is Json { construction: Text, need: Int }
data ProgressView is Json { missed: List<Missed>, latest: Text? }

fn show_progress(caller: SignedIn<Text>, request: Request) -> ProgressView {
  database.read(request, state => {
    progress = progress_of(state, access.student_for(caller))
    missed = progress.needs.map((construction, need) => Missed { construction, need })
    ProgressView {
      missed: missed.sorted_by(it => (-it.need, it.construction[..])),
      latest: if progress.latest is some(id) and state.passages.has(id) { id } else { none },
    }
  })
}

// `practices` has the passage's constructions that the student has missed.
data NextPassage is Json { id: Text, reference: Text, text: Text, practices: List<Text> }

fn next_passage(caller: SignedIn<Text>, request: Request) -> NextPassage {
  database.read(request, state => {
    student = access.student_for(caller)
    progress = progress_of(state, student)
    chosen = practice.choose(candidates(state, student, progress), progress.latest)
      else fail error.not_found("there are no passages yet")
    passage = state.passages.get(chosen.id) else panic("a candidate is a passage")
    NextPassage {
      id: chosen.id,
      reference: passage.reference,
      text: passage.text(),
      practices: passage.constructions.keys().filter(name => progress.needs.has(name)).sorted(),
    }
  })
}

fn candidates(state: State, student: Student, progress: Progress) -> List<Candidate> {
  state.passages.all().map(row => {
    id = row.key()
    tried = state.attempts.read((student.id(), id), stored => student.own(stored).number)
    Candidate { id, need: progress.need_for(row.value()), last_tried: tried else 0 }
  })
}
