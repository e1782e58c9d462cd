// The routes by which a student works through a passage.
import error
import json { Json }
import server/http { Created, Reply, Request, Response, SignedIn }
import server/private_rows { Private }
import server/verbs { Verbs }
import ./access { Student }
import ./answers { Answer, Verdict }
import ./attempt { Attempt }
import ./progress { Progress }
import ./state { State, database }
import ./views { AttemptView, attempt_view }
import ./wording

pub fn add_routes(edit router: http.Router<Text>) {
  router.write("POST /passages/:id/attempt", begin)
  router.read("GET /passages/:id/attempt", show)
  router.write("POST /passages/:id/answers", give_answer)
  router.read("GET /progress", show_progress)
}

fn attempt_at(state: State, student: Student, id: Str) -> Attempt {
  stored = state.attempts.get((student.id(), id))
    else fail error.not_found("you haven't started this passage")
  error.found(student.open(stored))
}

fn progress_of(state: State, student: Student) -> Progress {
  stored = state.progress.get(student.id()) else return Progress()
  error.found(student.open(stored))
}

// This replaces any earlier attempt, which is how a student tries another reading.
fn begin(caller: SignedIn<Text>, request: Request, id: Str) -> Response {
  database.write(request, caller, (state, tx) => {
    passage = error.found(state.passages.get(id))
    state.attempts.put((tx.user_id, id), Private(tx.user_id, Attempt()))
    Created(attempt_view(passage, [])).respond()
  })
}

fn show(caller: SignedIn<Text>, request: Request, id: Str) -> AttemptView {
  database.read(request, state => {
    passage = error.found(state.passages.get(id))
    attempt_view(passage, attempt_at(state, access.student_for(caller), id).answers)
  })
}

data Judged is Json { verdict: Verdict, feedback: Text, attempt: AttemptView }

// The answer is judged in the change that saves it, so two that conflict can't both be accepted.
fn give_answer(caller: SignedIn<Text>, request: Request, id: Str, answer: Answer) -> Response {
  database.write(request, caller, (state, tx) => {
    passage = error.found(state.passages.get(id))
    student = access.writer_for(tx)
    before = attempt_at(state, student, id)
    if not answer.is_within(passage.words.size) {
      fail error.bad_request(
        "the words are numbered 0 to {passage.words.size - 1}",
        code: "no_such_word",
      )
    }

    var attempt = copy before, progress = progress_of(state, student)
    verdict = progress.answer(edit attempt, passage, answer)
    state.progress.put(tx.user_id, Private(tx.user_id, progress))
    state.attempts.put((tx.user_id, id), Private(tx.user_id, attempt))
    feedback = wording.feedback(passage, before.answers, answer, verdict)
    http.json_of(200, Judged { verdict, feedback, attempt: attempt_view(passage, attempt.answers) })
  })
}

data Missed is Json { construction: Text, need: Int }
data ProgressView is Json { missed: List<Missed> }

fn show_progress(caller: SignedIn<Text>, request: Request) -> ProgressView {
  database.read(request, state => {
    progress = progress_of(state, access.student_for(caller))
    missed = progress.needs.map((construction, need) => Missed { construction, need })
    ProgressView { missed: missed.sorted_by(it => (-it.need, it.construction[..])) }
  })
}
