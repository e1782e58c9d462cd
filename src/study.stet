// The routes by which a student works through a passage. Each only passes its caller and inputs to
// src/replies.stet, which is what the proofs are about, so put any new logic there.
import server/http { Created, Reply, Request, Response, SignedIn }
import server/verbs { Verbs }
import ./access
import ./answers { Answer }
import ./replies { NextPassage, ProgressView }
import ./state { database }
import ./views { AttemptView }

pub fn add_routes(edit router: http.Router<Text>) {
  router.write("POST /passages/:id/attempt", begin)
  router.read("GET /passages/:id/attempt", show)
  router.read("GET /progress", show_progress)
  router.read("GET /next", next_passage)

  // On the largest passage, a last answer comes close to the usual 250 ms.
  router.with(
    http.Options { cpu: 1s },
    group => group.write("POST /passages/:id/answers", give_answer),
  )
}

fn begin(caller: SignedIn<Text>, request: Request, id: Str) -> Response {
  database.write(request, caller, (state, tx) => {
    Created(replies.begin(edit state, access.writer_for(tx), id)).respond()
  })
}

fn show(caller: SignedIn<Text>, request: Request, id: Str) -> AttemptView {
  database.read(request, state => replies.show(state, access.student_for(caller), id))
}

// The answer is judged in the change that saves it, so two that conflict can't both be accepted.
fn give_answer(caller: SignedIn<Text>, request: Request, id: Str, answer: Answer) -> Response {
  database.write(request, caller, (state, tx) => {
    http.json_of(200, replies.give_answer(edit state, access.writer_for(tx), id, answer))
  })
}

fn show_progress(caller: SignedIn<Text>, request: Request) -> ProgressView {
  database.read(request, state => replies.show_progress(state, access.student_for(caller)))
}

fn next_passage(caller: SignedIn<Text>, request: Request) -> NextPassage {
  database.read(request, state => replies.next_passage(state, access.student_for(caller)))
}
