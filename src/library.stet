// The routes for the library of passages, which the instructor keeps.
import error
import json { Json }
import server/http { Created, Reply, Request, Response, Staff }
import server/verbs { Verbs }
import ./passage { Draft, Passage }
import ./state { database }

pub fn add_routes(edit router: http.Router<Text>) {
  router.with(
    http.Options { max_body: 8 << 20, cpu: 2s },
    group => group.write("POST /passages", add),
  )
}

// What students may know of a passage before they work on it.
data Listing is Json { id: Text, reference: Text, text: Text }

fn listing(id: Str, passage: Passage) -> Listing {
  Listing { id, reference: passage.reference, text: passage.text() }
}

fn checked(draft: Draft) -> Passage {
  Passage(draft) catch flaw { fail error.new(422, flaw.sentence(), code: "bad_passage") }
}

fn add(caller: Staff<Text>, request: Request, draft: Draft) -> Response {
  passage = checked(draft)
  database.write(request, caller, (state, tx) => {
    id = tx.new_id()
    state.passages.insert(id, passage)
    Created(listing(id, passage)).respond()
  })
}
