// The routes for the library of passages, which the instructor keeps.
import error
import json { Json }
import server/http { Created, Reply, Request, Response, SignedIn, Staff }
import server/verbs { Verbs }
import ./grammar { Category, Feature, Relation }
import ./passage { Diagram, Draft, Passage, Word }
import ./revision { revised }
import ./state { database }

pub fn add_routes(edit router: http.Router<Text>) {
  router.read("GET /grammar", terms)
  router.read("GET /passages", list)
  router.read("GET /passages/:id", show)
  router.write("DELETE /passages/:id", remove)

  // The longest sentence, with the most readings and diagrams, is several megabytes.
  router.with(http.Options { max_body: 8 << 20, cpu: 2s }, group => {
    group.write("POST /passages", add)
    group.write("PUT /passages/:id", revise)
  })
}

data Terms is Json { features: List<FeatureGroup>, relations: List<Relation> }
data FeatureGroup is Json { category: Category, choices: List<Feature> }

fn terms(_: SignedIn<Text>) -> Terms {
  features = Category.all.map(category => {
    FeatureGroup { category, choices: Feature.all.filter(feature => feature.category == category) }
  })

  Terms { features, relations: Relation.all }
}

// What students may know of a passage before they work on it.
data Listing is Json { id: Text, reference: Text, text: Text }

fn listing(id: Str, passage: Passage) -> Listing {
  Listing { id, reference: passage.reference, text: passage.text() }
}

type PageSize = Int where 1 <= it <= 200
data Wanted is http.Query { from: Text = "", limit: PageSize = 50 }
data Listings { passages: List<Listing>, next: Text? }
Listings is Json { writes_null = true }

fn list(_: SignedIn<Text>, request: Request, wanted: Wanted) -> Listings {
  database.read(request, state => {
    page =
      state.passages.all().page(wanted.from, wanted.limit, (id, passage) => listing(id, passage))
    Listings { passages: page.items, next: page.next }
  })
}

// It has the answers, so it's for the instructor alone. It reads back as a Draft.
data AnswerKey is Json { reference: Text, words: List<Word>, diagrams: List<Diagram> }

fn show(_: Staff<Text>, request: Request, id: Str) -> AnswerKey {
  database.read(request, state => {
    passage = error.found(state.passages.get(id))
    AnswerKey { reference: passage.reference, words: passage.words, diagrams: passage.diagrams }
  })
}

fn checked(draft: Draft) -> Passage {
  Passage(draft) catch flaw { fail error.new(422, flaw.sentence(), code: "bad_passage") }
}

fn add(caller: Staff<Text>, request: Request, draft: Draft) -> Response {
  passage = checked(draft)
  database.write(request, caller, (state, tx) => {
    id = tx.new_id()
    state.passages.insert(id, passage)
    Created(listing(id, passage)).respond()
  })
}

fn revise(caller: Staff<Text>, request: Request, id: Str, draft: Draft) -> Response {
  passage = checked(draft)
  database.write(request, caller, (state, _) => {
    latest = revised(error.found(state.passages.get(id)), passage) else fail error.conflict(
      "a revision has to keep every approved diagram, in its place if it's renamed. If a renamed one has a twin, add twins or change its translation in another revision. To withdraw one, remove the passage and add it anew",
      code: "diagram_withdrawn",
    )

    state.passages.put(id, latest)
    http.json_of(200, listing(id, passage))
  })
}

fn remove(caller: Staff<Text>, request: Request, id: Str) -> Response {
  database.write(request, caller, (state, _) => {
    if not state.passages.has(id) { fail error.not_found() }
    state.remove_passage(id)
    http.empty(204)
  })
}
