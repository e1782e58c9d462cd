// These tests break each rule in `State.rules` on purpose. The routes never do, so nothing else
// would notice if a rule were weakened or removed.
import ./samples { link, verb }

// Returns the first rule that a member would break by this edit to a State that has one passage,
// which Ann has started and given two answers to. The instructor is called "prof".
fn broken_rule(user_id: Str, make_edit: fn(edit State)) -> Text? {
  var before = State {}
  before.passages.put("wept", samples.wept())
  work(edit before, "ann", [verb(0), link(2, 0, :subject)], Progress())
  role = if user_id == "prof" { 1 } else { 0 }
  var after = copy before, tx = saved_state.fake_tx(user_id, Moment.epoch(), role)
  make_edit(edit after)
  saved_state.run_rules(before, after, edit tx)
  tx.broken_rule.map(rule => "{rule.text()}")
}

fn is_allowed(user_id: Str, make_edit: fn(edit State)) -> Bool {
  broken_rule(user_id, make_edit) is none
}

// Each test names its rule, so that another rule can't cover for that one.
fn breaks(rule: Str, user_id: Str, make_edit: fn(edit State)) -> Bool {
  broken_rule(user_id, make_edit) is some(name) and name.contains(rule)
}

fn begin(edit state: State, owner: Str) {
  state.attempts.put((owner, "wept"), Private(owner, Attempt()))
}

// Saves an attempt that's begun from this progress, and then given the answers.
fn work(edit state: State, owner: Str, answers: [Answer], take from: Progress) {
  var progress = from, attempt = progress.begin("wept")
  for answer in answers { _ = attempt.answer(Catalog(), samples.wept(), answer) }
  state.save_work(owner, "wept", attempt, progress)
}

test "only an instructor can change a passage" {
  expect is_allowed("prof", state => state.passages.put("new", samples.wept()))
  expect breaks("only an instructor", "ann", state => state.passages.put("new", samples.wept()))
  expect breaks("only an instructor", "ann", state => state.remove_passage("wept"))
}

test "a revision keeps every approved diagram" {
  expect is_allowed("prof", state => state.passages.put("wept", samples.wept()))
  expect breaks("a revision keeps", "prof", state => state.passages.put("wept", samples.search()))
}

test "the library has at most 10,000 passages" {
  passage = samples.wept()
  expect is_allowed("prof", state => for i in 1..10_000 { state.passages.put("{i}", passage) })
  expect breaks(
    "library is full",
    "prof",
    state => for i in 1..10_001 { state.passages.put("{i}", passage) },
  )
}

test "only its student can change an attempt" {
  expect is_allowed("bo", state => begin(edit state, "bo"))
  expect breaks("only its student", "bo", state => begin(edit state, "cy"))
  expect breaks(
    "only its student",
    "bo",
    state => state.attempts.put(("cy", "wept"), Private("bo", Attempt())),
  )
  expect breaks(
    "only its student",
    each("bo", "prof"),
    state => state.attempts.remove(("ann", "wept")),
  )
}

test "an attempt's answers all fit one approved diagram" {
  var attempt = Attempt()
  _ = attempt.answer(Catalog(), samples.light(), samples.verb(1))
  expect breaks(
    "answers all fit",
    "bo",
    state => state.attempts.put(("bo", "wept"), Private("bo", attempt)),
  )
  expect breaks(
    "answers all fit",
    "ann",
    state => state.attempts.put(("ann", "gone"), Private("ann", Attempt())),
  )
}

test "accepted answers aren't dropped, swapped or reordered" {
  (main_verb, subject, article) = (verb(0), link(2, 0, :subject), link(1, 2, :article))
  expect is_allowed(
    "ann",
    state => work(edit state, "ann", [main_verb, subject, article], Progress()),
  )

  answers: List<Answer> = each([], [main_verb], [main_verb, article], [subject, main_verb])
  expect breaks("answers stay", "ann", state => work(edit state, "ann", answers, Progress()))
}

test "starting again takes a new, empty attempt" {
  var progress = Progress()
  _ = progress.begin("wept")
  expect is_allowed("ann", state => work(edit state, "ann", [], progress))
  expect breaks("answers stay", "ann", state => work(edit state, "ann", [verb(0)], progress))
  expect breaks(
    "answers stay",
    "ann",
    state => state.attempts.put(("ann", "wept"), Private("ann", Attempt(2))),
  )
}

test "a student's attempt is only deleted with the rest of their work" {
  expect breaks("answers stay", "ann", state => state.attempts.remove(("ann", "wept")))
  expect is_allowed("ann", state => {
    state.attempts.remove(("ann", "wept"))
    state.progress.remove("ann")
  })
}

test "a removed passage leaves no attempts" {
  expect is_allowed("prof", state => state.remove_passage("wept"))
  expect breaks("a removed passage", "prof", state => state.passages.remove("wept"))
}

test "only a student can change their progress" {
  expect is_allowed("bo", state => state.progress.put("bo", Private("bo", Progress())))
  expect breaks(
    "their progress",
    "bo",
    state => state.progress.put("ann", Private("bo", Progress())),
  )
  expect breaks(
    "their progress",
    "bo",
    state => state.progress.put("bo", Private("ann", Progress())),
  )
}

test "changing the library changes nobody's progress, not even the instructor's" {
  expect is_allowed("prof", state => state.progress.put("prof", Private("prof", Progress())))
  expect breaks("changing the library", "prof", state => {
    state.remove_passage("wept")
    state.progress.put("prof", Private("prof", Progress()))
  })
}

test "a removed member's work is deleted, and nobody else's is" {
  var state = State {}, tx = saved_state.fake_tx("ann", Moment.epoch())
  for owner in ["ann", "bo"] {
    begin(edit state, owner)
    state.progress.put(owner, Private(owner, Progress()))
  }

  state.remove_member(edit tx, "ann")
  expect state.attempts.all().keys() == [("bo", "wept")] and state.progress.all().keys() == ["bo"]
}
