// These tests break each rule in `State.rules` on purpose. The routes never do, so nothing else
// would notice if a rule were weakened or removed.
import ./samples

// Returns whether the rules let a member make this edit to a State that has one passage, which
// Ann has started. The instructor is called "prof".
fn is_allowed(user_id: Str, make_edit: fn(edit State)) -> Bool {
  var before = State {}
  before.passages.put("wept", samples.wept())
  begin(edit before, "ann")
  role = if user_id == "prof" { 1 } else { 0 }
  var after = copy before, tx = saved_state.fake_tx(user_id, Moment.epoch(), role)
  make_edit(edit after)
  saved_state.run_rules(before, after, edit tx)
  tx.broken_rule is none
}

fn begin(edit state: State, owner: Str) {
  state.attempts.put((owner, "wept"), Private(owner, Attempt()))
}

test "only an instructor can change a passage" {
  expect is_allowed("prof", state => state.passages.put("new", samples.wept()))
  expect not is_allowed("ann", state => state.passages.put("new", samples.wept()))
  expect not is_allowed("ann", state => state.remove_passage("wept"))
}

test "a revision keeps every approved diagram" {
  expect is_allowed("prof", state => state.passages.put("wept", samples.wept()))
  expect not is_allowed("prof", state => state.passages.put("wept", samples.search()))
}

test "the library has at most 10,000 passages" {
  passage = samples.wept()
  expect is_allowed("prof", state => for i in 1..10_000 { state.passages.put("{i}", passage) })
  expect not is_allowed("prof", state => for i in 1..10_001 { state.passages.put("{i}", passage) })
}

test "only its student can change an attempt" {
  expect is_allowed("bo", state => begin(edit state, "bo"))
  expect not is_allowed("bo", state => begin(edit state, "cy"))
  expect not is_allowed("bo", state => state.attempts.put(("cy", "wept"), Private("bo", Attempt())))
  expect not is_allowed(each("bo", "prof"), state => state.attempts.remove(("ann", "wept")))
}

test "an attempt's answers all fit one approved diagram" {
  var attempt = Attempt()
  _ = attempt.answer(samples.light(), samples.verb(1))
  expect not is_allowed(
    "ann",
    state => state.attempts.put(("ann", "wept"), Private("ann", attempt)),
  )
  expect not is_allowed(
    "ann",
    state => state.attempts.put(("ann", "gone"), Private("ann", Attempt())),
  )
}

test "a removed passage leaves no attempts" {
  expect is_allowed("prof", state => state.remove_passage("wept"))
  expect not is_allowed("prof", state => state.passages.remove("wept"))
}

test "only a student can change their progress" {
  expect is_allowed("bo", state => state.progress.put("bo", Private("bo", Progress())))
  expect not is_allowed("bo", state => state.progress.put("ann", Private("bo", Progress())))
  expect not is_allowed("bo", state => state.progress.put("bo", Private("ann", Progress())))
}

test "a removed member's work is deleted, and nobody else's is" {
  var state = State {}, tx = saved_state.fake_tx("ann", Moment.epoch())
  for owner in ["ann", "bo"] {
    begin(edit state, owner)
    state.progress.put(owner, Private(owner, Progress()))
  }

  state.remove_member(edit tx, "ann")
  expect state.attempts.all().keys() == [("bo", "wept")] and state.progress.all().keys() == ["bo"]
}
