// These tests break each rule in `State.rules` on purpose. The routes never do, so nothing else
// would notice if a rule were weakened or removed.
import ./samples

// Returns whether the rules let a member make this edit to a State that has one passage. The
// instructor is called "prof".
fn is_allowed(user_id: Str, make_edit: fn(edit State)) -> Bool {
  var before = State {}
  before.passages.put("wept", samples.wept())
  role = if user_id == "prof" { 1 } else { 0 }
  var after = copy before, tx = saved_state.fake_tx(user_id, Moment.epoch(), role)
  make_edit(edit after)
  saved_state.run_rules(before, after, edit tx)
  tx.broken_rule is none
}

test "only an instructor can change a passage" {
  expect is_allowed("prof", state => state.passages.put("new", samples.wept()))
  expect not is_allowed("ann", state => state.passages.put("new", samples.wept()))
  expect not is_allowed("ann", state => state.passages.remove("wept"))
}

test "the library has at most 10,000 passages" {
  passage = samples.wept()
  expect is_allowed("prof", state => for i in 1..10_000 { state.passages.put("{i}", passage) })
  expect not is_allowed("prof", state => for i in 1..10_001 { state.passages.put("{i}", passage) })
}
