// The stored data, and the rules that it follows. Rows are kept in memory, and each change is
// synced to a log on disk before its response is sent.
import server/saved_state { Tx }
import server/store
import ./access
import ./passage { Passage }

// The New Testament has about 8,000 sentences.
const max_passages = 10_000

pub type State { pub passages: store.Table<Text, Passage> = store.Table() }
pub State is store.Tables

pub const database = saved_state.Database<State>.new()

// Deletes a removed member's rows. The library calls it as that member. Passages outlast their
// instructor.
pub fn State.remove_member(edit self, edit _tx: Tx, _member_id: Str) {
  State { passages: _ } = self  // A new table won't compile until it's listed here.
}

pub State is saved_state.Stored {
  keeps_members = true

  // This runs after every change, whichever route made it. If a rule is broken, nothing is saved.
  fn rules(before: State, after: State, edit tx: Tx) {
    State { passages } = after  // A new table won't compile until it's listed here.

    by_instructor =
      passages.all_changes(before.passages, (_, _, _) => access.is_instructor(tx.role))
    tx.guard_rule("only an instructor can change a passage", by_instructor)

    tx.guard_rule(
      "the library has at most 10,000 passages",
      passages.size() <= max_passages,
      message: "The library is full.",
    )
  }
}
