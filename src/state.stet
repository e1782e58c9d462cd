// The stored data, and the rules that it follows. Rows are kept in memory, and each change is
// synced to a log on disk before its response is sent.
part proofs/state

import server/private_rows { Private }
import server/saved_state { Tx }
import server/store
import ./access { Student }
import ./answers { Answer }
import ./attempt { Attempt }
import ./catalog { Catalog }
import ./progress { Progress }
import ./revision { keeps_diagrams }

// The New Testament has about 8,000 sentences.
const max_passages = 10_000

pub data AttemptIndexes { passage: store.Index<Text> }

pub AttemptIndexes is store.Indexes<(Text, Text), Private<Attempt>> {
  fn add_keys(edit self, key: (Text, Text), _attempt: Private<Attempt>) { @passage.add(key.1) }
}

pub type State {
  pub passages: Catalog = store.Table(),

  // By student and passage. Only a student's latest attempt at each passage is kept.
  pub attempts: store.Table<(Text, Text), Private<Attempt>, store.InMemory, AttemptIndexes> =
    store.Table(),

  pub progress: store.Table<Text, Private<Progress>> = store.Table(),  // by student
}

pub State is store.Tables

pub const database = saved_state.Database<State>.new()

// Deletes a removed member's rows. The library calls it as that member. Passages outlast their
// instructor.
pub fn State.remove_member(edit self, edit tx: Tx, _member_id: Str) {
  // A new table won't compile until it's listed here.
  State { passages: _, attempts: _, progress: _ } = self
  _ = @attempts.remove_range(:under(tx.user_id))
  @progress.remove(tx.user_id)
}

pub fn State.save_work(
  edit self,
  student: Str,
  passage_id: Str,
  take attempt: Attempt,
  take progress: Progress,
) {
  @attempts.put((student, passage_id), Private(student, attempt))
  @progress.put(student, Private(student, progress))
}

pub fn State.remove_passage(edit self, id: Str) {
  @passages.remove(id)
  keys = @attempts.all_with_key(it => it.passage, id).keys()
  for done, key in keys {
    invariant every other: (Text, Text) {
      if @attempts.row(other) is not none and other.1 == id { keys[done..].has(other) }
    }

    @attempts.remove(key)
  }
}

fn State.has_no_work_by(self, student: Str) -> Bool {
  not @progress.has(student) and @attempts.count_under(student) == 0
}

fn State.attempts_begun(self, student: Student) -> Size {
  stored = @progress.get(student.id()) else return 0
  student.open(stored)?.attempts_begun else 0
}

// Whether the attempt is an empty one that this very change began.
fn is_restart(before: State, after: State, student: Student, attempt: Attempt) -> Bool {
  attempt.answers.is_empty()
    and attempt.number == after.attempts_begun(student)
    and attempt.number > before.attempts_begun(student)
}

fn extends(later: [Answer], earlier: [Answer]) -> Bool {
  later.first_items(earlier.size) == earlier
}

// Every stored attempt fits an approved diagram of its passage as it is now. The claims about
// questions and finished diagrams say nothing of an attempt that doesn't.
spec fn State.is_valid(self) -> Bool {
  every key: (Text, Text) {
    if @attempts.row(key) is some(stored) {
      @passages.row(key.1) is some(passage) and every student: Student {
        if student.open(stored) is some(attempt) { attempt.can_go_on(passage) }
      }
    }
  }
}

pub State is saved_state.Stored {
  keeps_members = true

  // This runs after every change, whichever route made it. If a rule is broken, nothing is saved.
  fn rules(before: State, after: State, edit tx: Tx) {
    // A new table won't compile until it's listed here.
    State { passages, attempts, progress } = after

    by_instructor =
      passages.all_changes(before.passages, (_, _, _) => access.is_instructor(tx.role))
    kept_by_instructor = tx.keeps_rule("only an instructor can change a passage", by_instructor)
    proved require kept_by_instructor

    none_withdrawn = passages.all_changes(
      before.passages,
      (_, earlier, later) => match (earlier, later) {
        (some(original), some(revised)) => keeps_diagrams(original, revised)
        else => true
      },
    )
    kept_none_withdrawn = tx.keeps_rule("a revision keeps every approved diagram", none_withdrawn)
    proved require kept_none_withdrawn

    tx.guard_rule(
      "the library has at most 10,000 passages",
      passages.size() <= max_passages,
      message: "The library is full.",
    )

    only_own = attempts.all_changes(before.attempts, ((owner, id), _, row) => match row {
      some(stored) => owner == tx.user_id and stored.owner == owner
      none => owner == tx.user_id or not passages.has(id)
    })

    kept_only_own = tx.keeps_rule(
      "only its student can change an attempt, until its passage is removed",
      only_own,
    )
    proved require kept_only_own

    student = access.writer_for(tx)
    can_go_on = attempts.all_changes(before.attempts, ((_, id), _, row) => {
      stored = row else return true
      passages.get(id) is some(passage)
        and student.open(stored) is some(attempt)
        and attempt.can_go_on(passage)
    })

    tx.guard_rule("an attempt's answers all fit one approved diagram", can_go_on)

    none_dropped = attempts.all_changes(before.attempts, ((owner, id), earlier, later) => {
      old_row = earlier else return true
      new_row = later else return not passages.has(id) or after.has_no_work_by(owner)
      now = student.open(new_row) else return false
      is_restart(before, after, student, now)
        or (student.open(old_row) is some(was) and extends(now.answers, was.answers))
    })

    kept_none_dropped = tx.keeps_rule(
      "accepted answers stay until the passage is started again or removed, or their student leaves",
      none_dropped,
    )
    proved require kept_none_dropped

    none_left = passages.all_changes(
      before.passages,
      (id, _, _) => passages.has(id) or attempts.count_by(it => it.passage, id) == 0,
    )
    kept_none_left = tx.keeps_rule("a removed passage leaves no attempts", none_left)
    proved require kept_none_left

    own_progress = progress.all_changes(
      before.progress,
      (owner, _, row) => owner == tx.user_id and (row?.owner else owner) == owner,
    )
    kept_own_progress = tx.keeps_rule("only a student can change their progress", own_progress)
    proved require kept_own_progress

    // The rule above would let an instructor's change to the library touch their own counts.
    counts_kept = passages.all_changes(before.passages, (_, _, _) => false)
      or progress.all_changes(before.progress, (_, _, _) => false)
    kept_counts = tx.keeps_rule("changing the library changes nobody's progress", counts_kept)
    proved require kept_counts

    // The tests that break a rule on purpose skip this, and package.stet lets nothing else do so.
    if not tx.skips_proof {
      proved require if before.is_valid() { after.is_valid() }
      proved require if before.is_valid() { can_go_on }
    }
  }
}
