// Who may do what. The instructor keeps the library, and each student's work is theirs alone.
// Handlers look inside a student's rows only through these functions.
import server/http
import server/private_rows { Private, Reader }
import server/saved_state { Tx }

pub const student_role = 0  // Everyone who signs up has this.
pub const instructor_role = 1

pub fn is_instructor(role: Int) -> Bool { role >= instructor_role }

// Who is asking. The field is private, so that handlers can't read a row themselves.
pub check Student { reader: Reader }

pub fn student_for(caller: http.SignedIn<Text>) -> Student {
  claim result.reader.owner == caller.id

  Student { reader: private_rows.read_as(caller.id) }
}

// Who a change is for, which a handler can't set.
pub fn writer_for(tx: Tx) -> Student {
  claim result.reader.owner == tx.user_id

  Student { reader: private_rows.read_as(tx.user_id) }
}

pub fn Student.id(self) -> Str { @reader.owner }

// Returns none if the row is someone else's.
pub fn Student.open<T>(self, stored: Private<T>) -> read T? {
  claim if result is not none { stored.owner == @reader.owner }

  stored.read(@reader)
}

// For a row that's stored under the student's own id, which `State.rules` keeps theirs.
pub fn Student.own<T>(self, stored: Private<T>) -> read T {
  @open(stored) else panic("a row belongs to the student in its key")
}
