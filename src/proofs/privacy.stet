// Proves that nothing a student is sent depends on anyone else's work. Each function makes the same
// request of two States that have the same library and the same rows for that student, and may
// differ in any other way. Nothing calls them. Add one for each new route.
part of replies

spec fn look_alike(a: State, b: State, student: Student) -> Bool {
  identical(a.passages, b.passages)
    and identical(a.progress.row(student.id()), b.progress.row(student.id()))
    and every id: Text {
      identical(a.attempts.row((student.id(), id)), b.attempts.row((student.id(), id)))
    }
}

// A refusal can give a secret away too, so it's compared like a reply.
type Outcome<T> = replied(T) | refused(error.Error)

fn outcome<T>(reply: fn() -> T fails error.Error) -> Outcome<T> {
  :replied(reply() catch refusal { return :refused(refusal) })
}

pub fn show_is_private(a: State, b: State, student: Student, id: Str) -> ProofOnly<Bool>
    fails nothing {
  proved require look_alike(a, b, student)
  claim result

  (first, second) = (outcome(() => show(a, student, id)), outcome(() => show(b, student, id)))
  proof_only(identical(first, second))
}

pub fn show_progress_is_private(a: State, b: State, student: Student) -> ProofOnly<Bool>
    fails nothing {
  proved require look_alike(a, b, student)
  claim result

  (first, second) = (show_progress(a, student), show_progress(b, student))
  proof_only(identical(first, second))
}

pub fn next_passage_is_private(a: State, b: State, student: Student) -> ProofOnly<Bool>
    fails nothing {
  proved require look_alike(a, b, student)
  claim result

  progress = progress_of(a, student)
  (these, those) = (candidates(a, student, progress), candidates(b, student, progress))
  prove these.size == those.size
  prove every at in 0..these.size { these[at] == those[at] }
  prove identical(these, those)
  (first, second) =
    (outcome(() => next_passage(a, student)), outcome(() => next_passage(b, student)))
  proof_only(identical(first, second))
}

// A write mustn't copy anything into the student's rows either, where a later read would show it.
pub fn begin_is_private(edit a: State, edit b: State, student: Student, id: Str) -> ProofOnly<Bool>
    fails nothing {
  proved require look_alike(a, b, student)
  claim result

  first = outcome(() => begin(edit a, student, id))
  second = outcome(() => begin(edit b, student, id))
  proof_only(identical(first, second) and look_alike(a, b, student))
}

pub fn give_answer_is_private(
  edit a: State,
  edit b: State,
  student: Student,
  id: Str,
  answer: Answer,
) -> ProofOnly<Bool> fails nothing {
  proved require look_alike(a, b, student)
  claim result

  first = outcome(() => give_answer(edit a, student, id, answer))
  second = outcome(() => give_answer(edit b, student, id, answer))
  proof_only(identical(first, second) and look_alike(a, b, student))
}
