import ../progress { Progress }
import ../samples { drawing, form, love }

// An attempt that a version which didn't ask for names saved with these answers.
fn saved_before_names(answers: [Answer]) -> Attempt {
  Attempt.upgrade(AttemptV1 { number: 1, answers })
}

test "an attempt that was finished before names were asked for stays finished" {
  var attempt = saved_before_names(drawing(love().diagrams[0])), progress = Progress()
  _ = progress.answer(edit attempt, Catalog(), love(), form(3, [each(:noun, :verb)]))
  expect attempt.is_finished(love()) and progress.needs.is_empty()
}

test "one that was under way is asked for names, with or without a mistake first" {
  drawn = drawing(love().diagrams[0])
  var attempt = saved_before_names(drawn[1..]), progress = Progress()
  for answer in each<List<Answer>>([], [form(3, [:verb])]) + [drawn[0]] {
    _ = progress.answer(edit attempt, Catalog(), love(), answer)
  }

  expect attempt.question(love()) == :construction(3)
}
