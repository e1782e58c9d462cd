import ./passage { DraftNode }
import ./samples { drawing, form, light, link, love_named, named, named_library, unnamed, verb }

// Makes one attempt at the passage.
fn Progress.try_passage(edit self, passage: Passage, answers: [Answer]) {
  var attempt = Attempt()
  for answer in answers { _ = @answer(edit attempt, named_library(), passage, answer) }
}

fn missed_after(answers: [Answer]) -> List<Text> {
  var progress = Progress()
  progress.try_passage(light(), answers)
  progress.needs.keys().sorted()
}

test "a mistake counts against its word's construction in each open diagram" {
  expect missed_after([form(3, [:dative])])
    == ["attributive participle", "circumstantial participle"]
  expect missed_after([link(3, 2, :modifier), form(3, [:dative])]) == ["attributive participle"]
  expect missed_after([form(0, [:accusative])]) == ["subject"]
  expect missed_after([link(2, 0, :modifier)]) == ["direct object"]
}

test "it also counts against the main verb or the subject that was overlooked" {
  expect missed_after([verb(2)]) == ["direct object", "main verb"]
  expect missed_after([link(2, 1, :subject)]) == ["direct object", "subject"]
  expect missed_after([:implied_subject]) == ["subject"]
}

test "the other reading isn't a mistake" {
  expect missed_after([link(3, 2, :modifier), link(3, 0, :modifier)]).is_empty()
}

test "an attempt counts a construction once, and each clean finish takes one off" {
  var progress = Progress()
  progress.try_passage(
    light(),
    [form(3, [:dative]), form(3, [:genitive])] + samples.light_answers(),
  )
  expect progress.need("attributive participle") == 1
  progress.try_passage(light(), [form(3, [:dative])])
  expect progress.need("attributive participle") == 2

  // Repeating the last answer doesn't earn a second credit.
  progress.try_passage(light(), samples.light_answers() + samples.light_answers())
  expect progress.need("attributive participle") == 1
  progress.try_passage(light(), samples.light_answers())

  // They never named the other reading's construction, so the abandoned attempt's count stays.
  expect progress.needs == Map.of_pairs<Text, Int>([("circumstantial participle", 1)])
}

test "nothing counts once the diagram is finished" {
  expect missed_after(samples.light_answers() + [verb(0)]).is_empty()
}

test "a construction that was cleared elsewhere counts again when it's missed again" {
  var progress = Progress(), attempt = Attempt()
  _ = progress.answer(edit attempt, Catalog(), samples.wept(), :implied_subject)
  progress.try_passage(light(), samples.light_answers())
  expect progress.need("subject") == 0

  for _ in 0..2 {
    _ = progress.answer(edit attempt, Catalog(), samples.wept(), :implied_subject)
  }

  expect progress.need("subject") == 1
}

test "calling the subject implied overlooks each of a verb's subjects" {
  var draft = samples.draft(samples.wept_json), progress = Progress(), attempt = Attempt()
  draft.diagrams[0].nodes[1] = DraftNode {
    head: 0,
    relation: :subject,
    construction: "substantive",
  }

  _ = progress.answer(edit attempt, Catalog(), Passage(draft), :implied_subject)
  expect progress.needs.keys().sorted() == ["subject", "substantive"]
}

test "a wrong construction counts against its word, and an unknown or extra one doesn't" {
  var progress = Progress()
  progress.try_passage(love_named(["a", "b"]), [named(3, "z"), named(1, "command")])
  expect progress.needs.is_empty()
  progress.try_passage(love_named(["a", "b"]), [each(named(3, "command"), unnamed(3))])
  expect progress.needs.keys().sorted() == ["a", "b"]
}

test "finishing clears the student's own name, and any diagram's relations" {
  var progress = Progress()
  passage = love_named(["a", "b", ""])
  progress.try_passage(passage, [form(3, [:dative])])
  expect progress.needs.keys().sorted() == ["a", "b", "modifier"]

  drawn = drawing(passage.diagrams[0])
  progress.try_passage(passage, drawn)
  expect progress.needs.size == 3
  progress.try_passage(passage, drawn + [named(3, "b")])
  expect progress.needs.keys() == ["a"]
  progress.try_passage(passage, drawn + [unnamed(3)])
  expect progress.needs.keys() == ["a"]
}

test "an attempt that a revision leaves with nothing to ask clears nothing" {
  var progress = Progress(), attempt = Attempt()
  progress.try_passage(love_named(["a"]), [form(1, [:dative])])
  for answer in drawing(love_named(["a"]).diagrams[0]) {
    _ = progress.answer(edit attempt, Catalog(), love_named(["a"]), answer)
  }

  expect progress.answer(edit attempt, Catalog(), love_named([""]), unnamed(3)) is :accepted
  expect attempt.is_finished(love_named([""])) and progress.need("subject") == 1
}

test "a name that's added reopens an attempt unless an answer finished it" {
  (bare, labeled) = (love_named([""]), love_named(["a"]))
  var progress = Progress(), finished = Attempt(), emptied = Attempt()
  for answer in drawing(bare.diagrams[0]) {
    _ = progress.answer(edit finished, Catalog(), bare, answer)
    _ = progress.answer(edit emptied, Catalog(), labeled, answer)
  }

  // This answer comes once a revision has left nothing to ask, so it isn't what finished it.
  _ = progress.answer(edit emptied, Catalog(), bare, unnamed(1))
  expect finished.is_finished(bare) and emptied.is_finished(bare)
  expect finished.is_finished(labeled) and emptied.question(labeled) == :construction(3)
}
