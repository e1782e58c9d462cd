import ./samples { drawing, form, light, link, named, search, unnamed, verb, wept }

fn parsed(passage: Passage, word: Size, reading: Size = 0) -> Answer {
  form(word, passage.words[word].readings[reading])
}

// Gives each answer in turn, and returns the questions that were asked before and after them.
fn asked(passage: Passage, answers: [Answer]) -> List<Question?> {
  List.filled_by(answers.size + 1, count => next_question(passage, answers[..count]))
}

test "the questions go from the verb to its subject, and then to their modifiers" {
  passage = wept()
  answers = [
    verb(0),
    parsed(passage, 0),
    link(2, 0, :subject),
    parsed(passage, 2),
    link(1, 2, :article),
    parsed(passage, 1),
  ]
  expect asked(passage, answers)
    == [:main_verb, :form(0), :subject(0), :form(2), :dependent(2), :form(1), none]
}

test "a form is asked for until all of it is given" {
  answers = [
    verb(0),
    form(0, [:verb, :present, :active]),
    form(0, [:second_person, :plural]),
    form(0, [:imperative]),
    :implied_subject,
  ]
  expect asked(search(), answers)
    == [:main_verb, :form(0), :form(0), :form(0), :subject(0), :dependent(0)]
}

test "where the open diagrams disagree, the question takes neither side" {
  passage = light()
  answers: List<Answer> = [
    verb(1),
    parsed(passage, 1),
    link(0, 1, :subject),
    parsed(passage, 0),
    link(2, 1, :direct_object),
    parsed(passage, 2),
  ]
  expect next_question(passage, answers) == :head(3)

  // Once the student has chosen, it follows them.
  expect next_question(passage, answers + [form(3, [:neuter])]) == :dependent(0)
  expect next_question(passage, answers + [form(3, [:masculine])]) == :dependent(2)
}

test "a student who runs ahead is still asked for the main verb, and not again for the subject" {
  passage = wept()
  answers = [link(2, 0, :subject), verb(0), parsed(passage, 0)]
  expect asked(passage, answers) == [:main_verb, :main_verb, :form(0), :form(2)]
}

test "names are asked for last, in the order of the words, and not if they were given already" {
  passage = Passage(samples.draft(samples.mute_json))
  drawn = drawing(passage.diagrams[0])
  (first, second) = (named(0, "genitive absolute"), named(5, "substantival adjective"))
  expect asked(passage, drawn + [first, second])[drawn.size - 1..]
    == [:form(5), :construction(0), :construction(5), none]
  expect next_question(passage, [first] + drawn) == :construction(5)
}

test "a name is asked for only if an open diagram has it" {
  passage = Passage(samples.command_draft())
  expect next_question(passage, drawing(passage.diagrams[0])) is none
  expect next_question(passage, drawing(passage.diagrams[1])) == :construction(0)

  partly = samples.love_named(["", "a"])
  expect asked(partly, drawing(partly.diagrams[0]) + [unnamed(3)]).last_items(2)
    == [:construction(3), none]
}
