import ./answers { judge }
import ./samples { form, light, link, search, verb }

fn told(earlier: [Answer], answer: Answer) -> Text {
  feedback(light(), earlier, answer, judge(light(), earlier, answer))
}

test "a question about a form names what's still missing" {
  expect prompt(light(), [], :form(0))
    == "Parse φῶς: give its part of speech, case, number and gender."
  expect prompt(light(), [form(0, [:noun, :singular, :neuter])], :form(0))
    == "Parse φῶς: give its case."
}

test "it doesn't ask for a feature that only some open diagrams have" {
  var draft = samples.draft(samples.search_json)
  draft.words[1].readings = [[:article, :plural], [:particle]]
  draft.diagrams[0].nodes[1].parsing = [:article, :plural]
  draft.diagrams[1].nodes[1].parsing = [:particle]
  passage = Passage(draft)
  expect missing_categories(passage, [], 1) == [:part_of_speech]
  expect missing_categories(passage, [form(1, [:article])], 1) == [:number]
}

test "a word that's repeated is named with its number" {
  var draft = samples.draft(samples.wept_json)
  draft.words[2].text = "ὁ"
  expect prompt(Passage(draft), [], :head(2)) == "Which word does ὁ (word 2) depend on, and how?"
}

test "an accepted answer says when it chose between readings" {
  expect told([], verb(1)) == "Yes, φωτίζει is the main verb."
  expect told([], link(3, 0, :modifier))
    == "Yes, ἐρχόμενον depends on φῶς as modifier. Another approved reading differs here, and we'll follow yours."
}

test "the other reading is called approved" {
  expect told([verb(1), form(3, [:masculine, :accusative])], link(3, 0, :modifier))
    == "In another approved reading, ἐρχόμενον depends on φῶς as modifier. But you're following one in which ἐρχόμενον is parsed as accusative masculine. Start the passage again to try the other."
}

test "a possible form is called possible" {
  expect told([], form(0, [:accusative]))
    .starts_with("That's a possible form, but it doesn't fit here.")
  expect told([], form(0, [:dative])).starts_with("That isn't a possible form.")
}
