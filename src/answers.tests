import ./samples {
  form, light, link, love, love_named, named, named_library, search, unnamed, verb, wept,
}

test "either approved reading is accepted at first" {
  expect judge(Catalog(), light(), [], link(3, each(0, 2), :modifier)) is :accepted
  expect judge(Catalog(), search(), [], form(0, [each(:indicative, :imperative)])) is :accepted
}

test "an answer that both readings share keeps both open" {
  earlier = [verb(1), form(3, [:participle, :singular])]
  expect judge(Catalog(), light(), earlier, form(3, [each(:neuter, :masculine)])) is :accepted
}

test "the other reading is valid, and the answers that rule it out are named" {
  earlier = [verb(1), form(3, [:masculine])]
  expect judge(Catalog(), light(), earlier, link(3, 2, :modifier)) is :accepted
  expect judge(Catalog(), light(), earlier, link(3, 0, :modifier)) is :other_reading
  expect conflicts(light(), earlier, link(3, 0, :modifier)) == [form(3, [:masculine])]
}

test "a form that doesn't fit here isn't confused with an impossible one" {
  expect judge(Catalog(), light(), [], form(0, [:noun, :accusative])) is :possible_form
  expect judge(Catalog(), light(), [], form(0, [:noun, :dative])) is :impossible_form

  // Each of these features is in some diagram, so only their combination can be wrong.
  expect judge(Catalog(), light(), [], form(3, [:accusative, :neuter])) is :possible_form
  expect judge(Catalog(), light(), [], form(3, [:nominative, :masculine])) is :impossible_form
}

test "a reading that's listed for a form is possible wherever the sentence has that form" {
  var draft = samples.draft(samples.darkness_json)
  draft.words[0].text = each("τὸ", "Τὸ", "τό")
  passage = Passage(draft)
  expect judge(Catalog(), passage, [], form(3, [:article, :nominative])) is :possible_form
  expect judge(Catalog(), passage, [], form(3, [:article, :dative])) is :impossible_form
  expect judge(Catalog(), passage, [], form(4, [:noun, :nominative])) is :impossible_form
}

test "a feature that the instructor left out is only impossible if the word can't have it" {
  var draft = samples.draft(samples.wept_json)
  draft.words[2].readings = [[:pronoun, :nominative, :singular]]
  passage = Passage(draft)
  expect judge(Catalog(), passage, [], form(2, [:pronoun, :third_person, :nominative, :singular]))
    is :extra_detail
  expect judge(Catalog(), passage, [], form(2, [:third_person, :nominative])) is :extra_detail
  expect judge(Catalog(), passage, [], form(2, [:third_person, :dative])) is :impossible_form
  expect judge(Catalog(), passage, [], form(2, [:pronoun, :aorist, :nominative, :singular]))
    is :impossible_form
}

test "an extra feature doesn't excuse a form that no diagram uses" {
  var draft = samples.draft(samples.light_json)
  draft.words[0].readings = [[:pronoun, :nominative], [:pronoun, :accusative]]
  for edit diagram in draft.diagrams { diagram.nodes[0].parsing = [:pronoun, :nominative] }
  expect judge(Catalog(), Passage(draft), [], form(0, [:third_person, :nominative]))
    is :extra_detail
  expect judge(Catalog(), Passage(draft), [], form(0, [:third_person, :accusative]))
    is :possible_form
}

test "a feature that may be true here isn't a mistake because an unused reading has it" {
  var draft = samples.draft(samples.wept_json)
  draft.words[2].readings = [[:noun, :nominative], [:verb, :participle, :nominative, :masculine]]
  draft.diagrams[0].nodes[2].parsing = [:noun, :nominative]
  expect judge(Catalog(), Passage(draft), [], form(2, [:nominative, :masculine])) is :extra_detail
}

fn pointed_out(passage: Passage, earlier: [Answer], answer: Answer) -> List<Feature>? {
  wrong_features(passage, earlier, answer, judge(Catalog(), passage, earlier, answer))
}

test "a wrong form's features are pointed out in the grammar's order" {
  expect pointed_out(light(), [], form(0, [:noun, :accusative])) == [:accusative]
  expect pointed_out(light(), [], form(0, [:plural, :comparative, :neuter, :aorist, :noun]))
    == [:aorist, :plural, :comparative]
}

test "no other verdict has a list of features" {
  answer =
    each(form(0, [:verb]), form(0, [:imperative]), verb(1), link(1, 0, :subject), named(0, "a"))
  expect pointed_out(search(), [form(0, [:indicative])], answer) is none
}

test "a feature that any approved diagram gives the word isn't pointed out" {
  earlier = each<List<Answer>>([], [form(0, [:indicative])], [form(0, [:imperative])])
  mood = each(Feature.indicative, :imperative)
  expect pointed_out(search(), earlier, form(0, [:aorist, mood])) == [:aorist]
  expect pointed_out(search(), earlier, form(0, [:aorist, :subjunctive])) == [:aorist, :subjunctive]

  // One diagram has the case, and the other the gender.
  expect pointed_out(light(), [], form(3, [:accusative, :neuter])) == []
}

test "it's the first open diagram that says which features were merely left out" {
  var draft = samples.draft(samples.word_json)
  draft.words[1].readings = [[:pronoun, :nominative], [:pronoun, :accusative, :neuter]]
  for at in 0..2 {
    draft.diagrams[at].nodes[1].parsing = draft.words[1].readings[at]
  }

  (passage, answer) = (Passage(draft), form(1, [:dative, :feminine]))
  expect pointed_out(passage, [], answer) == [:dative]
  expect pointed_out(passage, [link(1, 0, :direct_object)], answer) == [:dative, :feminine]
}

test "a wrong relation isn't confused with a wrong head" {
  expect judge(Catalog(), light(), [], link(2, 1, :subject)) is :wrong_relation
  expect judge(Catalog(), light(), [], link(2, 0, :direct_object)) is :wrong_connection
  expect judge(Catalog(), light(), [], verb(3)) is :wrong_connection
}

test "the subject is implied only if the main verb has none" {
  expect judge(Catalog(), search(), [], :implied_subject) is :accepted
  expect judge(Catalog(), wept(), [], :implied_subject) is :wrong_connection

  var draft = samples.draft(samples.light_json)
  draft.diagrams[0].nodes[0].head = 3
  draft.diagrams[0].nodes[3].head = 1
  expect judge(Catalog(), Passage(draft), [], :implied_subject) is :accepted
}

test "a name fits the diagrams that give it, whatever its capitals and spacing" {
  expect judge(Catalog(), love(), [], named(3, " Objective  GENITIVE").normalized()) is :accepted
  expect judge(Catalog(), love(), [], unnamed(1)) is :accepted
  earlier = [as_kept(love(), named(3, "objective genitive"))]
  expect judge(Catalog(), love(), earlier, named(3, "subjective genitive")) is :other_reading
}

test "a name that fits no diagram is unknown, or else extra, or else wrong" {
  library = named_library()
  name = each("objektive genitive", "modifier", "subject")
  expect judge(library, love(), [], named(each(1, 3), name)) is :unknown_construction
  expect judge(library, love(), [], named(1, "possessive genitive")) is :extra_detail
  expect judge(library, love(), [], named(3, "possessive genitive")) is :wrong_construction
  expect judge(library, love(), [], unnamed(3)) is :wrong_construction
}

test "a diagram that leaves a word unnamed excuses a name only while it's open" {
  passage = love_named(["a", ""])
  expect judge(named_library(), passage, [], named(3, "command")) is :extra_detail
  earlier = [as_kept(passage, named(3, "a"))]
  expect judge(named_library(), passage, earlier, named(3, "command")) is :wrong_construction
}
