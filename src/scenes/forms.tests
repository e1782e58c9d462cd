// Which forms are possible, across the library and however they're typed (rule 2).
import json
import server/scenarios { start }
import ../grammar { Parsing }
import ../passage { DraftNode, Passage, Word }
import ../samples { form, link }
import ./helpers { accept_all, add_passage, begin, give, log_in, sign_up, verdict, with_server }

with scenarios

// Adds a passage that's this subject, with its one reading, and ἐστιν.
fn add_subject(text: Str, reading: Parsing) -> Text {
  var draft = samples.draft(samples.word_json)
  draft.words = [Word { text, readings: [reading] }, Word { text: "ἐστιν", readings: [[:verb]] }]
  draft.diagrams.truncate(1)
  draft.diagrams[0].nodes = [
    DraftNode { head: 1, relation: :subject },
    DraftNode { relation: :main_verb },
  ]
  add_passage(json.encode(draft))
}

test "a reading that another passage lists is possible at once, and after a restart" {
  with_server(() => {
    (shines, ann) = (add_passage(samples.shines_json), sign_up("ann"))
    _ = begin(ann, shines)
    expect verdict(ann, shines, form(1, [:accusative])) == "impossible_form"

    _ = add_passage(samples.hates_json)
    possible = give(ann, shines, form(1, [:accusative]))
    expect possible.text_at("verdict") == "possible_form"
    expect possible.text_at("feedback")
      == "That's a possible form, but it doesn't fit here. There's no approved reading in which φῶς is parsed as accusative. What doesn't fit here: accusative."
    expect verdict(ann, shines, form(1, [:dative])) == "impossible_form"
    expect verdict(ann, shines, form(1, [:nominative])) == "accepted"

    start([])
    expect verdict(ann, shines, form(1, [:accusative])) == "possible_form"
  })
}

test "another passage's reading counts only until it's revised out or removed" {
  with_server(() => {
    (shines, hates) = (add_passage(samples.shines_json), add_passage(samples.hates_json))
    (ann, instructor) = (sign_up("ann"), log_in("prof"))
    _ = begin(ann, shines)

    var wider = samples.draft(samples.hates_json)
    wider.words[2].readings.push([:noun, :vocative, :singular, :neuter])
    expect instructor.put("/passages/{hates}", json.encode(wider)).status() == 200
    expect verdict(ann, shines, form(1, [:vocative])) == "possible_form"
    expect instructor.put("/passages/{hates}", samples.hates_json).status() == 200
    expect verdict(ann, shines, form(1, [:vocative])) == "impossible_form"

    // A diagram can't borrow another passage's reading.
    var borrowing = samples.draft(samples.shines_json)
    borrowing.diagrams[0].nodes[1].parsing = [:noun, :accusative, :singular, :neuter]
    expect instructor.post("/passages", json.encode(borrowing)).status() == 422

    expect instructor.delete("/passages/{hates}").status() == 204
    expect verdict(ann, shines, form(1, [:accusative])) == "impossible_form"
  })
}

test "a reading is possible if it's listed for the word as it's typed another way" {
  (here, there) = each(
    ("τοῦτ\u{2019}", "τοῦτ\u{2bc}"),
    ("\u{1fce}Εργα", "ἔργα"),
    ("ὍΣ’", "ὅσ’"),
    ("ΠΑ\u{342}Σ’", "πᾶσ’"),
  )

  with_server(() => {
    (id, _) =
      (add_subject(here, [:pronoun, :nominative]), add_subject(there, [:pronoun, :accusative]))
    ann = sign_up("ann")
    _ = begin(ann, id)
    expect verdict(ann, id, form(0, [:pronoun, :accusative])) == "possible_form"
  })
}

test "a breathing that's typed before its capital still tells words apart" {
  with_server(() => {
    (id, ann) = (add_subject("\u{1ffe}Η", [:article]), sign_up("ann"))
    _ = (begin(ann, id), add_subject("\u{1fce}Η", [:conjunction]), add_subject("ἡ", [:pronoun]))
    expect verdict(ann, id, form(0, [:conjunction])) == "impossible_form"
    expect verdict(ann, id, form(0, [:pronoun])) == "possible_form"
  })
}

test "brackets around a word keep its form, but not brackets inside it or bare capitals" {
  with_server(() => {
    (_, ann) = (add_subject("ἔργον", [:noun, :accusative]), sign_up("ann"))
    for (text, expected) in [
      ("[ἔργον]", "possible_form"),
      ("ἔρ[γο]ν", "impossible_form"),
      ("ΕΡΓΟΝ", "impossible_form"),
    ] {
      id = add_subject(text, [:noun, :nominative])
      _ = begin(ann, id)
      expect verdict(ann, id, form(0, [:noun, :accusative])) == expected
    }
  })
}

test "a word is numbered if its passage has it again with another apostrophe" {
  with_server(() => {
    var draft = samples.draft(samples.wept_json)
    draft.words[1].text = "τοῦτ\u{2019}"
    draft.words[2].text = "τοῦτ\u{2bc}"
    (id, ann) = (add_passage(json.encode(draft)), sign_up("ann"))
    _ = (begin(ann, id), accept_all(ann, id, samples.drawing(Passage(draft).diagrams[0])[..2]))
    reply = give(ann, id, link(2, 0, :subject))
    expect reply.text_at("feedback") == "Yes, τοῦτ\u{2bc} (word 2) depends on ἐδάκρυσεν as subject."
    expect reply.text_at("attempt.question.prompt").starts_with("Parse τοῦτ\u{2bc} (word 2): ")
  })
}
