// Which features of a wrong form are pointed out (rule 10).
import json
import server/scenarios { Reply }
import ../samples { form, verb }
import ./helpers {
  add_passage, begin, give, is_finished, needs, sign_up, with_server, work_through, wrong_features,
}

with scenarios

// The sample about the mute man, with its main verb and the words before that fully parsed.
fn parsed_mute() -> Text {
  var mute = samples.draft(samples.mute_json)
  mute.words[1].readings = [
    [:article, :genitive, :singular, :neuter],
    [:article, :genitive, :singular, :masculine],
  ]
  mute.diagrams[0].nodes[1].parsing = mute.words[1].readings[0]
  mute.words[2].readings = [[:noun, :genitive, :singular, :neuter]]
  mute.words[3].readings = [[:verb, :aorist, :active, :indicative, :third_person, :singular]]
  for edit node in mute.diagrams[0].nodes { node.construction = none }
  json.encode(mute)
}

fn is_judged(reply: Reply, expected: Str, wrong: Text?) -> Bool {
  reply.text_at("verdict") == expected and wrong_features(reply) == wrong
}

test "a wrong tense is pointed out and counted once, and not counted after finishing" {
  with_server(() => {
    (mute, ann) = (add_passage(parsed_mute()), sign_up("ann"))
    _ = begin(ann, mute)
    slip = form(3, [:verb, :present, :active, :indicative, :third_person, :singular])
    first = give(ann, mute, slip)
    expect is_judged(first, "impossible_form", `["present"]`)
    expect first.text_at("feedback")
      == "That isn't a possible form. Your instructor lists no reading, in any passage, in which ἐλάλησεν is parsed as verb present active indicative third person singular. What doesn't fit here: present."
    expect first.json_at("attempt.words.3.parsing") == "[]" and not first.contains("aorist")
    expect needs(ann) == "main verb 1"

    expect is_finished(work_through(ann, mute))
    progress = ann.get("/progress").body
    again = give(ann, mute, slip)
    expect is_judged(again, "impossible_form", `["present"]`)
    expect again.text_at("feedback") == first.text_at("feedback")
    expect ann.get("/progress").body == progress
  })
}

test "each feature that doesn't fit is pointed out, but only for a wrong form" {
  with_server(() => {
    (mute, ann) = (add_passage(parsed_mute()), sign_up("ann"))
    _ = begin(ann, mute)
    shuffled = give(ann, mute, form(3, [:plural, :first_person, :verb, :passive]))
    expect is_judged(shuffled, "impossible_form", `["passive","first_person","plural"]`)
    expect shuffled.text_at("feedback")
      .ends_with(" What doesn't fit here: passive, first person, plural.")

    listed = give(ann, mute, form(1, [:article, :genitive, :singular, :masculine]))
    expect is_judged(listed, "possible_form", `["masculine"]`)
    unlisted = give(ann, mute, form(1, [:article, :dative, :singular, :masculine]))
    expect is_judged(unlisted, "impossible_form", `["dative","masculine"]`)
    not_a_verb = give(ann, mute, form(2, [:verb, :aorist, :genitive]))
    expect is_judged(not_a_verb, "impossible_form", `["verb","aorist"]`)

    right = give(ann, mute, form(3, [:verb, :aorist]))
    expect is_judged(right, "accepted", none)
    expect right.text_at("feedback") == "Yes, ἐλάλησεν is parsed as verb aorist."
    misplaced = give(ann, mute, verb(2))
    expect is_judged(misplaced, "wrong_connection", none)
    expect misplaced.text_at("feedback")
      == "There's no approved reading in which δαιμονίου is the main verb."
  })
}

test "a feature that the instructor left out isn't pointed out" {
  with_server(() => {
    love = add_passage(
      samples.love_json.replace(
        `["pronoun", "accusative"]`,
        `["pronoun", "first_person", "accusative", "plural"]`,
      )
    )
    says = add_passage(
      samples.pray_json
        .replace("προσεύχεσθε", "λέγει")
        .replace(`"imperative"`, `"present", "active"`)
    )

    ann = sign_up("ann")
    _ = (begin(ann, love), begin(ann, says))
    wrong_case = give(ann, love, form(5, [:pronoun, :dative, :plural, :masculine]))
    expect is_judged(wrong_case, "impossible_form", `["dative"]`)
    right_case = give(ann, love, form(5, [:pronoun, :accusative, :masculine]))
    expect is_judged(right_case, "extra_detail", none)

    // Either feature alone could be true of a verb with no mood.
    neither = give(ann, says, form(0, [:first_person, :genitive]))
    expect is_judged(neither, "impossible_form", "[]")
    expect neither.text_at("feedback").ends_with("is parsed as first person genitive.")
  })
}

test "features are pointed out as the grammar spells and orders them" {
  with_server(() => {
    (wept, ann) = (add_passage(samples.wept_json), sign_up("ann"))
    _ = begin(ann, wept)

    // Word 0 has the second choice in none of the categories.
    groups = json.parse(ann.get("/grammar").body).at("features").items()
    seconds: List<Text> = groups.map(group => group.at("choices").item(1).text())
    body =
      json.object().put("type", "form").put("word", 0).put("parsing", seconds.reversed()).finish()
    expect is_judged(
      ann.post("/passages/{wept}/answers", body),
      "impossible_form",
      json.encode(seconds),
    )
  })
}
