// Adding, listing and removing passages.
import json
import server/scenarios { anonymous }
import ../grammar { Feature }
import ../passage { DraftDiagram, DraftNode }
import ../samples
import ./helpers { add_passage, log_in, sign_up, with_server }

with scenarios

// A passage whose words all depend on the first. It's built as text, since no Draft can be over the
// limits.
fn passage_with(words: Size = 1, readings: Size = 1, diagrams: Size = 1) -> Text {
  parsings = Feature.all.filter(it => it.category is :tense).flat_map(tense => {
    Feature.all.filter(it => it.category is :mood).map(mood => [Feature.verb, tense, mood])
  })

  word = json.object().put("text", "λέγει").put("readings", parsings[..readings]).finish()
  nodes = List.filled_by(words, at => DraftNode {
    parsing: [:verb, :present, :indicative],
    head: if at == 0 { none } else { 0 },
    relation: if at == 0 { :main_verb } else { :coordinate },
  })

  all_words = List.filled(words, word).join(",")
  all_diagrams = json.encode(List.filled(diagrams, DraftDiagram { nodes }))
  `{"reference":"invented","words":[` + all_words + `],"diagrams":` + all_diagrams + "}"
}

test "only the instructor can add a passage" {
  with_server(() => {
    expect anonymous().post("/passages", samples.wept_json).status() == 401
    expect sign_up("ann").post("/passages", samples.wept_json).status() == 403
    added = log_in("prof").post("/passages", samples.wept_json)
    expect added.status() == 201 and added.text_at("text") == "ἐδάκρυσεν ὁ Ἰησοῦς"
  })
}

test "a passage with a bad diagram is refused, with the reason" {
  with_server(() => {
    looped = samples.wept_json.replace(`"head": 0`, `"head": 1`)
    refused = log_in("prof").post("/passages", looped)
    expect refused.status() == 422 and refused.text_at("error") == "bad_passage"
    expect refused.text_at("message") == "in diagram 0, word 1 doesn't lead up to the main verb"
  })
}

test "a passage may have 256 words, 32 readings for a word and 64 diagrams" {
  with_server(() => {
    instructor = log_in("prof")
    for (extra, status) in [(0, 201), (1, 400)] {
      expect instructor.post("/passages", passage_with(words: 256 + extra)).status() == status
      expect instructor.post("/passages", passage_with(readings: 32 + extra)).status() == status
      expect instructor.post("/passages", passage_with(diagrams: 64 + extra)).status() == status
    }
  })
}

test "students can list the passages, but only the instructor sees the diagrams" {
  with_server(() => {
    (wept, light) = (add_passage(samples.wept_json), add_passage(samples.light_json))
    (ann, instructor) = (sign_up("ann"), log_in("prof"))
    first = ann.get("/passages?limit=1")
    expect first.text_at("passages.0.id") == wept and not first.contains("aorist")
    expect ann.get("/passages?from={first.text_at("next")}").text_at("passages.0.id") == light
    expect ann.get("/grammar").json_at("features.2.choices") == `["active","middle","passive"]`

    expect ann.get("/passages/{light}").status() == 403
    key = instructor.get("/passages/{light}")
    expect key.int_at("diagrams.1.nodes.3.head") == 2
    expect instructor.get("/passages/{add_passage(key.body)}").body == key.body
  })
}

test "a page of the library has 1 to 200 passages" {
  with_server(() => {
    ann = sign_up("ann")
    expect [0, 1, 200, 201].map(limit => ann.get("/passages?limit={limit}").status())
      == [400, 200, 200, 400]
  })
}

test "only the instructor can remove a passage" {
  with_server(() => {
    path = "/passages/{add_passage(samples.wept_json)}"
    (ann, instructor) = (sign_up("ann"), log_in("prof"))
    expect ann.delete(path).status() == 403
    expect instructor.delete(path).status() == 204
    expect instructor.delete(path).status() == 404
    expect ann.get("/passages").int_at("passages.size") == 0
  })
}
