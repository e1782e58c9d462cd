// Random work by two students, checked against the model in src/model.tests.
import json
import random
import server/scenarios { TestClient, power_loss, start }
import ../answers { Answer }
import ../model
import ../passage { Draft, Passage }
import ./helpers { attempt_at, begin, give, log_in, needs, sign_up, with_server, wrong_features }

with scenarios

// A passage in the model, with each student's accepted answers once they've started it.
data Modeled { id: Text, draft: Draft, accepted: [List<Answer>?; 2] = [none, none] }

// All that a student can read of their own work.
fn seen_by(student: TestClient, passages: [Modeled]) -> List<Text> {
  paths = passages.map(it => "/passages/{it.id}/attempt") + ["/progress", "/next"]
  paths.map(path => student.get(path).body)
}

fn expect_useful_next(student: TestClient, passages: [Modeled]) {
  progress = json.parse(student.get("/progress").body)
  missed = progress.at("missed").items().map(it => it.at("construction").text())
  others = passages.filter(it => it.id != progress.at("latest").opt_text())
  useful = others.filter(passage => {
    passage.draft.diagrams.any(it => it.nodes.any(node => missed.has(node.relation.label)))
  })

  next = student.get("/next").text_at("id")
  expect (if useful.is_empty() { others } else { useful }).any(it => it.id == next)
}

test "the server agrees with the model, through restarts, revisions and power cuts" (seed: u32) {
  set_time_limit(120s)
  with_server(() => {
    var rng = random.new(seed), passages = List<Modeled>()
    (students, instructor) = ([sign_up("ann"), sign_up("bo")], log_in("prof"))
    for _ in 0..3 {
      draft = model.random_draft(edit rng)
      passages.push(Modeled {
        id: instructor.post("/passages", json.encode(draft)).text_at("id"),
        draft,
      })
    }

    for _ in 0..40 {
      (who, step) = (rng.below(2), rng.below(12))
      (student, other) = (students[who], students[1 - who])
      seen_by_other = seen_by(other, passages)
      edit it = passages[rng.below(3)]
      if step == 0 {
        power_loss()
        start([])
      } else if step == 1 {
        it.draft.diagrams.insert(0, model.random_diagram(edit rng, it.draft.words.size))
        expect instructor.put("/passages/{it.id}", json.encode(it.draft)).status() == 200
      } else if step == 2 or it.accepted[who] is none {
        expect begin(student, it.id).status() == 201
        it.accepted[who] = some([])
      } else if edit it.accepted[who] is some(accepted) {
        passage = Passage(it.draft)
        answer = model.random_answer(edit rng, passage)
        verdict = model.verdict_on(passage, accepted, answer)
        reply = give(student, it.id, answer)
        expect reply.text_at("verdict") == verdict.name
        expect wrong_features(reply)
          == model.wrong_features(passage, accepted, answer).map(wrong => json.encode(wrong))
        if verdict is :accepted { accepted.push(answer) }
        expect reply.int_at("attempt.open_diagrams")
          == passage.diagrams.count(diagram => model.has_all(diagram, accepted))
        expect reply.json_at("attempt") == attempt_at(student, it.id).body
        if verdict.is_mistake and reply.json_at("attempt.finished") == "false" {
          expect needs(student) != ""
        }
      }

      // Only a revision may change what the other student sees.
      if step != 1 { expect seen_by(other, passages) == seen_by_other }
      expect_useful_next(student, passages)
    }
  })
}
