// Keeping each student's work from everyone else (rule 6).
import json
import server/access_test { Customer }
import server/request_search
import server/scenarios { anonymous }
import server/two_worlds
import ../samples { form, link, unnamed, verb }
import ./helpers { add_passage, begin, give, log_in, sign_up, with_server }

with scenarios

// The access test and the request search find each route by themselves, starting from these
// requests.
// A student saves no text, so their name goes in what only their own work shows them: a
// construction that they miss, and the translation that they see on finishing. Choices come from
// the whole library, so that construction is on a kind of word that nobody is asked about.
fn set_up_student(name: Str) -> Customer {
  (student, spare, instructor) = (sign_up(name), log_in(name), log_in("prof"))
  var draft = samples.draft(samples.light_json.replace("a person", name)) catch _ {
    panic("the sample is valid")
  }

  draft.diagrams[0].nodes[0].construction = "{name} subject"
  body = json.encode(draft)
  (id, _) = (instructor.post("/passages", body).text_at("id"), instructor.post("/passages", body))
  _ = instructor.put("/passages/{id}", body)

  // They start again after the mistake, since finishing that attempt would take it back.
  _ = (begin(student, id), give(student, id, form(0, [:dative])), begin(student, id))
  for answer in samples.light_answers() + [:implied_subject, unnamed(1)] {
    _ = give(student, id, answer)
  }

  Customer {
    people: [student],
    staff: [instructor],
    staff_only: ["POST /passages", "/passages/:id"],
    leavers: [(spare, spare.new_request("POST", "/logout", ""))],
  }
}

test "each route keeps students apart" {
  set_time_limit(5m)

  // All students share the library, so a passage's id works for each of them.
  access_test.run(with_server, set_up_student, [
    :shared_reply("GET /passages"),
    :shared_input("POST /passages/:id/attempt", "id"),
    :shared_input("POST /passages/:id/answers", "id"),
  ])
}

// The outsiders try each word of the scene in each input, so the passage has to be short.
test "nobody else can tell that Ann has worked on a passage" {
  two_worlds.run(with_server, worlds => {
    (id, ann, bo) = (add_passage(samples.pray_json), sign_up("ann"), sign_up("bo"))
    _ = (begin(ann, id), begin(bo, id))
    _ = worlds.secretly(owner: ann, outsiders: [bo, anonymous()], () => {
      _ = give(ann, id, form(0, [:noun]))
      give(ann, id, verb(0))
    })
  })
}

// Bo is partway through the same passage, and has a choice of next sentence, so Ann's reading, her
// mistake and her finish each have somewhere to show.
test "another student can't tell which reading Ann followed, or what she missed" {
  two_worlds.run(with_server, worlds => {
    (id, other) = (add_passage(samples.word_json), add_passage(samples.pray_json))
    _ = add_passage(samples.word_json)
    (ann, bo) = (sign_up("ann"), sign_up("bo"))
    _ = (begin(bo, id), give(bo, id, verb(0)))
    _ = worlds.secretly(owner: ann, outsiders: [bo], () => {
      _ = (begin(ann, other), begin(ann, id), give(ann, id, link(1, 0, :modifier)))
      _ = (
        give(ann, id, link(1, 0, :subject)),
        give(ann, id, verb(0)),
        give(ann, id, form(0, [:verb])),
      )
      give(ann, id, form(1, [:noun]))
    })

    _ = give(bo, id, link(1, 0, :direct_object))
  })
}

test "the instructor can't tell that Ann has started a passage" {
  two_worlds.run(with_server, worlds => {
    (id, ann, instructor) = (add_passage(samples.word_json), sign_up("ann"), log_in("prof"))
    _ = worlds.secretly(owner: ann, outsiders: [instructor], () => {
      _ = (begin(ann, id), give(ann, id, link(1, 0, :modifier)))
      give(ann, id, link(1, 0, :subject))
    })

    // The first of these would withdraw the diagram that she's following.
    _ = instructor.put("/passages/{id}", samples.word_json.replace("subject", "address"))
    _ = instructor.put("/passages/{id}", samples.word_json)
    _ = instructor.post("/passages", samples.pray_json)
  })
}

test "no sequence of requests breaks a rule" (seed: request_search.Seed) {
  request_search.run(with_server, seed, set_up_student)
}
