// These tests run the real server on a simulated network, disk and clock.
import json
import random
import tasks
import server/access_test { Customer }
import server/request_search
import server/scenarios {
  Reply, TestClient, anonymous, as_user, day, kill, power_loss, start, wait,
}
import server/two_worlds
import ./answers { Answer }
import ./grammar { Feature, Parsing }
import ./model
import ./passage { Draft, DraftDiagram, DraftNode, Passage, Word }
import ./samples { Twin, form, link, named, unnamed, verb }

fn with_server(scenario: fn()) {
  settings: List<Text> = ["INSTRUCTOR_NAME=prof", "INSTRUCTOR_PASSWORD=prof password"]
  scenarios.run(main, settings: settings, scenario)
}

fn sign_up(name: Str) -> TestClient {
  as_user(name).with_login(anonymous().post("/join", "name={name}&password={name}+password", :form))
}

fn log_in(name: Str) -> TestClient {
  as_user(name)
    .with_login(anonymous().post("/login", "name={name}&password={name}+password", :form))
}

test "only the instructor can add a passage" with scenarios {
  with_server(() => {
    expect anonymous().post("/passages", samples.wept_json).status() == 401
    expect sign_up("ann").post("/passages", samples.wept_json).status() == 403
    added = log_in("prof").post("/passages", samples.wept_json)
    expect added.status() == 201 and added.text_at("text") == "ἐδάκρυσεν ὁ Ἰησοῦς"
  })
}

// Starts the server again. With "", no instructor is named.
fn restart_naming(name: Str, password: Str) {
  start(["INSTRUCTOR_NAME={name}", "INSTRUCTOR_PASSWORD={password}"])
}

fn login_status(name: Str, password: Str) -> Int {
  body = json.object().put("name", name).put("password", password).finish()
  anonymous().post("/login", body).status()
}

test "a start with no name, a student's or a used one changes nobody's rights or password"
    with scenarios {
  with_server(() => {
    path = "/passages/{add_passage(samples.shines_json)}"
    (ann, prof) = (sign_up("ann"), log_in("prof"))
    for name in ["", "ann", "prof"] {
      restart_naming(name, "a new password")
      expect prof.get(path).status() == 200 and ann.get(path).status() == 403
      for member in ["ann", "prof"] {
        expect login_status(member, "{member} password") == 200
        expect login_status(member, "a new password") == 401
      }
    }
  })
}

test "the instructor stays if the new one's password is refused" with scenarios {
  with_server(() => {
    prof = log_in("prof")
    restart_naming("dean", "")
    expect prof.post("/passages", samples.shines_json).status() == 201
  })
}

test "a new instructor makes the old one a student for good, who keeps their work" with scenarios {
  with_server(() => {
    id = add_passage(samples.shines_json)
    (ann, prof, path) = (sign_up("ann"), log_in("prof"), "/passages/{id}")
    for student in [ann, prof] {
      _ = (begin(student, id), give(student, id, verb(2)), give(student, id, :implied_subject))
    }

    work = [ann, prof].map(it => attempt_at(it, id).body + it.get("/progress").body)
    restart_naming("dean", "dean password")
    dean = log_in("dean")
    expect dean.get(path).status() == 200
    for former in [prof, log_in("prof")] {
      expect former.delete(path).status() == 403
      expect former.get(path).status() == 403
      expect former.put(path, samples.shines_json).status() == 403
      expect former.post("/passages", samples.hates_json).status() == 403
    }

    expect [ann, prof].map(it => attempt_at(it, id).body + it.get("/progress").body) == work
    expect verdict(prof, id, link(1, 2, :subject)) == "accepted"

    for name in ["prof", ""] {
      restart_naming(name, "prof password")
      expect dean.post("/passages", samples.hates_json).status() == 201
      expect prof.post("/passages", samples.hates_json).status() == 403
    }
  })
}

// What each of the instructor's routes says to this member. It leaves the library as it was.
fn library_statuses(member: TestClient, id: Str) -> [Int; 4] {
  added = member.post("/passages", samples.pray_json)
  spare = if added.status() == 201 { added.text_at("id") } else { id }
  [
    added.status(),
    member.get("/passages/{id}").status(),
    member.put("/passages/{id}", samples.pray_json).status(),
    member.delete("/passages/{spare}").status(),
  ]
}

const allowed = [201, 200, 200, 204]
const forbidden = [403; 4]

test "whatever names the server starts with, just the last instructor that it created has rights" (
  seed: u32,
) with scenarios {
  set_time_limit(120s)
  with_server(() => {
    var rng = random.new(seed), instructor: Text? = "prof", used = Set.of<Text>(["prof"])
    var accounts = Map.of_pairs<Text, TestClient>([("prof", log_in("prof"))])
    id = add_passage(samples.pray_json)
    for _ in 0..10 {
      name: Text = model.pick(edit rng, ["prof", "dean", "ann", "bo"])
      match rng.below(6) {
        0 => if not accounts.has(name) { accounts[name] = sign_up(name) }
        1 => if accounts.swap_remove(name) is some(leaver) {
          expect leaver.call("DELETE", "/me", `{"password":"` + name + ` password"}`).status()
            == 204
          if instructor == name { instructor = none }
        }
        2 => restart_naming("", "")
        else => {
          power_loss()
          restart_naming(name, "{name} password")
          if not accounts.has(name) and not used.has(name) {
            accounts[name] = log_in(name)
            instructor = name
          }

          used.add(name)  // even if it was a student's
        }
      }

      for member, client in accounts {
        expect library_statuses(client, id)
          == if instructor == member { allowed } else { forbidden }
      }
    }
  })
}

test "whatever fails as a new instructor is created, the old one doesn't keep their rights too"
    with scenarios {
  with_server(() => {
    (id, prof) = (add_passage(samples.pray_json), log_in("prof"))
    simulate(() => restart_naming("dean", "dean password"))
    wait(1m)  // A store that started on a full disk is read-only until it next finds room.

    // The server goes on without the new one if it couldn't save them.
    is_created = login_status("dean", "dean password") == 200
    expect library_statuses(prof, id) == if is_created { forbidden } else { allowed }
    start([])
    expect library_statuses(log_in("dean"), id) == allowed
    expect library_statuses(prof, id) == forbidden
  })
}

test "a passage with a bad diagram is refused, with the reason" with scenarios {
  with_server(() => {
    looped = samples.wept_json.replace(`"head": 0`, `"head": 1`)
    refused = log_in("prof").post("/passages", looped)
    expect refused.status() == 422 and refused.text_at("error") == "bad_passage"
    expect refused.text_at("message") == "in diagram 0, word 1 doesn't lead up to the main verb"
  })
}

fn add_passage(body: Str) -> Text { log_in("prof").post("/passages", body).text_at("id") }

test "students can list the passages, but only the instructor sees the diagrams" with scenarios {
  with_server(() => {
    (wept, light) = (add_passage(samples.wept_json), add_passage(samples.light_json))
    (ann, instructor) = (sign_up("ann"), log_in("prof"))
    first = ann.get("/passages?limit=1")
    expect first.text_at("passages.0.id") == wept and not first.contains("aorist")
    expect ann.get("/passages?from={first.text_at("next")}").text_at("passages.0.id") == light
    expect ann.get("/grammar").json_at("features.2.choices") == `["active","middle","passive"]`

    expect ann.get("/passages/{light}").status() == 403
    key = instructor.get("/passages/{light}")
    expect key.int_at("diagrams.1.nodes.3.head") == 2
    expect instructor.get("/passages/{add_passage(key.body)}").body == key.body
  })
}

test "only the instructor can remove a passage" with scenarios {
  with_server(() => {
    path = "/passages/{add_passage(samples.wept_json)}"
    (ann, instructor) = (sign_up("ann"), log_in("prof"))
    expect ann.delete(path).status() == 403
    expect instructor.delete(path).status() == 204
    expect instructor.delete(path).status() == 404
    expect ann.get("/passages").int_at("passages.size") == 0
  })
}

fn begin(student: TestClient, id: Str) -> Reply { student.post("/passages/{id}/attempt", "") }

fn attempt_at(student: TestClient, id: Str) -> Reply { student.get("/passages/{id}/attempt") }

fn give(student: TestClient, id: Str, answer: Answer) -> Reply {
  student.post("/passages/{id}/answers", json.encode(answer))
}

// The list as JSON, if the reply has one.
fn wrong_features(reply: Reply) -> Text? {
  if reply.contains("wrong_features") { reply.json_at("wrong_features") } else { none }
}

test "a student is led through a sentence, and then sees its other reading" with scenarios {
  with_server(() => {
    (id, ann) = (add_passage(samples.light_json), sign_up("ann"))
    expect begin(ann, id).text_at("question.prompt") == "Which word is the main verb?"

    var asked = List<Text>()
    for answer in samples.light_answers() {
      view = attempt_at(ann, id)
      expect not view.contains("shines") and not is_finished(view)
      asked.push(view.text_at("question.type"))
      expect verdict(ann, id, answer) == "accepted"
    }

    expect asked.join(" ") == "main_verb form subject form dependent form head form construction"
    view = attempt_at(ann, id)
    expect is_finished(view) and view.int_at("words.size") == 4
    expect view.int_at("words.3.head") == 2 and view.text_at("words.1.relation") == "main_verb"
    expect yours(view) == [false, true]

    expect verdict(ann, id, link(3, 0, :modifier)) == "other_reading"
    expect begin(ann, id).int_at("open_diagrams") == 2
    expect give(ann, id, link(3, 0, :modifier)).int_at("attempt.open_diagrams") == 1
  })
}

test "a student's mistakes are counted by construction, and outlast a crash" with scenarios {
  with_server(() => {
    (id, ann) = (add_passage(samples.light_json), sign_up("ann"))
    for wrong in [form(0, [:accusative]), link(2, 1, :subject)] {
      _ = (begin(ann, id), give(ann, id, wrong))
    }

    kill()
    start([])
    expect needs(ann) == "subject 2, direct object 1"
  })
}

test "progress gives each missed construction with its need, and nothing else" with scenarios {
  with_server(() => {
    (search, ann) = (add_search(), sign_up("ann"))
    expect ann.get("/progress").json_at("missed") == "[]"
    begin_with_slip(ann, search)
    expect ann.get("/progress").json_at("missed")
      == `[{"construction":"command","need":1},{"construction":"main verb","need":1}]`
  })
}

test "a missed construction is listed only while a passage has it, and its count is kept"
    with scenarios {
  with_server(() => {
    misspelled = samples.mute_json.replace("genitive absolute", "genitve absolute")
    (id, bob, instructor) = (add_passage(misspelled), sign_up("bob"), log_in("prof"))
    _ = (begin(bob, id), give(bob, id, link(0, 3, :subject)))
    both = "genitve absolute 1, substantival adjective 1"
    expect needs(bob) == both

    expect instructor.put("/passages/{id}", samples.mute_json).status() == 200
    expect needs(bob) == "substantival adjective 1"

    expect instructor.put("/passages/{id}", misspelled).status() == 200
    expect needs(bob) == both
    expect instructor.delete("/passages/{id}").status() == 204
    expect needs(bob) == ""

    start([])
    _ = add_passage(misspelled)
    expect needs(bob) == both
  })
}

test "later sentences are chosen for what was missed, until it's cleared" with scenarios {
  with_server(() => {
    (ann, bo) = (sign_up("ann"), sign_up("bo"))
    expect ann.get("/next").status() == 404
    [search, wept, pray, light] = [
      samples.search_json,
      samples.wept_json,
      samples.pray_json,
      samples.light_json,
    ].map(body => add_passage(body)) else panic("four were added")
    expect ann.get("/next").text_at("id") == search

    // Only Ann misses the direct object, which the sentence about the light has too.
    _ = (begin(ann, search), give(ann, search, link(2, 0, :modifier)), begin(bo, search))
    expect bo.get("/next").text_at("id") == wept
    next = ann.get("/next")
    expect next.text_at("id") == light and next.json_at("practices") == `["direct object"]`

    _ = begin(ann, light)
    expect ann.get("/progress").text_at("latest") == light
    expect ann.get("/next").text_at("id") == search
    _ = accept_all(ann, light, samples.light_answers())
    expect ann.get("/next").text_at("id") == wept

    // A passage that's removed is never offered.
    for id in [wept, light] { _ = log_in("prof").delete("/passages/{id}") }
    expect ann.get("/next").text_at("id") == pray and not ann.get("/progress").contains(light)

    // With nothing missed and nothing new, the one that was tried longest ago comes back.
    again = add_passage(samples.wept_json)
    for id in [pray, search, again] { _ = begin(ann, id) }
    expect ann.get("/next").text_at("id") == pray
  })
}

test "a reading that the instructor adds is accepted in an attempt that's under way"
    with scenarios {
  with_server(() => {
    var narrow = samples.draft(samples.light_json)
    narrow.diagrams.truncate(1)
    (id, ann, instructor) = (add_passage(json.encode(narrow)), sign_up("ann"), log_in("prof"))
    _ = (begin(ann, id), give(ann, id, verb(1)))
    expect verdict(ann, id, form(3, [:masculine])) == "possible_form"

    expect ann.put("/passages/{id}", samples.light_json).status() == 403
    expect instructor.put("/passages/unknown", samples.light_json).status() == 404
    expect instructor.put("/passages/{id}", samples.light_json).status() == 200
    reply = give(ann, id, form(3, [:masculine]))
    expect reply.text_at("verdict") == "accepted"
      and reply.text_at("attempt.words.1.relation") == "main_verb"

    // Now it can't be taken from under her.
    expect instructor.put("/passages/{id}", json.encode(narrow)).text_at("error")
      == "diagram_withdrawn"
  })
}

test "a reading that another passage lists is possible at once, and after a restart"
    with scenarios {
  with_server(() => {
    (shines, ann) = (add_passage(samples.shines_json), sign_up("ann"))
    _ = begin(ann, shines)
    expect verdict(ann, shines, form(1, [:accusative])) == "impossible_form"

    _ = add_passage(samples.hates_json)
    possible = give(ann, shines, form(1, [:accusative]))
    expect possible.text_at("verdict") == "possible_form"
    expect possible.text_at("feedback")
      == "That's a possible form, but it doesn't fit here. There's no approved reading in which φῶς is parsed as accusative. What doesn't fit here: accusative."
    expect verdict(ann, shines, form(1, [:dative])) == "impossible_form"
    expect verdict(ann, shines, form(1, [:nominative])) == "accepted"

    start([])
    expect verdict(ann, shines, form(1, [:accusative])) == "possible_form"
  })
}

test "another passage's reading counts only until it's revised out or removed" with scenarios {
  with_server(() => {
    (shines, hates) = (add_passage(samples.shines_json), add_passage(samples.hates_json))
    (ann, instructor) = (sign_up("ann"), log_in("prof"))
    _ = begin(ann, shines)

    var wider = samples.draft(samples.hates_json)
    wider.words[2].readings.push([:noun, :vocative, :singular, :neuter])
    expect instructor.put("/passages/{hates}", json.encode(wider)).status() == 200
    expect verdict(ann, shines, form(1, [:vocative])) == "possible_form"
    expect instructor.put("/passages/{hates}", samples.hates_json).status() == 200
    expect verdict(ann, shines, form(1, [:vocative])) == "impossible_form"

    // A diagram can't borrow another passage's reading.
    var borrowing = samples.draft(samples.shines_json)
    borrowing.diagrams[0].nodes[1].parsing = [:noun, :accusative, :singular, :neuter]
    expect instructor.post("/passages", json.encode(borrowing)).status() == 422

    expect instructor.delete("/passages/{hates}").status() == 204
    expect verdict(ann, shines, form(1, [:accusative])) == "impossible_form"
  })
}

// Adds a passage that's this subject, with its one reading, and ἐστιν.
fn add_subject(text: Str, reading: Parsing) -> Text {
  var draft = samples.draft(samples.word_json)
  draft.words = [Word { text, readings: [reading] }, Word { text: "ἐστιν", readings: [[:verb]] }]
  draft.diagrams.truncate(1)
  draft.diagrams[0].nodes = [
    DraftNode { head: 1, relation: :subject },
    DraftNode { relation: :main_verb },
  ]
  add_passage(json.encode(draft))
}

test "a reading is possible if it's listed for the word as it's typed another way" with scenarios {
  (here, there) = each(
    ("τοῦτ\u{2019}", "τοῦτ\u{2bc}"),
    ("\u{1fce}Εργα", "ἔργα"),
    ("ὍΣ’", "ὅσ’"),
    ("ΠΑ\u{342}Σ’", "πᾶσ’"),
  )

  with_server(() => {
    (id, _) =
      (add_subject(here, [:pronoun, :nominative]), add_subject(there, [:pronoun, :accusative]))
    ann = sign_up("ann")
    _ = begin(ann, id)
    expect verdict(ann, id, form(0, [:pronoun, :accusative])) == "possible_form"
  })
}

test "a breathing that's typed before its capital still tells words apart" with scenarios {
  with_server(() => {
    (id, ann) = (add_subject("\u{1ffe}Η", [:article]), sign_up("ann"))
    _ = (begin(ann, id), add_subject("\u{1fce}Η", [:conjunction]), add_subject("ἡ", [:pronoun]))
    expect verdict(ann, id, form(0, [:conjunction])) == "impossible_form"
    expect verdict(ann, id, form(0, [:pronoun])) == "possible_form"
  })
}

test "a word is numbered if its passage has it again with another apostrophe" with scenarios {
  with_server(() => {
    var draft = samples.draft(samples.wept_json)
    draft.words[1].text = "τοῦτ\u{2019}"
    draft.words[2].text = "τοῦτ\u{2bc}"
    (id, ann) = (add_passage(json.encode(draft)), sign_up("ann"))
    _ = (begin(ann, id), accept_all(ann, id, samples.drawing(Passage(draft).diagrams[0])[..2]))
    reply = give(ann, id, link(2, 0, :subject))
    expect reply.text_at("feedback") == "Yes, τοῦτ\u{2bc} (word 2) depends on ἐδάκρυσεν as subject."
    expect reply.text_at("attempt.question.prompt").starts_with("Parse τοῦτ\u{2bc} (word 2): ")
  })
}

test "an answer that makes no sense is refused" with scenarios {
  with_server(() => {
    (id, ann) = (add_passage(samples.light_json), sign_up("ann"))
    expect give(ann, id, verb(1)).status() == 404
    expect begin(ann, "unknown").status() == 404
    _ = begin(ann, id)
    for body in [
      `{"type":"main_verb","word":4}`,
      `{"type":"main_verb","word":-1}`,
      `{"type":"form","word":0,"parsing":[]}`,
      `{"type":"form","word":1,"parsing":["middle","passive"]}`,
      `{"type":"connection","word":0,"head":4,"relation":"subject"}`,
      `{"type":"connection","word":1,"head":0,"relation":"main_verb"}`,
      `{"type":"construction","word":3}`,
      `{"type":"construction","word":3,"name":" "}`,
      `{"type":"construction","word":4,"name":"command"}`,
      `{"type":"construction","word":3,"name":"command","mark":0}`,
      `{"type":"no_construction","word":4}`,
      `{"type":"no_construction","word":3,"mark":0}`,
      json.encode(named(3, "α".repeat(101))),
    ] {
      expect ann.post("/passages/{id}/answers", body).status() == 400
    }
  })
}

test "a name may have 100 characters, or more if that's how an approved one is shown"
    with scenarios {
  with_server(() => {
    id = add_passage(samples.kingdom_json.replace("possessive genitive", "İ".repeat(100)))
    ann = sign_up("ann")
    _ = begin(ann, id)
    expect verdict(ann, id, named(4, "α".repeat(100))) == "unknown_construction"
    shown = give(ann, id, named(4, "İ".repeat(100))).text_at("attempt.words.4.construction")
    expect shown.char_count() == 200
    expect verdict(ann, id, named(4, shown)) == "accepted"
  })
}

test "of two conflicting answers that are sent at once, just one is accepted" with scenarios {
  with_server(() => {
    (id, ann) = (add_passage(samples.light_json), sign_up("ann"))
    _ = begin(ann, id)
    rivals = [link(3, 0, :modifier), form(3, [:masculine])]
    verdicts = simulate(only: [], () => tasks.map_index(2, i => verdict(ann, id, rivals[i])))
    expect verdicts.sorted() == ["accepted", "other_reading"]
  })
}

test "two students follow different readings at once" with scenarios {
  with_server(() => {
    (id, students) = (add_passage(samples.light_json), [sign_up("ann"), sign_up("bo")])
    for student in students { _ = begin(student, id) }
    replies = simulate(
      only: [],
      () => tasks.map_index(2, i => give(students[i], id, link(3, 2 * i, :modifier))),
    )
    expect replies.all(reply => reply.text_at("verdict") == "accepted")
  })
}

test "mistakes in two passages, an answer and a revision all count when they're sent at once"
    with scenarios {
  with_server(() => {
    (light, wept) = (add_passage(samples.light_json), add_passage(samples.wept_json))
    (ann, instructor) = (sign_up("ann"), log_in("prof"))
    _ = (begin(ann, light), begin(ann, wept))
    replies = simulate(only: [], () => tasks.map_index(4, i => match i {
      0 => give(ann, light, link(2, 0, :modifier))
      1 => give(ann, wept, :implied_subject)
      2 => give(ann, light, verb(1))
      else => instructor.put("/passages/{light}", samples.light_json.replace("shines", "falls"))
    }))

    expect replies.all(reply => reply.status() == 200)
    expect attempt_at(ann, light).text_at("words.1.relation") == "main_verb"
    expect needs(ann) == "direct object 1, subject 1"
  })
}

test "whatever fails, an answer that was accepted is kept" with scenarios {
  with_server(() => {
    (id, ann) = (add_passage(samples.light_json), sign_up("ann"))
    _ = begin(ann, id)
    links = [link(0, 1, :subject), verb(1), link(2, 1, :direct_object)]
    replies = simulate(() => tasks.map_index(3, word => give(ann, id, links[word])))

    saved = json.parse(attempt_at(ann, id).body)
    for word, reply in replies {
      if reply.end is :status(200) {
        expect saved.at("words").item(word).at("relation").opt_text() is not none
      }
    }

    // A client that got no reply sends its answer again.
    _ = accept_all(ann, id, links)
  })
}

// Returns the attempt after the answers, which all have to be accepted.
fn accept_all(student: TestClient, id: Str, answers: [Answer]) -> Reply {
  for answer in answers { expect verdict(student, id, answer) == "accepted" }

  attempt_at(student, id)
}

// Places and parses every word, as that diagram of the passage does.
fn work_through(student: TestClient, id: Str, diagram: Size = 0) -> Reply {
  passage = Passage(samples.draft(log_in("prof").get("/passages/{id}").body))
  accept_all(student, id, samples.drawing(passage.diagrams[diagram]))
}

fn verdict(student: TestClient, id: Str, answer: Answer) -> Text {
  give(student, id, answer).text_at("verdict")
}

fn is_finished(view: Reply) -> Bool { json.parse(view.body).at("finished").bool() }

fn yours(view: Reply) -> List<Bool> {
  json.parse(view.body).at("approved").items().map(it => it.at("is_yours").bool())
}

fn shown_names(view: Reply) -> List<Text?> {
  json.parse(view.body).at("words").items().map(it => it.at("construction").opt_text())
}

fn asks_name(view: Reply, word: Int, choices: List<Text>) -> Bool {
  not is_finished(view)
    and view.text_at("question.type") == "construction"
    and view.int_at("question.word") == word
    and view.json_at("question.choices") == json.encode(choices)
}

// The ids of the four samples that name constructions.
data NamedLibrary { love: Text, kingdom: Text, mute: Text, search: Text }

fn with_named_library(scene: fn(NamedLibrary)) {
  with_server(() => scene(NamedLibrary {
    love: add_passage(samples.love_json),
    kingdom: add_passage(samples.kingdom_json),
    mute: add_passage(samples.mute_json),
    search: add_search(),
  }))
}

fn revise(id: Str, change: fn(edit Draft)) -> Int {
  instructor = log_in("prof")
  var draft = samples.draft(instructor.get("/passages/{id}").body)
  change(edit draft)
  instructor.put("/passages/{id}", json.encode(draft)).status()
}

const genitives: List<Text> = ["objective genitive", "possessive genitive", "subjective genitive"]

test "a student has to choose between the genitives, and clears only the one that they name"
    with scenarios {
  with_named_library(ids => {
    (love, ann) = (ids.love, sign_up("ann"))
    _ = begin(ann, love)
    view = work_through(ann, love)
    expect asks_name(view, 3, genitives) and view.int_at("open_diagrams") == 2
    expect not view.contains("approved") and shown_names(view).all(it => it is none)
    expect view.text_at("question.prompt") == "Which construction does Χριστοῦ have, if any?"

    for name in ["objektive genitive", "modifier"] {
      expect verdict(ann, love, named(3, name)) == "unknown_construction"
    }

    expect verdict(ann, love, named(1, "possessive genitive")) == "extra_detail"
    expect needs(ann) == ""
    for wrong in [named(3, "possessive genitive"), unnamed(3)] {
      expect verdict(ann, love, wrong) == "wrong_construction"
    }

    both = "objective genitive 1, subjective genitive 1"
    expect needs(ann) == both
    finished = accept_all(ann, love, [named(3, " Objective  GENITIVE")])
    expect finished.text_at("words.3.construction") == "objective genitive"
    expect yours(finished) == [false, true] and needs(ann) == "objective genitive 1"
    expect verdict(ann, love, named(3, "subjective genitive")) == "other_reading"

    // She abandons this attempt, so both of its counts stay.
    _ = (begin(ann, love), give(ann, love, unnamed(3)))
    _ = (begin(ann, love), work_through(ann, love), give(ann, love, named(3, "objective genitive")))
    expect needs(ann) == "objective genitive 1, subjective genitive 1"
  })
}

test "a student is asked just for the names that their reading has and they haven't given"
    with scenarios {
  with_named_library(ids => {
    (mute, search, bob, cat) = (ids.mute, ids.search, sign_up("bob"), sign_up("cat"))
    _ = (begin(bob, mute), accept_all(bob, mute, [named(5, "substantival adjective")]))
    expect asks_name(work_through(bob, mute), 0, ["genitive absolute"])
    expect yours(accept_all(bob, mute, [named(0, "genitive absolute")])) == [true]

    _ = begin(cat, search)
    expect yours(work_through(cat, search, 0)) == [true, false]
    _ = begin(cat, search)
    expect asks_name(work_through(cat, search, 1), 0, ["command"])
    expect verdict(cat, search, unnamed(0)) == "other_reading"
    expect yours(accept_all(cat, search, [named(0, "command")])) == [false, true]
  })
}

test "students keep their readings as names are corrected, reordered and added" with scenarios {
  with_named_library(ids => {
    (love, ann, bob, cat) = (ids.love, sign_up("ann"), sign_up("bob"), sign_up("cat"))
    objective = named(3, "objective genitive")
    _ = (begin(ann, love), work_through(ann, love), accept_all(ann, love, [objective]))
    _ = (begin(bob, love), accept_all(bob, love, [objective]))
    for name in ["genitive of objekt", "genitive of object"] {
      expect revise(love, draft => draft.diagrams[1].nodes[3].construction = name) == 200
    }

    start([])
    view = attempt_at(bob, love)
    expect view.text_at("words.3.construction") == "genitive of object"
    expect view.int_at("open_diagrams") == 1
    expect verdict(bob, love, named(3, "subjective genitive")) == "other_reading"
    expect verdict(bob, love, objective) == "unknown_construction"
    expect yours(work_through(bob, love)) == [false, true]
    expect yours(attempt_at(ann, love)) == [false, true]

    for dropped in [1, 0] {
      expect revise(love, draft => _ = draft.diagrams.remove(dropped)) == 409
    }

    expect revise(love, draft => draft.diagrams.reverse()) == 200
    expect yours(attempt_at(bob, love)) == [true, false]
    expect revise(
      love,
      draft => for edit diagram in draft.diagrams {
        diagram.nodes[4].construction = "progressive present"
      },
    ) == 200

    finished = attempt_at(bob, love)
    expect is_finished(finished) and shown_names(finished)[4] is none
    _ = begin(cat, love)
    expect work_through(cat, love).int_at("question.word") == 3
    asked = accept_all(cat, love, [named(3, "subjective genitive")])
    expect asks_name(asked, 4, ["progressive present"])
  })
}

test "a student may follow a diagram that names nothing" with scenarios {
  with_named_library(ids => {
    (kingdom, dan) = (ids.kingdom, sign_up("dan"))
    expect revise(kingdom, draft => {
      draft.diagrams.push(draft.diagrams[0])
      draft.diagrams[1].nodes[4].construction = none
    }) == 200

    _ = begin(dan, kingdom)
    expect asks_name(work_through(dan, kingdom), 4, genitives)
    expect verdict(dan, kingdom, named(4, "subjective genitive")) == "extra_detail"
    expect yours(accept_all(dan, kingdom, [unnamed(4)])) == [false, true]
  })
}

test "two names and a correction that are sent at once leave the student in one reading"
    with scenarios {
  with_server(() => {
    (love, ann, instructor) = (add_passage(samples.love_json), sign_up("ann"), log_in("prof"))
    _ = (begin(ann, love), work_through(ann, love))
    corrected = samples.love_json.replace(`"objective genitive"`, `"genitive of object"`)
    replies = simulate(only: [], () => tasks.map_index(3, i => match i {
      0 => give(ann, love, named(3, "subjective genitive"))
      1 => give(ann, love, named(3, "objective genitive"))
      else => instructor.put("/passages/{love}", corrected)
    }))

    expect replies.all(reply => reply.status() == 200)
    accepted = replies[..2].map(reply => reply.text_at("verdict") == "accepted")
    expect accepted[0] != accepted[1] and yours(attempt_at(ann, love)) == accepted
  })
}

// Each missed construction, with its need.
fn needs(student: TestClient) -> Text {
  missed = json.parse(student.get("/progress").body).at("missed").items()
  missed.map(it => "{it.at("construction").text()} {it.at("need").int()}").join(", ")
}

fn add_search() -> Text { add_passage(json.encode(samples.command_draft())) }

// Starts John 5:39, and takes its verb for an aorist.
fn begin_with_slip(student: TestClient, search: Str) {
  _ = begin(student, search)
  expect verdict(student, search, form(0, [:aorist])) == "impossible_form"
}

test "one slip doesn't keep bringing a sentence back for its other reading" with scenarios {
  with_server(() => {
    (search, ann) = (add_search(), sign_up("ann"))
    for _ in 0..5 { _ = add_passage(samples.kingdom_json) }
    begin_with_slip(ann, search)
    expect needs(ann) == "command 1, main verb 1"
    expect yours(work_through(ann, search)) == [true, false] and needs(ann) == "main verb 1"

    for turn in 1..=10 {
      id = ann.get("/next").text_at("id")
      expect (id == search) == (turn == 6)
      _ = (begin(ann, id), work_through(ann, id))
      names: List<Answer> = if id == search { [] } else { [named(4, "possessive genitive")] }
      expect is_finished(accept_all(ann, id, names))
    }
  })
}

test "finishing takes back only a name, and only what that attempt added" with scenarios {
  with_server(() => {
    (search, bob, cat) = (add_search(), sign_up("bob"), sign_up("cat"))
    begin_with_slip(bob, search)
    _ = (work_through(bob, search, 1), accept_all(bob, search, [named(0, "command")]))
    expect needs(bob) == "command 1, main verb 1"
    begin_with_slip(bob, search)
    _ = work_through(bob, search)
    expect needs(bob) == "main verb 2, command 1"
    _ = (begin(bob, search), work_through(bob, search))
    expect needs(bob) == "command 1, main verb 1"

    begin_with_slip(cat, search)
    _ = (begin(cat, search), work_through(cat, search))
    expect needs(cat) == "command 1"
  })
}

test "a wrong name ends up counting against just the reading that the student chooses"
    with scenarios {
  with_server(() => {
    (love, _) = (add_passage(samples.love_json), add_passage(samples.kingdom_json))
    ann = sign_up("ann")
    _ = (begin(ann, love), work_through(ann, love))
    expect verdict(ann, love, named(3, "possessive genitive")) == "wrong_construction"
    expect needs(ann) == "objective genitive 1, subjective genitive 1"
    for _ in 0..2 {
      expect yours(accept_all(ann, love, [named(3, "objective genitive")])) == [false, true]
      expect needs(ann) == "objective genitive 1"
    }

    _ = (begin(ann, love), work_through(ann, love), give(ann, love, named(3, "objective genitive")))
    expect needs(ann) == ""
  })
}

// Finishes the sample about love, giving Χριστοῦ this name.
fn finish_love(student: TestClient, love: Str, name: Str) {
  _ = (begin(student, love), work_through(student, love))
  expect is_finished(accept_all(student, love, [named(3, name)]))
}

// The name that a student's Χριστοῦ shows, and the translations that are theirs.
fn reading_of(student: TestClient, love: Str) -> (Text?, List<Text>) {
  view = attempt_at(student, love)
  own = json.parse(view.body).at("approved").items().filter(it => it.at("is_yours").bool())
  (shown_names(view)[3], own.map(it => it.at("translation").text()))
}

fn add_love(twins: [Twin]) -> Text { add_passage(json.encode(samples.love_draft(twins))) }

fn revise_love(love: Str, twins: [Twin]) -> Int {
  revise(love, draft => draft = samples.love_draft(twins))
}

const by_christ = Twin { name: "subjective genitive", translation: "Christ's love" }
const for_christ = Twin { name: "objective genitive", translation: "love for Christ" }

test "a name can't be mended in the revision that adds its diagram's twin" with scenarios {
  with_server(() => {
    (love, ann) = (add_love([Twin { ..for_christ, name: "objective genitve" }]), sign_up("ann"))
    finish_love(ann, love, "objective genitve")
    (instructor, path) = (log_in("prof"), "/passages/{love}")
    (key, view) = (instructor.get(path).body, attempt_at(ann, love).body)
    for both in [[by_christ, for_christ], [for_christ, by_christ]] {
      refused = instructor.put(path, json.encode(samples.love_draft(both)))
      expect refused.status() == 409 and refused.text_at("error") == "diagram_withdrawn"
      expect instructor.get(path).body == key and attempt_at(ann, love).body == view
    }

    expect revise_love(love, [for_christ]) == 200
    expect revise_love(love, [by_christ, for_christ]) == 200
    expect reading_of(ann, love) == ("objective genitive", ["love for Christ"])
  })
}

test "a name and its translation can only change together if the diagram has no twin"
    with scenarios {
  with_server(() => {
    love =
      add_love([Twin { ..by_christ, name: "subj. gen." }, Twin { ..for_christ, name: "obj. gen." }])
    expect revise_love(love, [for_christ, by_christ]) == 409
    expect revise_love(love, [by_christ, for_christ]) == 200
    expect revise(add_passage(samples.kingdom_json), draft => {
      draft.diagrams[0].nodes[4].construction = "genitive of possession"
      draft.diagrams[0].translation = "God's kingdom has come near."
    }) == 200
  })
}

test "when twins' names are just swapped, a student keeps the name that they chose" with scenarios {
  with_server(() => {
    (love, ann) = (add_love([by_christ, for_christ]), sign_up("ann"))
    finish_love(ann, love, for_christ.name)
    expect revise_love(love, [
      Twin { ..by_christ, name: for_christ.name },
      Twin { ..for_christ, name: by_christ.name },
    ]) == 200
    expect reading_of(ann, love) == ("objective genitive", ["Christ's love"])
  })
}

test "students keep their readings as names are dropped, saved again and put back" with scenarios {
  with_server(() => {
    (love, ann, bob) = (add_love([by_christ, for_christ]), sign_up("ann"), sign_up("bob"))
    finish_love(ann, love, for_christ.name)
    finish_love(bob, love, by_christ.name)
    bare = [by_christ, for_christ].map(it => Twin { ..it, name: "" })
    for twins in [bare, bare, [by_christ, bare[1]], [by_christ, for_christ]] {
      expect revise_love(love, twins) == 200
      expect reading_of(ann, love).1 == ["love for Christ"]
      expect reading_of(bob, love).1 == ["Christ's love"]
    }

    expect reading_of(ann, love).0 == "objective genitive"
    expect reading_of(bob, love).0 == "subjective genitive"
  })
}

test "a diagram may be given its twin's name, and the twin may then be dropped" with scenarios {
  with_server(() => {
    (first, second) =
      (Twin { ..by_christ, name: for_christ.name }, Twin { ..for_christ, name: by_christ.name })
    (love, ann) = (add_love([first, second]), sign_up("ann"))
    finish_love(ann, love, first.name)
    expect revise_love(love, [by_christ, second]) == 200
    expect reading_of(ann, love) == ("subjective genitive", ["Christ's love"])
    expect revise_love(love, [by_christ]) == 200
    expect reading_of(ann, love) == ("subjective genitive", ["Christ's love"])
  })
}

test "names that look the same are one name" with scenarios {
  with_server(() => {
    (love, ann) = (add_passage(samples.love_json), sign_up("ann"))
    spellings: List<Text> = ["objec\u{ad}tive genitive", "Colwell's rule", "Colwell\u{2019}s rule"]
    kingdoms =
      spellings.map(name => add_passage(samples.kingdom_json.replace("possessive genitive", name)))
    _ = begin(ann, love)
    expect asks_name(work_through(ann, love), 3, [
      "colwell's rule",
      "objective genitive",
      "subjective genitive",
    ])
    expect verdict(ann, love, named(3, spellings[0])) == "accepted"

    for id in kingdoms[1..] {
      for name in spellings[1..] {
        _ = (begin(ann, id), work_through(ann, id))
        view = accept_all(ann, id, [named(4, name)])
        expect view.text_at("words.4.construction") == "colwell's rule"
        expect view.text_at("approved.0.nodes.4.construction") == "Colwell's rule"
      }
    }
  })
}

// The sample about the mute man, with its main verb and the words before that fully parsed.
fn parsed_mute() -> Text {
  var mute = samples.draft(samples.mute_json)
  mute.words[1].readings = [
    [:article, :genitive, :singular, :neuter],
    [:article, :genitive, :singular, :masculine],
  ]
  mute.diagrams[0].nodes[1].parsing = mute.words[1].readings[0]
  mute.words[2].readings = [[:noun, :genitive, :singular, :neuter]]
  mute.words[3].readings = [[:verb, :aorist, :active, :indicative, :third_person, :singular]]
  for edit node in mute.diagrams[0].nodes { node.construction = none }
  json.encode(mute)
}

fn is_judged(reply: Reply, expected: Str, wrong: Text?) -> Bool {
  reply.text_at("verdict") == expected and wrong_features(reply) == wrong
}

test "a wrong tense is pointed out and counted once, and not counted after finishing"
    with scenarios {
  with_server(() => {
    (mute, ann) = (add_passage(parsed_mute()), sign_up("ann"))
    _ = begin(ann, mute)
    slip = form(3, [:verb, :present, :active, :indicative, :third_person, :singular])
    first = give(ann, mute, slip)
    expect is_judged(first, "impossible_form", `["present"]`)
    expect first.text_at("feedback")
      == "That isn't a possible form. Your instructor lists no reading, in any passage, in which ἐλάλησεν is parsed as verb present active indicative third person singular. What doesn't fit here: present."
    expect first.json_at("attempt.words.3.parsing") == "[]" and not first.contains("aorist")
    expect needs(ann) == "main verb 1"

    expect is_finished(work_through(ann, mute))
    progress = ann.get("/progress").body
    again = give(ann, mute, slip)
    expect is_judged(again, "impossible_form", `["present"]`)
    expect again.text_at("feedback") == first.text_at("feedback")
    expect ann.get("/progress").body == progress
  })
}

test "each feature that doesn't fit is pointed out, but only for a wrong form" with scenarios {
  with_server(() => {
    (mute, ann) = (add_passage(parsed_mute()), sign_up("ann"))
    _ = begin(ann, mute)
    shuffled = give(ann, mute, form(3, [:plural, :first_person, :verb, :passive]))
    expect is_judged(shuffled, "impossible_form", `["passive","first_person","plural"]`)
    expect shuffled.text_at("feedback")
      .ends_with(" What doesn't fit here: passive, first person, plural.")

    listed = give(ann, mute, form(1, [:article, :genitive, :singular, :masculine]))
    expect is_judged(listed, "possible_form", `["masculine"]`)
    unlisted = give(ann, mute, form(1, [:article, :dative, :singular, :masculine]))
    expect is_judged(unlisted, "impossible_form", `["dative","masculine"]`)
    not_a_verb = give(ann, mute, form(2, [:verb, :aorist, :genitive]))
    expect is_judged(not_a_verb, "impossible_form", `["verb","aorist"]`)

    right = give(ann, mute, form(3, [:verb, :aorist]))
    expect is_judged(right, "accepted", none)
    expect right.text_at("feedback") == "Yes, ἐλάλησεν is parsed as verb aorist."
    misplaced = give(ann, mute, verb(2))
    expect is_judged(misplaced, "wrong_connection", none)
    expect misplaced.text_at("feedback")
      == "There's no approved reading in which δαιμονίου is the main verb."
  })
}

test "a feature that the instructor left out isn't pointed out" with scenarios {
  with_server(() => {
    love = add_passage(
      samples.love_json.replace(
        `["pronoun", "accusative"]`,
        `["pronoun", "first_person", "accusative", "plural"]`,
      )
    )
    says = add_passage(
      samples.pray_json
        .replace("προσεύχεσθε", "λέγει")
        .replace(`"imperative"`, `"present", "active"`)
    )

    ann = sign_up("ann")
    _ = (begin(ann, love), begin(ann, says))
    wrong_case = give(ann, love, form(5, [:pronoun, :dative, :plural, :masculine]))
    expect is_judged(wrong_case, "impossible_form", `["dative"]`)
    right_case = give(ann, love, form(5, [:pronoun, :accusative, :masculine]))
    expect is_judged(right_case, "extra_detail", none)

    // Either feature alone could be true of a verb with no mood.
    neither = give(ann, says, form(0, [:first_person, :genitive]))
    expect is_judged(neither, "impossible_form", "[]")
    expect neither.text_at("feedback").ends_with("is parsed as first person genitive.")
  })
}

test "features are pointed out as the grammar spells and orders them" with scenarios {
  with_server(() => {
    (wept, ann) = (add_passage(samples.wept_json), sign_up("ann"))
    _ = begin(ann, wept)

    // Word 0 has the second choice in none of the categories.
    groups = json.parse(ann.get("/grammar").body).at("features").items()
    seconds: List<Text> = groups.map(group => group.at("choices").item(1).text())
    body =
      json.object().put("type", "form").put("word", 0).put("parsing", seconds.reversed()).finish()
    expect is_judged(
      ann.post("/passages/{wept}/answers", body),
      "impossible_form",
      json.encode(seconds),
    )
  })
}

// A passage in the model, with each student's accepted answers once they've started it.
data Modeled { id: Text, draft: Draft, accepted: [List<Answer>?; 2] = [none, none] }

// All that a student can read of their own work.
fn seen_by(student: TestClient, passages: [Modeled]) -> List<Text> {
  paths = passages.map(it => "/passages/{it.id}/attempt") + ["/progress", "/next"]
  paths.map(path => student.get(path).body)
}

fn expect_useful_next(student: TestClient, passages: [Modeled]) {
  progress = json.parse(student.get("/progress").body)
  missed = progress.at("missed").items().map(it => it.at("construction").text())
  others = passages.filter(it => it.id != progress.at("latest").opt_text())
  useful = others.filter(passage => {
    passage.draft.diagrams.any(it => it.nodes.any(node => missed.has(node.relation.label)))
  })

  next = student.get("/next").text_at("id")
  expect (if useful.is_empty() { others } else { useful }).any(it => it.id == next)
}

test "the server agrees with the model, through restarts, revisions and power cuts" (seed: u32)
    with scenarios {
  set_time_limit(120s)
  with_server(() => {
    var rng = random.new(seed), passages = List<Modeled>()
    (students, instructor) = ([sign_up("ann"), sign_up("bo")], log_in("prof"))
    for _ in 0..3 {
      draft = model.random_draft(edit rng)
      passages.push(Modeled {
        id: instructor.post("/passages", json.encode(draft)).text_at("id"),
        draft,
      })
    }

    for _ in 0..40 {
      (who, step) = (rng.below(2), rng.below(12))
      (student, other) = (students[who], students[1 - who])
      seen_by_other = seen_by(other, passages)
      edit it = passages[rng.below(3)]
      if step == 0 {
        power_loss()
        start([])
      } else if step == 1 {
        it.draft.diagrams.insert(0, model.random_diagram(edit rng, it.draft.words.size))
        expect instructor.put("/passages/{it.id}", json.encode(it.draft)).status() == 200
      } else if step == 2 or it.accepted[who] is none {
        expect begin(student, it.id).status() == 201
        it.accepted[who] = some([])
      } else if edit it.accepted[who] is some(accepted) {
        passage = Passage(it.draft)
        answer = model.random_answer(edit rng, passage)
        verdict = model.verdict_on(passage, accepted, answer)
        reply = give(student, it.id, answer)
        expect reply.text_at("verdict") == verdict.name
        expect wrong_features(reply)
          == model.wrong_features(passage, accepted, answer).map(wrong => json.encode(wrong))
        if verdict is :accepted { accepted.push(answer) }
        expect reply.int_at("attempt.open_diagrams")
          == passage.diagrams.count(diagram => model.has_all(diagram, accepted))
        expect reply.json_at("attempt") == attempt_at(student, it.id).body
        if verdict.is_mistake and reply.json_at("attempt.finished") == "false" {
          expect needs(student) != ""
        }
      }

      // Only a revision may change what the other student sees.
      if step != 1 { expect seen_by(other, passages) == seen_by_other }
      expect_useful_next(student, passages)
    }
  })
}

// The access test and the request search find each route by themselves, starting from these
// requests.
// A student saves no text, so their name goes in what only their own work shows them: a
// construction that they miss, and the translation that they see on finishing. Choices come from
// the whole library, so that construction is on a kind of word that nobody is asked about.
fn set_up_student(name: Str) -> Customer {
  (student, spare, instructor) = (sign_up(name), log_in(name), log_in("prof"))
  var draft = samples.draft(samples.light_json.replace("a person", name)) catch _ {
    panic("the sample is valid")
  }

  draft.diagrams[0].nodes[0].construction = "{name} subject"
  body = json.encode(draft)
  (id, _) = (instructor.post("/passages", body).text_at("id"), instructor.post("/passages", body))
  _ = instructor.put("/passages/{id}", body)

  // They start again after the mistake, since finishing that attempt would take it back.
  _ = (begin(student, id), give(student, id, form(0, [:dative])), begin(student, id))
  for answer in samples.light_answers() + [:implied_subject, unnamed(1)] {
    _ = give(student, id, answer)
  }

  Customer {
    people: [student],
    staff: [instructor],
    staff_only: ["POST /passages", "/passages/:id"],
    leavers: [(spare, spare.new_request("POST", "/logout", ""))],
  }
}

test "each route keeps students apart" with scenarios {
  set_time_limit(5m)

  // All students share the library, so a passage's id works for each of them.
  access_test.run(with_server, set_up_student, [
    :shared_reply("GET /passages"),
    :shared_input("POST /passages/:id/attempt", "id"),
    :shared_input("POST /passages/:id/answers", "id"),
  ])
}

// The outsiders try each word of the scene in each input, so the passage has to be short.
test "nobody else can tell that Ann has worked on a passage" with scenarios {
  two_worlds.run(with_server, worlds => {
    (id, ann, bo) = (add_passage(samples.pray_json), sign_up("ann"), sign_up("bo"))
    _ = (begin(ann, id), begin(bo, id))
    _ = worlds.secretly(owner: ann, outsiders: [bo, anonymous()], () => {
      _ = give(ann, id, form(0, [:noun]))
      give(ann, id, verb(0))
    })
  })
}

// Bo is partway through the same passage, and has a choice of next sentence, so Ann's reading, her
// mistake and her finish each have somewhere to show.
test "another student can't tell which reading Ann followed, or what she missed" with scenarios {
  two_worlds.run(with_server, worlds => {
    (id, other) = (add_passage(samples.word_json), add_passage(samples.pray_json))
    _ = add_passage(samples.word_json)
    (ann, bo) = (sign_up("ann"), sign_up("bo"))
    _ = (begin(bo, id), give(bo, id, verb(0)))
    _ = worlds.secretly(owner: ann, outsiders: [bo], () => {
      _ = (begin(ann, other), begin(ann, id), give(ann, id, link(1, 0, :modifier)))
      _ = (
        give(ann, id, link(1, 0, :subject)),
        give(ann, id, verb(0)),
        give(ann, id, form(0, [:verb])),
      )
      give(ann, id, form(1, [:noun]))
    })

    _ = give(bo, id, link(1, 0, :direct_object))
  })
}

test "the instructor can't tell that Ann has started a passage" with scenarios {
  two_worlds.run(with_server, worlds => {
    (id, ann, instructor) = (add_passage(samples.word_json), sign_up("ann"), log_in("prof"))
    _ = worlds.secretly(owner: ann, outsiders: [instructor], () => {
      _ = (begin(ann, id), give(ann, id, link(1, 0, :modifier)))
      give(ann, id, link(1, 0, :subject))
    })

    // The first of these would withdraw the diagram that she's following.
    _ = instructor.put("/passages/{id}", samples.word_json.replace("subject", "address"))
    _ = instructor.put("/passages/{id}", samples.word_json)
    _ = instructor.post("/passages", samples.pray_json)
  })
}

test "no sequence of requests breaks a rule" (seed: request_search.Seed) with scenarios {
  request_search.run(with_server, seed, set_up_student)
}

test "an old session needs the password to delete the account" with scenarios {
  with_server(() => {
    ann = sign_up("ann")
    wait(day)
    expect ann.delete("/me").status() == 403
    expect ann.call("DELETE", "/me", `{"password":"ann password"}`).status() == 204
  })
}

// Ann has finished the objective reading, and the instructor has then dropped both names.
fn with_unnamed_twins(scene: fn(TestClient, Text)) {
  with_server(() => {
    (love, ann) = (add_love([by_christ, for_christ]), sign_up("ann"))
    finish_love(ann, love, for_christ.name)
    expect revise_love(love, [by_christ, for_christ].map(it => Twin { ..it, name: "" })) == 200
    scene(ann, love)
  })
}

fn translated(translations: [Text]) -> List<Twin> {
  translations.map(translation => Twin { name: "", translation })
}

// This and the next show the limit on twins that README.md gives.
test "unnamed twins stay apart if they're translated anew one at a time, but not at once"
    with scenarios {
  with_unnamed_twins((ann, love) => {
    expect revise_love(love, translated(["his love", for_christ.translation])) == 200
    expect revise_love(love, translated(["his love", "our love"])) == 200
    expect yours(attempt_at(ann, love)) == [false, true]

    expect revise_love(love, translated(["love from him", "love to him"])) == 200
    expect yours(attempt_at(ann, love)) == [true, true]
  })
}

test "if one unnamed twin is translated anew as the other is named, both live on as the first"
    with scenarios {
  with_unnamed_twins((ann, love) => {
    expect revise_love(love, translated(["his love"]) + [for_christ]) == 200
    expect yours(attempt_at(ann, love)) == [true, false]
  })
}

test "finishing doesn't take back a name that the passage no longer has" with scenarios {
  with_server(() => {
    (search, ann) = (add_search(), sign_up("ann"))
    begin_with_slip(ann, search)
    expect revise(search, draft => draft.diagrams[1].nodes[0].construction = "exhortation") == 200
    expect yours(work_through(ann, search)) == [true, false] and needs(ann) == "main verb 1"
    expect revise(search, draft => draft.diagrams[1].nodes[0].construction = "command") == 200
    expect needs(ann) == "command 1, main verb 1"
  })
}

test "brackets around a word keep its form, but not brackets inside it or bare capitals"
    with scenarios {
  with_server(() => {
    (_, ann) = (add_subject("ἔργον", [:noun, :accusative]), sign_up("ann"))
    for (text, expected) in [
      ("[ἔργον]", "possible_form"),
      ("ἔρ[γο]ν", "impossible_form"),
      ("ΕΡΓΟΝ", "impossible_form"),
    ] {
      id = add_subject(text, [:noun, :nominative])
      _ = begin(ann, id)
      expect verdict(ann, id, form(0, [:noun, :accusative])) == expected
    }
  })
}

test "a finished attempt keeps its answers when a word's text is corrected" with scenarios {
  with_server(() => {
    (kingdom, ann) = (add_passage(samples.kingdom_json), sign_up("ann"))
    _ = (begin(ann, kingdom), work_through(ann, kingdom))
    _ = accept_all(ann, kingdom, [named(4, "possessive genitive")])
    expect revise(kingdom, draft => {
      draft.words[4].text = "κυρίου"
      draft.words[4].gloss = "lord"
    }) == 200

    view = attempt_at(ann, kingdom)
    expect is_finished(view)
    expect view.text_at("words.4.text") == "κυρίου" and view.text_at("words.4.gloss") == "lord"
    expect view.int_at("words.4.head") == 2
    expect view.text_at("words.4.construction") == "possessive genitive"
  })
}

test "a form is asked about in general if the open diagrams lack no category in common"
    with scenarios {
  with_server(() => {
    readings: List<Parsing> = [[:verb, :indicative], [:verb, :present]]
    says = add_passage(json.encode(Draft {
      reference: "invented",
      words: [Word { text: "λέγει", readings }],
      diagrams: readings.map(parsing => DraftDiagram {
        nodes: [DraftNode { parsing, relation: :main_verb }],
      }),
    }))

    ann = sign_up("ann")
    _ = begin(ann, says)
    view = accept_all(ann, says, [verb(0), form(0, [:verb])])
    expect view.json_at("question.missing") == "[]"
    expect view.text_at("question.prompt") == "What else can you say about the form of λέγει?"
  })
}

// A passage whose words all depend on the first. It's built as text, since no Draft can be over the
// limits.
fn passage_with(words: Size = 1, readings: Size = 1, diagrams: Size = 1) -> Text {
  parsings = Feature.all.filter(it => it.category is :tense).flat_map(tense => {
    Feature.all.filter(it => it.category is :mood).map(mood => [Feature.verb, tense, mood])
  })

  word = json.object().put("text", "λέγει").put("readings", parsings[..readings]).finish()
  nodes = List.filled_by(words, at => DraftNode {
    parsing: [:verb, :present, :indicative],
    head: if at == 0 { none } else { 0 },
    relation: if at == 0 { :main_verb } else { :coordinate },
  })

  all_words = List.filled(words, word).join(",")
  all_diagrams = json.encode(List.filled(diagrams, DraftDiagram { nodes }))
  `{"reference":"invented","words":[` + all_words + `],"diagrams":` + all_diagrams + "}"
}

test "a passage may have 256 words, 32 readings for a word and 64 diagrams" with scenarios {
  with_server(() => {
    instructor = log_in("prof")
    for (extra, status) in [(0, 201), (1, 400)] {
      expect instructor.post("/passages", passage_with(words: 256 + extra)).status() == status
      expect instructor.post("/passages", passage_with(readings: 32 + extra)).status() == status
      expect instructor.post("/passages", passage_with(diagrams: 64 + extra)).status() == status
    }
  })
}

test "a page of the library has 1 to 200 passages" with scenarios {
  with_server(() => {
    ann = sign_up("ann")
    expect [0, 1, 200, 201].map(limit => ann.get("/passages?limit={limit}").status())
      == [400, 200, 200, 400]
  })
}

test "a student's work outlasts logging out, but not their account" with scenarios {
  with_server(() => {
    (search, ann) = (add_search(), sign_up("ann"))
    begin_with_slip(ann, search)
    expect ann.post("/logout", "").status() == 204
    expect ann.get("/progress").status() == 401

    returned = log_in("ann")
    expect needs(returned) == "command 1, main verb 1"
    expect returned.delete("/me").status() == 204

    namesake = sign_up("ann")
    expect needs(namesake) == "" and attempt_at(namesake, search).status() == 404
  })
}
