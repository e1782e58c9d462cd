// Revising a passage while students work on it (rule 7).
import json
import tasks
import server/scenarios { TestClient, start }
import ../samples { Twin, form, named, verb }
import ./helpers {
  accept_all, add_passage, asks_name, attempt_at, begin, give, is_finished, log_in, revise,
  shown_names, sign_up, verdict, with_named_library, with_server, work_through, yours,
}

with scenarios

const by_christ = Twin { name: "subjective genitive", translation: "Christ's love" }
const for_christ = Twin { name: "objective genitive", translation: "love for Christ" }

fn translated(translations: [Text]) -> List<Twin> {
  translations.map(translation => Twin { name: "", translation })
}

fn add_love(twins: [Twin]) -> Text { add_passage(json.encode(samples.love_draft(twins))) }

fn revise_love(love: Str, twins: [Twin]) -> Int {
  revise(love, draft => draft = samples.love_draft(twins))
}

// Finishes the sample about love, giving Χριστοῦ this name.
fn finish_love(student: TestClient, love: Str, name: Str) {
  _ = (begin(student, love), work_through(student, love))
  expect is_finished(accept_all(student, love, [named(3, name)]))
}

// The name that a student's Χριστοῦ shows, and the translations that are theirs.
fn reading_of(student: TestClient, love: Str) -> (Text?, List<Text>) {
  view = attempt_at(student, love)
  own = json.parse(view.body).at("approved").items().filter(it => it.at("is_yours").bool())
  (shown_names(view)[3], own.map(it => it.at("translation").text()))
}

// Ann has finished the objective reading, and the instructor has then dropped both names.
fn with_unnamed_twins(scene: fn(TestClient, Text)) {
  with_server(() => {
    (love, ann) = (add_love([by_christ, for_christ]), sign_up("ann"))
    finish_love(ann, love, for_christ.name)
    expect revise_love(love, [by_christ, for_christ].map(it => Twin { ..it, name: "" })) == 200
    scene(ann, love)
  })
}

test "a reading that the instructor adds is accepted in an attempt that's under way" {
  with_server(() => {
    var narrow = samples.draft(samples.light_json)
    narrow.diagrams.truncate(1)
    (id, ann, instructor) = (add_passage(json.encode(narrow)), sign_up("ann"), log_in("prof"))
    _ = (begin(ann, id), give(ann, id, verb(1)))
    expect verdict(ann, id, form(3, [:masculine])) == "possible_form"

    expect ann.put("/passages/{id}", samples.light_json).status() == 403
    expect instructor.put("/passages/unknown", samples.light_json).status() == 404
    expect instructor.put("/passages/{id}", samples.light_json).status() == 200
    reply = give(ann, id, form(3, [:masculine]))
    expect reply.text_at("verdict") == "accepted"
      and reply.text_at("attempt.words.1.relation") == "main_verb"

    // Now it can't be taken from under her.
    expect instructor.put("/passages/{id}", json.encode(narrow)).text_at("error")
      == "diagram_withdrawn"
  })
}

test "a finished attempt keeps its answers when a word's text is corrected" {
  with_server(() => {
    (kingdom, ann) = (add_passage(samples.kingdom_json), sign_up("ann"))
    _ = (begin(ann, kingdom), work_through(ann, kingdom))
    _ = accept_all(ann, kingdom, [named(4, "possessive genitive")])
    expect revise(kingdom, draft => {
      draft.words[4].text = "κυρίου"
      draft.words[4].gloss = "lord"
    }) == 200

    view = attempt_at(ann, kingdom)
    expect is_finished(view)
    expect view.text_at("words.4.text") == "κυρίου" and view.text_at("words.4.gloss") == "lord"
    expect view.int_at("words.4.head") == 2
    expect view.text_at("words.4.construction") == "possessive genitive"
  })
}

test "students keep their readings as names are corrected, reordered and added" {
  with_named_library(ids => {
    (love, ann, bob, cat) = (ids.love, sign_up("ann"), sign_up("bob"), sign_up("cat"))
    objective = named(3, "objective genitive")
    _ = (begin(ann, love), work_through(ann, love), accept_all(ann, love, [objective]))
    _ = (begin(bob, love), accept_all(bob, love, [objective]))
    for name in ["genitive of objekt", "genitive of object"] {
      expect revise(love, draft => draft.diagrams[1].nodes[3].construction = name) == 200
    }

    start([])
    view = attempt_at(bob, love)
    expect view.text_at("words.3.construction") == "genitive of object"
    expect view.int_at("open_diagrams") == 1
    expect verdict(bob, love, named(3, "subjective genitive")) == "other_reading"
    expect verdict(bob, love, objective) == "unknown_construction"
    expect yours(work_through(bob, love)) == [false, true]
    expect yours(attempt_at(ann, love)) == [false, true]

    for dropped in [1, 0] {
      expect revise(love, draft => _ = draft.diagrams.remove(dropped)) == 409
    }

    expect revise(love, draft => draft.diagrams.reverse()) == 200
    expect yours(attempt_at(bob, love)) == [true, false]
    expect revise(
      love,
      draft => for edit diagram in draft.diagrams {
        diagram.nodes[4].construction = "progressive present"
      },
    ) == 200

    finished = attempt_at(bob, love)
    expect is_finished(finished) and shown_names(finished)[4] is none
    _ = begin(cat, love)
    expect work_through(cat, love).int_at("question.word") == 3
    asked = accept_all(cat, love, [named(3, "subjective genitive")])
    expect asks_name(asked, 4, ["progressive present"])
  })
}

test "two names and a correction that are sent at once leave the student in one reading" {
  with_server(() => {
    (love, ann, instructor) = (add_passage(samples.love_json), sign_up("ann"), log_in("prof"))
    _ = (begin(ann, love), work_through(ann, love))
    corrected = samples.love_json.replace(`"objective genitive"`, `"genitive of object"`)
    replies = simulate(only: [], () => tasks.map_index(3, i => match i {
      0 => give(ann, love, named(3, "subjective genitive"))
      1 => give(ann, love, named(3, "objective genitive"))
      else => instructor.put("/passages/{love}", corrected)
    }))

    expect replies.all(reply => reply.status() == 200)
    accepted = replies[..2].map(reply => reply.text_at("verdict") == "accepted")
    expect accepted[0] != accepted[1] and yours(attempt_at(ann, love)) == accepted
  })
}

test "a name can't be mended in the revision that adds its diagram's twin" {
  with_server(() => {
    (love, ann) = (add_love([Twin { ..for_christ, name: "objective genitve" }]), sign_up("ann"))
    finish_love(ann, love, "objective genitve")
    (instructor, path) = (log_in("prof"), "/passages/{love}")
    (key, view) = (instructor.get(path).body, attempt_at(ann, love).body)
    for both in [[by_christ, for_christ], [for_christ, by_christ]] {
      refused = instructor.put(path, json.encode(samples.love_draft(both)))
      expect refused.status() == 409 and refused.text_at("error") == "diagram_withdrawn"
      expect instructor.get(path).body == key and attempt_at(ann, love).body == view
    }

    expect revise_love(love, [for_christ]) == 200
    expect revise_love(love, [by_christ, for_christ]) == 200
    expect reading_of(ann, love) == ("objective genitive", ["love for Christ"])
  })
}

test "a name and its translation can only change together if the diagram has no twin" {
  with_server(() => {
    love =
      add_love([Twin { ..by_christ, name: "subj. gen." }, Twin { ..for_christ, name: "obj. gen." }])
    expect revise_love(love, [for_christ, by_christ]) == 409
    expect revise_love(love, [by_christ, for_christ]) == 200
    expect revise(add_passage(samples.kingdom_json), draft => {
      draft.diagrams[0].nodes[4].construction = "genitive of possession"
      draft.diagrams[0].translation = "God's kingdom has come near."
    }) == 200
  })
}

test "when twins' names are just swapped, a student keeps the name that they chose" {
  with_server(() => {
    (love, ann) = (add_love([by_christ, for_christ]), sign_up("ann"))
    finish_love(ann, love, for_christ.name)
    expect revise_love(love, [
      Twin { ..by_christ, name: for_christ.name },
      Twin { ..for_christ, name: by_christ.name },
    ]) == 200
    expect reading_of(ann, love) == ("objective genitive", ["Christ's love"])
  })
}

test "students keep their readings as names are dropped, saved again and put back" {
  with_server(() => {
    (love, ann, bob) = (add_love([by_christ, for_christ]), sign_up("ann"), sign_up("bob"))
    finish_love(ann, love, for_christ.name)
    finish_love(bob, love, by_christ.name)
    bare = [by_christ, for_christ].map(it => Twin { ..it, name: "" })
    for twins in [bare, bare, [by_christ, bare[1]], [by_christ, for_christ]] {
      expect revise_love(love, twins) == 200
      expect reading_of(ann, love).1 == ["love for Christ"]
      expect reading_of(bob, love).1 == ["Christ's love"]
    }

    expect reading_of(ann, love).0 == "objective genitive"
    expect reading_of(bob, love).0 == "subjective genitive"
  })
}

test "a diagram may be given its twin's name, and the twin may then be dropped" {
  with_server(() => {
    (first, second) =
      (Twin { ..by_christ, name: for_christ.name }, Twin { ..for_christ, name: by_christ.name })
    (love, ann) = (add_love([first, second]), sign_up("ann"))
    finish_love(ann, love, first.name)
    expect revise_love(love, [by_christ, second]) == 200
    expect reading_of(ann, love) == ("subjective genitive", ["Christ's love"])
    expect revise_love(love, [by_christ]) == 200
    expect reading_of(ann, love) == ("subjective genitive", ["Christ's love"])
  })
}

// This and the next show the limit on twins that README.md gives.
test "unnamed twins stay apart if they're translated anew one at a time, but not at once" {
  with_unnamed_twins((ann, love) => {
    expect revise_love(love, translated(["his love", for_christ.translation])) == 200
    expect revise_love(love, translated(["his love", "our love"])) == 200
    expect yours(attempt_at(ann, love)) == [false, true]

    expect revise_love(love, translated(["love from him", "love to him"])) == 200
    expect yours(attempt_at(ann, love)) == [true, true]
  })
}

test "if one unnamed twin is translated anew as the other is named, both live on as the first" {
  with_unnamed_twins((ann, love) => {
    expect revise_love(love, translated(["his love"]) + [for_christ]) == 200
    expect yours(attempt_at(ann, love)) == [true, false]
  })
}
