// What's counted as missed, what clears it and which sentence comes next (rules 5, 8 and 9).
import server/scenarios { kill, start }
import ../answers { Answer }
import ../samples { form, link, named }
import ./helpers {
  accept_all, add_passage, add_search, begin, begin_with_slip, give, is_finished, log_in, needs,
  revise, sign_up, verdict, with_server, work_through, yours,
}

with scenarios

test "progress gives each missed construction with its need, and nothing else" {
  with_server(() => {
    (search, ann) = (add_search(), sign_up("ann"))
    expect ann.get("/progress").json_at("missed") == "[]"
    begin_with_slip(ann, search)
    expect ann.get("/progress").json_at("missed")
      == `[{"construction":"command","need":1},{"construction":"main verb","need":1}]`
  })
}

test "a student's mistakes are counted by construction, and outlast a crash" {
  with_server(() => {
    (id, ann) = (add_passage(samples.light_json), sign_up("ann"))
    for wrong in [form(0, [:accusative]), link(2, 1, :subject)] {
      _ = (begin(ann, id), give(ann, id, wrong))
    }

    kill()
    start([])
    expect needs(ann) == "subject 2, direct object 1"
  })
}

test "a missed construction is listed only while a passage has it, and its count is kept" {
  with_server(() => {
    misspelled = samples.mute_json.replace("genitive absolute", "genitve absolute")
    (id, bob, instructor) = (add_passage(misspelled), sign_up("bob"), log_in("prof"))
    _ = (begin(bob, id), give(bob, id, link(0, 3, :subject)))
    both = "genitve absolute 1, substantival adjective 1"
    expect needs(bob) == both

    expect instructor.put("/passages/{id}", samples.mute_json).status() == 200
    expect needs(bob) == "substantival adjective 1"

    expect instructor.put("/passages/{id}", misspelled).status() == 200
    expect needs(bob) == both
    expect instructor.delete("/passages/{id}").status() == 204
    expect needs(bob) == ""

    start([])
    _ = add_passage(misspelled)
    expect needs(bob) == both
  })
}

test "later sentences are chosen for what was missed, until it's cleared" {
  with_server(() => {
    (ann, bo) = (sign_up("ann"), sign_up("bo"))
    expect ann.get("/next").status() == 404
    [search, wept, pray, light] = [
      samples.search_json,
      samples.wept_json,
      samples.pray_json,
      samples.light_json,
    ].map(body => add_passage(body)) else panic("four were added")
    expect ann.get("/next").text_at("id") == search

    // Only Ann misses the direct object, which the sentence about the light has too.
    _ = (begin(ann, search), give(ann, search, link(2, 0, :modifier)), begin(bo, search))
    expect bo.get("/next").text_at("id") == wept
    next = ann.get("/next")
    expect next.text_at("id") == light and next.json_at("practices") == `["direct object"]`

    _ = begin(ann, light)
    expect ann.get("/progress").text_at("latest") == light
    expect ann.get("/next").text_at("id") == search
    _ = accept_all(ann, light, samples.light_answers())
    expect ann.get("/next").text_at("id") == wept

    // A passage that's removed is never offered.
    for id in [wept, light] { _ = log_in("prof").delete("/passages/{id}") }
    expect ann.get("/next").text_at("id") == pray and not ann.get("/progress").contains(light)

    // With nothing missed and nothing new, the one that was tried longest ago comes back.
    again = add_passage(samples.wept_json)
    for id in [pray, search, again] { _ = begin(ann, id) }
    expect ann.get("/next").text_at("id") == pray
  })
}

test "one slip doesn't keep bringing a sentence back for its other reading" {
  with_server(() => {
    (search, ann) = (add_search(), sign_up("ann"))
    for _ in 0..5 { _ = add_passage(samples.kingdom_json) }
    begin_with_slip(ann, search)
    expect needs(ann) == "command 1, main verb 1"
    expect yours(work_through(ann, search)) == [true, false] and needs(ann) == "main verb 1"

    for turn in 1..=10 {
      id = ann.get("/next").text_at("id")
      expect (id == search) == (turn == 6)
      _ = (begin(ann, id), work_through(ann, id))
      names: List<Answer> = if id == search { [] } else { [named(4, "possessive genitive")] }
      expect is_finished(accept_all(ann, id, names))
    }
  })
}

test "finishing takes back only a name, and only what that attempt added" {
  with_server(() => {
    (search, bob, cat) = (add_search(), sign_up("bob"), sign_up("cat"))
    begin_with_slip(bob, search)
    _ = (work_through(bob, search, 1), accept_all(bob, search, [named(0, "command")]))
    expect needs(bob) == "command 1, main verb 1"
    begin_with_slip(bob, search)
    _ = work_through(bob, search)
    expect needs(bob) == "main verb 2, command 1"
    _ = (begin(bob, search), work_through(bob, search))
    expect needs(bob) == "command 1, main verb 1"

    begin_with_slip(cat, search)
    _ = (begin(cat, search), work_through(cat, search))
    expect needs(cat) == "command 1"
  })
}

test "a wrong name ends up counting against just the reading that the student chooses" {
  with_server(() => {
    (love, _) = (add_passage(samples.love_json), add_passage(samples.kingdom_json))
    ann = sign_up("ann")
    _ = (begin(ann, love), work_through(ann, love))
    expect verdict(ann, love, named(3, "possessive genitive")) == "wrong_construction"
    expect needs(ann) == "objective genitive 1, subjective genitive 1"
    for _ in 0..2 {
      expect yours(accept_all(ann, love, [named(3, "objective genitive")])) == [false, true]
      expect needs(ann) == "objective genitive 1"
    }

    _ = (begin(ann, love), work_through(ann, love), give(ann, love, named(3, "objective genitive")))
    expect needs(ann) == ""
  })
}

test "finishing doesn't take back a name that the passage no longer has" {
  with_server(() => {
    (search, ann) = (add_search(), sign_up("ann"))
    begin_with_slip(ann, search)
    expect revise(search, draft => draft.diagrams[1].nodes[0].construction = "exhortation") == 200
    expect yours(work_through(ann, search)) == [true, false] and needs(ann) == "main verb 1"
    expect revise(search, draft => draft.diagrams[1].nodes[0].construction = "command") == 200
    expect needs(ann) == "command 1, main verb 1"
  })
}
