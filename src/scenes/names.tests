// Naming constructions (rules 1 to 3).
import server/scenarios
import ../samples { named, unnamed }
import ./helpers {
  accept_all, add_passage, asks_name, begin, give, needs, revise, shown_names, sign_up, verdict,
  with_named_library, with_server, work_through, yours,
}

with scenarios

const genitives: List<Text> = ["objective genitive", "possessive genitive", "subjective genitive"]

test "a student has to choose between the genitives, and clears only the one that they name" {
  with_named_library(ids => {
    (love, ann) = (ids.love, sign_up("ann"))
    _ = begin(ann, love)
    view = work_through(ann, love)
    expect asks_name(view, 3, genitives) and view.int_at("open_diagrams") == 2
    expect not view.contains("approved") and shown_names(view).all(it => it is none)
    expect view.text_at("question.prompt") == "Which construction does Χριστοῦ have, if any?"

    for name in ["objektive genitive", "modifier"] {
      expect verdict(ann, love, named(3, name)) == "unknown_construction"
    }

    expect verdict(ann, love, named(1, "possessive genitive")) == "extra_detail"
    expect needs(ann) == ""
    for wrong in [named(3, "possessive genitive"), unnamed(3)] {
      expect verdict(ann, love, wrong) == "wrong_construction"
    }

    both = "objective genitive 1, subjective genitive 1"
    expect needs(ann) == both
    finished = accept_all(ann, love, [named(3, " Objective  GENITIVE")])
    expect finished.text_at("words.3.construction") == "objective genitive"
    expect yours(finished) == [false, true] and needs(ann) == "objective genitive 1"
    expect verdict(ann, love, named(3, "subjective genitive")) == "other_reading"

    // She abandons this attempt, so both of its counts stay.
    _ = (begin(ann, love), give(ann, love, unnamed(3)))
    _ = (begin(ann, love), work_through(ann, love), give(ann, love, named(3, "objective genitive")))
    expect needs(ann) == "objective genitive 1, subjective genitive 1"
  })
}

test "a student is asked just for the names that their reading has and they haven't given" {
  with_named_library(ids => {
    (mute, search, bob, cat) = (ids.mute, ids.search, sign_up("bob"), sign_up("cat"))
    _ = (begin(bob, mute), accept_all(bob, mute, [named(5, "substantival adjective")]))
    expect asks_name(work_through(bob, mute), 0, ["genitive absolute"])
    expect yours(accept_all(bob, mute, [named(0, "genitive absolute")])) == [true]

    _ = begin(cat, search)
    expect yours(work_through(cat, search, 0)) == [true, false]
    _ = begin(cat, search)
    expect asks_name(work_through(cat, search, 1), 0, ["command"])
    expect verdict(cat, search, unnamed(0)) == "other_reading"
    expect yours(accept_all(cat, search, [named(0, "command")])) == [false, true]
  })
}

test "a student may follow a diagram that names nothing" {
  with_named_library(ids => {
    (kingdom, dan) = (ids.kingdom, sign_up("dan"))
    expect revise(kingdom, draft => {
      draft.diagrams.push(draft.diagrams[0])
      draft.diagrams[1].nodes[4].construction = none
    }) == 200

    _ = begin(dan, kingdom)
    expect asks_name(work_through(dan, kingdom), 4, genitives)
    expect verdict(dan, kingdom, named(4, "subjective genitive")) == "extra_detail"
    expect yours(accept_all(dan, kingdom, [unnamed(4)])) == [false, true]
  })
}

test "a name may have 100 characters, or more if that's how an approved one is shown" {
  with_server(() => {
    id = add_passage(samples.kingdom_json.replace("possessive genitive", "İ".repeat(100)))
    ann = sign_up("ann")
    _ = begin(ann, id)
    expect verdict(ann, id, named(4, "α".repeat(100))) == "unknown_construction"
    shown = give(ann, id, named(4, "İ".repeat(100))).text_at("attempt.words.4.construction")
    expect shown.char_count() == 200
    expect verdict(ann, id, named(4, shown)) == "accepted"
  })
}

test "names that look the same are one name" {
  with_server(() => {
    (love, ann) = (add_passage(samples.love_json), sign_up("ann"))
    spellings: List<Text> = ["objec\u{ad}tive genitive", "Colwell's rule", "Colwell\u{2019}s rule"]
    kingdoms =
      spellings.map(name => add_passage(samples.kingdom_json.replace("possessive genitive", name)))
    _ = begin(ann, love)
    expect asks_name(work_through(ann, love), 3, [
      "colwell's rule",
      "objective genitive",
      "subjective genitive",
    ])
    expect verdict(ann, love, named(3, spellings[0])) == "accepted"

    for id in kingdoms[1..] {
      for name in spellings[1..] {
        _ = (begin(ann, id), work_through(ann, id))
        view = accept_all(ann, id, [named(4, name)])
        expect view.text_at("words.4.construction") == "colwell's rule"
        expect view.text_at("approved.0.nodes.4.construction") == "Colwell's rule"
      }
    }
  })
}
