// Working through a sentence, and keeping its answers (rules 1, 3, 4 and 7).
import json
import tasks
import server/scenarios
import ../grammar { Parsing }
import ../passage { Draft, DraftDiagram, DraftNode, Word }
import ../samples { form, link, named, verb }
import ./helpers {
  accept_all, add_passage, attempt_at, begin, give, is_finished, log_in, needs, sign_up, verdict,
  with_server, yours,
}

with scenarios

test "a student is led through a sentence, and then sees its other reading" {
  with_server(() => {
    (id, ann) = (add_passage(samples.light_json), sign_up("ann"))
    expect begin(ann, id).text_at("question.prompt") == "Which word is the main verb?"

    var asked = List<Text>()
    for answer in samples.light_answers() {
      view = attempt_at(ann, id)
      expect not view.contains("shines") and not is_finished(view)
      asked.push(view.text_at("question.type"))
      expect verdict(ann, id, answer) == "accepted"
    }

    expect asked.join(" ") == "main_verb form subject form dependent form head form construction"
    view = attempt_at(ann, id)
    expect is_finished(view) and view.int_at("words.size") == 4
    expect view.int_at("words.3.head") == 2 and view.text_at("words.1.relation") == "main_verb"
    expect yours(view) == [false, true]

    expect verdict(ann, id, link(3, 0, :modifier)) == "other_reading"
    expect begin(ann, id).int_at("open_diagrams") == 2
    expect give(ann, id, link(3, 0, :modifier)).int_at("attempt.open_diagrams") == 1
  })
}

test "a form is asked about in general if the open diagrams lack no category in common" {
  with_server(() => {
    readings: List<Parsing> = [[:verb, :indicative], [:verb, :present]]
    says = add_passage(json.encode(Draft {
      reference: "invented",
      words: [Word { text: "λέγει", readings }],
      diagrams: readings.map(parsing => DraftDiagram {
        nodes: [DraftNode { parsing, relation: :main_verb }],
      }),
    }))

    ann = sign_up("ann")
    _ = begin(ann, says)
    view = accept_all(ann, says, [verb(0), form(0, [:verb])])
    expect view.json_at("question.missing") == "[]"
    expect view.text_at("question.prompt") == "What else can you say about the form of λέγει?"
  })
}

test "an answer that makes no sense is refused" {
  with_server(() => {
    (id, ann) = (add_passage(samples.light_json), sign_up("ann"))
    expect give(ann, id, verb(1)).status() == 404
    expect begin(ann, "unknown").status() == 404
    _ = begin(ann, id)
    for body in [
      `{"type":"main_verb","word":4}`,
      `{"type":"main_verb","word":-1}`,
      `{"type":"form","word":0,"parsing":[]}`,
      `{"type":"form","word":1,"parsing":["middle","passive"]}`,
      `{"type":"connection","word":0,"head":4,"relation":"subject"}`,
      `{"type":"connection","word":1,"head":0,"relation":"main_verb"}`,
      `{"type":"construction","word":3}`,
      `{"type":"construction","word":3,"name":" "}`,
      `{"type":"construction","word":4,"name":"command"}`,
      `{"type":"construction","word":3,"name":"command","mark":0}`,
      `{"type":"no_construction","word":4}`,
      `{"type":"no_construction","word":3,"mark":0}`,
      json.encode(named(3, "α".repeat(101))),
    ] {
      expect ann.post("/passages/{id}/answers", body).status() == 400
    }
  })
}

test "of two conflicting answers that are sent at once, just one is accepted" {
  with_server(() => {
    (id, ann) = (add_passage(samples.light_json), sign_up("ann"))
    _ = begin(ann, id)
    rivals = [link(3, 0, :modifier), form(3, [:masculine])]
    verdicts = simulate(only: [], () => tasks.map_index(2, i => verdict(ann, id, rivals[i])))
    expect verdicts.sorted() == ["accepted", "other_reading"]
  })
}

test "two students follow different readings at once" {
  with_server(() => {
    (id, students) = (add_passage(samples.light_json), [sign_up("ann"), sign_up("bo")])
    for student in students { _ = begin(student, id) }
    replies = simulate(
      only: [],
      () => tasks.map_index(2, i => give(students[i], id, link(3, 2 * i, :modifier))),
    )
    expect replies.all(reply => reply.text_at("verdict") == "accepted")
  })
}

test "mistakes in two passages, an answer and a revision all count when they're sent at once" {
  with_server(() => {
    (light, wept) = (add_passage(samples.light_json), add_passage(samples.wept_json))
    (ann, instructor) = (sign_up("ann"), log_in("prof"))
    _ = (begin(ann, light), begin(ann, wept))
    replies = simulate(only: [], () => tasks.map_index(4, i => match i {
      0 => give(ann, light, link(2, 0, :modifier))
      1 => give(ann, wept, :implied_subject)
      2 => give(ann, light, verb(1))
      else => instructor.put("/passages/{light}", samples.light_json.replace("shines", "falls"))
    }))

    expect replies.all(reply => reply.status() == 200)
    expect attempt_at(ann, light).text_at("words.1.relation") == "main_verb"
    expect needs(ann) == "direct object 1, subject 1"
  })
}

test "whatever fails, an answer that was accepted is kept" {
  with_server(() => {
    (id, ann) = (add_passage(samples.light_json), sign_up("ann"))
    _ = begin(ann, id)
    links = [link(0, 1, :subject), verb(1), link(2, 1, :direct_object)]
    replies = simulate(() => tasks.map_index(3, word => give(ann, id, links[word])))

    saved = json.parse(attempt_at(ann, id).body)
    for word, reply in replies {
      if reply.end is :status(200) {
        expect saved.at("words").item(word).at("relation").opt_text() is not none
      }
    }

    // A client that got no reply sends its answer again.
    _ = accept_all(ann, id, links)
  })
}
