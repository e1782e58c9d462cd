// The steps that scenes share. A scene runs the real server on a simulated network, disk and clock.
// Each file beside this has the scenes for one subject, and names its rules in NOTES.md.
import json
import server/scenarios { Reply, TestClient, anonymous, as_user }
import ../answers { Answer }
import ../main
import ../passage { Draft, Passage }
import ../samples { form }

pub fn with_server(scenario: fn()) {
  settings: List<Text> = ["INSTRUCTOR_NAME=prof", "INSTRUCTOR_PASSWORD=prof password"]
  scenarios.run(main.main, settings: settings, scenario)
}

pub fn sign_up(name: Str) -> TestClient {
  as_user(name).with_login(anonymous().post("/join", "name={name}&password={name}+password", :form))
}

pub fn log_in(name: Str) -> TestClient {
  as_user(name)
    .with_login(anonymous().post("/login", "name={name}&password={name}+password", :form))
}

pub fn add_passage(body: Str) -> Text { log_in("prof").post("/passages", body).text_at("id") }

// Adds John 5:39, whose second diagram calls its verb a command.
pub fn add_search() -> Text { add_passage(json.encode(samples.command_draft())) }

// The ids of the four samples that name constructions.
pub data NamedLibrary { love: Text, kingdom: Text, mute: Text, search: Text }

pub fn with_named_library(scene: fn(NamedLibrary)) {
  with_server(() => scene(NamedLibrary {
    love: add_passage(samples.love_json),
    kingdom: add_passage(samples.kingdom_json),
    mute: add_passage(samples.mute_json),
    search: add_search(),
  }))
}

// Returns the status that the instructor gets for this change to the passage.
pub fn revise(id: Str, change: fn(edit Draft)) -> Int {
  instructor = log_in("prof")
  var draft = samples.draft(instructor.get("/passages/{id}").body)
  change(edit draft)
  instructor.put("/passages/{id}", json.encode(draft)).status()
}

pub fn begin(student: TestClient, id: Str) -> Reply { student.post("/passages/{id}/attempt", "") }

pub fn attempt_at(student: TestClient, id: Str) -> Reply { student.get("/passages/{id}/attempt") }

pub fn give(student: TestClient, id: Str, answer: Answer) -> Reply {
  student.post("/passages/{id}/answers", json.encode(answer))
}

pub fn verdict(student: TestClient, id: Str, answer: Answer) -> Text {
  give(student, id, answer).text_at("verdict")
}

// Returns the attempt after the answers, which all have to be accepted.
pub fn accept_all(student: TestClient, id: Str, answers: [Answer]) -> Reply {
  for answer in answers { expect verdict(student, id, answer) == "accepted" }

  attempt_at(student, id)
}

// Places and parses every word, as that diagram of the passage does.
pub fn work_through(student: TestClient, id: Str, diagram: Size = 0) -> Reply {
  passage = Passage(samples.draft(log_in("prof").get("/passages/{id}").body))
  accept_all(student, id, samples.drawing(passage.diagrams[diagram]))
}

// Starts John 5:39, and takes its verb for an aorist.
pub fn begin_with_slip(student: TestClient, search: Str) {
  _ = begin(student, search)
  expect verdict(student, search, form(0, [:aorist])) == "impossible_form"
}

pub fn is_finished(view: Reply) -> Bool { json.parse(view.body).at("finished").bool() }

// For each approved diagram of a finished attempt, whether it's the student's.
pub fn yours(view: Reply) -> List<Bool> {
  json.parse(view.body).at("approved").items().map(it => it.at("is_yours").bool())
}

pub fn shown_names(view: Reply) -> List<Text?> {
  json.parse(view.body).at("words").items().map(it => it.at("construction").opt_text())
}

pub fn asks_name(view: Reply, word: Int, choices: List<Text>) -> Bool {
  not is_finished(view)
    and view.text_at("question.type") == "construction"
    and view.int_at("question.word") == word
    and view.json_at("question.choices") == json.encode(choices)
}

// The list as JSON, if the reply has one.
pub fn wrong_features(reply: Reply) -> Text? {
  if reply.contains("wrong_features") { reply.json_at("wrong_features") } else { none }
}

// Each missed construction, with its need.
pub fn needs(student: TestClient) -> Text {
  missed = json.parse(student.get("/progress").body).at("missed").items()
  missed.map(it => "{it.at("construction").text()} {it.at("need").int()}").join(", ")
}
