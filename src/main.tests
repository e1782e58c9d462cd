// These tests run the real server on a simulated network, disk and clock.
import server/access_test { Customer }
import server/request_search
import server/scenarios { TestClient, anonymous, as_user, day, wait }
import ./samples

fn with_server(scenario: fn()) {
  settings: List<Text> = ["INSTRUCTOR_NAME=prof", "INSTRUCTOR_PASSWORD=prof password"]
  scenarios.run(main, settings: settings, scenario)
}

fn sign_up(name: Str) -> TestClient {
  as_user(name).with_login(anonymous().post("/join", "name={name}&password={name}+password", :form))
}

fn log_in(name: Str) -> TestClient {
  as_user(name)
    .with_login(anonymous().post("/login", "name={name}&password={name}+password", :form))
}

test "only the instructor can add a passage" with scenarios {
  with_server(() => {
    expect anonymous().post("/passages", samples.wept_json).status() == 401
    expect sign_up("ann").post("/passages", samples.wept_json).status() == 403
    added = log_in("prof").post("/passages", samples.wept_json)
    expect added.status() == 201 and added.text_at("text") == "ἐδάκρυσεν ὁ Ἰησοῦς"
  })
}

test "a passage with a bad diagram is refused, with the reason" with scenarios {
  with_server(() => {
    looped = samples.wept_json.replace(`"head": 0`, `"head": 1`)
    refused = log_in("prof").post("/passages", looped)
    expect refused.status() == 422 and refused.text_at("error") == "bad_passage"
    expect refused.text_at("message") == "in diagram 0, word 1 doesn't lead up to the main verb"
  })
}

fn add_passage(body: Str) -> Text { log_in("prof").post("/passages", body).text_at("id") }

test "students can list the passages, but only the instructor sees the diagrams" with scenarios {
  with_server(() => {
    (wept, light) = (add_passage(samples.wept_json), add_passage(samples.light_json))
    (ann, instructor) = (sign_up("ann"), log_in("prof"))
    first = ann.get("/passages?limit=1")
    expect first.text_at("passages.0.id") == wept and not first.contains("aorist")
    expect ann.get("/passages?from={first.text_at("next")}").text_at("passages.0.id") == light
    expect ann.get("/grammar").json_at("features.2.choices") == `["active","middle","passive"]`

    expect ann.get("/passages/{light}").status() == 403
    key = instructor.get("/passages/{light}")
    expect key.int_at("diagrams.1.nodes.3.head") == 2
    expect instructor.get("/passages/{add_passage(key.body)}").body == key.body
  })
}

test "only the instructor can remove a passage" with scenarios {
  with_server(() => {
    path = "/passages/{add_passage(samples.wept_json)}"
    (ann, instructor) = (sign_up("ann"), log_in("prof"))
    expect ann.delete(path).status() == 403
    expect instructor.delete(path).status() == 204
    expect instructor.delete(path).status() == 404
    expect ann.get("/passages").int_at("passages.size") == 0
  })
}

// The access test and the request search find each route by themselves, starting from these
// requests.
fn set_up_student(name: Str) -> Customer {
  (student, spare, instructor) = (sign_up(name), log_in(name), log_in("prof"))
  _ = instructor.post("/passages", samples.light_json)
  Customer {
    people: [student],
    staff: [instructor],
    staff_only: ["POST /passages", "/passages/:id"],
    leavers: [(spare, spare.new_request("POST", "/logout", ""))],
  }
}

test "each route keeps students apart" with scenarios {
  set_time_limit(5m)
  access_test.run(with_server, set_up_student, [:shared_reply("GET /passages")])
}

test "no sequence of requests breaks a rule" (seed: request_search.Seed) with scenarios {
  request_search.run(with_server, seed, set_up_student)
}

test "an old session needs the password to delete the account" with scenarios {
  with_server(() => {
    ann = sign_up("ann")
    wait(day)
    expect ann.delete("/me").status() == 403
    expect ann.call("DELETE", "/me", `{"password":"ann password"}`).status() == 204
  })
}
