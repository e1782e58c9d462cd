// Accounts, and who the instructor is (rule 6).
import json
import random
import server/scenarios { TestClient, anonymous, day, power_loss, start, wait }
import ../model
import ../samples { link, verb }
import ./helpers {
  add_passage, add_search, attempt_at, begin, begin_with_slip, give, log_in, needs, sign_up,
  verdict, with_server,
}

with scenarios

// Starts the server again. With "", no instructor is named.
fn restart_naming(name: Str, password: Str) {
  start(["INSTRUCTOR_NAME={name}", "INSTRUCTOR_PASSWORD={password}"])
}

fn login_status(name: Str, password: Str) -> Int {
  body = json.object().put("name", name).put("password", password).finish()
  anonymous().post("/login", body).status()
}

// What each of the instructor's routes says to this member. It leaves the library as it was.
fn library_statuses(member: TestClient, id: Str) -> [Int; 4] {
  added = member.post("/passages", samples.pray_json)
  spare = if added.status() == 201 { added.text_at("id") } else { id }
  [
    added.status(),
    member.get("/passages/{id}").status(),
    member.put("/passages/{id}", samples.pray_json).status(),
    member.delete("/passages/{spare}").status(),
  ]
}

const allowed = [201, 200, 200, 204]
const forbidden = [403; 4]

test "a student's work outlasts logging out, but not their account" {
  with_server(() => {
    (search, ann) = (add_search(), sign_up("ann"))
    begin_with_slip(ann, search)
    expect ann.post("/logout", "").status() == 204
    expect ann.get("/progress").status() == 401

    returned = log_in("ann")
    expect needs(returned) == "command 1, main verb 1"
    expect returned.delete("/me").status() == 204

    namesake = sign_up("ann")
    expect needs(namesake) == "" and attempt_at(namesake, search).status() == 404
  })
}

test "an old session needs the password to delete the account" {
  with_server(() => {
    ann = sign_up("ann")
    wait(day)
    expect ann.delete("/me").status() == 403
    expect ann.call("DELETE", "/me", `{"password":"ann password"}`).status() == 204
  })
}

test "a start with no name, a student's or a used one changes nobody's rights or password" {
  with_server(() => {
    path = "/passages/{add_passage(samples.shines_json)}"
    (ann, prof) = (sign_up("ann"), log_in("prof"))
    for name in ["", "ann", "prof"] {
      restart_naming(name, "a new password")
      expect prof.get(path).status() == 200 and ann.get(path).status() == 403
      for member in ["ann", "prof"] {
        expect login_status(member, "{member} password") == 200
        expect login_status(member, "a new password") == 401
      }
    }
  })
}

test "the instructor stays if the new one's password is refused" {
  with_server(() => {
    prof = log_in("prof")
    restart_naming("dean", "")
    expect prof.post("/passages", samples.shines_json).status() == 201
  })
}

test "a new instructor makes the old one a student for good, who keeps their work" {
  with_server(() => {
    id = add_passage(samples.shines_json)
    (ann, prof, path) = (sign_up("ann"), log_in("prof"), "/passages/{id}")
    for student in [ann, prof] {
      _ = (begin(student, id), give(student, id, verb(2)), give(student, id, :implied_subject))
    }

    work = [ann, prof].map(it => attempt_at(it, id).body + it.get("/progress").body)
    restart_naming("dean", "dean password")
    dean = log_in("dean")
    expect dean.get(path).status() == 200
    for former in [prof, log_in("prof")] {
      expect former.delete(path).status() == 403
      expect former.get(path).status() == 403
      expect former.put(path, samples.shines_json).status() == 403
      expect former.post("/passages", samples.hates_json).status() == 403
    }

    expect [ann, prof].map(it => attempt_at(it, id).body + it.get("/progress").body) == work
    expect verdict(prof, id, link(1, 2, :subject)) == "accepted"

    for name in ["prof", ""] {
      restart_naming(name, "prof password")
      expect dean.post("/passages", samples.hates_json).status() == 201
      expect prof.post("/passages", samples.hates_json).status() == 403
    }
  })
}

test "whatever names the server starts with, just the last instructor that it created has rights" (
  seed: u32,
) {
  set_time_limit(120s)
  with_server(() => {
    var rng = random.new(seed), instructor: Text? = "prof", used = Set.of<Text>(["prof"])
    var accounts = Map.of_pairs<Text, TestClient>([("prof", log_in("prof"))])
    id = add_passage(samples.pray_json)
    for _ in 0..10 {
      name: Text = model.pick(edit rng, ["prof", "dean", "ann", "bo"])
      match rng.below(6) {
        0 => if not accounts.has(name) { accounts[name] = sign_up(name) }
        1 => if accounts.swap_remove(name) is some(leaver) {
          expect leaver.call("DELETE", "/me", `{"password":"` + name + ` password"}`).status()
            == 204
          if instructor == name { instructor = none }
        }
        2 => restart_naming("", "")
        else => {
          power_loss()
          restart_naming(name, "{name} password")
          if not accounts.has(name) and not used.has(name) {
            accounts[name] = log_in(name)
            instructor = name
          }

          used.add(name)  // even if it was a student's
        }
      }

      for member, client in accounts {
        expect library_statuses(client, id)
          == if instructor == member { allowed } else { forbidden }
      }
    }
  })
}

test "whatever fails as a new instructor is created, the old one doesn't keep their rights too" {
  with_server(() => {
    (id, prof) = (add_passage(samples.pray_json), log_in("prof"))
    simulate(() => restart_naming("dean", "dean password"))
    wait(1m)  // A store that started on a full disk is read-only until it next finds room.

    // The server goes on without the new one if it couldn't save them.
    is_created = login_status("dean", "dean password") == 200
    expect library_statuses(prof, id) == if is_created { forbidden } else { allowed }
    start([])
    expect library_statuses(log_in("dean"), id) == allowed
    expect library_statuses(prof, id) == forbidden
  })
}
