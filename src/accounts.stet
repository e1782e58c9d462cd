// Signing up, logging in, leaving, and naming the instructor.
import server/account
import server/http { Anyone, NoLimit, Request, Response, SignedIn }
import server/members
import server/saved_state { Tx }
import server/verbs { Verbs }
import ./access
import ./state { database, State }

pub fn add_routes(edit router: http.Router<Text>) {
  router.write("POST /logout", log_out)

  // These hash a password, so they get a longer time limit.
  router.with(members.slow, group => {
    group.write("POST /join", join)
    group.write("POST /login", log_in)
    group.write("DELETE /me", leave)
  })

  members.on_removed(edit router, database, State.remove_member)
}

// Creates the instructor whom the settings name, unless that name is taken or has been used. The
// earlier ones are retired in the same change, so a crash can't leave them their rights.
pub fn add_instructor_from_env() {
  members.add_admin_from_env_with(
    "INSTRUCTOR_NAME",
    "INSTRUCTOR_PASSWORD",
    database,
    access.instructor_role,
    (draft, added) => retire_instructors(edit draft.tx, added.id),
  )
}

// Makes every other instructor a student. A role is read on each request, so this covers the tokens
// that they already have.
fn retire_instructors(edit tx: Tx, successor: Str) {
  for member in tx.members.list().items {
    if access.is_instructor(member.role) and member.id != successor {
      members.set_role(edit tx, member.id, access.student_role, members.allowed_by_app(), database)
    }
  }
}

// server/members limits these two itself.
fn join(_: Anyone<NoLimit>, request: Request) -> Response {
  members.sign_up_by_name(request, database)
}

fn log_in(_: Anyone<NoLimit>, request: Request) -> Response {
  members.log_in_by_name(request, database)
}

fn log_out(caller: SignedIn<Text>, request: Request) -> Response {
  members.log_out(request, caller, database)
}

// Ten minutes after logging in, a member has to send their password to do this.
fn leave(caller: SignedIn<Text>, request: Request) -> Response {
  password = account.password_if_sent(request)
  members.delete_account(request, caller, password, database, password_grace: 600s)
}
