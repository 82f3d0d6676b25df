// Signing up, logging in and logging out. An account can do nothing until it's added to a team.
import error
import server/http { Anyone, NoLimit, Request, Response, SignedIn }
import server/members
import server/verbs { Verbs }
import ./state { database }

pub fn add_routes(edit router: http.Router<Text>) {
  router.write("POST /logout", log_out)

  // These hash a password, so they get a longer time limit.
  router.with(members.slow, group => {
    group.write("POST /join", join)
    group.write("POST /login", log_in)
  })
}

// server/members limits the rate of these two itself.
fn join(_: Anyone<NoLimit>, request: Request) -> Response {
  // An address has to be confirmed before a team can add it, and we can't check whose it is.
  login = members.login_in(request, "name")
  if login.name.has('@') {
    fail error.bad_request("choose a name without @", code: "bad_name")
  }

  members.sign_up_and_log_in(request, login, database, (_, new) => new.to_member().to_response())
}

fn log_in(_: Anyone<NoLimit>, request: Request) -> Response {
  members.log_in_by_name(request, database)
}

fn log_out(caller: SignedIn<Text>, request: Request) -> Response {
  members.log_out(request, caller, database)
}
