// The routes by which a team says what order its main-line commits are in.
import error
import server/http { Request, Response, SignedIn }
import server/verbs { Verbs }
import ./access
import ./main_line { CommitId, Refusal, max_commits_per_team }
import ./state { TeamName, database }

const max_commits_per_request = 10_000

pub fn add_routes(edit router: http.Router<Text>) {
  router.with(http.Options { ..access.keys_only, max_body: 1 << 20 }, group => {
    group.write("POST /teams/:team/main-line", record)
  })

  router.with(
    http.Options { cpu: 5s },
    group => group.write("DELETE /teams/:team/main-line", forget),
  )
}

// The body is what `git rev-list --first-parent` prints.
fn parse_history(body: [u8]) -> List<CommitId> {
  text = body.utf8() else fail error.bad_request("the body isn't text")
  var history = List<CommitId>()
  for word in text.words() {
    if history.size == max_commits_per_request {
      fail error.new(413, "send at most {max_commits_per_request} commits at a time")
    }

    history.push(CommitId.of(word) else fail error.bad_request("each line has to be a commit id"))
  }

  if history.is_empty() { fail error.bad_request("send at least one commit") }
  history
}

fn explain(refusal: Refusal) -> error.Error {
  match refusal {
    :contradicts => error.conflict(
      "this gives a commit a different parent, or makes a cycle",
      code: "history_conflict",
    )
    :leaves_gap =>
      error.conflict("send enough commits to reach one that's known", code: "history_gap")
    :too_many =>
      error.conflict("a history has at most {max_commits_per_team} commits", code: "history_full")
  }
}

fn record(caller: SignedIn<Text>, request: Request, team: TeamName, body: http.Body) -> Response {
  history = parse_history(body.bytes)
  database.write(request, caller, (state, tx) => {
    pass = access.admit_writer(state, tx, caller, team, :upload)
    state.main_lines.record(pass.team(), history) catch refusal { fail explain(refusal) }
    http.empty(204)
  })
}

// This is the way out if a wrong history was sent, or it's full.
fn forget(caller: SignedIn<Text>, request: Request, team: TeamName) -> Response {
  database.write(request, caller, (state, tx) => {
    pass = access.admit_writer(state, tx, caller, team, :manage)
    state.main_lines.forget_history(pass.team())
    http.empty(204)
  })
}
