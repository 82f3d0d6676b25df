// What reviewers decide.
import error
import server/http { Request, Response, SignedIn }
import server/private_rows { Private }
import server/saved_state { Tx }
import server/verbs { Verbs }
import ./access
import ./runs
import ./state { State, TeamName, database }

pub fn add_routes(edit router: http.Router<Text>) {
  router.write("POST /teams/:team/runs/:id/approve", approve_route)
}

fn approve_route(caller: SignedIn<Text>, request: Request, team: TeamName, id: Str) -> Response {
  database.write(request, caller, (state, tx) => {
    approve(edit state, tx, caller, team, id)
    http.empty(204)
  })
}

// Makes a main-line run the baseline at its commit, in place of any that's there.
pub fn approve(edit state: State, tx: Tx, caller: SignedIn<Text>, team: Str, id: Str) {
  pass = access.admit(state, tx.members, caller, team, :review)
  var run = runs.find(state, pass, id)
  if not run.is_main_line() {
    fail error.conflict("only a main-line run can be approved", code: "not_main_line")
  }

  run.approved_by = reviewer_name(tx)
  state.main_lines.set_baseline(team, run.commit, id)
  state.runs.put((team, id), Private(team, run))
}

fn reviewer_name(tx: Tx) -> Text {
  (tx.members.get(tx.user_id) else panic("only a person with an account can review")).name
}
