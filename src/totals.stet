// The routes that show counts for each team.
import json { Json }
import server/http { MaybeStaff, Request, SignedIn }
import server/verbs { Verbs }
import ./access
import ./report { Counts }
import ./state { State, Status, TeamName, database }

pub fn add_routes(edit router: http.Router<Text>) {
  router.read("GET /teams", list)
  router.with(access.people_and_keys, group => group.read("GET /teams/:team", show))
}

pub data RunCounts { queued: Int, needs_review: Int, passed: Int, approved: Int }

// `snapshots` adds up the counts of all of the team's reports.
pub data Totals is Json { name: Text, runs: RunCounts, snapshots: Counts }

pub fn of_team(state: State, team: Str) -> Totals {
  Totals {
    name: team,
    runs: RunCounts {
      queued: runs_with(state, team, :queued),
      needs_review: runs_with(state, team, :needs_review),
      passed: runs_with(state, team, :passed),
      approved: runs_with(state, team, :approved),
    },
    snapshots: Counts {
      unchanged: state.runs.sum_by(it => it.unchanged, team),
      changed: state.runs.sum_by(it => it.changed, team),
      added: state.runs.sum_by(it => it.added, team),
      removed: state.runs.sum_by(it => it.removed, team),
      unaccepted: state.runs.sum_by(it => it.unaccepted, team),
    },
  }
}

fn runs_with(state: State, team: Str, status: Status) -> Int {
  state.runs.count_by(it => it.status, (team, status.name))
}

fn show(caller: SignedIn<Text>, request: Request, team: TeamName) -> Totals {
  accounts = database.members()
  database.read(request, state => {
    of_team(state, access.admit(state, accounts, caller, team, :see_runs).team())
  })
}

data TeamList is Json { teams: List<Totals> }

fn list(asker: MaybeStaff<Text>, request: Request) -> TeamList {
  database.read(request, state => {
    TeamList { teams: access.teams_counted_for(state, asker).map(team => of_team(state, team)) }
  })
}
