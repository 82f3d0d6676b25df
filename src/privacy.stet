// Proves that a team's runs make no difference to the reports and snapshots that an outsider asks
// for. Nothing calls this code. privacy.tests tries the same on every route.
import error
import server/api_keys
import server/http { SignedIn }
import server/members { Members }
import server/private_rows { Private }
import ./access
import ./report { SavedReport }
import ./reports { RunReport }
import ./runs
import ./state { Run, Snapshot, State }

// A request for a run's report, or for its snapshot of this name.
pub data Get { team: Text, id: Text, snapshot: Text? }

type Outcome = report(RunReport) | snapshot(Snapshot?) | refused(error.Error)

fn outcome_of(state: State, accounts: Members, caller: SignedIn<Text>, get: Get) -> Outcome {
  {
    pass = access.admit(state, accounts, caller, get.team, :see_runs)
    match get.snapshot {
      some(name) => Outcome.snapshot(runs.find_snapshot(state, pass, get.id, name))
      none => Outcome.report(reports.run_report(state, pass, get.id))
    }
  } catch refusal {
    :refused(refusal)
  }
}

// Any one of a team's private rows, which is removed if it's none.
pub type Secret =
  | run(Text, Private<Run>?)
  | report(Text, Private<SavedReport>?)
  | snapshot(Text, Text, Private<Snapshot>?)

// `fails nothing` makes sure that refusals are compared too.
pub fn outsider_learns_nothing(
  edit state: State,
  accounts: Members,
  caller: SignedIn<Text>,
  get: Get,
  team: Str,
  secret: Secret,
) -> ProofOnly<Bool> fails nothing {
  claim result

  // This doesn't ask `access`, or a mistake there would change the rule along with the code.
  if state.seats.has((team, caller.id)) or api_keys.team_of(accounts, caller) == some(team) {
    return proof_only(true)
  }

  before = outcome_of(state, accounts, caller, get)
  match secret {
    :run(id, some(row)) => state.runs.put((team, id), row)
    :run(id, none) => state.runs.remove((team, id))
    :report(id, some(row)) => state.reports.put((team, id), row)
    :report(id, none) => state.reports.remove((team, id))
    :snapshot(id, name, some(row)) => state.snapshots.put((team, id, name), row)
    :snapshot(id, name, none) => state.snapshots.remove((team, id, name))
  }

  after = outcome_of(state, accounts, caller, get)
  proof_only(identical(before, after))
}
