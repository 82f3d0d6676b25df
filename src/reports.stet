// The route that shows a run with its report.
import json { Json }
import server/http { Request, SignedIn }
import server/verbs { Verbs }
import ./access { Pass }
import ./report { Report }
import ./runs { RunView }
import ./state { Run, State, TeamName, database }

pub fn add_routes(edit router: http.Router<Text>) {
  router.with(access.people_and_keys, group => group.read("GET /teams/:team/runs/:id", show))
}

// Returns none while the run is waiting to be compared.
pub fn find(state: State, pass: Pass, id: Str) -> Report? {
  claim identical(result, state.report_row(pass.team(), id))

  pass.open(try state.reports.get((pass.team(), id))).report.value
}

// `before` and `after` are where to download the baseline's version and the run's. `before` is also
// none once the baseline has been deleted.
pub data Change { name: Text, before: Text?, after: Text?, accepted_by: Text?, carried_from: Text? }
pub Change is Json { writes_null = true }

pub data ReportView {
  unchanged: List<Text>,
  changed: List<Change>,
  added: List<Change>,
  removed: List<Change>,
}

pub data RunReport { run: RunView, report: ReportView? }
pub RunReport is Json { writes_null = true }

pub fn run_report(state: State, pass: Pass, id: Str) -> RunReport {
  run = runs.find(state, pass, id)
  baseline_id = stored_baseline_id(state, pass, run)
  report = find(state, pass, id).map(found => view(pass.team(), id, baseline_id, found))
  RunReport { run: runs.view(pass.team(), id, run), report }
}

// Returns none if the run had no baseline, or that has since been deleted.
fn stored_baseline_id(state: State, pass: Pass, run: Run) -> Text? {
  id = (try run.baseline).run_id
  if state.runs.has((pass.team(), id)) { id } else { none }
}

fn view(team: Str, id: Str, baseline_id: Str?, report: Report) -> ReportView {
  ReportView {
    unchanged: report.diff.unchanged,
    changed: changes(team, report, report.diff.changed, before: baseline_id, after: id),
    added: changes(team, report, report.diff.added, before: none, after: id),
    removed: changes(team, report, report.diff.removed, before: baseline_id, after: none),
  }
}

// `before` and `after` are the ids of the runs that have these snapshots.
fn changes(team: Str, report: Report, names: [Text], before: Str?, after: Str?) -> List<Change> {
  names.map(name => Change {
    name,
    before: before.map(id => runs.snapshot_path(team, id, name).text()),
    after: after.map(id => runs.snapshot_path(team, id, name).text()),
    accepted_by: report.accepted.get(name)?.reviewer,
    carried_from: report.accepted.get(name)?.carried_from,
  })
}

fn show(caller: SignedIn<Text>, request: Request, team: TeamName, id: Str) -> RunReport {
  accounts = database.members()
  database.read(request, state => {
    run_report(state, access.admit(state, accounts, caller, team, :see_runs), id)
  })
}
