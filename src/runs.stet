// The routes that list and delete a team's runs, and download their snapshots.
import error
import json { Json }
import server/attachments
import server/http { Request, Response, SignedIn }
import server/verbs { Verbs }
import ./access { Pass }
import ./report { Counts }
import ./review_paths
import ./standing
import ./state { Run, Snapshot, State, Status, TeamName, database }

pub fn add_routes(edit router: http.Router<Text>) {
  router.with(access.people_and_keys, group => {
    group.read("GET /teams/:team/runs", list)
    group.stream("GET /teams/:team/runs/:id/snapshot", download)
  })

  router.with(
    http.Options { cpu: 5s },
    group => group.write("DELETE /teams/:team/runs/:id", delete),
  )
}

pub fn find(state: State, pass: Pass, id: Str) -> Run {
  claim if succeeds { identical(state.run_row(pass.team(), id), some(result)) }

  pass.open(error.found(state.runs.get((pass.team(), id))))
}

pub fn still_queued() -> error.Error {
  error.conflict("the run hasn't been compared yet", code: "still_queued")
}

pub fn find_snapshot(state: State, pass: Pass, run_id: Str, name: Str) -> Snapshot? {
  pass.open(try state.snapshots.get((pass.team(), run_id, name)))
}

pub data RunView {
  id: Text,
  status: Status,
  commit: Text,
  merge_base: Text,
  is_main_line: Bool,
  baseline_commit: Text?,
  uploaded_at: Moment,
  compared_at: Moment?,
  counts: Counts?,
  approved_by: Text?,
  review_path: Text,
}

pub RunView is Json { writes_null = true }

pub fn view(team: Str, id: Str, run: Run) -> RunView {
  RunView {
    id,
    status: run.status(),
    commit: run.commit,
    merge_base: run.merge_base,
    is_main_line: run.is_main_line(),
    baseline_commit: run.baseline?.commit,
    uploaded_at: run.uploaded_at,
    compared_at: run.compared_at,
    counts: run.counts,
    approved_by: run.approved_by,
    review_path: review_paths.page(team, id).text(),
  }
}

type PageSize = Int where 1 <= it <= 200
data Paging is http.Query { from: Text = "", limit: PageSize = 50 }

data RunList { runs: List<RunView>, next: Text? }
RunList is Json { writes_null = true }

fn list(caller: SignedIn<Text>, request: Request, team: TeamName, paging: Paging) -> RunList {
  accounts = database.members()
  database.read(request, state => {
    pass = access.admit(state, accounts, caller, team, :see_runs)
    newest_first = state.runs.all().under(pass.team()).reversed()
    page =
      newest_first.page(paging.from, paging.limit, ((_, id), run) => view(team, id, pass.open(run)))
    RunList { runs: page.items, next: page.next }
  })
}

// The name goes in the query, since a path can't hold one like "a/../b".
pub fn snapshot_path(team: Str, run_id: Str, name: Str) -> Href {
  "/teams/{team}/runs/{run_id}/snapshot?name={name}"
}

data Named is http.Query { name: Text }

fn download(
  caller: SignedIn<Text>,
  edit out: http.Stream,
  request: Request,
  team: TeamName,
  id: Str,
  named: Named,
) {
  accounts = database.members()
  snapshot = database.read(request, state => {
    pass = access.admit(state, accounts, caller, team, :see_runs)
    error.found(find_snapshot(state, pass, id, named.name))
  })

  attachments.show(
    request,
    database.upload_folder(),
    snapshot.file,
    snapshot.format.media_type,
    edit out,
  )
}

data Refusal is Json { error: Text, message: Text }

// Says why a run is needed. The second refusal is shaped like all the others, but it can't be an
// `error.Error`, whose message holds no id.
fn refuse_deleting(state: State, team: Str, id: Str, run: Run) -> Response {
  if run.status() is :queued { fail still_queued() }
  message = "run {state.run_that_uses(team, id)} still needs it as its baseline"
  http.json(409, json.encode(Refusal { error: "in_use", message }))
}

// This is how a team gets back under its quotas. A file is freed once no run has its content.
fn delete(caller: SignedIn<Text>, request: Request, team: TeamName, id: Str) -> Response {
  database.write(request, caller, (state, tx) => {
    pass = access.admit_writer(state, tx, caller, team, :manage)
    run = find(state, pass, id)
    if state.is_needed(team, id, run) { return refuse_deleting(state, team, id, run) }

    remove(edit state, pass, id, run)
    http.empty(204)
  })
}

// Removes a run with all that goes with it. Check `State.is_needed` first.
pub fn remove(edit state: State, pass: Pass, id: Str, run: Run) {
  team = pass.team()
  state.main_lines.withdraw_baseline(team, run.commit, id)
  standing.end_those_made_in(edit state, pass, id)
  state.runs.remove((team, id))
  state.reports.remove((team, id))
  state.change_ids.remove((team, id))
  _ = state.snapshots.remove_range(:under((team, id)))
}
