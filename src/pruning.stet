// The route that clears out a team's old runs, one batch for each call.
import json { Json }
import server/http { Request, Response, SignedIn }
import server/verbs { Verbs }
import ./access { Pass }
import ./runs
import ./state { Run, State, TeamName, database }

// Other teams' writes wait while a batch is deleted, so it has no more work than this, unless it's
// just one run. The unit is the work for one name in a report.
const max_work_per_batch = 10_000
const work_per_run = 20

pub fn add_routes(edit router: http.Router<Text>) {
  router.with(http.Options { cpu: 5s }, group => group.write("POST /teams/:team/prune", prune))
}

type Keep = Int where 0 <= it <= 1_000_000
data Wanted is Json { keep: Keep }
data Pruned is Json { deleted: Int, more: Bool }

fn prune(
  caller: SignedIn<Text>,
  request: Request,
  team: TeamName,
  wanted: http.Later<Wanted>,
) -> Response {
  // The search may pass over any number of runs that are still needed, so it's not in the change.
  accounts = database.members()
  (keep, planned) = database.read(request, state => {
    pass = access.admit(state, accounts, caller, team, :manage)
    asked = wanted.read()
    (asked.keep, next_batch(state, pass, asked.keep))
  })

  database.write(request, caller, (state, tx) => {
    pass = access.admit_writer(state, tx, caller, team, :manage)
    http.json_of(200, delete_batch(edit state, pass, keep, planned))
  })
}

// `planned` is what `next_batch` gave for an earlier state.
fn delete_batch(edit state: State, pass: Pass, keep: Keep, planned: [Text]) -> Pruned {
  var batch = planned.filter(id => may_prune(state, pass, keep, id))

  // Another call may have taken them all, and left other runs to prune.
  if batch.is_empty() and not planned.is_empty() { batch = next_batch(state, pass, keep) }

  for id in batch {
    runs.remove(edit state, pass, id, runs.find(state, pass, id))
  }

  Pruned {
    deleted: batch.size,
    more: not batch.is_empty() and state.runs.count_under(pass.team()) > keep,
  }
}

// The ids of the oldest runs that may be pruned. It's only empty if there are none.
fn next_batch(state: State, pass: Pass, keep: Keep) -> List<Text> {
  team = pass.team()
  var batch = List<Text>(), work = 0
  for row in state.runs.all().under(team).limit(state.runs.count_under(team) - keep) {
    (id, run) = (row.key().1, copy pass.open(row.value()))
    if is_needed(state, team, id, run) { continue }

    work += work_to_delete(run)
    if work > max_work_per_batch and not batch.is_empty() { break }
    batch.push(id)
  }

  batch
}

fn may_prune(state: State, pass: Pass, keep: Keep, id: Str) -> Bool {
  team = pass.team()
  stored = state.runs.get((team, id)) else return false
  not is_needed(state, team, id, pass.open(stored))
    and state.runs.all().under(team).after((team, id)).count() >= keep
}

// These are the runs that can't be deleted one at a time either.
fn is_needed(state: State, team: Str, id: Str, run: Run) -> Bool {
  run.status() is :queued or state.run_that_uses(team, id) is not none
}

// A removed name has no snapshot, but it may have a standing acceptance.
fn work_to_delete(run: Run) -> Int {
  counts = run.counts else panic("a run that's queued isn't pruned")
  work_per_run + counts.unchanged + counts.changed + counts.added + counts.removed
}
