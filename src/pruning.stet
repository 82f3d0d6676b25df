// The route that clears out a team's old runs, one batch for each call.
import error
import json { Json }
import tasks
import server/http { Request, Response, SignedIn }
import server/private_rows { Private }
import server/slots
import server/verbs { Verbs }
import ./access { Pass }
import ./main_line { CommitId, keeps_or_loses_baseline }
import ./runs
import ./state { Run, State, TeamName, database }

// Other teams' writes wait while a batch is deleted, so it has no more work than this, unless it's
// just one run. The unit is the work for one name in a report.
const max_work_per_batch = 10_000
const work_per_run = 20

// This includes the wait for other teams' batches.
const time_limit = 5m

pub fn add_routes(edit router: http.Router<Text>) {
  options = http.Options { cpu: 5s, time_limit }
  router.with(options, group => group.write("POST /teams/:team/prune", prune))
}

type Keep = Int where 0 <= it <= 1_000_000
data Wanted is Json { keep: Keep }
data Pruned is Json { deleted: Int, more: Bool }

fn prune(
  caller: SignedIn<Text>,
  request: Request,
  team: TeamName,
  wanted: http.Later<Wanted>,
) -> Response {
  // The search may pass over any number of runs that are still needed, so it's not in the change.
  accounts = database.members()
  (keep, planned) = database.read(request, state => {
    pass = access.admit(state, accounts, caller, team, :manage)
    asked = wanted.read()
    (asked.keep, next_batch(state, pass, asked.keep))
  })

  in_turn(() => database.write(request, caller, (state, tx) => {
    pass = access.admit_writer(state, tx, caller, team, :manage)
    http.json_of(200, delete_batch(edit state, pass, keep, planned))
  }))
}

// An upload makes many small changes, one after another. So that each doesn't wait for every team
// that's pruning, only one of those goes to the store at a time. While files are being staged, it
// then leaves the store to others for as long as it took.
fn in_turn(write: fn() -> Response fails error.Error) -> Response {
  outcome = slots.run_when_free("pruning", () => 1, time_limit, () => {
    began = Clock.monotonic()
    response = write()
    if database.state().staged.size() > 0 { _ = tasks.sleep(Clock.monotonic() - began) }
    response
  })

  outcome else fail error.new(503)
}

// `planned` is what `next_batch` gave for an earlier state.
fn delete_batch(edit state: State, pass: Pass, keep: Keep, planned: [Text]) -> Pruned {
  // No run changes, except that some of this team's go, and none of those is among its newest.
  claim if succeeds {
    every key: (Text, Text) {
      identical(state.runs.row(key), (old state).runs.row(key))
        or (state.runs.row(key) is none
          and key.0 == pass.team()
          and newer_runs(old state, key.0, key.1).size() >= keep)
    }
  }

  claim if succeeds {
    result.deleted
      == (old state).runs.count_in(:under(pass.team())) - state.runs.count_in(:under(pass.team()))
  }

  claim if succeeds and result.more { result.deleted > 0 }

  // An upload from any commit gets the baseline that it would have got, or none.
  claim if succeeds {
    every commit: CommitId {
      keeps_or_loses_baseline((old state).main_lines, state.main_lines, pass.team(), commit)
    }
  }

  var batch = only_prunable(state, pass, keep, planned)

  // Another call may have taken them all, and left other runs to prune.
  if batch.is_empty() and not planned.is_empty() {
    batch = only_prunable(state, pass, keep, next_batch(state, pass, keep))
  }

  // Saying this here makes the first claim's proof quicker.
  prove every id in batch { newer_runs(state, pass.team(), id).size() >= keep }

  remove_all(edit state, pass, batch)
  proof removal_never_falls_back(old state, state, pass.team(), batch)
  Pruned {
    deleted: batch.size,
    more: not batch.is_empty() and state.runs.count_under(pass.team()) > keep,
  }
}

fn remove_all(edit state: State, pass: Pass, ids: [Text]) {
  claim if succeeds { state.has_only_removed(old state, pass.team(), ids) }
  claim if succeeds {
    state.runs.count_in(:under(pass.team())) + ids.size
      == (old state).runs.count_in(:under(pass.team()))
  }

  for at, id in ids {
    invariant state.has_only_removed(old state, pass.team(), ids[..at])
    invariant state.runs.count_in(:under(pass.team())) + at
      == (old state).runs.count_in(:under(pass.team()))

    runs.remove(edit state, pass, id, runs.find(state, pass, id))
  }
}

// The ids of the oldest runs that may be pruned, with each baseline after those of earlier commits.
// It's only empty if there are none.
fn next_batch(state: State, pass: Pass, keep: Keep) -> List<Text> {
  team = pass.team()
  var batch = Batch {}
  for row in state.runs.all().under(team).limit(state.runs.count_under(team) - keep) {
    (id, run) = (row.key().1, copy pass.open(row.value()))
    if is_needed(state, team, id, run) { continue }

    if state.main_lines.is_baseline(team, run.commit, id) {
      batch.add_baselines_up_to(state, pass, keep, run.commit)
    } else {
      _ = batch.add(id, run)
    }

    if batch.is_full { break }
  }

  batch.ids
}

// `seen` has the commits that have been looked at, so that a long history is only followed once.
// Those in `cleared` are left with no baseline, and nor is any commit before them.
data Batch {
  ids: List<Text> = [],
  work: Int = 0,
  is_full: Bool = false,
  seen: Set<Text> = Set(),
  cleared: Set<Text> = Set(),
}

// Returns false if there's no room for the run.
fn Batch.add(edit self, id: Str, run: Run) -> Bool {
  @work += work_to_delete(run)
  @is_full = @work > max_work_per_batch and not @ids.is_empty()
  if not @is_full { @ids.push(id) }
  not @is_full
}

// Adds the baselines from the oldest commit up to `last`, and stops at the first that has to stay.
fn Batch.add_baselines_up_to(edit self, state: State, pass: Pass, keep: Keep, last: CommitId) {
  team = pass.team()
  var unseen = List<CommitId>(), before: CommitId? = last
  while before is some(commit) and @seen.add(commit) {
    unseen.push(commit)
    before = state.main_lines.parent_of(team, commit)
  }

  if before is some(commit) and not @cleared.has(commit) { return }

  for commit in reverse unseen {
    if state.main_lines.baselines.get((team, commit)) is some(id) {
      run = runs.find(state, pass, id)
      if is_needed(state, team, id, run) or count_newer(state, team, id) < keep { return }
      if not @add(id, run) { return }
    }

    @cleared.add(commit)
  }
}

// Leaves out each run that's gone, is still needed or is among the newest. It also leaves out a
// commit's baseline, unless those of all the earlier commits go before it.
fn only_prunable(state: State, pass: Pass, keep: Keep, ids: [Text]) -> List<Text> {
  var found = List<Text>(), cleared = Set<Text>()
  for id in ids {
    // A claim can't ask an index on disk, so callers' proofs follow this loop in place of one.
    invariant every other in found {
      newer_runs(state, pass.team(), other).size() >= keep
        and state.run_row(pass.team(), other)?.counts is not none
    }

    invariant clears(state, pass.team(), found, cleared)

    stored = state.runs.get((pass.team(), id)) else continue
    run = pass.open(stored)
    if is_needed(state, pass.team(), id, run) { continue }
    if count_newer(state, pass.team(), id) < keep { continue }
    if not state.main_lines.is_baseline(pass.team(), run.commit, id)
        or state.main_lines.try_clearing(pass.team(), run.commit, edit cleared) {
      found.push(id)
    }
  }

  found
}

// These are the runs that can't be deleted one at a time either.
fn is_needed(state: State, team: Str, id: Str, run: Run) -> Bool {
  run.status() is :queued or state.is_in_use(team, id)
}

// The store counts a range of rows without visiting them.
fn count_newer(state: State, team: Str, id: Str) -> Size {
  claim result <= newer_runs(state, team, id).size()

  newer = state.runs.all().under(team).after((team, id))
  proof is_no_larger(newer.plan.rows, newer_runs(state, team, id))
  newer.count()
}

// A removed name has no snapshot, but it may have a standing acceptance.
fn work_to_delete(run: Run) -> Int {
  counts = run.counts else panic("a run that's queued isn't pruned")
  work_per_run + counts.unchanged + counts.changed + counts.added + counts.removed
}

// The baselines among these runs are just those at `commits`, which include all of their ancestors.
spec fn clears(state: State, team: Str, ids: [Text], commits: Set<Text>) -> Bool {
  state.main_lines.has_parents_in(team, commits) and every commit: Text {
    if state.main_lines.baselines.row((team, commit)) is some(id) {
      commits.has(commit) == (ids.has(id) and state.run_row(team, id)?.commit == commit)
    }
  }
}

proof fn removal_never_falls_back(was: State, now: State, team: Str, ids: [Text]) {
  require now.has_only_removed(was, team, ids)
  require any cleared: Set<Text> { clears(was, team, ids, cleared) }
  claim every commit: CommitId {
    keeps_or_loses_baseline(was.main_lines, now.main_lines, team, commit)
  } by {
    main_line.never_falls_back(was.main_lines, now.main_lines, team, commit)
  }
}

// The team's runs that come before this one in its list.
spec fn newer_runs(state: State, team: Str, id: Str) -> SpecMap<(Text, Text), Private<Run>> {
  state.runs.contents().filter((key, _) => key.0 == team and key.1 > id)
}

proof fn is_no_larger<K: Key, V>(part: SpecMap<K, V>, whole: SpecMap<K, V>) {
  require every key: K {
    if part.has(key) { whole.has(key) }
  }

  claim part.size() <= whole.size()
  decreases part.size()

  if part.keys().first() is some(key) { is_no_larger(part.without(key), whole.without(key)) }
}
