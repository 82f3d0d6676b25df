// Chooses the runs for one call to prune. This is only a proposal, and is only tested.
//
// It follows the history as prune_check.stet does, but for another reason: to find the earlier
// baselines that have to go first, and to stop when the call has enough work. Don't merge the two,
// or one slip would be in both.
import ./access { Pass }
import ./main_line { CommitId }
import ./prune_check { count_newer }
import ./runs
import ./state { Run, State }

// Other teams' writes wait while a call deletes its runs, so it has no more work than this, unless
// it's just one run. The unit is the work for one name in a report.
const max_work_per_call = 10_000
const work_per_run = 20

// The ids of the oldest runs that may be pruned, with each baseline after those of earlier commits.
// It's only empty if there are none.
pub fn make(state: State, pass: Pass, keep: Size) -> List<Text> {
  team = pass.team()
  var plan = PrunePlan {}
  for row in state.runs.all().under(team).limit(state.runs.count_under(team) - keep) {
    (id, run) = (row.key().1, copy pass.open(row.value()))
    if state.is_needed(team, id, run) { continue }

    if state.main_lines.is_baseline(team, run.commit, id) {
      plan.add_baselines_up_to(state, pass, keep, run.commit)
    } else {
      _ = plan.add(id, run)
    }

    if plan.is_full { break }
  }

  plan.ids
}

// `seen` has the commits that have been looked at, so that a long history is only followed once.
// Those in `cleared` are left with no baseline, and nor is any commit before them.
data PrunePlan {
  ids: List<Text> = [],
  work: Int = 0,
  is_full: Bool = false,
  seen: Set<Text> = Set(),
  cleared: Set<Text> = Set(),
}

// Returns false if there's no room for the run.
fn PrunePlan.add(edit self, id: Str, run: Run) -> Bool {
  @work += work_to_delete(run)
  @is_full = @work > max_work_per_call and not @ids.is_empty()
  if not @is_full { @ids.push(id) }
  not @is_full
}

// Adds the baselines from the oldest commit up to `last`, and stops at the first that has to stay.
fn PrunePlan.add_baselines_up_to(edit self, state: State, pass: Pass, keep: Size, last: CommitId) {
  team = pass.team()
  var unseen = List<CommitId>(), before: CommitId? = last
  while before is some(commit) and @seen.add(commit) {
    unseen.push(commit)
    before = state.main_lines.parent_of(team, commit)
  }

  if before is some(commit) and not @cleared.has(commit) { return }

  for commit in reverse unseen {
    if state.main_lines.baselines.get((team, commit)) is some(id) {
      run = runs.find(state, pass, id)
      if state.is_needed(team, id, run) or count_newer(state, team, id) < keep { return }
      if not @add(id, run) { return }
    }

    @cleared.add(commit)
  }
}

// A removed name has no snapshot, but it may have a standing acceptance.
fn work_to_delete(run: Run) -> Int {
  counts = run.counts else panic("a run that's queued isn't pruned")
  work_per_run + counts.unchanged + counts.changed + counts.added + counts.removed
}
