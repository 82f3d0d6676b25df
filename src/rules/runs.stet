// The rules on runs and their snapshots.
part of state

inline fn check_runs(before: State, after: State, edit tx: Tx) {
  kept_runs = tx.keeps_rule("a run keeps what it was uploaded with", runs_are_fixed(before, after))
  proved require kept_runs

  kept_needed_runs = tx.keeps_rule(
    "a run isn't deleted while it's queued, or the baseline of one that isn't approved",
    needed_runs_stay(before, after),
  )
  proved require kept_needed_runs

  kept_snapshots =
    tx.keeps_rule("snapshots only come and go with their run", snapshots_follow_runs(before, after))
  proved require kept_snapshots
}

fn runs_are_fixed(before: State, after: State) -> Bool {
  after.runs.all_changes(before.runs, ((team, _), old_row, new_row) => {
    was = value_in(old_row, team) else return true
    run = value_in(new_row, team) else return true
    was == Run {
      ..run,
      compared_at: was.compared_at,
      counts: was.counts,
      approved_by: was.approved_by,
    }
  })
}

fn needed_runs_stay(before: State, after: State) -> Bool {
  after.runs.all_changes(before.runs, ((team, id), old_row, new_row) => {
    was = value_in(old_row, team) else return true
    new_row is not none or (was.counts is not none and not before.is_in_use(team, id))
  })
}

fn snapshots_follow_runs(before: State, after: State) -> Bool {
  come_with_run = after.snapshots.all_changes(before.snapshots, ((team, id, _), was, now) => {
    (had_run, has_run) = (before.runs.has((team, id)), after.runs.has((team, id)))
    if was is none { has_run and not had_run } else { now is none and not has_run }
  })

  come_with_run and after.runs.all_changes(before.runs, (key, _, run) => {
    run is not none or after.snapshots.count_under(key) == 0
  })
}
