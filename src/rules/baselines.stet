// The rules on which runs are baselines, and which one a new run gets.
part of state

inline fn check_baselines(before: State, after: State, edit tx: Tx) {
  kept_baselines = tx.keeps_rule(
    "a baseline is an approved main-line run, at its own commit",
    baselines_are_approved(before, after),
  )
  proved require kept_baselines

  kept_baseline_stays = tx.keeps_rule(
    "a commit loses its baseline just when that run is deleted",
    baselines_go_with_runs(before, after),
  )
  proved require kept_baseline_stays

  kept_approvals = tx.keeps_rule("an approval is never withdrawn", approvals_stay(before, after))
  proved require kept_approvals

  kept_choice = tx.keeps_rule(
    "a new run has the baseline at its merge base, or else the nearest earlier one",
    new_runs_have_nearest_baseline(before, after),
  )
  proved require kept_choice
}

fn baselines_are_approved(before: State, after: State) -> Bool {
  after.main_lines.baselines.all_changes(before.main_lines.baselines, ((team, commit), _, id) => {
    is_approved_at(after.runs.get((team, id else return true)), team, commit)
  })
}

fn is_approved_at(row: Private<Run>?, team: Str, commit: Str) -> Bool {
  run = value_in(row, team) else return false
  run.commit == commit and run.merge_base == commit and run.approved_by is not none
}

fn baselines_go_with_runs(before: State, after: State) -> Bool {
  after.main_lines.baselines.all_changes(before.main_lines.baselines, ((team, _), was, now) => {
    now is not none or not after.runs.has((team, was else return true))
  })
    and after.runs.all_changes(before.runs, ((team, id), old_row, new_row) => {
      was = value_in(old_row, team) else return true
      new_row is not none or after.main_lines.baselines.get((team, was.commit)) != id
    })
}

fn approvals_stay(before: State, after: State) -> Bool {
  after.runs.all_changes(before.runs, ((team, _), old_row, new_row) => {
    run = value_in(new_row, team) else return true
    run.approved_by is not none or value_in(old_row, team)?.approved_by is none
  })
}

fn new_runs_have_nearest_baseline(before: State, after: State) -> Bool {
  after.runs.all_changes(before.runs, ((team, _), old_row, new_row) => {
    if old_row is not none { return true }
    run = value_in(new_row, team) else return true
    before.main_lines.knows(team, run.merge_base)
      and run.baseline == before.main_lines.baseline_for(team, run.merge_base)
  })
}
