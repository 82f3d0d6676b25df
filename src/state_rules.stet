// The rules that every change to the data has to follow, which are in rules/ by subject. All of
// them are checked as a change is made. One that has a `proved require` is also proved for every
// route and job.
part of state

pub State is saved_state.Stored {
  keeps_members = true
  keeps_files = true
  keeps_jobs = true

  // The log names the first rule that's broken, and state.tests goes by that.
  fn rules(before: State, after: State, edit tx: Tx) {
    // This comes first, since the other rules couldn't read a row that had another owner.
    kept_own_team =
      tx.keeps_rule("a row is stored under its own team", rows_are_under_own_team(before, after))
    proved require kept_own_team

    // What may change, and then who may change it.
    check_teams(before, after, edit tx)
    check_baselines(before, after, edit tx)
    check_runs(before, after, edit tx)
    check_reports(before, after, edit tx)
    check_standing(before, after, edit tx)
    check_callers(before, after, edit tx)

    // The rules above look at the rows that changed. These are about all of them, and never run.
    if not tx.skips_proof {
      proved require if before.main_lines.is_ordered() { after.main_lines.is_ordered() }
      proved require if before.has_approved_baselines() { after.has_approved_baselines() }
      proved require if before.has_approved_baselines()
          and before.has_baselines_in_use()
          and deleted_runs_were_unused(before, after) {
        after.has_baselines_in_use()
      }

      proved require if before.passes_only_accepted_runs() { after.passes_only_accepted_runs() }
    }
  }
}

fn rows_are_under_own_team(before: State, after: State) -> Bool {
  // A new table won't compile until it's listed here. Give it its other rules too.
  State {
    teams: _,
    seats: _,
    times_removed: _,
    main_lines: _,
    staged: _,
    runs,
    reports,
    change_ids,
    standing,
    snapshots,
  } = after

  runs.all_changes(before.runs, ((team, _), _, row) => is_owned_by(row, team))
    and reports.all_changes(before.reports, ((team, _), _, row) => is_owned_by(row, team))
    and change_ids.all_changes(before.change_ids, ((team, _), _, row) => is_owned_by(row, team))
    and standing.all_changes(before.standing, ((team, _), _, row) => is_owned_by(row, team))
    and snapshots.all_changes(before.snapshots, ((team, _, _), _, row) => is_owned_by(row, team))
}

fn is_owned_by<T>(row: Private<T>?, team: Str) -> Bool {
  if row is some(stored) { stored.owner == team } else { true }
}

// What a row holds, or none if it's missing or another team's. It needs no pass, so main.stet's
// claim keeps routes from calling it.
fn value_in<T>(row: Private<T>?, team: Str) -> read T? { row?.read(private_rows.read_as(team)) }

fn report_in(row: Private<SavedReport>?, team: Str) -> read Report? {
  value_in(row, team)?.report.value
}
