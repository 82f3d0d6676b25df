// The rules on reports, their changes' ids, their counts and their acceptances.
part of state

inline fn check_reports(before: State, after: State, edit tx: Tx) {
  kept_reports = tx.keeps_rule("a report keeps its categories", reports_are_fixed(before, after))
  proved require kept_reports

  kept_report_stays =
    tx.keeps_rule("a report only goes with its run", reports_go_with_runs(before, after))
  proved require kept_report_stays

  // A worker compares in an earlier state than the one that it saves in, so this can't be proved.
  tx.guard_rule("a new report is true of the stored snapshots", new_reports_are_true(before, after))

  kept_ids = tx.keeps_rule(
    "a report's change ids stay as they are, and go with its run",
    change_ids_follow_runs(before, after),
  )
  proved require kept_ids

  tx.guard_rule(
    "new change ids are those of the stored snapshots",
    new_change_ids_are_true(before, after),
  )

  kept_counts = tx.keeps_rule("a run has its report's counts", counts_match(before, after))
  proved require kept_counts

  kept_acceptances = tx.keeps_rule(
    "an acceptance is never rewritten, or withdrawn from an approved run",
    acceptances_stay(before, after),
  )
  proved require kept_acceptances
}

fn reports_are_fixed(before: State, after: State) -> Bool {
  after.reports.all_changes(before.reports, ((team, _), old_row, new_row) => {
    was = report_in(old_row, team) else return true
    report = report_in(new_row, team) else return true
    report.diff == was.diff
  })
}

fn reports_go_with_runs(before: State, after: State) -> Bool {
  after.reports.all_changes(before.reports, (key, _, report) => {
    (report is not none) == after.runs.has(key)
  })
    and after.runs.all_changes(before.runs, (key, _, run) => {
      run is not none or not after.reports.has(key)
    })
}

fn new_reports_are_true(before: State, after: State) -> Bool {
  after.reports.all_changes(before.reports, ((team, id), old_row, new_row) => {
    if old_row is not none { return true }
    report = report_in(new_row, team) else return true
    row = after.runs.get((team, id))
    run = value_in(row, team) else return false
    report.diff == stored_diff.compare(after, private_rows.read_as(team), id, run.baseline)
  })
}

fn change_ids_follow_runs(before: State, after: State) -> Bool {
  after.change_ids.all_changes(before.change_ids, (key, was, now) => {
    was is none or (now is none and not after.runs.has(key))
  })
    and after.runs.all_changes(before.runs, (key, _, run) => {
      run is not none or not after.change_ids.has(key)
    })
}

fn new_change_ids_are_true(before: State, after: State) -> Bool {
  after.change_ids.all_changes(before.change_ids, ((team, id), _, new_row) => {
    ids = value_in(new_row, team) else return true
    (run_row, report_row) = (after.runs.get((team, id)), after.reports.get((team, id)))
    run = value_in(run_row, team) else return false
    report = report_in(report_row, team) else return false
    ids.value
      == stored_diff.change_ids(after, private_rows.read_as(team), id, run.baseline, report.diff)
  })
}

// The counts give the status that CI trusts.
fn counts_match(before: State, after: State) -> Bool {
  after.reports.all_changes(before.reports, ((team, id), _, report) => {
    run = after.runs.get((team, id))
    value_in(run, team)?.counts == report_in(report, team)?.counts()
  })
    and after.runs.all_changes(before.runs, ((team, id), old_row, new_row) => {
      run = value_in(new_row, team) else return true
      if run.counts == value_in(old_row, team)?.counts { return true }
      report = after.reports.get((team, id))
      run.counts == report_in(report, team)?.counts()
    })
}

fn acceptances_stay(before: State, after: State) -> Bool {
  after.reports.all_changes(before.reports, ((team, id), old_row, new_row) => {
    was = report_in(old_row, team) else return true
    report = report_in(new_row, team) else return true
    run = after.runs.get((team, id))
    is_approved = value_in(run, team)?.approved_by is not none
    was.accepted.all((name, acceptance) => match report.accepted.get(name) {
      some(now) => now == acceptance
      none => not is_approved
    })
  })
}
