// The rules on how a standing acceptance is carried, begins and ends.
part of state

inline fn check_standing(before: State, after: State, edit tx: Tx) {
  kept_carried = tx.keeps_rule(
    "a new report begins with no acceptance but those that stand for its changes",
    new_reports_only_carry(before, after),
  )
  proved require kept_carried

  tx.guard_rule(
    "an acceptance only begins to stand as its person accepts that change in an unapproved run",
    standing_begins_by_accepting(before, after, tx.user_id),
  )

  kept_withdrawals = tx.keeps_rule(
    "no acceptance stands for a change that's just been withdrawn",
    withdrawals_end_standing(before, after),
  )
  proved require kept_withdrawals

  kept_landings = tx.keeps_rule(
    "no acceptance stands for a change that's just landed",
    landings_end_standing(before, after),
  )
  proved require kept_landings

  kept_deletions = tx.keeps_rule(
    "an acceptance doesn't stand once its run is deleted",
    deletions_end_standing(before, after),
  )
  proved require kept_deletions
}

fn new_reports_only_carry(before: State, after: State) -> Bool {
  after.reports.all_changes(before.reports, ((team, id), old_row, new_row) => {
    if old_row is not none { return true }
    report = report_in(new_row, team) else return true
    ids = after.change_ids.get((team, id))
    report.accepted.all((name, acceptance) => {
      row = before.standing.get((team, value_in(ids, team)?.get(name) else return false))
      stood = value_in(row, team) else return false
      stood.term.number == (before.times_removed.get((team, stood.term.account_id)) else 0)
        and acceptance == Acceptance { reviewer: stood.reviewer, carried_from: stood.run_id }
    })
  })
}

// `reviews_are_by_people` says whose these acceptances have to be.
fn standing_begins_by_accepting(before: State, after: State, user_id: Str) -> Bool {
  var made = Map<(Text, Text), StandingAcceptance>()
  _ = after.reports.all_changes(before.reports, ((team, id), old_row, new_row) => {
    was = report_in(old_row, team) else return true
    report = report_in(new_row, team) else return true
    (run, ids) = (after.runs.get((team, id)), after.change_ids.get((team, id)))
    if value_in(run, team)?.approved_by is not none { return true }
    term = before.current_term(team, user_id)
    for name, acceptance in report.accepted {
      if not was.accepted.has(name) and value_in(ids, team)?.get(name) is some(change) {
        made[(team, change)] = StandingAcceptance {
          reviewer: acceptance.reviewer,
          term,
          run_id: id,
        }
      }
    }

    true
  })

  after.standing.all_changes(before.standing, (key, _, row) => {
    row is none or value_in(row, key.0) == made.get(key)
  })
}

fn withdrawals_end_standing(before: State, after: State) -> Bool {
  after.reports.all_changes(before.reports, ((team, id), old_row, new_row) => {
    was = report_in(old_row, team) else return true
    report = report_in(new_row, team) else return true
    ids = after.change_ids.get((team, id))
    was.accepted.all((name, _) => {
      report.accepted.has(name)
        or (value_in(ids, team)?.get(name) is some(change)
          and not after.standing.has((team, change)))
    })
  })
}

fn landings_end_standing(before: State, after: State) -> Bool {
  after.runs.all_changes(before.runs, ((team, id), old_row, new_row) => {
    if value_in(new_row, team)?.status() != :approved { return true }
    had_landed = value_in(old_row, team)?.approved_by is not none and before.reports.has((team, id))
    if had_landed { return true }

    row = after.change_ids.get((team, id))
    ids = value_in(row, team) else return false
    ids.all((_, change) => not after.standing.has((team, change)))
  })
}

fn deletions_end_standing(before: State, after: State) -> Bool {
  after.change_ids.all_changes(before.change_ids, ((team, id), old_row, _) => {
    ids = value_in(old_row, team) else return true
    ids.all((_, change) => {
      row = after.standing.get((team, change))
      value_in(row, team)?.run_id != id
    })
  })
}
