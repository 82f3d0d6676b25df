// The rules on who may make each kind of change.
part of state

inline fn check_callers(before: State, after: State, edit tx: Tx) {
  kept_reviewers = tx.keeps_rule(
    "only a team's people accept, withdraw and approve, under their own names",
    reviews_are_by_people(before, after, tx.user_id, tx.members.get(tx.user_id)?.name),
  )
  proved require kept_reviewers

  kept_deleters = tx.keeps_rule(
    "only a team's owners delete its runs or forget its history",
    removals_are_by_owners(before, after, tx.user_id),
  )
  proved require kept_deleters

  // A proof doesn't know an admin's role or a team's keys, so these two are only checked.
  tx.guard_rule(
    "only an admin or a team's owners say who is in it",
    seats_are_set_by_owners(before, after, tx),
  )

  tx.guard_rule(
    "only a team's keys add to its runs or its history",
    additions_are_by_keys(before, after, tx),
  )
}

// `user_name` is none for a key or a job, since only people have accounts.
fn reviews_are_by_people(before: State, after: State, user_id: Str, user_name: Text?) -> Bool {
  accepts = after.reports.all_changes(before.reports, ((team, _), old_row, new_row) => {
    report = report_in(new_row, team) else return true
    was = report_in(old_row, team) else return true  // `new_reports_only_carry` has that case.
    before.seats.has((team, user_id)) and report.accepted.all((name, acceptance) => {
      was.accepted.has(name)
        or (user_name == acceptance.reviewer and acceptance.carried_from is none)
    })
  })

  approves = after.runs.all_changes(before.runs, ((team, _), old_row, new_row) => {
    reviewer = value_in(new_row, team)?.approved_by else return true
    value_in(old_row, team)?.approved_by == reviewer
      or (before.seats.has((team, user_id)) and user_name == reviewer)
  })

  // A baseline that's removed goes with its run, which only an owner can delete.
  accepts
    and approves
    and after.main_lines.baselines.all_changes(before.main_lines.baselines, ((team, _), _, id) => {
      before.seats.has((team, user_id)) and (id is none or user_name is not none)
    })
}

fn removals_are_by_owners(before: State, after: State, user_id: Str) -> Bool {
  after.runs.all_changes(before.runs, ((team, _), _, run) => {
    run is not none or before.seats.get((team, user_id)) == :owner
  })
    and after.main_lines.links.all_changes(before.main_lines.links, ((team, _), _, link) => {
      link is not none or before.seats.get((team, user_id)) == :owner
    })
}

fn seats_are_set_by_owners(before: State, after: State, tx: Tx) -> Bool {
  after.seats.all_changes(before.seats, ((team, _), _, _) => {
    tx.role >= admin_role or before.seats.get((team, tx.user_id)) == :owner
  })
}

fn additions_are_by_keys(before: State, after: State, tx: Tx) -> Bool {
  teams_added_to(before, after).all(team => {
    api_keys.list(tx.members, :team(team)).any(key => tx.user_id == "key:{key.id}")
  })
}

// The teams that this change gives a new run or more history.
fn teams_added_to(before: State, after: State) -> Set<Text> {
  var teams = Set<Text>()
  _ = after.runs.all_changes(before.runs, ((team, _), was, _) => {
    if was is none { teams.add(team) }
    true
  })

  _ = after.main_lines.links.all_changes(before.main_lines.links, ((team, _), _, link) => {
    if link is not none { teams.add(team) }
    true
  })

  teams
}
