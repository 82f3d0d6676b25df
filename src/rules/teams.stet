// The rules on teams, and on what goes with leaving one.
part of state

inline fn check_teams(before: State, after: State, edit tx: Tx) {
  kept_teams = tx.keeps_rule("a team is never changed or removed", teams_are_fixed(before, after))
  proved require kept_teams

  kept_owners =
    tx.keeps_rule("a team never loses its last owner", teams_keep_an_owner(before, after))
  proved require kept_owners

  kept_terms = tx.keeps_rule(
    "someone's term ends for good just when they're removed",
    terms_end_with_seats(before, after),
  )
  proved require kept_terms

  // A proof doesn't know a team's keys, so this is only checked.
  tx.guard_rule(
    "nobody leaves a team and keeps a key that they made for it",
    keys_end_with_seats(before, after, tx.members),
  )
}

fn teams_are_fixed(before: State, after: State) -> Bool {
  after.teams.all_old_rows(before.teams, _ => false)
}

fn teams_keep_an_owner(before: State, after: State) -> Bool {
  after.seats.all_changes(
    before.seats,
    ((team, _), was, _) => was != :owner or after.has_owner(team),
  )
}

fn terms_end_with_seats(before: State, after: State) -> Bool {
  after.times_removed.all_changes(before.times_removed, (key, was, now) => {
    now == (was else 0) + 1 and not after.seats.has(key)
  })
    and after.seats.all_changes(before.seats, (key, _, role) => {
      role is not none or after.times_removed.get(key) == (before.times_removed.get(key) else 0) + 1
    })
}

fn keys_end_with_seats(before: State, after: State, accounts: members.Members) -> Bool {
  after.seats.all_changes(before.seats, ((team, id), _, role) => {
    role is not none or api_keys.list(accounts, :team(team)).all(key => key.creator != id)
  })
}
