// The rules that every change to the data has to follow. All of them are checked as a change is
// made. One that has a `proved require` is also proved for every route and job.
part of state

pub State is saved_state.Stored {
  keeps_members = true
  keeps_files = true
  keeps_jobs = true

  fn rules(before: State, after: State, edit tx: Tx) {
    // A new table won't compile until it's listed here.
    State {
      teams,
      seats,
      times_removed,
      main_lines: _,
      staged: _,
      runs,
      reports,
      change_ids,
      standing,
      snapshots,
    } = after

    teams_are_fixed = teams.all_old_rows(before.teams, _ => false)
    kept_teams = tx.keeps_rule("a team is never changed or removed", teams_are_fixed)
    proved require kept_teams

    // The other rules couldn't read a row that had another owner.
    is_own_team = runs.all_changes(before.runs, ((team, _), _, row) => is_owned_by(row, team))
      and reports.all_changes(before.reports, ((team, _), _, row) => is_owned_by(row, team))
      and change_ids.all_changes(before.change_ids, ((team, _), _, row) => is_owned_by(row, team))
      and standing.all_changes(before.standing, ((team, _), _, row) => is_owned_by(row, team))
      and snapshots.all_changes(before.snapshots, ((team, _, _), _, row) => is_owned_by(row, team))
    kept_own_team = tx.keeps_rule("a row is stored under its own team", is_own_team)
    proved require kept_own_team

    kept_baselines = tx.keeps_rule(
      "a baseline is an approved main-line run, at its own commit",
      baselines_are_approved(before, after),
    )
    proved require kept_baselines

    kept_baseline_stays = tx.keeps_rule(
      "a commit loses its baseline just when that run is deleted",
      baselines_go_with_runs(before, after),
    )
    proved require kept_baseline_stays

    kept_approvals = tx.keeps_rule("an approval is never withdrawn", approvals_stay(before, after))
    proved require kept_approvals

    kept_choice = tx.keeps_rule(
      "a new run has the baseline at its merge base, or else the nearest earlier one",
      new_runs_have_nearest_baseline(before, after),
    )
    proved require kept_choice

    kept_runs =
      tx.keeps_rule("a run keeps what it was uploaded with", runs_are_fixed(before, after))
    proved require kept_runs

    kept_needed_runs = tx.keeps_rule(
      "a run isn't deleted while it's queued, or the baseline of one that isn't approved",
      needed_runs_stay(before, after),
    )
    proved require kept_needed_runs

    kept_snapshots = tx.keeps_rule(
      "snapshots only come and go with their run",
      snapshots_follow_runs(before, after),
    )
    proved require kept_snapshots

    kept_reports = tx.keeps_rule("a report keeps its categories", reports_are_fixed(before, after))
    proved require kept_reports

    kept_report_stays =
      tx.keeps_rule("a report only goes with its run", reports_go_with_runs(before, after))
    proved require kept_report_stays

    // A worker compares in an earlier state than the one that it saves in, so this can't be proved.
    tx.guard_rule(
      "a new report is true of the stored snapshots",
      new_reports_are_true(before, after),
    )

    kept_ids = tx.keeps_rule(
      "a report's change ids stay as they are, and go with its run",
      change_ids_follow_runs(before, after),
    )
    proved require kept_ids

    tx.guard_rule(
      "new change ids are those of the stored snapshots",
      new_change_ids_are_true(before, after),
    )

    kept_counts = tx.keeps_rule("a run has its report's counts", counts_match(before, after))
    proved require kept_counts

    kept_acceptances = tx.keeps_rule(
      "an acceptance is never rewritten, or withdrawn from an approved run",
      acceptances_stay(before, after),
    )
    proved require kept_acceptances

    kept_reviewers = tx.keeps_rule(
      "only a team's people accept, withdraw and approve, under their own names",
      reviews_are_by_people(before, after, tx.user_id, tx.members.get(tx.user_id)?.name),
    )
    proved require kept_reviewers

    kept_carried = tx.keeps_rule(
      "a new report begins with no acceptance but those that stand for its changes",
      new_reports_only_carry(before, after),
    )
    proved require kept_carried

    tx.guard_rule(
      "an acceptance only begins to stand as its person accepts that change in an unapproved run",
      standing_begins_by_accepting(before, after, tx.user_id),
    )

    kept_withdrawals = tx.keeps_rule(
      "no acceptance stands for a change that's just been withdrawn",
      withdrawals_end_standing(before, after),
    )
    proved require kept_withdrawals

    kept_landings = tx.keeps_rule(
      "no acceptance stands for a change that's just landed",
      landings_end_standing(before, after),
    )
    proved require kept_landings

    kept_deletions = tx.keeps_rule(
      "an acceptance doesn't stand once its run is deleted",
      deletions_end_standing(before, after),
    )
    proved require kept_deletions

    kept_deleters = tx.keeps_rule(
      "only a team's owners delete its runs or forget its history",
      removals_are_by_owners(before, after, tx.user_id),
    )
    proved require kept_deleters

    has_owners =
      seats.all_changes(before.seats, ((team, _), was, _) => was != :owner or after.has_owner(team))
    kept_owners = tx.keeps_rule("a team never loses its last owner", has_owners)
    proved require kept_owners

    terms_end = times_removed.all_changes(before.times_removed, (key, was, now) => {
      now == (was else 0) + 1 and not seats.has(key)
    })
      and seats.all_changes(before.seats, (key, _, role) => {
        role is not none or times_removed.get(key) == (before.times_removed.get(key) else 0) + 1
      })

    kept_terms = tx.keeps_rule("someone's term ends for good just when they're removed", terms_end)
    proved require kept_terms

    // A proof doesn't know an admin's role or a team's keys, so these three are only checked.
    set_by_owner = seats.all_changes(before.seats, ((team, _), _, _) => {
      tx.role >= admin_role or before.seats.get((team, tx.user_id)) == :owner
    })

    tx.guard_rule("only an admin or a team's owners say who is in it", set_by_owner)

    keys_end_with_seat = seats.all_changes(before.seats, ((team, id), _, role) => {
      role is not none or api_keys.list(tx.members, :team(team)).all(key => key.creator != id)
    })

    tx.guard_rule("nobody leaves a team and keeps a key that they made for it", keys_end_with_seat)

    sent_by_key = teams_added_to(before, after).all(team => {
      api_keys.list(tx.members, :team(team)).any(key => tx.user_id == "key:{key.id}")
    })

    tx.guard_rule("only a team's keys add to its runs or its history", sent_by_key)

    // The rules above look at the rows that changed. These are about all of them, and never run.
    if not tx.skips_proof {
      proved require if before.main_lines.is_ordered() { after.main_lines.is_ordered() }
      proved require if before.has_approved_baselines() { after.has_approved_baselines() }
      proved require if before.has_approved_baselines()
          and before.has_baselines_in_use()
          and deleted_runs_were_unused(before, after) {
        after.has_baselines_in_use()
      }

      proved require if before.passes_only_accepted_runs() { after.passes_only_accepted_runs() }
    }
  }
}

pub proof fn a_new_store_is_valid() {
  claim State {}.main_lines.is_ordered()
  claim State {}.has_approved_baselines() and State {}.has_baselines_in_use()
  claim State {}.passes_only_accepted_runs()

  State {}.main_lines.is_ordered_if_empty()
}

// No new run is compared with a branch, or with a run that's unapproved or gone.
spec fn State.has_approved_baselines(self) -> Bool {
  opaque
  every key: (Text, Text) {
    if @main_lines.baselines.row(key) is some(id) { @is_approved(key.0, id, key.1) }
  }
}

// A run's baseline is still there and approved, until the run itself is compared and approved.
spec fn State.has_baselines_in_use(self) -> Bool {
  opaque
  every key: (Text, Text) {
    if value_in(@runs.row(key), key.0) is some(run)
        and run.status() is not :approved
        and run.baseline is some(baseline) {
      @is_approved(key.0, baseline.run_id, baseline.commit)
    }
  }
}

// `needed_runs_stay` looks for these very runs in the index `baseline_in_use`, and is proved. But a
// proof doesn't know which rows an index on disk finds, so it's assumed that none is missed.
spec fn deleted_runs_were_unused(before: State, after: State) -> Bool {
  every key: (Text, Text) {
    if value_in(before.runs.row(key), key.0) is some(run) and run.baseline_in_use() is some(id) {
      before.runs.row((key.0, id)) is none or after.runs.row((key.0, id)) is not none
    }
  }
}

spec fn State.is_approved(self, team: Text, id: Text, commit: Text) -> Bool {
  value_in(@runs.row((team, id)), team) is some(run)
    and run.commit == commit
    and run.merge_base == commit
    and run.approved_by is not none
}

// CI is never told that a run has passed while it has no report, or a change that isn't accepted.
spec fn State.passes_only_accepted_runs(self) -> Bool {
  opaque
  every key: (Text, Text) {
    if value_in(@runs.row(key), key.0) is some(run) and run.status() is :passed {
      report_in(@reports.row(key), key.0) is some(report) and report.is_all_accepted()
    }
  }
}

pub spec fn State.run_row(self, team: Str, id: Str) -> Run? {
  value_in(@runs.row((team, id)), team)
}

pub spec fn State.report_row(self, team: Str, id: Str) -> Report? {
  report_in(@reports.row((team, id)), team)
}

pub spec fn State.ids_row(self, team: Str, id: Str) -> ChangeIds? {
  value_in(@change_ids.row((team, id)), team)?.value
}

// What a report with this change should begin with.
pub spec fn State.stands_for(self, team: Str, change: Str) -> Acceptance? {
  found = try value_in(@standing.row((team, change)), team)
  if found.term.number != (@times_removed.row((team, found.term.account_id)) else 0) { return none }
  Acceptance { reviewer: found.reviewer, carried_from: found.run_id }
}

pub spec fn State.has_none_standing_for(self, team: Str, id: Str) -> Bool {
  @ids_row(team, id) is some(ids)
    and every _, change in ids { @standing.row((team, change)) is none }
}

// All that accepting or withdrawing does to runs and reports is to change which of this report's
// names are accepted, and its run's counts.
pub spec fn State.has_only_reviewed(self, before: State, team: Str, id: Str) -> Bool {
  @runs.differs_only_at(before.runs, (team, id))
    and @reports.differs_only_at(before.reports, (team, id))
    and before.run_row(team, id) is some(old_run)
    and before.report_row(team, id) is some(old_report)
    and @run_row(team, id) is some(run)
    and @report_row(team, id) is some(report)
    and identical(run, Run { ..old_run, counts: run.counts })
    and identical(report.diff, old_report.diff)
}

// These runs are gone, with their reports and snapshots, their places as baselines and the
// acceptances that were made in them. No other run has lost anything.
pub spec fn State.has_only_removed(self, before: State, team: Str, ids: [Text]) -> Bool {
  (every key: (Text, Text) {
    if key.0 == team and ids.has(key.1) {
      before.run_row(team, key.1) is not none
        and @runs.row(key) is none
        and @reports.row(key) is none
        and @change_ids.row(key) is none
        and @snapshots.count_in(:under(key)) == 0
    } else {
      identical(@runs.row(key), before.runs.row(key))
        and identical(@reports.row(key), before.reports.row(key))
        and identical(@change_ids.row(key), before.change_ids.row(key))
    }
  })
    and (every key: (Text, Text, Text) {
      if key.0 == team and ids.has(key.1) {
        @snapshots.row(key) is none
      } else {
        identical(@snapshots.row(key), before.snapshots.row(key))
      }
    })
    and identical(@main_lines.links, before.main_lines.links)
    and (every key: (Text, Text) {
      was = before.main_lines.baselines.row(key)
      if key.0 == team
          and was is some(id)
          and ids.has(id)
          and before.run_row(team, id)?.commit == key.1 {
        @main_lines.baselines.row(key) is none
      } else {
        @main_lines.baselines.row(key) == was
      }
    })
    and (every key: (Text, Text) {
      identical(@standing.row(key), before.standing.row(key))
        or (@standing.row(key) is none
          and value_in(before.standing.row(key), team) is some(stood)
          and ids.has(stood.run_id))
    })
    and every key: (Text, Text) {
      if key.0 == team
          and ids.has(key.1)
          and value_in(before.change_ids.row(key), team) is some(saved) {
        every _, change in saved.value {
          value_in(@standing.row((team, change)), team)?.run_id != key.1
        }
      }
    }
}

fn is_owned_by<T>(row: Private<T>?, team: Str) -> Bool {
  if row is some(stored) { stored.owner == team } else { true }
}

// What a row holds, or none if it's missing or another team's. It needs no pass, so main.stet's
// claim keeps routes from calling it.
fn value_in<T>(row: Private<T>?, team: Str) -> read T? { row?.read(private_rows.read_as(team)) }

fn report_in(row: Private<SavedReport>?, team: Str) -> read Report? {
  value_in(row, team)?.report.value
}

fn is_approved_at(row: Private<Run>?, team: Str, commit: Str) -> Bool {
  run = value_in(row, team) else return false
  run.commit == commit and run.merge_base == commit and run.approved_by is not none
}

fn baselines_are_approved(before: State, after: State) -> Bool {
  after.main_lines.baselines.all_changes(before.main_lines.baselines, ((team, commit), _, id) => {
    is_approved_at(after.runs.get((team, id else return true)), team, commit)
  })
}

fn baselines_go_with_runs(before: State, after: State) -> Bool {
  after.main_lines.baselines.all_changes(before.main_lines.baselines, ((team, _), was, now) => {
    now is not none or not after.runs.has((team, was else return true))
  })
    and after.runs.all_changes(before.runs, ((team, id), old_row, new_row) => {
      was = value_in(old_row, team) else return true
      new_row is not none or after.main_lines.baselines.get((team, was.commit)) != id
    })
}

fn approvals_stay(before: State, after: State) -> Bool {
  after.runs.all_changes(before.runs, ((team, _), old_row, new_row) => {
    run = value_in(new_row, team) else return true
    run.approved_by is not none or value_in(old_row, team)?.approved_by is none
  })
}

fn new_runs_have_nearest_baseline(before: State, after: State) -> Bool {
  after.runs.all_changes(before.runs, ((team, _), old_row, new_row) => {
    if old_row is not none { return true }
    run = value_in(new_row, team) else return true
    before.main_lines.knows(team, run.merge_base)
      and run.baseline == before.main_lines.baseline_for(team, run.merge_base)
  })
}

fn runs_are_fixed(before: State, after: State) -> Bool {
  after.runs.all_changes(before.runs, ((team, _), old_row, new_row) => {
    was = value_in(old_row, team) else return true
    run = value_in(new_row, team) else return true
    was == Run {
      ..run,
      compared_at: was.compared_at,
      counts: was.counts,
      approved_by: was.approved_by,
    }
  })
}

fn needed_runs_stay(before: State, after: State) -> Bool {
  after.runs.all_changes(before.runs, ((team, id), old_row, new_row) => {
    was = value_in(old_row, team) else return true
    new_row is not none or (was.counts is not none and not before.is_in_use(team, id))
  })
}

fn snapshots_follow_runs(before: State, after: State) -> Bool {
  come_with_run = after.snapshots.all_changes(before.snapshots, ((team, id, _), was, now) => {
    (had_run, has_run) = (before.runs.has((team, id)), after.runs.has((team, id)))
    if was is none { has_run and not had_run } else { now is none and not has_run }
  })

  come_with_run and after.runs.all_changes(before.runs, (key, _, run) => {
    run is not none or after.snapshots.count_under(key) == 0
  })
}

fn reports_are_fixed(before: State, after: State) -> Bool {
  after.reports.all_changes(before.reports, ((team, _), old_row, new_row) => {
    was = report_in(old_row, team) else return true
    report = report_in(new_row, team) else return true
    report.diff == was.diff
  })
}

fn reports_go_with_runs(before: State, after: State) -> Bool {
  after.reports.all_changes(before.reports, (key, _, report) => {
    (report is not none) == after.runs.has(key)
  })
    and after.runs.all_changes(before.runs, (key, _, run) => {
      run is not none or not after.reports.has(key)
    })
}

fn new_reports_are_true(before: State, after: State) -> Bool {
  after.reports.all_changes(before.reports, ((team, id), old_row, new_row) => {
    if old_row is not none { return true }
    report = report_in(new_row, team) else return true
    row = after.runs.get((team, id))
    run = value_in(row, team) else return false
    report.diff == stored_diff.compare(after, private_rows.read_as(team), id, run.baseline)
  })
}

fn change_ids_follow_runs(before: State, after: State) -> Bool {
  after.change_ids.all_changes(before.change_ids, (key, was, now) => {
    was is none or (now is none and not after.runs.has(key))
  })
    and after.runs.all_changes(before.runs, (key, _, run) => {
      run is not none or not after.change_ids.has(key)
    })
}

fn new_change_ids_are_true(before: State, after: State) -> Bool {
  after.change_ids.all_changes(before.change_ids, ((team, id), _, new_row) => {
    ids = value_in(new_row, team) else return true
    (run_row, report_row) = (after.runs.get((team, id)), after.reports.get((team, id)))
    run = value_in(run_row, team) else return false
    report = report_in(report_row, team) else return false
    ids.value
      == stored_diff.change_ids(after, private_rows.read_as(team), id, run.baseline, report.diff)
  })
}

// The counts give the status that CI trusts.
fn counts_match(before: State, after: State) -> Bool {
  after.reports.all_changes(before.reports, ((team, id), _, report) => {
    run = after.runs.get((team, id))
    value_in(run, team)?.counts == report_in(report, team)?.counts()
  })
    and after.runs.all_changes(before.runs, ((team, id), old_row, new_row) => {
      run = value_in(new_row, team) else return true
      if run.counts == value_in(old_row, team)?.counts { return true }
      report = after.reports.get((team, id))
      run.counts == report_in(report, team)?.counts()
    })
}

fn acceptances_stay(before: State, after: State) -> Bool {
  after.reports.all_changes(before.reports, ((team, id), old_row, new_row) => {
    was = report_in(old_row, team) else return true
    report = report_in(new_row, team) else return true
    run = after.runs.get((team, id))
    is_approved = value_in(run, team)?.approved_by is not none
    was.accepted.all((name, acceptance) => match report.accepted.get(name) {
      some(now) => now == acceptance
      none => not is_approved
    })
  })
}

// `user_name` is none for a key or a job, since only people have accounts.
fn reviews_are_by_people(before: State, after: State, user_id: Str, user_name: Text?) -> Bool {
  accepts = after.reports.all_changes(before.reports, ((team, _), old_row, new_row) => {
    report = report_in(new_row, team) else return true
    was = report_in(old_row, team) else return true  // `new_reports_only_carry` has that case.
    before.seats.has((team, user_id)) and report.accepted.all((name, acceptance) => {
      was.accepted.has(name)
        or (user_name == acceptance.reviewer and acceptance.carried_from is none)
    })
  })

  approves = after.runs.all_changes(before.runs, ((team, _), old_row, new_row) => {
    reviewer = value_in(new_row, team)?.approved_by else return true
    value_in(old_row, team)?.approved_by == reviewer
      or (before.seats.has((team, user_id)) and user_name == reviewer)
  })

  // A baseline that's removed goes with its run, which only an owner can delete.
  accepts
    and approves
    and after.main_lines.baselines.all_changes(before.main_lines.baselines, ((team, _), _, id) => {
      before.seats.has((team, user_id)) and (id is none or user_name is not none)
    })
}

fn new_reports_only_carry(before: State, after: State) -> Bool {
  after.reports.all_changes(before.reports, ((team, id), old_row, new_row) => {
    if old_row is not none { return true }
    report = report_in(new_row, team) else return true
    ids = after.change_ids.get((team, id))
    report.accepted.all((name, acceptance) => {
      row = before.standing.get((team, value_in(ids, team)?.get(name) else return false))
      stood = value_in(row, team) else return false
      stood.term.number == (before.times_removed.get((team, stood.term.account_id)) else 0)
        and acceptance == Acceptance { reviewer: stood.reviewer, carried_from: stood.run_id }
    })
  })
}

// `reviews_are_by_people` says whose these acceptances have to be.
fn standing_begins_by_accepting(before: State, after: State, user_id: Str) -> Bool {
  var made = Map<(Text, Text), StandingAcceptance>()
  _ = after.reports.all_changes(before.reports, ((team, id), old_row, new_row) => {
    was = report_in(old_row, team) else return true
    report = report_in(new_row, team) else return true
    (run, ids) = (after.runs.get((team, id)), after.change_ids.get((team, id)))
    if value_in(run, team)?.approved_by is not none { return true }
    term = before.current_term(team, user_id)
    for name, acceptance in report.accepted {
      if not was.accepted.has(name) and value_in(ids, team)?.get(name) is some(change) {
        made[(team, change)] = StandingAcceptance {
          reviewer: acceptance.reviewer,
          term,
          run_id: id,
        }
      }
    }

    true
  })

  after.standing.all_changes(before.standing, (key, _, row) => {
    row is none or value_in(row, key.0) == made.get(key)
  })
}

fn withdrawals_end_standing(before: State, after: State) -> Bool {
  after.reports.all_changes(before.reports, ((team, id), old_row, new_row) => {
    was = report_in(old_row, team) else return true
    report = report_in(new_row, team) else return true
    ids = after.change_ids.get((team, id))
    was.accepted.all((name, _) => {
      report.accepted.has(name)
        or (value_in(ids, team)?.get(name) is some(change)
          and not after.standing.has((team, change)))
    })
  })
}

fn landings_end_standing(before: State, after: State) -> Bool {
  after.runs.all_changes(before.runs, ((team, id), old_row, new_row) => {
    if value_in(new_row, team)?.status() != :approved { return true }
    had_landed = value_in(old_row, team)?.approved_by is not none and before.reports.has((team, id))
    if had_landed { return true }

    row = after.change_ids.get((team, id))
    ids = value_in(row, team) else return false
    ids.all((_, change) => not after.standing.has((team, change)))
  })
}

fn deletions_end_standing(before: State, after: State) -> Bool {
  after.change_ids.all_changes(before.change_ids, ((team, id), old_row, _) => {
    ids = value_in(old_row, team) else return true
    ids.all((_, change) => {
      row = after.standing.get((team, change))
      value_in(row, team)?.run_id != id
    })
  })
}

fn removals_are_by_owners(before: State, after: State, user_id: Str) -> Bool {
  after.runs.all_changes(before.runs, ((team, _), _, run) => {
    run is not none or before.seats.get((team, user_id)) == :owner
  })
    and after.main_lines.links.all_changes(before.main_lines.links, ((team, _), _, link) => {
      link is not none or before.seats.get((team, user_id)) == :owner
    })
}

// The teams that this change gives a new run or more history.
fn teams_added_to(before: State, after: State) -> Set<Text> {
  var teams = Set<Text>()
  _ = after.runs.all_changes(before.runs, ((team, _), was, _) => {
    if was is none { teams.add(team) }
    true
  })

  _ = after.main_lines.links.all_changes(before.main_lines.links, ((team, _), _, link) => {
    if link is not none { teams.add(team) }
    true
  })

  teams
}
