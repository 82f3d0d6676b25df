// The words that other modules' claims use for the stored data, and for what they do to it.
part of state

pub spec fn State.run_row(self, team: Str, id: Str) -> Run? {
  value_in(@runs.row((team, id)), team)
}

pub spec fn State.report_row(self, team: Str, id: Str) -> Report? {
  report_in(@reports.row((team, id)), team)
}

pub spec fn State.ids_row(self, team: Str, id: Str) -> ChangeIds? {
  value_in(@change_ids.row((team, id)), team)?.value
}

// What a report with this change should begin with.
pub spec fn State.stands_for(self, team: Str, change: Str) -> Acceptance? {
  found = try value_in(@standing.row((team, change)), team)
  if found.term.number != (@times_removed.row((team, found.term.account_id)) else 0) { return none }
  Acceptance { reviewer: found.reviewer, carried_from: found.run_id }
}

pub spec fn State.has_none_standing_for(self, team: Str, id: Str) -> Bool {
  @ids_row(team, id) is some(ids)
    and every _, change in ids { @standing.row((team, change)) is none }
}

// All that accepting or withdrawing does to runs and reports is to change which of this report's
// names are accepted, and its run's counts.
pub spec fn State.has_only_reviewed(self, before: State, team: Str, id: Str) -> Bool {
  @runs.differs_only_at(before.runs, (team, id))
    and @reports.differs_only_at(before.reports, (team, id))
    and before.run_row(team, id) is some(old_run)
    and before.report_row(team, id) is some(old_report)
    and @run_row(team, id) is some(run)
    and @report_row(team, id) is some(report)
    and identical(run, Run { ..old_run, counts: run.counts })
    and identical(report.diff, old_report.diff)
}

// These runs are gone, with their reports and snapshots, their places as baselines and the
// acceptances that were made in them. No other run has lost anything.
//
// Its parts are inline, or the prover doesn't find that pruning keeps the rule on needed runs.
pub spec fn State.has_only_removed(self, before: State, team: Str, ids: [Text]) -> Bool {
  @has_only_removed_runs(before, team, ids)
    and @has_only_removed_snapshots(before, team, ids)
    and identical(@main_lines.links, before.main_lines.links)
    and @has_only_removed_baselines(before, team, ids)
    and @has_only_ended_acceptances_in(before, team, ids)
    and @has_ended_all_acceptances_in(before, team, ids)
}

// Each of these runs was there, and has gone with its report, its changes' ids and its snapshots.
inline spec fn State.has_only_removed_runs(self, before: State, team: Str, ids: [Text]) -> Bool {
  every key: (Text, Text) {
    if key.0 == team and ids.has(key.1) {
      before.run_row(team, key.1) is not none
        and @runs.row(key) is none
        and @reports.row(key) is none
        and @change_ids.row(key) is none
        and @snapshots.count_in(:under(key)) == 0
    } else {
      identical(@runs.row(key), before.runs.row(key))
        and identical(@reports.row(key), before.reports.row(key))
        and identical(@change_ids.row(key), before.change_ids.row(key))
    }
  }
}

inline spec fn State.has_only_removed_snapshots(
  self,
  before: State,
  team: Str,
  ids: [Text],
) -> Bool {
  every key: (Text, Text, Text) {
    if key.0 == team and ids.has(key.1) {
      @snapshots.row(key) is none
    } else {
      identical(@snapshots.row(key), before.snapshots.row(key))
    }
  }
}

inline spec fn State.has_only_removed_baselines(
  self,
  before: State,
  team: Str,
  ids: [Text],
) -> Bool {
  every key: (Text, Text) {
    was = before.main_lines.baselines.row(key)
    if key.0 == team
        and was is some(id)
        and ids.has(id)
        and before.run_row(team, id)?.commit == key.1 {
      @main_lines.baselines.row(key) is none
    } else {
      @main_lines.baselines.row(key) == was
    }
  }
}

// No acceptance has begun to stand, and any that has ended was made in one of these runs.
inline spec fn State.has_only_ended_acceptances_in(
  self,
  before: State,
  team: Str,
  ids: [Text],
) -> Bool {
  every key: (Text, Text) {
    identical(@standing.row(key), before.standing.row(key))
      or (@standing.row(key) is none
        and value_in(before.standing.row(key), team) is some(stood)
        and ids.has(stood.run_id))
  }
}

// No acceptance that was made in one of these runs still stands for one of its changes.
inline spec fn State.has_ended_all_acceptances_in(
  self,
  before: State,
  team: Str,
  ids: [Text],
) -> Bool {
  every key: (Text, Text) {
    if key.0 == team
        and ids.has(key.1)
        and value_in(before.change_ids.row(key), team) is some(saved) {
      every _, change in saved.value {
        value_in(@standing.row((team, change)), team)?.run_id != key.1
      }
    }
  }
}
