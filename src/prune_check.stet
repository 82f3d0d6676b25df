// The proved check on a plan to prune. It takes nothing in the plan on trust, so it follows the
// history again for itself, and it only ever leaves runs out.
part proofs/prune_check

import server/private_rows { Private }
import ./access { Pass }
import ./main_line { CommitId, keeps_or_loses_baseline }
import ./state { Run, State }

// Leaves out each run that's gone, is still needed or is among the newest. It also leaves out a
// commit's baseline, unless those of all the earlier commits go before it.
pub fn only_prunable(state: State, pass: Pass, keep: Size, ids: [Text]) -> List<Text> {
  var found = List<Text>(), cleared = Set<Text>()
  for id in ids {
    // A claim can't ask an index on disk, so callers' proofs follow this loop in place of one.
    invariant every other in found {
      newer_runs(state, pass.team(), other).size() >= keep
        and state.run_row(pass.team(), other)?.counts is not none
    }

    invariant clears(state, pass.team(), found, cleared)

    stored = state.runs.get((pass.team(), id)) else continue
    run = pass.open(stored)
    if state.is_needed(pass.team(), id, run) { continue }
    if count_newer(state, pass.team(), id) < keep { continue }
    if not state.main_lines.is_baseline(pass.team(), run.commit, id)
        or state.main_lines.try_clearing(pass.team(), run.commit, edit cleared) {
      found.push(id)
    }
  }

  found
}

// The store counts a range of rows without visiting them.
pub fn count_newer(state: State, team: Str, id: Str) -> Size {
  claim result <= newer_runs(state, team, id).size()

  newer = state.runs.all().under(team).after((team, id))
  proof is_no_larger(newer.plan.rows, newer_runs(state, team, id))
  newer.count()
}

// The team's runs that come before this one in its list.
pub spec fn newer_runs(state: State, team: Str, id: Str) -> SpecMap<(Text, Text), Private<Run>> {
  state.runs.contents().filter((key, _) => key.0 == team and key.1 > id)
}

// The baselines among these runs are just those at `commits`, which include all of their ancestors.
pub spec fn clears(state: State, team: Str, ids: [Text], commits: Set<Text>) -> Bool {
  state.main_lines.has_parents_in(team, commits) and every commit: Text {
    if state.main_lines.baselines.row((team, commit)) is some(id) {
      commits.has(commit) == (ids.has(id) and state.run_row(team, id)?.commit == commit)
    }
  }
}
