// The route that clears out a team's old runs, some at each call.
//
// prune_plan.stet chooses the runs, before the change begins, and none of it is proved.
// prune_check.stet then has the last word, inside the change, and the claims here rest on it. So a
// plan that's wrong or out of date can leave a run, but can't delete one that should stay.
import json { Json }
import server/http { Request, Response, SignedIn }
import server/verbs { Verbs }
import ./access { Pass }
import ./main_line { CommitId, keeps_or_loses_baseline }
import ./prune_check { newer_runs }
import ./prune_plan
import ./prune_turns { time_limit }
import ./runs
import ./state { State, TeamName, database }

pub fn add_routes(edit router: http.Router<Text>) {
  options = http.Options { cpu: 5s, time_limit }
  router.with(options, group => group.write("POST /teams/:team/prune", prune))
}

type Keep = Int where 0 <= it <= 1_000_000
data Wanted is Json { keep: Keep }
data Pruned is Json { deleted: Int, more: Bool }

fn prune(
  caller: SignedIn<Text>,
  request: Request,
  team: TeamName,
  wanted: http.Later<Wanted>,
) -> Response {
  // The search may pass over any number of runs that are still needed, so it's not in the change.
  accounts = database.members()
  (keep, planned) = database.read(request, state => {
    pass = access.admit(state, accounts, caller, team, :manage)
    asked = wanted.read()
    (asked.keep, prune_plan.make(state, pass, asked.keep))
  })

  prune_turns.in_turn(() => database.write(request, caller, (state, tx) => {
    pass = access.admit_writer(state, tx, caller, team, :manage)
    http.json_of(200, delete_planned(edit state, pass, keep, planned))
  }))
}

// `planned` is what `prune_plan.make` gave for an earlier state.
fn delete_planned(edit state: State, pass: Pass, keep: Keep, planned: [Text]) -> Pruned {
  // No run changes, except that some of this team's go, and none of those is among its newest.
  claim if succeeds {
    every key: (Text, Text) {
      identical(state.runs.row(key), (old state).runs.row(key))
        or (state.runs.row(key) is none
          and key.0 == pass.team()
          and newer_runs(old state, key.0, key.1).size() >= keep)
    }
  }

  claim if succeeds {
    result.deleted
      == (old state).runs.count_in(:under(pass.team())) - state.runs.count_in(:under(pass.team()))
  }

  claim if succeeds and result.more { result.deleted > 0 }

  // An upload from any commit gets the baseline that it would have got, or none.
  claim if succeeds {
    every commit: CommitId {
      keeps_or_loses_baseline((old state).main_lines, state.main_lines, pass.team(), commit)
    }
  }

  var prunable = prune_check.only_prunable(state, pass, keep, planned)

  // Another call may have taken them all, and left other runs to prune.
  if prunable.is_empty() and not planned.is_empty() {
    prunable = prune_check.only_prunable(state, pass, keep, prune_plan.make(state, pass, keep))
  }

  // Saying this here makes the first claim's proof quicker.
  prove every id in prunable { newer_runs(state, pass.team(), id).size() >= keep }

  remove_all(edit state, pass, prunable)
  proof prune_check.removal_never_falls_back(old state, state, pass.team(), prunable)
  Pruned {
    deleted: prunable.size,
    more: not prunable.is_empty() and state.runs.count_under(pass.team()) > keep,
  }
}

fn remove_all(edit state: State, pass: Pass, ids: [Text]) {
  claim if succeeds { state.has_only_removed(old state, pass.team(), ids) }
  claim if succeeds {
    state.runs.count_in(:under(pass.team())) + ids.size
      == (old state).runs.count_in(:under(pass.team()))
  }

  for at, id in ids {
    invariant state.has_only_removed(old state, pass.team(), ids[..at])
    invariant state.runs.count_in(:under(pass.team())) + at
      == (old state).runs.count_in(:under(pass.team()))

    runs.remove(edit state, pass, id, runs.find(state, pass, id))
  }
}
