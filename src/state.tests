// These tests break each rule in `State.rules` on purpose. The routes never do, so nothing else
// would notice if a rule were weakened or removed.
import ./diff { Diff }

// Returns whether the rules let `user_id` make this edit. Ann is in the team web, which has an
// approved run "main" that's the baseline at m1, and the unapproved runs "next" and "branch".
fn is_allowed(user_id: Str, make_edit: fn(edit State)) -> Bool {
  var before = State {}
  before.teams.put("web", Team { number: 1 })
  before.seats.put(("web", "ann"), :reviewer)
  put_run(edit before, "main", Run { ..run_of("m1", "m1"), approved_by: "ann" })
  put_run(edit before, "next", run_of("m2", "m2"))
  put_run(edit before, "branch", run_of("b1", "m1"))
  before.reports.put(("web", "branch"), Private("web", Report { diff: Diff { changed: ["a"] } }))
  before.main_lines.set_baseline("web", "m1", "main")

  var after = copy before, tx = saved_state.fake_tx(user_id, Moment.epoch())
  make_edit(edit after)
  saved_state.run_rules(before, after, edit tx)
  tx.broken_rule is none
}

fn run_of(commit: CommitId, merge_base: CommitId) -> Run {
  Run { commit, merge_base, baseline: none, fingerprint: commit, uploaded_at: Moment.epoch() }
}

fn put_run(edit state: State, id: Str, run: Run) {
  state.runs.put(("web", id), Private("web", run))
}

fn make_baseline(edit state: State, id: Str, run: Run, at: Str) {
  put_run(edit state, id, Run { ..run, approved_by: "ann" })
  state.main_lines.set_baseline("web", at, id)
}

expect not is_allowed("ann", state => state.teams.remove("web"))

test "a baseline is an approved main-line run, at its own commit" {
  expect is_allowed("ann", state => make_baseline(edit state, "next", run_of("m2", "m2"), at: "m2"))
  expect not is_allowed(
    "ann",
    state => make_baseline(edit state, "next", run_of("m2", "m2"), at: "m1"),
  )
  expect not is_allowed(
    "ann",
    state => make_baseline(edit state, "branch", run_of("b1", "m1"), at: "b1"),
  )
  expect not is_allowed("ann", state => state.main_lines.set_baseline("web", "m2", "next"))
  expect not is_allowed("ann", state => state.main_lines.set_baseline("web", "m2", "missing"))
}

test "only a team's people set its baselines" {
  outsider = each("bo", "key:1", "")
  expect not is_allowed(
    outsider,
    state => make_baseline(edit state, "next", run_of("m2", "m2"), at: "m2"),
  )
}

test "a run keeps its commits and its baseline" {
  baseline = Baseline { commit: "m1", run_id: "main", commits_behind: 0 }
  changed = each(run_of("b2", "m1"), run_of("b1", "m2"), Run { ..run_of("b1", "m1"), baseline })
  expect not is_allowed("ann", state => put_run(edit state, "branch", changed))
}

test "a report keeps its categories" {
  rewritten = Private("web", Report { diff: Diff { unchanged: ["a"] } })
  expect not is_allowed("ann", state => state.reports.put(("web", "branch"), rewritten))
}
