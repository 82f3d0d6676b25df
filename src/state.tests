// These tests break each rule in `State.rules` on purpose. The routes never do, so nothing else
// would notice if a rule were weakened or removed.
import ./diff { Diff }

// Returns whether the rules let `user_id` make this edit. Ann is in the team web, which has an
// approved run "main" that's the baseline at m1, a queued run "next" and a compared run "branch".
fn is_allowed(user_id: Str, make_edit: fn(edit State)) -> Bool {
  var before = State {}
  before.teams.put("web", Team { number: 1 })
  before.seats.put(("web", "ann"), :reviewer)
  before.put_report(
    "web",
    "main",
    Run { ..run_of("m1", "m1"), approved_by: "ann" },
    Report { diff: Diff {} },
  )
  put_run(edit before, "next", run_of("m2", "m2"))
  before.put_report("web", "branch", run_of("b1", "m1"), Report { diff: Diff { changed: ["a"] } })
  put_snapshot(edit before, "branch", "a", "one")
  before.main_lines.set_baseline("web", "m1", "main")

  var after = copy before, tx = saved_state.fake_tx(user_id, Moment.epoch())
  make_edit(edit after)
  saved_state.run_rules(before, after, edit tx)
  tx.broken_rule is none
}

fn run_of(commit: CommitId, merge_base: CommitId) -> Run {
  Run { commit, merge_base, baseline: none, fingerprint: commit, uploaded_at: Moment.epoch() }
}

fn put_run(edit state: State, id: Str, run: Run) {
  state.runs.put(("web", id), Private("web", run))
}

fn put_snapshot(edit state: State, run_id: Str, name: Str, contents: Str) {
  snapshot = Snapshot { file: attachments.fake_file(contents), format: :text }
  state.snapshots.put(("web", run_id, name), Private("web", snapshot))
}

fn make_baseline(edit state: State, id: Str, run: Run, at: Str) {
  put_run(edit state, id, Run { ..run, approved_by: "ann" })
  state.main_lines.set_baseline("web", at, id)
}

expect not is_allowed("ann", state => state.teams.remove("web"))

test "a baseline is an approved main-line run, at its own commit" {
  expect is_allowed("ann", state => make_baseline(edit state, "next", run_of("m2", "m2"), at: "m2"))
  expect not is_allowed(
    "ann",
    state => make_baseline(edit state, "next", run_of("m2", "m2"), at: "m1"),
  )
  expect not is_allowed(
    "ann",
    state => make_baseline(edit state, "branch", run_of("b1", "m1"), at: "b1"),
  )
  expect not is_allowed("ann", state => state.main_lines.set_baseline("web", "m2", "next"))
  expect not is_allowed("ann", state => state.main_lines.set_baseline("web", "m2", "missing"))
}

test "only a team's people set its baselines" {
  outsider = each("bo", "key:1", "")
  expect not is_allowed(
    outsider,
    state => make_baseline(edit state, "next", run_of("m2", "m2"), at: "m2"),
  )
}

test "a run keeps its commits and its baseline" {
  baseline = Baseline { commit: "m1", run_id: "main", commits_behind: 0 }
  changed = each(run_of("b2", "m1"), run_of("b1", "m2"), Run { ..run_of("b1", "m1"), baseline })
  expect not is_allowed("ann", state => put_run(edit state, "branch", changed))
}

test "a report keeps its categories" {
  rewritten = Private("web", Report { diff: Diff { unchanged: ["a"] } })
  expect not is_allowed("ann", state => state.reports.put(("web", "branch"), rewritten))
}

test "a run isn't deleted while it's queued, or once it's approved" {
  expect is_allowed("ann", state => state.runs.remove(("web", "branch")))
  id = each("main", "next")
  expect not is_allowed("ann", state => state.runs.remove(("web", id)))
}

test "snapshots only come and go with their run" {
  expect not is_allowed("ann", state => put_snapshot(edit state, "branch", "a", "two"))
  expect not is_allowed("ann", state => put_snapshot(edit state, "branch", "b", "one"))
  expect not is_allowed("ann", state => state.snapshots.remove(("web", "branch", "a")))
}

expect is_within_quota(runs: 1_000_000, snapshots: 100_000_000)
expect not is_within_quota(runs: 1_000_001, snapshots: 0)
expect not is_within_quota(runs: 1, snapshots: 100_000_001)
