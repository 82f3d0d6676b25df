// These tests break each rule in `State.rules` on purpose. The routes never do, so nothing else
// would notice if a rule were weakened or removed.
import ./diff { Diff }

const baseline_at_m1 = Baseline { commit: "m1", run_id: "main", commits_behind: 0 }
const baseline_for_m2 = Baseline { ..baseline_at_m1, commits_behind: 1 }

// The team web has an approved run "main" that's the baseline at m1, one that it "replaced", a
// compared run "branch" whose one change isn't accepted, one like it that has "passed", and a
// queued run "next".
fn sample_state() -> State {
  var state = State {}
  state.teams.put("web", Team { number: 1 })
  state.main_lines.record("web", ["m2", "m1", "m0"]) catch _ { panic("it's the first history") }

  on_main = Run { ..run_of("m1", "m1"), approved_by: "ann" }
  report = Report { diff: Diff { added: ["a", "b"] }, accepted: a_accepted_by("ann") }
  state.put_report("web", "main", on_main, report)
  state.put_report(
    "web",
    "replaced",
    Run { ..on_main, fingerprint: "older" },
    Report { diff: Diff {} },
  )
  state.main_lines.set_baseline("web", "m1", "main")

  branch = Run { ..run_of("b1", "m1"), baseline: baseline_at_m1 }
  state.put_report("web", "branch", branch, Report {
    diff: Diff { unchanged: ["b"], changed: ["a"] },
  })

  state.put_report(
    "web",
    "passed",
    Run { ..branch, fingerprint: "b0" },
    Report { diff: Diff { unchanged: ["b"], changed: ["a"] }, accepted: a_accepted_by("rae") },
  )

  put_run(edit state, "next", Run { ..run_of("m2", "m2"), baseline: baseline_for_m2 })

  for name in ["a", "b"] { put_snapshot(edit state, "main", name, "old") }
  for (name, contents) in [("a", "one"), ("b", "old")] {
    for id in ["branch", "passed"] { put_snapshot(edit state, id, name, contents) }
  }

  for name in ["a", "c"] { put_snapshot(edit state, "next", name, "new") }

  for id in ["branch", "passed"] { put_ids(edit state, id, true_ids(state, id)) }
  state
}

fn a_accepted_by(reviewer: Str, carried_from: Text? = none) -> Map<Text, Acceptance> {
  Map.of_pairs([("a", Acceptance { reviewer, carried_from })])
}

// The key of the standing acceptance for the change that this run makes to "a".
fn change_key(state: State, id: Str) -> (Text, Text) { ("web", true_ids(state, id)["a"]) }

// The id of one of the accounts that `broken_by` adds. Each has its own role or team.
fn account_with(state: State, role: Role) -> Text {
  seat = state.seats.all().under("web").to_list().first_where(((_, held)) => held == role)
  (seat else panic("the sample has both roles")).0.1
}

fn acceptance_by(state: State, reviewer: Str, in_run: Str) -> StandingAcceptance {
  account_id = account_with(state, if reviewer == "ann" { :owner } else { :reviewer })
  StandingAcceptance { reviewer, term: Term { account_id, number: 0 }, run_id: in_run }
}

fn stand(edit state: State, reviewer: Str, in_run: Str) {
  acceptance = acceptance_by(state, reviewer, in_run)
  state.standing.put(change_key(state, in_run), Private("web", acceptance))
}

// Returns the first rule that `user` would break by making this edit to the sample. Ann owns the
// team web, Rae reviews for it, and Bo owns another. Rae's acceptance in "passed" stands. A `user`
// of "" is a job.
fn broken_by(user: Str, make_edit: fn(edit State)) -> Text? {
  broken_after(_ => {}, user, make_edit)
}

// The same, for a sample that `prepare` has edited first.
fn broken_after(prepare: fn(edit State), user: Str, make_edit: fn(edit State)) -> Text? {
  var before = sample_state()
  var tx = saved_state.fake_tx(user, Moment.epoch(), if user == "root" { admin_role } else { 0 })
  for (name, team, role) in [
    ("ann", "web", Role.owner),
    ("rae", "web", :reviewer),
    ("bo", "app", :owner),
  ] {
    account = members.add_account(edit tx, name, members.no_password(), database) catch _ {
      panic("the names are valid")
    }

    before.seats.put((team, account.id), role)
    if name == user { saved_state.act_as(edit tx, account.id) }
  }

  stand(edit before, "rae", in_run: "passed")
  prepare(edit before)

  var after = copy before
  make_edit(edit after)
  saved_state.run_rules(before, after, edit tx)
  tx.broken_rule.map(failure => "{failure.text()}")
}

// An edit that's refused by some other rule wouldn't show that this one works.
fn breaks(rule: Str, user: Str, make_edit: fn(edit State)) -> Bool {
  broken_by(user, make_edit) is some(broken) and broken.contains(rule)
}

fn is_allowed(user: Str, make_edit: fn(edit State)) -> Bool { broken_by(user, make_edit) is none }

// A test can't make a key without a server. That rule is the last, so this shows that no other one
// is broken.
fn needs_only_a_key(user: Str, make_edit: fn(edit State)) -> Bool {
  breaks("only a team's keys", user, make_edit)
}

fn run_of(commit: CommitId, merge_base: CommitId) -> Run {
  Run { commit, merge_base, baseline: none, fingerprint: commit, uploaded_at: Moment.epoch() }
}

fn put_run(edit state: State, id: Str, run: Run) {
  state.runs.put(("web", id), Private("web", run))
}

fn stored_run(state: State, id: Str) -> Run {
  row = state.runs.get(("web", id))
  value_in(row, "web") else panic("the test names a run that's there")
}

fn edit_run(edit state: State, id: Str, change: fn(edit Run)) {
  var run = stored_run(state, id)
  change(edit run)
  put_run(edit state, id, run)
}

fn put_snapshot(edit state: State, run_id: Str, name: Str, contents: Str) {
  snapshot = Snapshot { file: attachments.fake_file(contents), format: :text }
  state.snapshots.put(("web", run_id, name), Private("web", snapshot))
}

fn stored_report(state: State, id: Str) -> Report {
  row = state.reports.get(("web", id))
  report_in(row, "web") else panic("the test names a report that's there")
}

fn true_ids(state: State, id: Str) -> ChangeIds {
  (baseline, found) = (stored_run(state, id).baseline, stored_report(state, id).diff)
  stored_diff.change_ids(state, private_rows.read_as("web"), id, baseline, found)
}

fn put_ids(edit state: State, id: Str, ids: ChangeIds) {
  state.change_ids.put(("web", id), Private("web", Frozen.of(ids)))
}

fn make_baseline(edit state: State, id: Str, at: Str) {
  edit_run(edit state, id, run => run.approved_by = "ann")
  state.main_lines.set_baseline("web", at, id)
}

fn delete_run(edit state: State, id: Str) {
  state.runs.remove(("web", id))
  state.reports.remove(("web", id))
  state.change_ids.remove(("web", id))
  _ = state.snapshots.remove_range(:under(("web", id)))
}

expect breaks("a team is never", "ann", state => state.teams.remove("web"))

test "a row is stored under its own team" {
  rule = "under its own team"
  expect breaks(rule, "ann", state => {
    state.runs.put(("web", "branch"), Private("app", run_of("b2", "m2")))
  })

  expect breaks(rule, "ann", state => {
    state.reports.put(("web", "branch"), Private("app", SavedReport(Report { diff: Diff {} })))
  })

  expect breaks(rule, "ann", state => {
    state.change_ids.put(("web", "main"), Private("app", Frozen.of(ChangeIds())))
  })

  expect breaks(rule, "ann", state => {
    acceptance = acceptance_by(state, "rae", in_run: "passed")
    state.standing.put(change_key(state, "passed"), Private("app", acceptance))
  })

  snapshot = Private("app", Snapshot { file: attachments.fake_file(), format: :text })
  expect breaks(rule, "ann", state => state.snapshots.put(("web", "new", "a"), snapshot))
}

test "a baseline is an approved main-line run, at its own commit" {
  rule = "an approved main-line run"
  expect is_allowed("ann", state => make_baseline(edit state, "next", at: "m2"))
  expect breaks(rule, "ann", state => make_baseline(edit state, "next", at: "m1"))
  expect breaks(rule, "ann", state => make_baseline(edit state, "branch", at: each("b1", "m1")))
  expect breaks(rule, "ann", state => state.main_lines.set_baseline("web", "m2", "next"))
  expect breaks(rule, "ann", state => state.main_lines.set_baseline("web", "m2", "missing"))
}

test "the run behind a baseline keeps its approval" {
  expect breaks(
    "never withdrawn",
    "ann",
    state => edit_run(edit state, "main", run => run.approved_by = none),
  )
}

fn add_run(edit state: State, merge_base: CommitId, baseline: Baseline?) {
  put_run(edit state, "new", Run { ..run_of("b2", merge_base), baseline })
}

test "a new run has the baseline at its merge base, or else the nearest earlier one" {
  rule = "nearest earlier"
  expect needs_only_a_key("key:1", state => add_run(edit state, "m2", baseline_for_m2))
  expect needs_only_a_key("key:1", state => add_run(edit state, "m0", none))

  wrong: Baseline? = each(
    none,
    some(Baseline { commit: "b1", run_id: "branch", commits_behind: 0 }),
    some(Baseline { ..baseline_for_m2, run_id: "next" }),
    some(Baseline { ..baseline_for_m2, commit: "m2" }),
  )

  expect breaks(rule, "key:1", state => add_run(edit state, "m2", wrong))
  expect breaks(rule, "key:1", state => add_run(edit state, "m0", baseline_for_m2))
  expect breaks(rule, "key:1", state => add_run(edit state, "unheard-of", none))
}

test "a run keeps what it was uploaded with" {
  run = stored_run(sample_state(), "next")
  changed = each(
    Run { ..run, commit: "b2" },
    Run { ..run, merge_base: "m1" },
    Run { ..run, baseline: none },
    Run { ..run, fingerprint: "another" },
  )

  expect breaks("uploaded with", "ann", state => put_run(edit state, "next", changed))
}

test "a report keeps its categories" {
  rewritten = Report { diff: Diff { unchanged: ["a", "b"] } }
  expect breaks("keeps its categories", "ann", state => {
    state.put_report("web", "branch", stored_run(state, "branch"), rewritten)
  })
}

test "a report only goes with its run" {
  rule = "only goes with its run"
  expect breaks(rule, "ann", state => state.reports.remove(("web", "branch")))
  expect breaks(rule, "", state => {
    state.reports.put(("web", "no such run"), Private("web", SavedReport(Report { diff: Diff {} })))
  })

  expect breaks(rule, "ann", state => {
    state.runs.remove(("web", "branch"))
    _ = state.snapshots.remove_range(:under(("web", "branch")))
  })
}

const diff_of_next = Diff { changed: ["a"], added: ["c"], removed: ["b"] }

fn report_on_next(edit state: State, report: Report) {
  state.put_report("web", "next", stored_run(state, "next"), report)
}

test "a new report is true of the stored snapshots" {
  expect is_allowed("", state => report_on_next(edit state, Report { diff: diff_of_next }))

  wrong = each(
    Diff { ..diff_of_next, added: ["c", "made up"] },
    Diff { ..diff_of_next, added: ["made up"] },
    Diff { ..diff_of_next, added: ["c", "c"] },
    Diff { ..diff_of_next, removed: [] },
    Diff { ..diff_of_next, unchanged: ["a"], changed: [] },
    Diff { added: ["a", "c"] },
  )

  expect breaks("is true of", "", state => report_on_next(edit state, Report { diff: wrong }))
}

test "a report's change ids stay as they are, and go with its run" {
  rule = "change ids stay"
  expect breaks(rule, "ann", state => put_ids(edit state, "branch", ChangeIds()))
  expect breaks(rule, "ann", state => state.change_ids.remove(("web", "branch")))
  expect breaks(rule, "ann", state => {
    ids = true_ids(state, "branch")
    delete_run(edit state, "branch")
    put_ids(edit state, "branch", ids)
  })
}

test "new change ids are those of the stored snapshots" {
  rule = "new change ids"
  expect is_allowed("ann", state => put_ids(edit state, "main", true_ids(state, "main")))
  expect breaks(rule, "ann", state => {
    put_ids(edit state, each("main", "next", "missing"), true_ids(state, "branch"))
  })
}

test "a run has its report's counts" {
  rule = "its report's counts"
  counts: Counts? = each(
    some(Counts { unchanged: 1, changed: 1, added: 0, removed: 0, unaccepted: 0 }),
    some(Counts { unchanged: 2, changed: 0, added: 0, removed: 0, unaccepted: 1 }),
  )

  id = each("branch", "next")
  expect breaks(rule, "ann", state => edit_run(edit state, id, run => run.counts = counts))
  expect breaks(rule, "ann", state => edit_run(edit state, "branch", run => run.counts = none))
  expect breaks(rule, "", state => {
    state.reports.put(("web", "next"), Private("web", SavedReport(Report { diff: diff_of_next })))
  })
}

test "a run isn't deleted while it's queued, or the baseline of one that isn't approved" {
  expect is_allowed("ann", state => delete_run(edit state, each("branch", "replaced")))
  expect breaks("isn't deleted", "ann", state => delete_run(edit state, "next"))
  expect breaks("isn't deleted", "ann", state => {
    state.main_lines.withdraw_baseline("web", "m1", "main")
    delete_run(edit state, "main")
  })
}

test "a commit loses its baseline just when that run is deleted" {
  rule = "loses its baseline"
  expect breaks(rule, "ann", state => state.main_lines.withdraw_baseline("web", "m1", "main"))
  expect breaks(rule, "ann", state => delete_run(edit state, "main"))
}

test "snapshots only come and go with their run" {
  rule = "snapshots only"
  expect breaks(rule, "ann", state => put_snapshot(edit state, "branch", "a", "two"))
  expect breaks(rule, "ann", state => put_snapshot(edit state, "branch", "c", "one"))
  expect breaks(rule, "ann", state => put_snapshot(edit state, "no such run", "a", "one"))
  expect breaks(rule, "ann", state => state.snapshots.remove(("web", "branch", "a")))
  expect breaks(rule, "ann", state => {
    state.runs.remove(("web", "branch"))
    state.reports.remove(("web", "branch"))
  })
}

fn edit_report(edit state: State, id: Str, change: fn(edit Report)) {
  var report = stored_report(state, id)
  change(edit report)
  state.put_report("web", id, stored_run(state, id), report)
}

fn accept_as(edit state: State, reviewer: Str, id: Str = "branch") {
  edit_report(edit state, id, report => report.accepted["a"] = Acceptance { reviewer })
}

fn withdraw_in(edit state: State, id: Str) {
  edit_report(edit state, id, report => report.accepted.clear())
  state.standing.remove(change_key(state, id))
}

test "only a team's people accept, under their own names" {
  rule = "only a team's people"
  expect is_allowed("rae", state => accept_as(edit state, "rae"))
  expect breaks(rule, "rae", state => accept_as(edit state, "ann"))

  outsider = each("bo", "root", "key:1", "")
  expect breaks(rule, outsider, state => accept_as(edit state, each(outsider, "ann")))

  expect breaks(rule, "rae", state => {
    edit_report(edit state, "branch", report => report.accepted = a_accepted_by("rae", "passed"))
  })
}

// Adds a run with its report. Its "a" has these contents, and it's otherwise like "passed".
fn add_report(edit state: State, contents: Str, accepted: Map<Text, Acceptance>) {
  put_snapshot(edit state, "new", "a", contents)
  put_snapshot(edit state, "new", "b", "old")
  run = Run { ..run_of("b2", "m1"), baseline: baseline_at_m1 }
  state.put_report("web", "new", run, Report { ..stored_report(state, "passed"), accepted })
  put_ids(edit state, "new", true_ids(state, "new"))
}

test "a new report begins with no acceptance but those that stand for its changes" {
  rule = "a new report begins"
  carried = a_accepted_by("rae", carried_from: "passed")
  expect needs_only_a_key("", state => add_report(edit state, "one", carried))
  expect breaks(rule, "", state => add_report(edit state, "two", carried))

  wrong = each(a_accepted_by("ann", "passed"), a_accepted_by("rae", "branch"), a_accepted_by("rae"))
  expect breaks(rule, "", state => add_report(edit state, "one", wrong))

  accepted = Report { diff: diff_of_next, accepted: a_accepted_by("ann") }
  expect breaks(rule, "", state => report_on_next(edit state, accepted))
}

test "an acceptance only begins to stand as its person accepts that change in an unapproved run" {
  rule = "only begins to stand"
  expect is_allowed("ann", state => {
    accept_as(edit state, "ann")
    stand(edit state, "ann", in_run: "branch")
  })

  expect breaks(rule, "ann", state => stand(edit state, "ann", in_run: each("branch", "passed")))
  expect breaks(rule, "ann", state => {
    accept_as(edit state, "ann")
    (reviewer, in_run) = each(("rae", "branch"), ("ann", "passed"), ("ann", "main"))
    stand(edit state, reviewer, in_run)
  })

  expect breaks(rule, "ann", state => {
    edit_report(edit state, "main", report => report.accepted["b"] = Acceptance { reviewer: "ann" })
    ids = true_ids(state, "main")
    put_ids(edit state, "main", ids)
    acceptance = acceptance_by(state, "ann", in_run: "main")
    state.standing.put(("web", ids["b"]), Private("web", acceptance))
  })
}

test "no acceptance stands for a change that's just been withdrawn" {
  expect breaks("just been withdrawn", "ann", state => {
    edit_report(edit state, "passed", report => report.accepted.clear())
  })
}

test "no acceptance stands for a change that's just landed" {
  is_ended = each(false, true)
  expect is_ended != breaks("just landed", "ann", state => {
    edit_run(edit state, "branch", run => run.approved_by = "ann")
    if is_ended { state.standing.remove(change_key(state, "branch")) }
  })
}

test "an acceptance doesn't stand once its run is deleted" {
  expect breaks("once its run is deleted", "ann", state => delete_run(edit state, "passed"))
}

fn count_removal_of_rae(edit state: State, times: Int) {
  state.times_removed.put(("web", account_with(state, :reviewer)), times)
}

test "an acceptance from someone's earlier term isn't carried" {
  broken = broken_after(state => count_removal_of_rae(edit state, 1), "", state => {
    add_report(edit state, "one", a_accepted_by("rae", carried_from: "passed"))
  })

  expect broken is some(rule) and rule.contains("a new report begins")
}

test "someone's term ends for good just when they're removed" {
  rule = "term ends"
  times: Int? = each(none, some(0), some(1))
  expect (times != 1) == breaks(rule, "ann", state => {
    if times is some(count) { count_removal_of_rae(edit state, count) }
    state.seats.remove(("web", account_with(state, :reviewer)))
  })

  expect breaks(rule, "ann", state => count_removal_of_rae(edit state, 1))
  forgotten = broken_after(state => count_removal_of_rae(edit state, 1), "ann", state => {
    state.times_removed.clear()
  })

  expect forgotten is some(broken) and broken.contains(rule)
}

test "only a team's people approve, under their own names" {
  rule = "only a team's people"
  user = each("rae", "bo", "root", "key:1", "")
  expect breaks(rule, user, state => make_baseline(edit state, "next", at: "m2"))
  expect breaks(rule, user, state => edit_run(edit state, "next", run => run.approved_by = "ann"))
}

test "only a team's people go back to a run that was approved earlier" {
  rule = "only a team's people"
  expect is_allowed("rae", state => state.main_lines.set_baseline("web", "m1", "replaced"))
  expect breaks(
    rule,
    each("bo", "key:1", ""),
    state => state.main_lines.set_baseline("web", "m1", "replaced"),
  )
}

test "an acceptance is never rewritten, or withdrawn from an approved run" {
  rule = "never rewritten"
  expect breaks(rule, "ann", state => withdraw_in(edit state, "main"))
  expect breaks(rule, "ann", state => accept_as(edit state, "ann", "passed"))
}

test "only a team's people withdraw" {
  expect is_allowed(each("ann", "rae"), state => withdraw_in(edit state, "passed"))
  expect breaks("only a team's people", each("bo", "root", "key:1", ""), state => {
    withdraw_in(edit state, "passed")
  })
}

test "only a team's owners delete its runs or forget its history" {
  expect is_allowed("ann", state => state.main_lines.forget_history("web"))

  user = each("rae", "bo", "root", "key:1", "")
  expect breaks("owners delete", user, state => delete_run(edit state, "branch"))
  expect breaks("owners delete", user, state => state.main_lines.forget_history("web"))
}

test "only an admin or a team's owners say who is in it" {
  expect is_allowed(each("ann", "root"), state => state.seats.put(("web", "cy"), :owner))
  expect breaks("who is in it", each("rae", "bo", "key:1", ""), state => {
    state.seats.put(("web", "cy"), :owner)
  })
}

test "a team never loses its last owner" {
  is_demoted = each(false, true)
  is_replaced = each(false, true)
  expect is_replaced != breaks("its last owner", "ann", state => {
    for seat in state.seats.all().under("web").keys() {
      if is_demoted { state.seats.put(seat, :reviewer) } else { state.seats.remove(seat) }
    }

    if is_replaced { state.seats.put(("web", "cy"), :owner) }
  })
}

test "only a team's keys add to its runs or its history" {
  user = each("ann", "bo", "root", "key:1", "")
  expect needs_only_a_key(user, state => add_run(edit state, "m2", baseline_for_m2))
  expect needs_only_a_key(user, state => state.main_lines.record("web", ["m3", "m2"]) catch _ {})
}

expect is_within_quota(runs: 1_000_000, snapshots: 100_000_000)
expect not is_within_quota(runs: 1_000_001, snapshots: 0)
expect not is_within_quota(runs: 1, snapshots: 100_000_001)
