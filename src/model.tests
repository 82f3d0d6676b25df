// Compares the server with a plain model of SPEC.md and NOTES.md. The model numbers the commits and
// compares the bytes themselves, so it covers what the proofs leave out: reading an upload, hashes,
// shared files and replies.
import json { Json }
import server/scenarios { TestClient, becomes_true, kill, start }
import ./scenes {
  TestTeam, add_member, listed, new_team, report_of, send_history, send_run, set_role, with_server,
}

// There are few of each, so that runs and teams often share them. Ids don't sort as positions do.
const commit_ids: List<Text> = ["m9", "m10", "m1"]
const names: List<Text> = ["A", "a", "a/b"]

type Position = Int where 0 <= it < 3
type Contents = absent | one | two
type Side = web | app

data Sent { is_main_line: Bool, merge_base: Position, files: [Contents; 3] }

// A u8 picks one of the team's runs.
type Action =
  | upload(Sent)
  | add_baseline(Sent)
  | approve(u8)
  | accept(u8, Position)
  | withdraw(u8, Position)
  | delete(u8)
  | restart

// A generated list is usually too short for one run to meet another that it could be taken for.
type Actions = [(Side, Action); 40]

// A name's position, and its contents before and after.
type Change = (Int, Contents, Contents)

// Who accepted a change, and the path of the run where they did.
data Accepted { by: Text, in_run: Text }

data ModelRun {
  path: Text,
  sent: Sent,
  baseline: (Text, Sent)?,  // its path, and what it has
  accepted: Map<Text, Accepted> = Map(),
  is_approved: Bool = false,
}

data Model {
  team: TestTeam,
  runs: List<ModelRun> = [],
  approvals: List<(Text, Sent)> = [],
  standing: Map<Change, Accepted> = Map(),
}

fn ModelRun.change(self, at: Position) -> Change {
  (at, @baseline.map(((_, sent)) => sent.files[at]) else :absent, @sent.files[at])
}

fn ModelRun.category(self, at: Position) -> Str? {
  match @change(at) {
    (_, :absent, :absent) => none
    (_, :absent, _) => "added"
    (_, _, :absent) => "removed"
    (_, was, now) => if now == was { "unchanged" } else { "changed" }
  }
}

fn ModelRun.is_change(self, at: Position) -> Bool {
  @category(at) is some(category) and category != "unchanged"
}

fn ModelRun.status(self) -> Str {
  if @is_approved { return "approved" }
  for at in 0..3 {
    if @is_change(at) and not @accepted.has(names[at]) { return "needs_review" }
  }

  "passed"
}

// The last approval at the latest commit that isn't after the merge base.
fn Model.baseline_for(self, merge_base: Position) -> (Text, Sent)? {
  for position in reverse 0..=merge_base {
    if @approvals.last_where(((_, sent)) => sent.merge_base == position) is some(found) {
      return found
    }
  }

  none
}

// Returns the run's place in `runs`.
fn Model.upload(edit self, sent: Sent) -> Int {
  var files = List<(Text, Text)>()
  for at, contents in sent.files {
    if contents is not :absent { files.push((names[at], contents.name)) }
  }

  merge_base = commit_ids[sent.merge_base]
  reply = send_run(@team, if sent.is_main_line { merge_base } else { "branch" }, merge_base, files)
  path = "{@team.path}/runs/{reply.text_at("id")}"
  baseline = @baseline_for(sent.merge_base)
  if @runs.find_where(run => run.sent == sent and run.baseline == baseline) is some(at) {
    expect reply.status() == 200 and path == @runs[at].path
    return at
  }

  expect reply.status() == 201
  var run = ModelRun { path, sent, baseline }
  for at in 0..3 {
    if @standing.get(run.change(at)) is some(accepted) { run.accepted[names[at]] = accepted }
  }

  // Otherwise its report could be saved before or after the next change to what stands.
  if not @standing.is_empty() { _ = report_of(@team, path) }
  @runs.push(run)
  @runs.size - 1
}

fn Model.approve(edit self, at: Int) {
  run = @runs[at]
  expect @team.owner.post("{run.path}/approve", "").status()
    == if run.sent.is_main_line { 204 } else { 409 }
  if not run.sent.is_main_line { return }
  @approvals.push((run.path, run.sent))
  @runs[at].is_approved = true
  for name_at in 0..3 { @standing.swap_remove(run.change(name_at)) }
}

fn naming(name_at: Position) -> Text { json.object().put("names", [names[name_at]]).finish() }

fn Model.wait_for_reports(self) {
  expect becomes_true(1m, () => @team.ci.get(@team.path).int_at("runs.queued") == 0)
}

fn Model.accept(edit self, person: TestClient, at: Int, name_at: Position) {
  run = @runs[at]
  @wait_for_reports()
  reply = person.post("{run.path}/accept", naming(name_at))
  expect reply.status() == if run.is_change(name_at) { 200 } else { 400 }
  if not run.is_change(name_at) or run.accepted.has(names[name_at]) { return }

  accepted = Accepted { by: person.name, in_run: run.path }
  @runs[at].accepted[names[name_at]] = accepted
  if not run.is_approved { @standing[run.change(name_at)] = accepted }
}

fn Model.withdraw(edit self, at: Int, name_at: Position) {
  run = @runs[at]
  @wait_for_reports()
  status = if run.is_approved { 409 } else if run.is_change(name_at) { 200 } else { 400 }
  expect @team.owner.post("{run.path}/withdraw", naming(name_at)).status() == status
  if status != 200 { return }

  @runs[at].accepted.swap_remove(names[name_at])
  @standing.swap_remove(run.change(name_at))
}

fn Model.delete(edit self, at: Int) {
  run = @runs[at]
  compared_with_it = @runs.filter(other => other.baseline is some((path, _)) and path == run.path)
  for other in compared_with_it + [run] { _ = report_of(@team, other.path) }

  reply = @team.owner.delete(run.path)
  unapproved = compared_with_it.filter(other => not other.is_approved)
  if not unapproved.is_empty() {
    expect reply.status() == 409 and reply.text_at("error") == "in_use"
    expect unapproved.any(other => reply.contains(other.path.trim_prefix("{@team.path}/runs/")))
    return
  }

  expect reply.status() == 204
  @forget(at)
}

fn Model.forget(edit self, at: Int) {
  run = @runs[at]
  position = run.sent.merge_base
  if @baseline_for(position) is some((path, _)) and path == run.path {
    @approvals.retain(((_, sent)) => sent.merge_base != position)
  }

  @standing.retain((_, accepted) => accepted.in_run != run.path)
  _ = @runs.remove(at)
}

// Of the runs before the newest `keep`, the baselines of those that aren't approved are left. So is
// each commit's baseline, if an earlier commit's is.
fn Model.prune(edit self, keep: Int) {
  @wait_for_reports()
  var staying = Set<Text>()
  for run in @runs.last_items(keep) {
    staying.add(run.path)
    if not run.is_approved and run.baseline is some((path, _)) { staying.add(path) }
  }

  var earlier_stays = false
  for position in 0..3 {
    (path, _) = @baseline_for(position) else continue
    if earlier_stays { staying.add(path) }
    earlier_stays = staying.has(path)
  }

  had = @runs.size
  for at in reverse 0..had {
    if not staying.has(@runs[at].path) { @forget(at) }
  }

  expect scenes.prune(@team, keep) == had - @runs.size
  expect listed(@team) == @runs.map(run => run.path).reversed()
  expect scenes.prune(@team, keep) == 0
}

fn Model.remove_and_add(edit self, name: Str) {
  @wait_for_reports()
  expect @team.owner.delete("{@team.path}/members/{name}").status() == 204
  expect set_role(@team, name, "reviewer").status() == 204
  @standing.retain((_, accepted) => accepted.by != name)
}

fn Model.apply(edit self, action: Action) {
  match action {
    :upload(sent) => _ = @upload(sent)
    :add_baseline(sent) => @approve(@upload(Sent { ..sent, is_main_line: true }))
    :restart => {
      kill()
      start([])
    }
    :approve(_) | :accept(_, _) | :withdraw(_, _) | :delete(_) if @runs.is_empty() => {}
    :approve(pick) => @approve(pick % @runs.size)
    :accept(pick, name_at) => @accept(@team.owner, pick % @runs.size, name_at)
    :withdraw(pick, name_at) => @withdraw(pick % @runs.size, name_at)
    :delete(pick) => @delete(pick % @runs.size)
  }
}

fn Model.check_report(self, run: ModelRun) {
  reply = report_of(@team, run.path)
  baseline_commit = run.baseline.map(((_, sent)) => commit_ids[sent.merge_base])
  expect reply.json_at("run.baseline_commit") == json.encode(baseline_commit)
  expect reply.text_at("run.status") == run.status()

  for category in ["unchanged", "changed", "added", "removed"] {
    positions = [0, 1, 2].filter(at => run.category(at) == category)
    expect reply.int_at("report.{category}.size") == positions.size
    expect reply.int_at("run.counts.{category}") == positions.size

    for index, at in positions {
      item = "report.{category}.{index}"
      expect reply.text_at(if category == "unchanged" { item } else { "{item}.name" }) == names[at]
      if category == "unchanged" { continue }

      accepted = run.accepted.get(names[at])
      carried_from: Text? = if accepted is some(found) and found.in_run != run.path {
        found.in_run.trim_prefix("{@team.path}/runs/")
      } else {
        none
      }

      expect reply.json_at("{item}.accepted_by") == json.encode(accepted?.by)
      expect reply.json_at("{item}.carried_from") == json.encode(carried_from)
      if category != "removed" {
        expect @team.ci.get(reply.text_at("{item}.after")).body == run.sent.files[at].name
      }

      if category != "added"
          and run.baseline is some((path, sent))
          and @runs.any(other => other.path == path) {
        expect @team.ci.get(reply.text_at("{item}.before")).body == sent.files[at].name
      } else {
        expect reply.json_at("{item}.before") == "null"
      }
    }
  }
}

fn Model.check(self) {
  for run in @runs { @check_report(run) }

  totals = @team.ci.get(@team.path)
  for status in ["queued", "needs_review", "passed", "approved"] {
    expect totals.int_at("runs.{status}") == @runs.count(run => run.status() == status)
  }
}

test "the server agrees with a plain model" (actions: Actions) with scenarios {
  set_time_limit(2m)
  with_server(() => {
    var models = [Model { team: new_team("web") }, Model { team: new_team("app") }]
    for model in models {
      expect send_history(model.team, commit_ids.reversed().join(" ")).status() == 204
    }

    for (side, action) in actions { models[Int(side)].apply(action) }

    // A report keeps its categories, so any that was wrong on the way still is, unless it was
    // deleted.
    for model in models { model.check() }
  })
}

// What becomes of a run before the deletions begin.
type Review = leave | accept_all | approve

fn Model.upload_and_review(edit self, sent: Sent, review: Review) {
  at = @upload(Sent { ..sent, is_main_line: sent.is_main_line or review is :approve })
  match review {
    :leave => {}
    :accept_all => for name_at in 0..3 { @accept(copy @team.owner, at, name_at) }
    :approve => @approve(at)
  }
}

// The test above seldom deletes a run that another was compared with.
test "runs can be deleted in any order that leaves each unapproved run its baseline" (
  runs: [(Sent, Review); 8],
  picks: [u8; 8],
) with scenarios {
  set_time_limit(2m)
  with_server(() => {
    var model = Model { team: new_team("web") }
    expect send_history(model.team, commit_ids.reversed().join(" ")).status() == 204
    model.apply(:add_baseline(Sent {
      is_main_line: true,
      merge_base: 0,
      files: [:one, :one, :absent],
    }))

    for (sent, review) in runs { model.upload_and_review(sent, review) }

    // Each round tries the approved runs that `pick` has no bit for, and then one of any kind.
    for pick in picks {
      for at in reverse 0..model.runs.size {
        if model.runs[at].is_approved and (pick >> (at % 8)) % 2 == 0 { model.delete(at) }
      }

      model.apply(:delete(pick))
      model.check()
    }
  })
}

type Keep = Int where 0 <= it <= 6

// Each round's uploads show which baselines and acceptances the last one's pruning left.
test "pruning leaves just the newest runs, and the baselines that they need" (
  rounds: [([(Sent, Review); 5], Keep); 3],
) with scenarios {
  set_time_limit(2m)
  with_server(() => {
    var model = Model { team: new_team("web") }
    expect send_history(model.team, commit_ids.reversed().join(" ")).status() == 204
    for (runs, keep) in rounds {
      for (sent, review) in runs { model.upload_and_review(sent, review) }
      model.prune(keep)
      model.check()
    }
  })
}

// What happens to one of the runs, or to the team, between two uploads.
type Event = owner_accepts | bo_accepts | withdraw | approve | delete | bo_leaves | restart

// The first test seldom has a change come back after it was accepted. Here each round begins with
// an upload that shows what stands, and about half of them end with Bo accepting all of it.
test "a report begins with just the acceptances that stand" (
  rounds: [(Sent, Event, u8, Position, Bool); 16],
) with scenarios {
  set_time_limit(2m)
  with_server(() => {
    var model = Model { team: new_team("web") }
    (owner, bo) = (copy model.team.owner, add_member(model.team, "bo", "reviewer"))
    expect send_history(model.team, commit_ids.reversed().join(" ")).status() == 204

    for (sent, event, pick, name_at, is_reviewed) in rounds {
      newest = model.upload(sent)
      model.check_report(model.runs[newest])
      at = pick % model.runs.size
      match event {
        :owner_accepts => model.accept(owner, at, name_at)
        :bo_accepts => for each_name in 0..3 { model.accept(bo, at, each_name) }
        :withdraw => model.withdraw(at, name_at)
        :approve => model.approve(at)
        :delete => model.delete(at)
        :bo_leaves => model.remove_and_add("bo")
        :restart => model.apply(:restart)
      }

      if is_reviewed and event is not :delete {
        for each_name in 0..3 { model.accept(bo, newest, each_name) }
      }
    }

    model.check()
  })
}
