// Clearing out a team's old runs.
import tasks
import server/scenarios {
  TestClient, anonymous, count_files_containing, kill, power_loss, set_disk_fault, start, wait,
}
import ./scenes {
  Scene, add_backlog, backlog_size, compared, listed, log_in, new_scene, prune_once, report_of,
  send_history, set_role, sign_up, upload, with_scene,
}

with scenarios

const nothing_left = `{"deleted":0,"more":false}`

fn Scene.prune(self, keep: Int) -> Int { scenes.prune(@team, keep) }

fn Scene.prune_once(self, keep: Int) -> Text { prune_once(@ann, @team, keep).body }

test "old runs go from the list and the counts, and stay gone after a restart" {
  with_scene(scene => {
    pushed = List.filled_by(5, _ => scene.push())
    page = scene.ann.get(pushed[2]).text_at("run.review_path")
    expect scene.prune(2) == 3

    for _ in 0..2 {
      expect listed(scene.team) == [pushed[4], pushed[3]]
      totals = scene.ann.get("/teams/web")
      for count in ["runs.needs_review", "snapshots.added", "snapshots.unaccepted"] {
        expect totals.int_at(count) == 2
      }

      for path in [pushed[2], page, "{pushed[2]}/snapshot?name=a"] {
        expect scene.ann.get(path).status() == 404
      }

      expect scene.prune_once(2) == nothing_left
      kill()
      start([])
    }
  })
}

test "pruning every run leaves the history, and other teams' runs" {
  with_scene(web => {
    // One's name sorts before web, and the other's begins with it.
    var api = new_scene(each("api", "web2"), web.ann, web.bob)
    for _ in 0..3 { _ = (web.push(), api.push()) }
    for keep in [3, 1_000_000] { expect web.prune_once(keep) == nothing_left }

    expect web.prune(0) == 3
    totals = web.ann.get("/teams/web")
    expect totals.json_at("runs") == `{"queued":0,"needs_review":0,"passed":0,"approved":0}`
    expect totals.json_at("snapshots")
      == `{"unchanged":0,"changed":0,"added":0,"removed":0,"unaccepted":0}`
    expect listed(api.team).size == 3
    _ = web.push()
  })
}

test "an old baseline goes once the runs that needed it have" {
  with_scene(scene => {
    _ = (scene.add_baseline("m1", "a=1"), scene.push("a=2"))
    b = scene.add_baseline("m2", "a=3")
    y = scene.push("a=4", from: "m2")
    expect scene.prune(2) == 2
    expect listed(scene.team) == [y, b]

    kept = scene.ann.get(b)
    expect kept.text_at("run.status") == "approved" and kept.text_at("report.changed.0.name") == "a"
    expect kept.json_at("report.changed.0.before") == "null"
    expect scene.ann.get(scene.push()).json_at("run.baseline_commit") == "null"
    expect scene.ann.get(scene.push(from: "m2")).text_at("run.baseline_commit") == "m2"
  })
}

test "pruning a run ends the acceptances that were made in it, but not where they were carried" {
  with_scene(scene => {
    x = scene.push()
    expect scene.bob.post("{x}/accept-all", "").status() == 200
    y = scene.push()
    expect scene.ann.get(y).text_at("run.status") == "passed"
    expect scene.prune(1) == 1

    kept = scene.ann.get(y)
    expect kept.text_at("run.status") == "passed"
    expect x == "/teams/web/runs/{kept.text_at("report.added.0.carried_from")}"
    wait(1m)
    expect scene.ann.get(kept.text_at("report.added.0.after")).body == "1"
    expect scene.ann.get(scene.push()).text_at("run.status") == "needs_review"
  })
}

test "only an owner may prune, and only with a whole number in range" {
  with_scene(scene => {
    (first, second) = (scene.push(), scene.push())
    bad_bodies: List<Text> = [
      "",
      `{}`,
      `{"keep":-1}`,
      `{"keep":1.5}`,
      `{"keep":"2"}`,
      `{"keep":1000001}`,
      `{"keep":null}`,
    ]

    for body in bad_bodies {
      expect scene.ann.post("/teams/web/prune", body).status() == 400
    }

    for (caller, status) in [
      (scene.bob, 403),
      (scene.team.ci, 401),
      (anonymous(), 401),
      (sign_up("outsider"), 404),
      (log_in("root"), 404),
    ] {
      for body in bad_bodies + [`{"keep":0}`] {
        refusal = caller.post("/teams/web/prune", body)
        expect refusal.status() == status
        expect refusal.text_at("error") == caller.delete(first).text_at("error")
      }
    }

    expect listed(scene.team) == [second, first]
  })
}

test "300 runs of 100 snapshots are pruned to the last ten" {
  set_time_limit(5m)
  with_scene(scene => {
    files: List<(Text, Text)> = List.filled_by(100, number => ("s{number}", "1"))
    pushed = List.filled_by(300, number => upload(scene.team, "b{number}", "m1", files))
    for run in pushed { _ = report_of(scene.team, run) }
    expect scene.prune(10) == 290
    expect listed(scene.team) == pushed[290..].reversed()
  })
}

test "an old baseline stays while a run that's kept and isn't approved has it" {
  with_scene(scene => {
    baseline = scene.add_baseline("m1", "a=an-old-baseline")
    _ = scene.push("a=an-old-branch")
    kept = scene.push("a=2")
    if each(false, true) {
      expect scene.bob.post("{kept}/accept-all", "").status() == 200
    }

    was = scene.ann.get(kept)

    expect scene.prune(1) == 1
    expect scene.prune_once(1) == nothing_left
    expect listed(scene.team) == [kept, baseline] and scene.ann.get(kept).body == was.body
    wait(1m)
    expect scene.ann.get(was.text_at("report.changed.0.before")).body == "an-old-baseline"
    expect count_files_containing("an-old-branch") == 0

    expect scene.prune(0) == 2
    wait(1m)
    expect count_files_containing("an-old-baseline") == 0
  })
}

test "a queued run and its baseline stay, even if it's been approved, and it gets its report" {
  with_scene(scene => {
    baseline = scene.add_baseline("m2", "a=1")

    add_backlog(scene.team)  // Its runs are from m1, so they have no baseline.
    queued = upload(scene.team, "m3", "m3", [("a", "2")])
    if each(false, true) {
      expect scene.ann.post("{queued}/approve", "").status() == 204
    }

    deleted = prune_once(scene.ann, scene.team, 0).int_at("deleted")
    expect deleted > 0 and scene.ann.get(queued).text_at("run.status") == "queued"

    set_disk_fault(:ok)
    expect report_of(scene.team, queued).text_at("report.changed.0.before")
      == "{baseline}/snapshot?name=a"
    wait(1m)
    expect deleted + scene.prune(0) == backlog_size + 2
  })
}

test "a baseline stays while an earlier commit keeps one, so a regression still needs review" {
  with_scene(scene => {
    (_, b) = (scene.add_baseline("m1", "a=1"), scene.add_baseline("m2", "a=2"))
    x = scene.push("a=9")
    expect scene.prune(1) == 0

    y = scene.push("a=1", from: "m2")
    regression = scene.ann.get(y)
    expect regression.text_at("run.baseline_commit") == "m2"
    expect regression.text_at("run.status") == "needs_review"
    expect regression.text_at("report.changed.0.name") == "a"
    z = scene.push("a=2", from: "m2")
    expect scene.ann.get(z).text_at("run.status") == "passed"

    expect scene.ann.delete(x).status() == 204
    expect scene.prune(2) == 1 and listed(scene.team) == [z, y, b]
    expect scene.ann.get(scene.push()).json_at("run.baseline_commit") == "null"
  })
}

test "while the history is forgotten, an earlier commit's baseline doesn't keep a later one" {
  with_scene(scene => {
    (a, _) = (scene.add_baseline("m1", "a=1"), scene.add_baseline("m2", "a=2"))
    x = scene.push("a=9")
    expect scene.ann.delete("/teams/web/main-line").status() == 204
    expect scene.prune(1) == 1 and listed(scene.team) == [x, a]

    expect send_history(scene.team, "m3 m2 m1").status() == 204
    expect scene.ann.get(scene.push("a=2", from: "m2")).text_at("run.baseline_commit") == "m1"
  })
}

test "a replaced run goes, and so does a baseline that's earlier than any that stays" {
  with_scene(scene => {
    (_, b) = (scene.add_baseline("m1", "a=1"), scene.add_baseline("m2", "a=2"))
    (_, d) = (scene.add_baseline("m3", "a=3"), scene.add_baseline("m3", "a=4"))
    (_, x) = (scene.push("a=8", from: "m3"), scene.push("a=9", from: "m2"))
    expect scene.prune(1) == 3 and listed(scene.team) == [x, d, b]

    found = scene.ann.get(scene.push("a=4", from: "m3"))
    expect found.text_at("run.baseline_commit") == "m3" and found.text_at("run.status") == "passed"
  })
}

test "baselines go in the order of their commits, and not of their uploads" {
  with_scene(scene => {
    (_, a) = (scene.add_baseline("m2", "a=2"), scene.add_baseline("m1", "a=1"))
    expect scene.prune(1) == 0
    expect prune_once(scene.ann, scene.team, 0).int_at("deleted") == 2
    expect scene.ann.get(a).status() == 404
  })
}

test "700 baselines are pruned to the last ten in a few calls" {
  set_time_limit(5m)
  with_scene(scene => {
    commits: List<Text> = List.filled_by(700, at => "m{at + 1}")
    expect send_history(scene.team, commits.reversed().join(" ")).status() == 204
    old_commits = if each(false, true) { commits[..690].reversed() } else { copy commits[..690] }
    for commit in old_commits + commits[690..] { _ = scene.add_baseline(commit, "a={commit}") }

    expect scene.prune_once(10) == `{"deleted":476,"more":true}`
    expect scene.ann.get(scene.push(from: "m476")).json_at("run.baseline_commit") == "null"
    expect scene.prune_once(11) == `{"deleted":214,"more":false}`
    expect scene.ann.get(scene.push(from: "m691")).text_at("run.baseline_commit") == "m691"
    expect scene.ann.get(scene.push(from: "m690")).json_at("run.baseline_commit") == "null"
  })
}

// Commit 0 is the oldest, and `parents` picks an earlier one as the parent of each of the others.
fn ancestry(parents: [u8], commit: Int) -> List<Int> {
  if commit == 0 { [0] } else { [commit] + ancestry(parents, parents[commit] % commit) }
}

type Commit = Int where 0 <= it < 6
type Stride = Int where 1 <= it <= 4

// Every commit gets a baseline, in any order, and two get a second one.
test "after each call, an upload from any commit gets the baseline that it would have, or none" (
  parents: [u8; 6],
  order: [u8; 8],
  branches: [Commit?; 8],
  stride: Stride,
) {
  set_time_limit(2m)
  with_scene(scene => {
    expect scene.ann.delete("/teams/web/main-line").status() == 204
    histories = List.filled_by(6, commit => ancestry(parents, commit))
    for history in histories {
      expect send_history(scene.team, history.map(at => "c{at}").join(" ")).status() == 204
    }

    var baselines = Map<Int, Text>()
    for at in List.filled_by(8, at => at).sorted_by(at => order[at]) {
      baselines[at % 6] = scene.add_baseline("c{at % 6}", "a={at}")
      if branches[at] is some(commit) { _ = scene.push(from: "c{commit}") }
    }

    // For each commit, its own baseline and then the earlier ones.
    searches = histories.map(history => history.map(commit => baselines[commit]))
    for keep in reverse 0..listed(scene.team).size {
      if keep % stride != 0 { continue }
      loop {
        more = prune_once(scene.ann, scene.team, keep).json_at("more")
        left = listed(scene.team)
        for search in searches {
          expect left.has(search[0]) or not search.any(run => left.has(run))
        }

        if more == "false" { break }
      }

      // An old baseline that has none before it only stays if another run needs it.
      left = listed(scene.team)
      for search in searches {
        if left[keep..].has(search[0]) and not search[1..].any(run => left.has(run)) {
          expect scene.ann.delete(search[0]).text_at("error") == "in_use"
        }
      }
    }
  })
}

// Prunes while `other` is saving a change, so the runs are chosen without that change, and
// deleted after it.
fn Scene.prune_just_after(self, keep: Int, other: fn()) -> Text {
  set_disk_fault(:slow(1s))
  (_, reply) = tasks.all(other, () => {
    wait(100ms)
    @prune_once(keep)
  })

  set_disk_fault(:ok)
  reply
}

test "a run that has just become one of the newest isn't pruned" {
  with_scene(scene => {
    pushed = List.filled_by(4, _ => scene.push())
    reply = scene.prune_just_after(2, () => { expect scene.ann.delete(pushed[3]).status() == 204 })
    expect reply == `{"deleted":1,"more":false}`
    expect listed(scene.team) == [pushed[2], pushed[1]]
  })
}

test "a baseline that a new run has just been given isn't pruned" {
  with_scene(scene => {
    baseline = scene.add_baseline("m1", "a=1")
    expect scene.prune_just_after(0, () => _ = upload(scene.team, "b1", "m1", [])) == nothing_left
    found = report_of(scene.team, listed(scene.team)[0])
    expect found.text_at("report.removed.0.before") == "{baseline}/snapshot?name=a"
  })
}

test "a baseline isn't pruned if an earlier commit has just been given one" {
  with_scene(scene => {
    later = scene.add_baseline("m2", "a=2")
    earlier = compared(scene.team, "m1", "m1", [])
    reply = scene.prune_just_after(1, () => {
      expect scene.ann.post("{earlier}/approve", "").status() == 204
    })

    expect reply == nothing_left and listed(scene.team) == [earlier, later]
  })
}

test "a call whose runs another has just deleted goes on to the next ones" {
  with_scene(scene => {
    _ = (scene.add_baseline("m1", "a=1"), scene.push("a=2"))
    reply =
      scene.prune_just_after(0, () => { expect scene.prune_once(0) == `{"deleted":1,"more":true}` })

    expect reply == `{"deleted":1,"more":false}` and listed(scene.team).is_empty()
  })
}

test "an owner who has just been made a reviewer prunes nothing" {
  with_scene(scene => {
    run = scene.push()
    expect set_role(scene.team, "bob", "owner").status() == 204
    reply = scene.prune_just_after(0, () => {
      expect set_role(scene.team, "ann", "reviewer").status() == 204
    })

    expect reply.contains("not_allowed") and listed(scene.team) == [run]
  })
}

test "calls at the same time count each run once" {
  with_scene(scene => {
    _ = scene.add_baseline("m1", "a=1")
    pushed = List.filled_by(3, _ => scene.push())
    kept = scene.add_baseline("m2", "a=2")
    (counts, deletion) = simulate(only: [], () => {
      tasks.all(() => tasks.map_index(3, _ => scene.prune(1)), () => scene.ann.delete(pushed[1]))
    })

    expect counts.sum() == if deletion.status() == 204 { 3 } else { 4 }
    expect listed(scene.team) == [kept] and scene.prune_once(1) == nothing_left
  })
}

test "whatever fails, a call deletes what it says, and that outlasts a power loss" {
  with_scene(scene => {
    pushed = List.filled_by(3, _ => scene.push())
    reply = simulate(() => prune_once(scene.ann, scene.team, 1))
    power_loss()
    start([])

    left = listed(scene.team)
    expect left == [pushed[2]] or left == pushed.reversed()
    if reply.end is :status(200) { expect reply.int_at("deleted") == 2 and left.size == 1 }

    if reply.end is :status(400..=499) { expect left.size == 3 }
    expect scene.ann.get("/teams/web").int_at("snapshots.added") == left.size
    expect scene.ann.get("{pushed[2]}/snapshot?name=a").body == "1"
  })
}
