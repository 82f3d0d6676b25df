// Carrying an acceptance over to later runs, and what ends that.
import json
import tasks
import server/attachments
import server/scenarios { Reply, TestClient, kill, set_disk_fault, start, wait }
import ./diff { Diff, Digest, Outputs }
import ./main_line { Baseline }
import ./report { Report }
import ./state { Snapshot }
import ./scenes {
  Scene, add_backlog, compared, files_of, headings_in, listed, new_scene, report_of, send_run,
  set_role, sign_up, upload, with_scene,
}

with scenarios

const first_baseline = "a=1 b=1"

// Its one change from the first baseline is to a.
const usual_run = "a=2 b=1"

fn with_first_baseline(play: fn(edit Scene)) {
  with_scene(scene => {
    _ = scene.add_baseline("m1", first_baseline)
    play(edit scene)
  })
}

// Pushes the usual run, and has Bob accept its one change.
fn Scene.push_and_accept(edit self) -> Text {
  run = @push(usual_run)
  expect decide(@bob, run, "accept", "a").text_at("status") == "passed"
  run
}

fn decide(person: TestClient, run: Str, route: Str, names: Str) -> Reply {
  chosen: List<Text> = names.words().map(name => name)
  person.post("{run}/{route}", json.object().put("names", chosen).finish())
}

fn Scene.status(self, run: Str) -> Text { @ann.get(run).text_at("run.status") }

fn Scene.next_status(edit self, snapshots: Str = usual_run, from: Str = "m1") -> Text {
  run = @push(snapshots, from)
  @status(run)
}

// `change` is its place in the report, such as "changed.0". `from` is a run's path.
fn Scene.expect_change(self, run: Str, change: Str, name: Str, by: Text?, from: Text? = none) {
  reply = @ann.get(run)
  from_id: Text? = from.map(path => path.trim_prefix("{@team.path}/runs/"))
  expect reply.text_at("report.{change}.name") == name
  expect reply.json_at("report.{change}.accepted_by") == json.encode(by)
  expect reply.json_at("report.{change}.carried_from") == json.encode(from_id)
}

fn restart() {
  kill()
  start([])
}

test "changed, added and removed names all carry, and a new change doesn't" {
  with_first_baseline(scene => {
    x = scene.push("a=2 c=1")
    expect scene.bob.post("{x}/accept-all", "").status() == 200
    restart()

    y = scene.push("a=2 c=1")
    expect scene.status(y) == "passed"
    for (change, name) in [("changed.0", "a"), ("added.0", "c"), ("removed.0", "b")] {
      scene.expect_change(y, change, name, by: "bob", from: x)
      scene.expect_change(x, change, name, by: "bob")
    }

    z = scene.push("a=2 c=2")
    expect scene.status(z) == "needs_review"
    scene.expect_change(z, "changed.0", "a", by: "bob", from: x)
    scene.expect_change(z, "added.0", "c", by: none)
    scene.expect_change(z, "removed.0", "b", by: "bob", from: x)

    html = scene.ann.get(scene.ann.get(z).text_at("run.review_path")).body
    expect headings_in(html) == ["Added: c", "Changed: a", "Removed: b"]
    expect html.contains("2 were carried")

    totals = scene.ann.get("/teams/web")
    expect totals.int_at("runs.passed") == 2 and totals.int_at("runs.needs_review") == 1
    expect totals.int_at("snapshots.unaccepted") == 1
  })
}

test "a main-line run carries, but isn't approved by that" {
  with_first_baseline(scene => {
    x = scene.push_and_accept()
    on_main = compared(scene.team, "m2", "m2", files_of(usual_run))
    expect scene.status(on_main) == "passed"
    scene.expect_change(on_main, "changed.0", "a", by: "bob", from: x)
    expect scene.ann.get(on_main).json_at("run.approved_by") == "null"

    later = scene.push("a=2 b=2", from: "m2")
    expect scene.ann.get(later).text_at("run.baseline_commit") == "m1"
    scene.expect_change(later, "changed.0", "a", by: "bob", from: x)
    scene.expect_change(later, "changed.1", "b", by: none)
  })
}

test "the name, the bytes before and the team have to match, but the baseline needn't" {
  with_first_baseline(scene => {
    x = scene.push_and_accept()
    expect scene.next_status("a=1 b=2") == "needs_review"
    _ = scene.add_baseline("m2", "a=5 b=1")
    expect scene.next_status(from: "m2") == "needs_review"

    _ = scene.add_baseline("m3", "a=1 b=7")
    same = scene.push("a=2 b=7", from: "m3")
    expect scene.status(same) == "passed"
    scene.expect_change(same, "changed.0", "a", by: "bob", from: x)

    var api = new_scene("api", scene.ann, scene.bob)
    _ = api.add_baseline("m1", first_baseline)
    expect api.next_status() == "needs_review"
  })
}

test "having no version differs from having an empty one" {
  with_first_baseline(scene => {
    _ = scene.add_baseline("m2", "a=1 b=1 c=")
    changes = [("a= b=1", "m1"), ("b=1", "m1"), ("a=1 b=1 c=1", "m1"), ("a=1 b=1 c=1", "m2")]
    for (snapshots, from) in changes {
      run = scene.push(snapshots, from)
      expect scene.status(run) == "needs_review"
      expect scene.bob.post("{run}/accept-all", "").status() == 200
      expect scene.next_status(snapshots, from) == "passed"
    }
  })
}

test "withdrawing a carried change ends its acceptance for later runs only" {
  with_first_baseline(scene => {
    (x, y) = (scene.push_and_accept(), scene.push(usual_run))
    reply = decide(scene.ann, y, "withdraw", "a")
    expect reply.status() == 200 and reply.text_at("status") == "needs_review"
    scene.expect_change(y, "changed.0", "a", by: none)
    expect scene.status(x) == "passed"
    expect scene.ann.delete(y).status() == 204
    restart()

    z = scene.push(usual_run)
    expect scene.status(z) == "needs_review"
    expect decide(scene.ann, z, "accept", "a").status() == 200
    next = scene.push(usual_run)
    expect scene.status(next) == "passed"
    scene.expect_change(next, "changed.0", "a", by: "ann", from: z)
  })
}

test "a withdrawal that's refused ends nothing" {
  with_first_baseline(scene => {
    (approved, x) = (listed(scene.team)[0], scene.push_and_accept())
    unknown = decide(scene.bob, x, "withdraw", "a b")
    expect unknown.status() == 400 and unknown.text_at("error") == "not_a_change"
    too_late = decide(scene.bob, approved, "withdraw", "a")
    expect too_late.status() == 409 and too_late.text_at("error") == "already_approved"
    for (caller, status) in [(scene.team.ci, 401), (sign_up("outsider"), 404)] {
      for route in ["accept", "withdraw"] {
        expect decide(caller, x, route, "a").status() == status
      }
    }

    expect scene.next_status() == "passed"
    reply = scene.bob.post("{x}/withdraw-all", "")
    expect reply.status() == 200 and reply.text_at("status") == "needs_review"
    expect scene.next_status() == "needs_review"
  })
}

test "withdrawing a change where it isn't accepted still ends its standing acceptance" {
  with_first_baseline(scene => {
    earlier = scene.push(usual_run)
    _ = scene.push_and_accept()
    expect decide(scene.ann, earlier, "withdraw", "a").status() == 200
    expect scene.next_status() == "needs_review"
  })
}

test "accepting what's already accepted in a run neither replaces nor revives an acceptance" {
  with_first_baseline(scene => {
    (x, y, z) = (scene.push_and_accept(), scene.push(usual_run), scene.push(usual_run))
    for run in [x, y] { expect decide(scene.ann, run, "accept", "a").status() == 200 }
    for run in [y, scene.push(usual_run)] {
      scene.expect_change(run, "changed.0", "a", by: "bob", from: x)
    }

    expect decide(scene.ann, z, "withdraw", "a").status() == 200
    for run in [x, y] {
      expect scene.ann.post("{run}/accept-all", "").status() == 200
    }

    expect scene.next_status() == "needs_review"
  })
}

test "an acceptance in an approved run doesn't stand" {
  with_first_baseline(scene => {
    on_main = scene.add_baseline("m2", usual_run)
    expect decide(scene.bob, on_main, "accept", "a").status() == 200
    expect scene.next_status() == "needs_review"
  })
}

test "an acceptance in an approved run leaves alone the one that stands" {
  with_first_baseline(scene => {
    on_main = scene.add_baseline("m2", usual_run)
    x = scene.push_and_accept()
    expect decide(scene.ann, on_main, "accept", "a").status() == 200
    next = scene.push(usual_run)
    scene.expect_change(next, "changed.0", "a", by: "bob", from: x)
  })
}

test "a report that exists doesn't change, and a later acceptance replaces the one that stood" {
  with_first_baseline(scene => {
    (x, y) = (scene.push(usual_run), scene.push(usual_run))
    expect decide(scene.bob, x, "accept", "a").status() == 200
    expect scene.status(y) == "needs_review"
    again = send_run(scene.team, "b2", "m1", files_of(usual_run))
    expect again.status() == 200 and again.text_at("status") == "needs_review"

    expect decide(scene.ann, y, "accept", "a").status() == 200
    next = scene.push(usual_run)
    scene.expect_change(next, "changed.0", "a", by: "ann", from: y)
    expect scene.ann.delete(y).status() == 204
    expect scene.next_status() == "needs_review"
  })
}

test "a change that landed and was reverted needs review when it returns" {
  with_first_baseline(scene => {
    x = scene.push_and_accept()
    _ = scene.add_baseline("m2", usual_run)
    _ = scene.add_baseline("m3", "a=1 b=1")
    returned = scene.push(usual_run, from: "m3")
    expect scene.status(returned) == "needs_review"
    scene.expect_change(returned, "changed.0", "a", by: none)
    expect scene.status(x) == "passed"
  })
}

test "a run that's approved while it's queued carries an acceptance, and then ends it" {
  with_first_baseline(scene => {
    x = scene.push_and_accept()
    add_backlog(scene.team)
    on_main = upload(scene.team, "m2", "m2", files_of(usual_run))
    expect scene.ann.post("{on_main}/approve", "").status() == 204
    expect scene.status(on_main) == "queued"

    set_disk_fault(:ok)
    expect report_of(scene.team, on_main).text_at("run.status") == "approved"
    scene.expect_change(on_main, "changed.0", "a", by: "bob", from: x)
    expect scene.next_status() == "needs_review"
  })
}

test "what stands when a report is saved counts, and not what stood at its upload" {
  with_first_baseline(scene => {
    x = scene.push("a=2 b=2")
    expect decide(scene.bob, x, "accept", "a").status() == 200
    add_backlog(scene.team)
    queued = upload(scene.team, "late", "m2", files_of("a=2 b=2"))
    _ = tasks.all(
      () => decide(scene.ann, x, "withdraw", "a"),
      () => decide(scene.bob, x, "accept", "b"),
    )
    expect scene.status(queued) == "queued"

    set_disk_fault(:ok)
    _ = report_of(scene.team, queued)
    scene.expect_change(queued, "changed.0", "a", by: none)
    scene.expect_change(queued, "changed.1", "b", by: "bob", from: x)
  })
}

test "a report that's saved after a withdrawal doesn't carry, however closely they race" {
  with_first_baseline(scene => {
    x = scene.push_and_accept()

    // The withdrawal comes before, between and after the runs' comparisons and their saves.
    set_disk_fault(:slow(10ms))
    delay = 20ms * each(0..8)
    (runs, totals) = simulate(only: [], () => {
      tasks.all(
        () => tasks.map_index(3, at => upload(scene.team, "race{at}", "m1", files_of(usual_run))),
        () => {
          wait(delay)
          expect decide(scene.ann, x, "withdraw", "a").status() == 200
          scene.ann.get(scene.team.path)
        },
      )
    })

    statuses = runs.map(run => report_of(scene.team, run).text_at("run.status"))
    expect statuses.count(status => status == "passed") == totals.int_at("runs.passed")
    expect scene.next_status() == "needs_review"
  })
}

test "whatever fails, an acceptance stands just if the run that it was made in still has it" {
  with_first_baseline(scene => {
    x = scene.push("a=2 b=2")
    expect decide(scene.bob, x, "accept", "a").status() == 200
    (withdrawal, acceptance) = simulate(() => {
      tasks.all(
        () => decide(scene.ann, x, "withdraw", "a"),
        () => decide(scene.bob, x, "accept", "b"),
      )
    })

    (source, next) = (scene.ann.get(x), scene.ann.get(scene.push("a=2 b=2")))
    (a, b) = ("report.changed.0.accepted_by", "report.changed.1.accepted_by")
    for change in [a, b] { expect next.json_at(change) == source.json_at(change) }
    if withdrawal.end is :status(200) { expect next.json_at(a) == "null" }
    if acceptance.end is :status(200) { expect next.text_at(b) == "bob" }
  })
}

test "approving a run again ends just its own changes' acceptances, even without its baseline" {
  with_first_baseline(scene => {
    its_baseline = listed(scene.team)[0]
    on_main = scene.add_baseline("m2", usual_run)
    expect scene.ann.delete(its_baseline).status() == 204
    _ = scene.add_baseline("m1", "a=1 b=1")
    _ = scene.add_baseline("m3", "a=5 b=1")
    for from in ["m1", "m3"] {
      run = scene.push(usual_run, from: from)
      expect decide(scene.bob, run, "accept", "a").status() == 200
    }

    expect scene.ann.post("{on_main}/approve", "").status() == 204
    expect scene.next_status(from: "m1") == "needs_review"
    expect scene.next_status(from: "m3") == "passed"
  })
}

test "deleting a run ends the acceptances that were made in it, but not where they were carried" {
  with_first_baseline(scene => {
    (x, y) = (scene.push_and_accept(), scene.push(usual_run))
    expect scene.ann.delete(scene.push(usual_run)).status() == 204
    expect scene.next_status() == "passed"

    was = scene.ann.get(y).body
    expect scene.ann.delete(x).status() == 204
    expect scene.ann.get(y).body == was
    scene.expect_change(y, "changed.0", "a", by: "bob", from: x)
    expect scene.next_status() == "needs_review"
  })
}

fn Scene.remove_and_add_bob(self) {
  expect @ann.delete("{@team.path}/members/bob").status() == 204
  expect set_role(@team, "bob", "reviewer").status() == 204
}

test "removing someone ends their acceptances for good, each time" {
  with_first_baseline(scene => {
    for _ in 0..2 {
      z = scene.push_and_accept()
      expect scene.next_status() == "passed"
      scene.remove_and_add_bob()
      restart()
      expect scene.status(z) == "passed"
      expect scene.next_status() == "needs_review"
    }
  })
}

test "changing a role ends nothing, and nor does removing someone else, or from another team" {
  with_first_baseline(scene => {
    by_ann = scene.push("a=1 b=2")
    expect decide(scene.ann, by_ann, "accept", "b").status() == 200
    _ = scene.push_and_accept()
    new_scene("api", scene.ann, scene.bob).remove_and_add_bob()
    expect set_role(scene.team, "bob", "owner").status() == 204
    expect scene.next_status("a=2 b=2") == "passed"

    scene.remove_and_add_bob()
    last = scene.push("a=2 b=2")
    scene.expect_change(last, "changed.0", "a", by: none)
    scene.expect_change(last, "changed.1", "b", by: "ann", from: by_ann)
  })
}

fn only_a(file: attachments.File) -> Outputs {
  Map.of_pairs([("a", Digest { size: file.blob.size, sha256: file.sha256 })])
}

test "a report that an older release saved gets its change ids when they're first needed" {
  var state = State {}
  (before, after) = (attachments.fake_file("old"), attachments.fake_file("new"))
  for (id, file) in [("main", before), ("branch", after)] {
    state.snapshots.put(("web", id, "a"), Private("web", Snapshot { file, format: :text }))
  }

  baseline = Baseline { commit: "m1", run_id: "main", commits_behind: 0 }
  run = Run {
    commit: "b1",
    merge_base: "m1",
    baseline,
    fingerprint: "",
    uploaded_at: Moment.epoch(),
  }

  found = Diff { changed: ["a"] }
  state.put_report("web", "branch", run, Report { diff: found })

  ids = ids_for(edit state, access.admit_job("web"), "branch", run)
  expect ids.has("a") and ids.value == change_id.of_changes(found, only_a(after), only_a(before))
  expect state.change_ids.has(("web", "branch"))
}
