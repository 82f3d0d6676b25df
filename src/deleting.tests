// Deleting an approved run, and what that does to baselines and to other runs' reports.
import tasks
import server/scenarios { Reply, count_files_containing, kill, set_disk_fault, start, wait }
import ./scenes { Scene, add_backlog, files_of, report_of, send_history, upload, with_scene }

with scenarios

// Uploads a run at the commit b1, and returns its report.
fn Scene.branch_report(self, snapshots: Str, from: Str) -> Reply {
  report_of(@team, upload(@team, "b1", from, files_of(snapshots)))
}

fn expect_in_use(reply: Reply, by_run: Str) {
  expect reply.status() == 409 and reply.text_at("error") == "in_use"
  expect reply.text_at("message").contains(by_run.trim_prefix("/teams/web/runs/"))
}

test "an approved run keeps all but its `before` versions when its baseline is deleted" {
  with_scene(scene => {
    first = scene.add_baseline("m1", "a=1 b=1")
    second = scene.add_baseline("m2", "a=2 c=1")
    expect scene.ann.post("{second}/accept", `{"names":["a"]}`).status() == 200
    was = scene.team.ci.get(second)

    expect scene.bob.delete(first).status() == 403
    expect scene.ann.delete(first).status() == 204
    if each(false, true) {
      kill()
      start([])
    }

    expect scene.ann.get(first).status() == 404
    now = scene.team.ci.get(second)
    expect now.text_at("run.status") == "approved" and now.text_at("run.baseline_commit") == "m1"
    expect now.body == was.body
      .replace("\"{first}/snapshot?name=a\"", "null")
      .replace("\"{first}/snapshot?name=b\"", "null")
    expect now.json_at("report.changed.0.before") == "null"
    expect now.json_at("report.removed.0.before") == "null"
    expect scene.team.ci.get(now.text_at("report.changed.0.after")).body == "2"

    html = scene.ann.get(now.text_at("run.review_path")).body
    for heading in ["Changed: a", "Added: c", "Removed: b"] { expect html.contains(heading) }
    expect html.count("The baseline's version was deleted") == 2 and not html.contains(first)

    totals = scene.team.ci.get("/teams/web")
    for count in ["runs.approved", "snapshots.changed", "snapshots.added", "snapshots.removed"] {
      expect totals.int_at(count) == 1
    }
  })
}

test "a baseline can't be deleted while a run that isn't approved has it" {
  with_scene(scene => {
    baseline = scene.add_baseline("m1", "a=1")
    branch = upload(scene.team, "b1", "m2", [("a", "2")])
    before = report_of(scene.team, branch).text_at("report.changed.0.before")
    expect_in_use(scene.ann.delete(baseline), branch)
    expect scene.ann.post("{branch}/accept-all", "").text_at("status") == "passed"
    expect_in_use(scene.ann.delete(baseline), branch)
    expect scene.team.ci.get(before).body == "1"

    for run in [branch, baseline] { expect scene.ann.delete(run).status() == 204 }
    again = scene.branch_report("a=2", from: "m2")
    expect again.json_at("run.baseline_commit") == "null"
    expect again.text_at("report.added.0.name") == "a"
  })
}

test "a queued run keeps its baseline, even if it's already been approved" {
  with_scene(scene => {
    baseline = scene.add_baseline("m2", "a=1")

    add_backlog(scene.team)  // Its runs are from m1, so they have no baseline.
    queued = upload(scene.team, "m3", "m3", [("a", "2")])
    expect_in_use(scene.ann.delete(baseline), queued)
    expect scene.ann.post("{queued}/approve", "").status() == 204
    expect_in_use(scene.ann.delete(baseline), queued)
    expect scene.ann.delete(queued).text_at("error") == "still_queued"
    expect scene.ann.post("{queued}/withdraw-all", "").text_at("error") == "still_queued"

    set_disk_fault(:ok)
    expect report_of(scene.team, queued).text_at("report.changed.0.name") == "a"
    expect scene.ann.delete(baseline).status() == 204
  })
}

test "once a commit's baseline is deleted, uploads use the nearest earlier one" {
  with_scene(scene => {
    _ = scene.add_baseline("m1", "a=1")
    nearer = scene.add_baseline("m2", "a=2")

    // Baselines outlast the history, so one has to go even while its commit is unknown.
    if each(false, true) {
      expect scene.ann.delete("/teams/web/main-line").status() == 204
    }

    expect scene.ann.delete(nearer).status() == 204
    _ = send_history(scene.team, "m3 m2 m1")

    found = scene.branch_report("a=2", from: "m3")
    expect found.text_at("run.baseline_commit") == "m1"
    expect found.text_at("report.changed.0.name") == "a"
  })
}

test "deleting a replaced run frees its contents, and leaves the commit's baseline" {
  with_scene(scene => {
    replaced = scene.add_baseline("m1", "a=a-leaked-password")
    current = scene.add_baseline("m1", "a=2")
    expect scene.ann.delete(replaced).status() == 204
    expect scene.ann.get("{replaced}/snapshot?name=a").status() == 404
    expect scene.ann.get(current).json_at("report.changed.0.before") == "null"
    wait(1m)
    expect count_files_containing("a-leaked-password") == 0

    found = scene.branch_report("a=2", from: "m1")
    expect found.text_at("run.baseline_commit") == "m1"
    expect found.text_at("report.unchanged.0") == "a"
  })
}

test "a replaced run only comes back by being approved again" {
  with_scene(scene => {
    replaced = scene.add_baseline("m1", "a=1")
    expect scene.ann.delete(scene.add_baseline("m1", "a=2")).status() == 204
    without = scene.branch_report("a=1", from: "m1")
    expect without.json_at("run.baseline_commit") == "null"
    expect without.text_at("report.added.0.name") == "a"

    expect scene.ann.post("{replaced}/approve", "").status() == 204
    found = scene.branch_report("a=1", from: "m1")
    expect found.text_at("run.baseline_commit") == "m1"
    expect found.text_at("report.unchanged.0") == "a"
  })
}

test "if a baseline is deleted during an upload, either it stays or the run isn't compared with it" {
  with_scene(scene => {
    baseline = scene.add_baseline("m1", "a=1 same=shared")

    // The deletion comes before, during and after the upload's changes.
    set_disk_fault(:slow(10ms))
    delay = 20ms * each(0..8)
    (run, deletion) = simulate(only: [], () => {
      tasks.all(
        () => upload(scene.team, "b1", "m2", [("a", "2"), ("same", "shared")]),
        () => {
          wait(delay)
          scene.ann.delete(baseline)
        },
      )
    })

    wait(1m)
    found = report_of(scene.team, run)
    expect scene.team.ci.get("{run}/snapshot?name=same").body == "shared"
    if deletion.status() == 204 {
      expect found.json_at("run.baseline_commit") == "null"
        and found.int_at("run.counts.added") == 2
    } else {
      expect_in_use(deletion, run)
      expect scene.team.ci.get(found.text_at("report.changed.0.before")).body == "1"
    }
  })
}
