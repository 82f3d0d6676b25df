// Deleting an approved run, and what that does to baselines and to other runs' reports.
import tasks
import server/scenarios { Reply, count_files_containing, kill, set_disk_fault, start, wait }
import ./scenes {
  TestTeam, add_member, new_team, report_of, send_history, send_run, upload, with_server,
}

with scenarios

fn with_team(scene: fn(TestTeam)) {
  with_server(() => {
    web = new_team("web")
    _ = send_history(web, "m3 m2 m1")
    scene(web)
  })
}

// Uploads a main-line run, waits for its report and approves it. Returns its path.
fn approved(team: TestTeam, commit: Str, files: [(Text, Text)]) -> Text {
  run = upload(team, commit, commit, files)
  _ = report_of(team, run)
  expect team.owner.post("{run}/approve", "").status() == 204
  run
}

// The report of a new branch whose one snapshot is "a".
fn branch_report(team: TestTeam, merge_base: Str, contents: Text) -> Reply {
  report_of(team, upload(team, "b1", merge_base, [("a", contents)]))
}

fn expect_in_use(reply: Reply, by_run: Str) {
  expect reply.status() == 409 and reply.text_at("error") == "in_use"
  expect reply.text_at("message").contains(by_run.trim_prefix("/teams/web/runs/"))
}

test "an approved run keeps all but its `before` versions when its baseline is deleted" {
  with_team(web => {
    first = approved(web, "m1", [("a", "1"), ("b", "1")])
    second = approved(web, "m2", [("a", "2"), ("c", "1")])
    expect web.owner.post("{second}/accept", `{"names":["a"]}`).status() == 200
    was = web.ci.get(second)

    expect add_member(web, "rae", "reviewer").delete(first).status() == 403
    expect web.owner.delete(first).status() == 204
    if each(false, true) {
      kill()
      start([])
    }

    expect web.owner.get(first).status() == 404
    now = web.ci.get(second)
    expect now.text_at("run.status") == "approved" and now.text_at("run.baseline_commit") == "m1"
    expect now.body == was.body
      .replace("\"{first}/snapshot?name=a\"", "null")
      .replace("\"{first}/snapshot?name=b\"", "null")
    expect now.json_at("report.changed.0.before") == "null"
    expect now.json_at("report.removed.0.before") == "null"
    expect web.ci.get(now.text_at("report.changed.0.after")).body == "2"

    html = web.owner.get(now.text_at("run.review_path")).body
    for heading in ["Changed: a", "Added: c", "Removed: b"] { expect html.contains(heading) }
    expect html.count("The baseline's version was deleted") == 2 and not html.contains(first)

    totals = web.ci.get("/teams/web")
    for count in ["runs.approved", "snapshots.changed", "snapshots.added", "snapshots.removed"] {
      expect totals.int_at(count) == 1
    }
  })
}

test "a baseline can't be deleted while a run that isn't approved has it" {
  with_team(web => {
    baseline = approved(web, "m1", [("a", "1")])
    branch = upload(web, "b1", "m2", [("a", "2")])
    before = report_of(web, branch).text_at("report.changed.0.before")
    expect_in_use(web.owner.delete(baseline), branch)
    expect web.owner.post("{branch}/accept-all", "").text_at("status") == "passed"
    expect_in_use(web.owner.delete(baseline), branch)
    expect web.ci.get(before).body == "1"

    for run in [branch, baseline] { expect web.owner.delete(run).status() == 204 }
    again = branch_report(web, "m2", "2")
    expect again.json_at("run.baseline_commit") == "null"
    expect again.text_at("report.added.0.name") == "a"
  })
}

test "a queued run keeps its baseline, even if it's already been approved" {
  with_team(web => {
    baseline = approved(web, "m2", [("a", "1")])

    // These hold up the workers, and have no baseline.
    set_disk_fault(:slow(1s))
    _ = tasks.map_index(100, number => upload(web, "b{number}", "m1", []))
    queued = upload(web, "m3", "m3", [("a", "2")])
    expect_in_use(web.owner.delete(baseline), queued)
    expect web.owner.post("{queued}/approve", "").status() == 204
    expect_in_use(web.owner.delete(baseline), queued)
    expect web.owner.delete(queued).text_at("error") == "still_queued"
    expect web.owner.post("{queued}/withdraw-all", "").text_at("error") == "still_queued"

    set_disk_fault(:ok)
    expect report_of(web, queued).text_at("report.changed.0.name") == "a"
    expect web.owner.delete(baseline).status() == 204
  })
}

test "once a commit's baseline is deleted, uploads use the nearest earlier one" {
  with_team(web => {
    _ = approved(web, "m1", [("a", "1")])
    nearer = approved(web, "m2", [("a", "2")])

    // Baselines outlast the history, so one has to go even while its commit is unknown.
    if each(false, true) {
      expect web.owner.delete("/teams/web/main-line").status() == 204
    }

    expect web.owner.delete(nearer).status() == 204
    _ = send_history(web, "m3 m2 m1")

    found = branch_report(web, "m3", "2")
    expect found.text_at("run.baseline_commit") == "m1"
    expect found.text_at("report.changed.0.name") == "a"
  })
}

test "deleting a replaced run frees its contents, and leaves the commit's baseline" {
  with_team(web => {
    replaced = approved(web, "m1", [("a", "a leaked password")])
    current = approved(web, "m1", [("a", "2")])
    expect web.owner.delete(replaced).status() == 204
    expect web.owner.get("{replaced}/snapshot?name=a").status() == 404
    expect web.owner.get(current).json_at("report.changed.0.before") == "null"
    wait(1m)
    expect count_files_containing("a leaked password") == 0

    found = branch_report(web, "m1", "2")
    expect found.text_at("run.baseline_commit") == "m1"
    expect found.text_at("report.unchanged.0") == "a"
  })
}

test "a replaced run only comes back by being approved again" {
  with_team(web => {
    replaced = approved(web, "m1", [("a", "1")])
    expect web.owner.delete(approved(web, "m1", [("a", "2")])).status() == 204
    without = branch_report(web, "m1", "1")
    expect without.json_at("run.baseline_commit") == "null"
    expect without.text_at("report.added.0.name") == "a"

    expect web.owner.post("{replaced}/approve", "").status() == 204
    found = branch_report(web, "m1", "1")
    expect found.text_at("run.baseline_commit") == "m1"
    expect found.text_at("report.unchanged.0") == "a"
  })
}

test "if a baseline is deleted during an upload, either it stays or the run isn't compared with it" {
  with_team(web => {
    baseline = approved(web, "m1", [("a", "1"), ("same", "shared")])

    // The deletion comes before, during and after the upload's changes.
    set_disk_fault(:slow(10ms))
    delay = 20ms * each(0..8)
    (run, deletion) = simulate(only: [], () => {
      tasks.all(
        () => upload(web, "b1", "m2", [("a", "2"), ("same", "shared")]),
        () => {
          wait(delay)
          web.owner.delete(baseline)
        },
      )
    })

    wait(1m)
    found = report_of(web, run)
    expect web.ci.get("{run}/snapshot?name=same").body == "shared"
    if deletion.status() == 204 {
      expect found.json_at("run.baseline_commit") == "null"
        and found.int_at("run.counts.added") == 2
    } else {
      expect_in_use(deletion, run)
      expect web.ci.get(found.text_at("report.changed.0.before")).body == "1"
    }
  })
}
