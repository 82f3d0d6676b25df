// Which baseline an upload gets. main_line.tests tries the search by itself.
import server/scenarios { set_disk_fault }
import ./scenes {
  TestTeam, add_backlog, add_baseline, new_team, report_of, send_history, send_run, upload,
  with_scene, with_server,
}

with scenarios

fn baseline_commit(team: TestTeam, merge_base: Str) -> Text {
  send_run(team, "branch", merge_base, []).json_at("baseline_commit")
}

test "a run gets the baseline at its merge base, or else the nearest earlier one" {
  with_server(() => {
    (web, app) = (new_team("web"), new_team("app"))
    for team in [web, app] { _ = send_history(team, "m6 m5 m4 m3 m2 m1") }

    // CI finishes these out of order, skips m5, and nobody approves m3.
    for commit in ["m6", "m2", "m4"] { _ = add_baseline(web, commit, []) }
    _ = upload(web, "m3", "m3", [])

    expect baseline_commit(web, "m1") == "null"
    expect baseline_commit(web, "m2") == `"m2"`
    expect baseline_commit(web, "m3") == `"m2"`
    expect baseline_commit(web, "m5") == `"m4"`
    expect baseline_commit(app, "m6") == "null"
  })
}

test "an approval doesn't change an earlier upload, but uploading again picks it up" {
  with_server(() => {
    web = new_team("web")
    _ = send_history(web, "m2 m1")
    _ = add_baseline(web, "m1", [])
    _ = upload(web, "branch", "m2", [])
    _ = add_baseline(web, "m2", [])
    _ = upload(web, "branch", "m2", [])

    newest_first = web.ci.get("/teams/web/runs")
    expect newest_first.text_at("runs.0.baseline_commit") == "m2"
    expect newest_first.text_at("runs.2.baseline_commit") == "m1"
  })
}

test "baselines outlast the history" {
  with_server(() => {
    web = new_team("web")
    _ = send_history(web, "m2 m1")
    _ = add_baseline(web, "m1", [])
    expect web.owner.delete("/teams/web/main-line").status() == 204
    _ = send_history(web, "m2 m1")
    expect baseline_commit(web, "m2") == `"m1"`
  })
}

test "a run that's approved while it's queued is a baseline at once" {
  with_scene(scene => {
    add_backlog(scene.team)
    on_main = upload(scene.team, "m2", "m2", [("a", "1")])
    expect scene.ann.post("{on_main}/approve", "").status() == 204
    branch = upload(scene.team, "b1", "m3", [("a", "2")])
    expect scene.ann.get(on_main).text_at("run.status") == "queued"

    set_disk_fault(:ok)
    found = report_of(scene.team, branch)
    expect found.text_at("run.baseline_commit") == "m2"
    expect scene.ann.get(found.text_at("report.changed.0.before")).body == "1"
  })
}
