import server/scenarios
import ./scenes {
  TestTeam, add_member, add_baseline, new_team, send_history, send_run, upload, with_server,
}

with scenarios

fn baseline_commit(team: TestTeam, merge_base: Str) -> Text {
  send_run(team, "branch", merge_base, []).json_at("baseline_commit")
}

test "a run gets the baseline at its merge base, or else the nearest earlier one" {
  with_server(() => {
    (web, app) = (new_team("web"), new_team("app"))
    for team in [web, app] { _ = send_history(team, "m6 m5 m4 m3 m2 m1") }

    // CI finishes these out of order, skips m5, and nobody approves m3.
    for commit in ["m6", "m2", "m4"] { _ = add_baseline(web, commit, []) }
    _ = upload(web, "m3", "m3", [])

    expect baseline_commit(web, "m1") == "null"
    expect baseline_commit(web, "m2") == `"m2"`
    expect baseline_commit(web, "m3") == `"m2"`
    expect baseline_commit(web, "m5") == `"m4"`
    expect baseline_commit(app, "m6") == "null"
  })
}

test "an approval doesn't change an earlier upload, but uploading again picks it up" {
  with_server(() => {
    web = new_team("web")
    _ = send_history(web, "m2 m1")
    _ = add_baseline(web, "m1", [])
    _ = upload(web, "branch", "m2", [])
    _ = add_baseline(web, "m2", [])
    _ = upload(web, "branch", "m2", [])

    newest_first = web.ci.get("/teams/web/runs")
    expect newest_first.text_at("runs.0.baseline_commit") == "m2"
    expect newest_first.text_at("runs.2.baseline_commit") == "m1"
  })
}

test "baselines outlast the history" {
  with_server(() => {
    web = new_team("web")
    _ = send_history(web, "m2 m1")
    _ = add_baseline(web, "m1", [])
    expect web.owner.delete("/teams/web/main-line").status() == 204
    _ = send_history(web, "m2 m1")
    expect baseline_commit(web, "m2") == `"m1"`
  })
}

test "only the team's people approve, and only main-line runs" {
  with_server(() => {
    (web, app) = (new_team("web"), new_team("app"))
    _ = send_history(web, "m1")
    (branch, on_main) = (upload(web, "b1", "m1", []), upload(web, "m1", "m1", []))
    expect web.owner.post("{branch}/approve", "").text_at("error") == "not_main_line"
    expect web.ci.post("{on_main}/approve", "").status() == 401
    expect app.owner.post("{on_main}/approve", "").status() == 404
    expect add_member(web, "bo", "reviewer").post("{on_main}/approve", "").status() == 204
    expect web.ci.get("/teams/web/runs").text_at("runs.0.approved_by") == "bo"
  })
}
