import server/scenarios
import ./scenes {
  add_baseline, log_in, new_team, report_of, send_history, sign_up, upload, with_server,
}

with scenarios

test "a team's counts follow its runs" {
  with_server(() => {
    (web, app) = (new_team("web"), new_team("app"))
    _ = send_history(web, "m1")
    on_main = add_baseline(web, "m1", [("a", "1"), ("b", "1"), ("c", "1")])
    same = upload(web, "b1", "m1", [("a", "1"), ("b", "1"), ("c", "1")])
    edited = upload(web, "b2", "m1", [("a", "1"), ("b", "2")])
    emptied = upload(web, "b3", "m1", [])
    for run in [on_main, same, edited, emptied] { _ = report_of(web, run) }

    totals = web.owner.get("/teams/web")
    expect totals.json_at("runs") == `{"queued":0,"needs_review":2,"passed":1,"approved":1}`
    expect totals.json_at("snapshots")
      == `{"unchanged":4,"changed":1,"added":3,"removed":4,"unaccepted":5}`

    _ = web.owner.post("{emptied}/accept-all", "")
    expect web.ci.get("/teams/web").int_at("runs.passed") == 2
    expect web.ci.get("/teams/web").int_at("snapshots.unaccepted") == 2
    expect app.owner.get("/teams/app").int_at("snapshots.unchanged") == 0
  })
}

test "people see the counts of their own teams, and an admin sees those of all" {
  with_server(() => {
    (web, app, _) = (new_team("web"), new_team("app"), new_team("ops"))
    expect app.owner.put("/teams/app/members/web-owner", `{"role":"reviewer"}`).status() == 204

    mine = web.owner.get("/teams")
    expect mine.int_at("teams.size") == 2 and not mine.contains("ops")
    expect sign_up("cy").get("/teams").int_at("teams.size") == 0

    root = log_in("root")
    expect root.get("/teams").int_at("teams.size") == 3
    expect root.get("/teams/web/runs").status() == 404
  })
}
