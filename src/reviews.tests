import tasks
import server/scenarios
import ./scenes {
  TestTeam, add_baseline, add_member, compared, new_team, report_of, send_history, upload,
  with_scene, with_server,
}

with scenarios

test "only the team's people approve, and only main-line runs" {
  with_server(() => {
    (web, app) = (new_team("web"), new_team("app"))
    _ = send_history(web, "m1")
    (branch, on_main) = (upload(web, "b1", "m1", []), upload(web, "m1", "m1", []))
    expect web.owner.post("{branch}/approve", "").text_at("error") == "not_main_line"
    expect web.ci.post("{on_main}/approve", "").status() == 401
    expect app.owner.post("{on_main}/approve", "").status() == 404
    expect add_member(web, "bo", "reviewer").post("{on_main}/approve", "").status() == 204
    expect web.ci.get("/teams/web/runs").text_at("runs.0.approved_by") == "bo"
  })
}

test "a run that's approved again names only its latest approver" {
  with_scene(scene => {
    run = scene.add_baseline("m1", "a=1")
    expect scene.bob.post("{run}/approve", "").status() == 204
    reply = scene.ann.get(run)
    expect reply.text_at("run.approved_by") == "bob"
    expect scene.ann.get(reply.text_at("run.review_path")).body.contains("bob approved this run")
  })
}

// Returns the path of a compared run in which "edited" is changed, "new" added and "gone" removed.
fn run_with_changes(team: TestTeam) -> Text {
  _ = send_history(team, "m1")
  _ = add_baseline(team, "m1", [("same", "1"), ("edited", "1"), ("gone", "1")])
  run = upload(team, "b1", "m1", [("same", "1"), ("edited", "2"), ("new", "1")])
  expect report_of(team, run).text_at("run.status") == "needs_review"
  run
}

test "a run passes once each of its changes is accepted, and the baseline stays as it was" {
  with_server(() => {
    web = new_team("web")
    (run, bo) = (run_with_changes(web), add_member(web, "bo", "reviewer"))
    partly = bo.post("{run}/accept", `{"names":["edited","new","new"]}`)
    expect partly.text_at("status") == "needs_review" and partly.int_at("counts.unaccepted") == 1
    expect web.owner.post("{run}/accept-all", "").text_at("status") == "passed"

    reply = report_of(web, run)
    expect reply.text_at("report.changed.0.accepted_by") == "bo"
    expect reply.text_at("report.removed.0.accepted_by") == "web-owner"

    again = upload(web, "b2", "m1", [("same", "1"), ("edited", "2"), ("new", "1")])
    counts = report_of(web, again).json_at("run.counts")
    expect counts == `{"unchanged":1,"changed":1,"added":1,"removed":1,"unaccepted":0}`
  })
}

test "only a change can be accepted, and only by the team's people" {
  with_server(() => {
    (web, app) = (new_team("web"), new_team("app"))
    run = run_with_changes(web)
    for names in [`{"names":["edited","same"]}`, `{"names":["edited","unheard of"]}`] {
      expect web.owner.post("{run}/accept", names).text_at("error") == "not_a_change"
    }

    expect web.ci.post("{run}/accept-all", "").status() == 401
    expect app.owner.post("{run}/accept-all", "").status() == 404
    expect report_of(web, run).int_at("run.counts.unaccepted") == 3
  })
}

test "reviewers who accept at the same time don't undo each other" {
  with_server(() => {
    web = new_team("web")
    run = run_with_changes(web)
    bodies = [`{"names":["edited"]}`, `{"names":["new"]}`, `{"names":["gone"]}`]
    simulate(only: [], () => tasks.each_index(3, at => {
      _ = web.owner.post("{run}/accept", bodies[at])
    }))

    expect report_of(web, run).text_at("run.status") == "passed"
  })
}

test "anyone in the team can withdraw an acceptance, and the status and the counts follow" {
  with_server(() => {
    web = new_team("web")
    (run, bo) = (run_with_changes(web), add_member(web, "bo", "reviewer"))
    unreviewed = web.ci.get(run).body
    expect web.owner.post("{run}/accept-all", "").text_at("status") == "passed"

    partly = bo.post("{run}/withdraw", `{"names":["edited","new","new"]}`)
    expect partly.text_at("status") == "needs_review" and partly.int_at("counts.unaccepted") == 2
    expect web.ci.get(run).json_at("report.changed.0.accepted_by") == "null"
    expect web.ci.get(run).text_at("report.removed.0.accepted_by") == "web-owner"
    totals = web.ci.get(web.path)
    expect totals.int_at("runs.passed") == 0 and totals.int_at("runs.needs_review") == 1
    expect totals.int_at("snapshots.unaccepted") == 2

    expect bo.post("{run}/withdraw-all", "").int_at("counts.unaccepted") == 3
    expect web.ci.get(run).body == unreviewed
  })
}

test "withdrawing is refused as accepting is, and in an approved run" {
  with_server(() => {
    (web, app) = (new_team("web"), new_team("app"))
    _ = send_history(web, "m1")
    run = compared(web, "m1", "m1", [("a", "1")])
    _ = web.owner.post("{run}/accept-all", "")
    (route, body) = each(("withdraw", `{"names":["a"]}`), ("withdraw-all", ""))

    expect web.owner.post("{run}/withdraw", `{"names":["a","b"]}`).text_at("error")
      == "not_a_change"
    expect web.ci.post("{run}/{route}", body).status() == 401
    expect app.owner.post("{run}/{route}", body).status() == 404
    expect web.owner.post("{web.path}/runs/missing/{route}", body).status() == 404

    expect web.owner.post("{run}/approve", "").status() == 204
    refused = web.owner.post("{run}/{route}", body)
    expect refused.status() == 409 and refused.text_at("error") == "already_approved"
    expect web.ci.get(run).text_at("report.added.0.accepted_by") == "web-owner"
  })
}
