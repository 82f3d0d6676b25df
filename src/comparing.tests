import server/scenarios { wait }
import ./scenes { add_baseline, new_team, report_of, send_history, send_run, with_server }

test "whatever fails, each acknowledged run gets its report, and a retry makes no second run"
    with scenarios {
  with_server(() => {
    web = new_team("web")
    _ = send_history(web, "m1")
    _ = add_baseline(web, "m1", [("a", "old")])
    wait(1s)

    replies = simulate(() => {
      sent = tasks.map_index(2, number => send_run(web, "b{number}", "m1", [("a", "new")]))
      wait(1s)
      sent
    })

    for number, reply in replies {
      retry = send_run(web, "b{number}", "m1", [("a", "new")])
      if reply.end is :status(201) { expect retry.text_at("id") == reply.text_at("id") }

      found = report_of(web, "/teams/web/runs/{retry.text_at("id")}")
      expect web.ci.get(found.text_at("report.changed.0.before")).body == "old"
      expect web.ci.get(found.text_at("report.changed.0.after")).body == "new"
    }

    expect web.ci.get("/teams/web/runs").int_at("runs.size") == 3
  })
}
