import server/scenarios
import ./scenes { add_baseline, new_team, report_of, send_history, upload, with_server }

with scenarios

test "a report has the four categories, and both versions of what changed" {
  with_server(() => {
    web = new_team("web")
    _ = send_history(web, "m2 m1")
    odd_name = "ui/a b&c+d#é%20"
    _ = add_baseline(web, "m1", [("same", "1"), (odd_name, "old\n"), ("gone", "3")])
    _ = add_baseline(web, "m2", [("same", "merged later"), ("also merged later", "")])
    reply =
      report_of(web, upload(web, "b1", "m1", [("same", "1"), (odd_name, "old\r\n"), ("new", "3")]))

    expect reply.text_at("run.baseline_commit") == "m1"
    expect reply.json_at("report.unchanged") == `["same"]`
    for (category, name) in [("changed", odd_name), ("added", "new"), ("removed", "gone")] {
      expect reply.int_at("report.{category}.size") == 1
      expect reply.text_at("report.{category}.0.name") == name
    }

    expect web.owner.get(reply.text_at("report.changed.0.before")).body == "old\n"
    expect web.owner.get(reply.text_at("report.changed.0.after")).body == "old\r\n"
    expect web.owner.get(reply.text_at("report.added.0.after")).body == "3"
    expect web.owner.get(reply.text_at("report.removed.0.before")).body == "3"
    expect reply.json_at("report.added.0.before") == "null"
    expect reply.json_at("report.removed.0.after") == "null"
  })
}

test "with no baseline, everything is added" {
  with_server(() => {
    web = new_team("web")
    _ = send_history(web, "m2 m1")
    _ = add_baseline(web, "m2", [("a", "1")])
    reply = report_of(web, upload(web, "b1", "m1", [("a", "1")]))
    expect reply.json_at("run.baseline_commit") == "null"
    expect reply.int_at("report.added.size") == 1 and reply.int_at("report.unchanged.size") == 0
  })
}

test "a second approval at a commit replaces its baseline, but not in older reports" {
  with_server(() => {
    web = new_team("web")
    _ = send_history(web, "m1")
    _ = add_baseline(web, "m1", [("a", "first")])
    older = upload(web, "b1", "m1", [("a", "mine")])
    _ = add_baseline(web, "m1", [("a", "second")])
    newer = upload(web, "b1", "m1", [("a", "mine")])
    for (run, before) in [(older, "first"), (newer, "second")] {
      expect web.ci.get(report_of(web, run).text_at("report.changed.0.before")).body == before
    }
  })
}
