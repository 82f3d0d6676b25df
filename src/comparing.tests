import server/scenarios { becomes_true, set_disk_fault, wait }
import ./scenes { add_baseline, new_team, report_of, send_history, send_run, upload, with_server }

test "whatever fails, each acknowledged run gets its report, and a retry makes no second run"
    with scenarios {
  with_server(() => {
    web = new_team("web")
    _ = send_history(web, "m1")
    _ = add_baseline(web, "m1", [("a", "old")])
    wait(1s)

    replies = simulate(() => {
      sent = tasks.map_index(2, number => send_run(web, "b{number}", "m1", [("a", "new")]))
      wait(1s)
      sent
    })

    for number, reply in replies {
      retry = send_run(web, "b{number}", "m1", [("a", "new")])
      if reply.end is :status(201) { expect retry.text_at("id") == reply.text_at("id") }

      found = report_of(web, "/teams/web/runs/{retry.text_at("id")}")
      expect web.ci.get(found.text_at("report.changed.0.before")).body == "old"
      expect web.ci.get(found.text_at("report.changed.0.after")).body == "new"
    }

    expect web.ci.get("/teams/web/runs").int_at("runs.size") == 3
  })
}

test "a small team's run doesn't wait for a large team's backlog" with scenarios {
  with_server(() => {
    (large, small) = (new_team("large"), new_team("small"))
    for team in [large, small] { _ = send_history(team, "m1") }

    // With a slow disk, reports are saved more slowly than the runs come in.
    set_disk_fault(:slow(1s))
    _ = tasks.map_index(100, number => upload(large, "b{number}", "m1", []))
    _ = report_of(small, upload(small, "b1", "m1", []))
    expect large.ci.get("/teams/large").int_at("runs.queued") >= 60

    expect becomes_true(10m, () => large.ci.get("/teams/large").int_at("runs.passed") == 100)
  })
}

fn slow_comparison(_job: Comparison) -> Diff {
  _ = tasks.sleep(1s)
  Diff {}
}

// Returns how long the job took from asking to the end.
fn time_job(team_number: Int) -> Duration {
  asked_at = Clock.monotonic()
  _ = take_turn(Comparison { team: "", team_number, run_id: "" })
  Clock.monotonic() - asked_at
}

test "a small team gets the next free workers, though a large team's jobs are older" {
  with Workers = new_queue() {
    (backlog, single) = tasks.cancel_when(
      () => tasks.all(
        () => tasks.map_index(100, _ => time_job(1)),
        () => {
          _ = tasks.sleep(500ms)
          time_job(2)
        },
      ),
      () => tasks.each_index(worker_count, _ => work_queue.worker(Workers, slow_comparison)),
    )

    expect single < 2s
    expect backlog.max() is some(longest) and 25s <= longest < 27s  // No worker was left idle.
  }
}
