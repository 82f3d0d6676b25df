import server/scenarios { becomes_true, count_files_containing, set_disk_fault, wait }
import ./scenes {
  TestTeam, add_backlog, add_baseline, backlog_size, compared, log_in, new_team, report_of,
  send_history, send_run, set_up_team, sign_up, upload, with_server,
}

test "whatever fails, each acknowledged run gets its report, and a retry makes no second run"
    with scenarios {
  with_server(() => {
    web = new_team("web")
    _ = send_history(web, "m1")
    _ = add_baseline(web, "m1", [("a", "old")])
    wait(1s)

    replies = simulate(() => {
      sent = tasks.map_index(2, number => send_run(web, "b{number}", "m1", [("a", "new")]))
      wait(1s)
      sent
    })

    for number, reply in replies {
      retry = send_run(web, "b{number}", "m1", [("a", "new")])
      if reply.end is :status(201) { expect retry.text_at("id") == reply.text_at("id") }

      found = report_of(web, "/teams/web/runs/{retry.text_at("id")}")
      expect web.ci.get(found.text_at("report.changed.0.before")).body == "old"
      expect web.ci.get(found.text_at("report.changed.0.after")).body == "new"
    }

    expect web.ci.get("/teams/web/runs").int_at("runs.size") == 3
  })
}

test "a small team's run doesn't wait for a large team's backlog" with scenarios {
  with_server(() => {
    (large, small) = (new_team("large"), new_team("small"))
    for team in [large, small] { _ = send_history(team, "m1") }

    add_backlog(large)
    _ = compared(small, "b1", "m1", [])
    expect large.ci.get("/teams/large").int_at("runs.queued") >= 60

    expect becomes_true(10m, () => large.ci.get(large.path).int_at("runs.passed") == backlog_size)
  })
}

test "a small team's run doesn't wait for the backlogs of dozens of teams" with scenarios {
  set_time_limit(2m)
  with_server(() => {
    (root, owner) = (log_in("root"), sign_up("ann"))
    teams = List.filled_by(37, number => set_up_team(root, owner, "t{number}"))
    for team in teams { _ = send_history(team, "m1") }

    (small, busy) = (teams[36], teams[..36])
    set_disk_fault(:slow(1s))
    tasks.each_index(36 * 40, number => _ = upload(busy[number % 36], "b{number}", "m1", []))

    // Each write to the disk takes a second, and the run needs about ten.
    expect time_run(small, "b1") < 15s
    expect busy.all(team => team.ci.get(team.path).int_at("runs.queued") >= 20)

    expect becomes_true(
      10m,
      () => busy.all(team => team.ci.get(team.path).int_at("runs.passed") == 40),
    )
  })
}

// The simulated time from sending a run until its report can be read.
fn time_run(team: TestTeam, commit: Str) -> Duration {
  began = Clock.monotonic()
  _ = compared(team, commit, "m1", [("a", commit)])
  Clock.monotonic() - began
}

test "a small team's upload doesn't wait for a large team's files to be stored" with scenarios {
  set_time_limit(2m)
  with_server(() => {
    (large, small) = (new_team("large"), new_team("small"))
    for team in [large, small] { _ = send_history(team, "m1") }

    set_disk_fault(:slow(10ms))
    alone = time_run(small, "alone")
    _ = tasks.all(
      () => tasks.each_index(24, number => {
        files = List.filled_by(70, at => ("{at}", "content {at} of run {number}"))
        _ = upload(large, "b{number}", "m1", files)
      }),
      () => {
        expect becomes_true(1m, () => count_files_containing("content 0 of run") == 24)
        expect time_run(small, "beside") <= alone * 2
        expect large.ci.get("/teams/large/runs").int_at("runs.size") == 0
      },
    )
  })
}

fn slow_comparison(_job: Comparison) -> Findings {
  _ = tasks.sleep(1s)
  Findings { diff: Diff {}, change_ids: ChangeIds() }
}

// Returns how long the job took from asking to the end.
fn time_job(team_number: Int) -> Duration {
  asked_at = Clock.monotonic()
  _ = take_turn(Comparison { team: "", team_number, run_id: "" })
  Clock.monotonic() - asked_at
}

test "a small team gets the next free workers, though a large team's jobs are older" {
  with Workers = new_queue() {
    (backlog, single) = tasks.cancel_when(
      () => tasks.all(
        () => tasks.map_index(100, _ => time_job(1)),
        () => {
          _ = tasks.sleep(500ms)
          time_job(2)
        },
      ),
      () => tasks.each_index(worker_count, _ => work_queue.worker(Workers, slow_comparison)),
    )

    expect single < 2s
    expect backlog.max() is some(longest) and 25s <= longest < 27s  // No worker was left idle.
  }
}

test "among dozens of busy teams, a job waits about one turn of each, whatever their backlogs" {
  rounds = each(2, 20)
  with Workers = new_queue() {
    (_, single) = tasks.cancel_when(
      () => tasks.all(
        // Like the saved jobs, each team hands over a few at a time.
        () => tasks.each_index(48 * max_in_memory_per_team, place => {
          for _ in 0..rounds { _ = time_job(place / max_in_memory_per_team + 1) }
        }),
        () => {
          _ = tasks.sleep(500ms)
          time_job(49)
        },
      ),
      () => tasks.each_index(worker_count, _ => work_queue.worker(Workers, slow_comparison)),
    )

    // A turn of each team takes 12 s. In order of arrival, it would wait 48 s.
    expect single < 18s
  }
}
