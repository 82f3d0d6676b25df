import tasks
import server/scenarios { count_files_containing, count_writes_containing, set_disk_fault, wait }
import ./scenes {
  TestTeam, compared, new_team, report_of, send_history, send_run, upload, with_server,
}

test "an upload that needs a temporary file is refused on a full disk, and otherwise arrives whole"
    with scenarios {
  with_server(() => {
    web = new_team("web")
    _ = send_history(web, "m1")
    contents = "a long snapshot. ".repeat(max_unspooled_bytes / 5)

    set_disk_fault(:full)
    expect send_run(web, "b1", "m1", [("a", contents)]).status() == 507
    set_disk_fault(:ok)

    run = upload(web, "b1", "m1", [("a", contents)])
    expect web.ci.get("{run}/snapshot?name=a").body == contents
    expect count_files_containing("a long snapshot") == 1
  })
}

test "an upload waits for its team's files to be freed, and gets 503 if that takes too long"
    with scenarios {
  set_time_limit(3m)
  with_server(() => {
    web = new_team("web")
    _ = send_history(web, "m1")
    _ = compared(web, "old", "m1", List.filled_by(800, at => ("{at}", "old {at}")))
    files: List<(Text, Text)> = List.filled_by(3 * files_per_batch, at => ("{at}", "new {at}."))
    patient = TestTeam { ..web, ci: web.ci.with_timeout(10m) }

    (delay, status) = each((100ms, 201), (2s, 503))
    is_under_way = each(false, true)
    set_disk_fault(:slow(delay))
    if not is_under_way { expect scenes.prune(web, 0) == 1 }
    (reply, _) = tasks.all(
      () => send_run(patient, "b1", "m1", files),
      () => if is_under_way {
        // The second batch has begun by then, so the first isn't written again.
        wait(delay * (2 * files_per_batch + 10))
        expect count_files_containing("new ") > files_per_batch
        expect scenes.prune(web, 0) == 1
      },
    )

    set_disk_fault(:ok)
    expect reply.status() == status
    wait(30s)
    expect count_files_containing("new ") == if status == 201 { files.size } else { 0 }
    if status == 201 {
      expect count_writes_containing("new 0.") == 1
      run = "/teams/web/runs/{reply.text_at("id")}"
      for (name, contents) in files {
        expect web.ci.get("{run}/snapshot?name={name}").body == contents
      }
    }
  })
}
