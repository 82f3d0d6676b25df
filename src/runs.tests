import tasks
import server/scenarios { count_files_containing, wait }
import ./scenes {
  add_backlog, add_baseline, compared, new_team, report_of, send_history, send_run, upload,
  with_scene, with_server,
}

with scenarios

test "a page of the list has 50 runs, or a limit from 1 to 200" {
  with_scene(scene => {
    pushed = List.filled_by(51, _ => scene.push())
    first = scene.ann.get("/teams/web/runs")
    expect first.int_at("runs.size") == 50

    last = scene.ann.get("/teams/web/runs?from={first.text_at("next")}")
    expect last.int_at("runs.size") == 1 and last.json_at("next") == "null"
    expect pushed[0] == "/teams/web/runs/{last.text_at("runs.0.id")}"

    for (limit, status) in [(0, 400), (1, 200), (200, 200), (201, 400)] {
      expect scene.ann.get("/teams/web/runs?limit={limit}").status() == status
    }
  })
}

test "deleting a run frees only the files that no other run has" {
  with_server(() => {
    web = new_team("web")
    _ = send_history(web, "m1")
    on_main = add_baseline(web, "m1", [("a", "shared bytes")])
    run = compared(web, "b1", "m1", [("a", "shared bytes"), ("b", "its own bytes")])

    expect web.owner.delete(on_main).text_at("error") == "in_use"
    expect web.owner.delete(run).status() == 204
    expect web.owner.get(run).status() == 404
    expect web.owner.get("/teams/web").int_at("runs.needs_review") == 0

    wait(1m)
    expect count_files_containing("its own bytes") == 0
    expect web.owner.get("{on_main}/snapshot?name=a").body == "shared bytes"
  })
}

test "a run that's still queued can't be deleted or accepted" {
  with_server(() => {
    web = new_team("web")
    _ = send_history(web, "m1")
    add_backlog(web)
    last = upload(web, "last", "m1", [])

    expect web.owner.get(last).text_at("run.status") == "queued"
    expect web.owner.delete(last).text_at("error") == "still_queued"
    expect web.owner.post("{last}/accept-all", "").text_at("error") == "still_queued"
  })
}

test "an upload keeps its files, though the run that it shares them with is being deleted" {
  with_server(() => {
    web = new_team("web")
    _ = send_history(web, "m1")
    first = compared(web, "b1", "m1", [("a", "shared")])

    (reply, _) = simulate(only: [], () => {
      tasks.all(
        () => send_run(web, "b2", "m1", [("a", "shared"), ("b", "new")]),
        () => web.owner.delete(first),
      )
    })

    expect reply.status() == 201
    wait(1m)
    expect web.ci.get("/teams/web/runs/{reply.text_at("id")}/snapshot?name=a").body == "shared"
  })
}
