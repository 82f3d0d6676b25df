import tasks
import server/scenarios {
  Reply, becomes_true, count_files_containing, count_writes_containing, kill, power_loss,
  set_disk_fault, start, wait,
}
import ./scenes {
  TestTeam, add_baseline, add_member, compared, listed, new_team, report_of, send_history, send_run,
  upload, with_new_key, with_scene, with_server,
}

with scenarios

test "an uploaded run outlasts a power loss" {
  with_server(() => {
    web = new_team("web")
    _ = send_history(web, "m1")
    run = upload(web, "b1", "m1", [("a/../b", "one"), ("empty", "")])
    _ = upload(web, "m1", "m1", [])
    power_loss()
    start([])

    expect web.owner.get("{run}/snapshot?name=a/../b").body == "one"
    expect web.ci.get("{run}/snapshot?name=empty").body == ""
    expect web.ci.get("{run}/snapshot?name=b").status() == 404

    newest = web.owner.get("/teams/web/runs?limit=1")
    expect newest.json_at("runs.0.is_main_line") == "true"
    older = web.owner.get("/teams/web/runs?from={newest.text_at("next")}")
    expect older.text_at("runs.0.commit") == "b1" and older.json_at("next") == "null"
  })
}

test "a run is refused until its merge base is in the team's history" {
  with_server(() => {
    (web, app) = (new_team("web"), new_team("app"))
    _ = send_history(app, "m1")
    expect send_run(web, "b1", "m1", [("a", "1")]).text_at("error") == "unknown_merge_base"
    expect web.owner.get("/teams/web/runs").int_at("runs.size") == 0
  })
}

test "an upload that's sent twice at once makes one run" {
  with_server(() => {
    web = new_team("web")
    _ = send_history(web, "m1")
    replies =
      simulate(only: [], () => tasks.map_index(2, _ => send_run(web, "b1", "m1", [("a", "1")])))
    expect replies.map(reply => reply.status()).sorted() == [200, 201]
    expect replies[0].text_at("id") == replies[1].text_at("id")
    expect send_run(web, "b1", "m1", [("a", "2")]).status() == 201
  })
}

test "a team stores each content once" {
  with_server(() => {
    web = new_team("web")
    _ = send_history(web, "m1")
    _ = upload(web, "b1", "m1", [("a", "the same bytes"), ("b", "the same bytes")])
    run = upload(web, "b2", "m1", [("c", "the same bytes")])
    expect web.ci.get("{run}/snapshot?name=c").body == "the same bytes"
    expect count_files_containing("the same bytes") == 1
  })
}

test "a snapshot can't run as one of the service's pages" {
  with_server(() => {
    web = new_team("web")
    _ = send_history(web, "m1")
    run = upload(web, "b1", "m1", [("a.html", "<script>alert(1)</script>")])
    expect web.owner.get("{run}/snapshot?name=a.html")
      .header("content-type")
      .starts_with("text/plain")
  })
}

// Sends a run with one snapshot, whose name goes into the form just as it's given.
fn send_unescaped(team: TestTeam, name: Str) -> Reply {
  var body = ""
  for (names, contents) in [
    (`name="commit"`, "b1"),
    (`name="merge_base"`, "m1"),
    ("name=\"{name}\"; filename=\"file\"", "1"),
  ] {
    body.add("--edge\r\ncontent-disposition: form-data; {names}\r\n\r\n{contents}\r\n")
  }

  team.ci.with_header("content-type", "multipart/form-data; boundary=edge")
    .call_with_bytes("POST", "{team.path}/runs", "{body}--edge--\r\n")
}

test "a snapshot's name is read as browsers send it, and one that could be misread is refused" {
  with_scene(scene => {
    expect send_unescaped(scene.team, "q%22q").status() == 201
    [run] = listed(scene.team) else panic("one run was uploaded")
    expect report_of(scene.team, run).text_at("report.added.0.name") == "q\"q"

    for name in ["=?a", "a%0Ab", "a\u{fffd}b"] {
      expect send_unescaped(scene.team, name).status() == 400
    }

    expect listed(scene.team) == [run]
  })
}

fn many_files() -> List<(Text, Text)> {
  List.filled_by(100, number => ("{number}", "content {number}."))
}

test "a run's files are stored in batches, and then only the run keeps them" {
  with_server(() => {
    web = new_team("web")
    _ = send_history(web, "m1")
    run = upload(web, "b1", "m1", many_files())

    // No batch is left to keep a deleted run's files.
    other = compared(web, "b2", "m1", [("a", "the other run's")])
    expect web.owner.delete(other).status() == 204
    expect becomes_true(1m, () => count_files_containing("the other run's") == 0)

    wait(1h)
    for (name, contents) in many_files() {
      expect web.ci.get("{run}/snapshot?name={name}").body == contents
    }
  })
}

test "uploads that overlap share their new contents, and any one of them keeps those" {
  set_time_limit(2m)
  with_server(() => {
    web = new_team("web")
    _ = send_history(web, "m1")
    set_disk_fault(:slow(10ms))
    runs = tasks.map_index(8, number => upload(web, "b{number}", "m1", many_files()))
    set_disk_fault(:ok)
    wait(30s)
    expect count_files_containing("content ") == 100

    kept = runs[each(0, 7)]
    for run in runs { _ = report_of(web, run) }
    for run in runs.filter(run => run != kept) { expect web.owner.delete(run).status() == 204 }
    kill()
    start([])
    wait(30s)
    for (name, contents) in many_files() {
      expect web.ci.get("{kept}/snapshot?name={name}").body == contents
    }
  })
}

test "an upload that's cut off leaves no run, and its files are freed" {
  with_server(() => {
    web = new_team("web")
    _ = send_history(web, "m1")
    set_disk_fault(:slow(100ms))
    _ = tasks.all(
      () => send_run(web, "b1", "m1", many_files()),
      () => {
        // This is in the second batch, so the first has been saved.
        expect becomes_true(1m, () => count_files_containing("content 50.") > 0)
        kill()
      },
    )

    set_disk_fault(:ok)
    start([])
    expect web.ci.get("/teams/web/runs").int_at("runs.size") == 0
    expect count_files_containing("content 0.") == 1
    wait(30s)
    expect count_files_containing("content 0.") == 0
  })
}

// Uploads a branch at m2, and makes `request` while its files are being stored.
fn upload_during(team: TestTeam, request: concurrent fn() -> Reply) -> Reply {
  set_disk_fault(:slow(100ms))
  (reply, _) = tasks.all(
    () => send_run(team, "b1", "m2", many_files()),
    () => {
      expect becomes_true(1m, () => count_files_containing("content 0.") > 0)
      expect request().status() == 204
    },
  )

  reply
}

test "an upload gets a baseline that's approved while its files are being stored" {
  with_server(() => {
    web = new_team("web")
    _ = send_history(web, "m2 m1")
    _ = add_baseline(web, "m1", [])
    nearer = upload(web, "m2", "m2", [])

    reply = upload_during(web, () => web.owner.post("{nearer}/approve", ""))
    expect reply.status() == 201 and reply.text_at("baseline_commit") == "m2"
    expect web.ci.get("/teams/web/runs/{reply.text_at("id")}/snapshot?name=0").body == "content 0."
  })
}

test "an upload is refused if the history is forgotten while its files are being stored" {
  with_server(() => {
    web = new_team("web")
    _ = send_history(web, "m2 m1")
    reply = upload_during(web, () => web.owner.delete("/teams/web/main-line"))
    expect reply.text_at("error") == "unknown_merge_base"
    expect becomes_true(1m, () => count_files_containing("content 0.") == 0)
  })
}

test "an upload is refused if its key's maker is removed while its files are being stored" {
  with_server(() => {
    web = new_team("web")
    _ = send_history(web, "m2 m1")
    bobs = with_new_key(web.path, add_member(web, "bob", "owner"), "bobs")
    expect upload_during(bobs, () => web.owner.delete("/teams/web/members/bob")).status() == 401
    expect web.ci.get("/teams/web/runs").int_at("runs.size") == 0

    set_disk_fault(:ok)
    wait(30s)
    expect count_files_containing("content 0.") == 0
  })
}

test "an upload doesn't wait for an owner to finish deleting old runs" {
  with_server(() => {
    web = new_team("web")
    _ = send_history(web, "m1")
    old_runs = List.filled_by(30, number => upload(web, "old{number}", "m1", [("a", "shared")]))
    for run in old_runs { _ = report_of(web, run) }

    set_disk_fault(:slow(10ms))
    _ = tasks.all(
      () => for run in old_runs {
        expect web.owner.delete(run).status() == 204
        wait(400ms)
      },
      () => {
        _ = upload(web, "b1", "m1", many_files() + [("a", "shared")])
        expect web.ci.get(old_runs[15]).status() == 200
      },
    )
  })
}

// What an owner may do to one of the team's runs while another is being uploaded.
type Pick = Int where 0 <= it < 4
type Meddling = approve(Pick) | delete(Pick)

test "whatever happens to other runs meanwhile, an upload stores its files once, and keeps them all" (
  steps: [Meddling; 5],
) {
  set_time_limit(2m)
  with_server(() => {
    web = new_team("web")
    _ = send_history(web, "m3 m2 m1 m0")

    // Each has one content that the others have too, and one of its own.
    others = List.filled_by(4, at => {
      upload(web, "m{at}", "m{at}", [("all", "shared"), ("only-{at}", "only in run {at}")])
    })

    for run in others { _ = report_of(web, run) }
    var shared_files = List.filled_by(4, at => ("only-{at}", "only in run {at}"))
    shared_files.push(("all", "shared"))

    set_disk_fault(:slow(100ms))
    (run, _) = tasks.all(
      () => upload(web, "b1", "m3", many_files() + shared_files),
      () => {
        expect becomes_true(1m, () => count_files_containing("content 0.") > 0)
        for step in steps {
          _ = match step {
            :approve(at) => web.owner.post("{others[at]}/approve", "")
            :delete(at) => web.owner.delete(others[at])
          }
        }
      },
    )

    expect count_writes_containing("content 0.") == 1

    set_disk_fault(:ok)
    wait(1m)
    for (name, contents) in shared_files {
      expect web.ci.get("{run}/snapshot?name={name}").body == contents
    }
  })
}
