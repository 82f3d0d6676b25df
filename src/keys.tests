import tasks
import server/scenarios { kill, start, wait }
import ./scenes {
  TestTeam, add_member, new_team, send_history, send_run, set_role, upload, with_new_key,
  with_server,
}

with scenarios

test "a key works for its own team until it's revoked" {
  with_server(() => {
    (web, _) = (new_team("web"), new_team("app"))
    expect web.ci.get("/teams/web").text_at("name") == "web"
    expect web.ci.get("/teams/app").status() == 404

    id = web.owner.get("/teams/web/keys").text_at("keys.0.id")
    expect web.owner.delete("/teams/web/keys/{id}").status() == 204
    expect web.ci.get("/teams/web").status() == 401
  })
}

test "only an owner makes keys, and an old session needs the password" {
  with_server(() => {
    (web, app) = (new_team("web"), new_team("app"))
    reviewer = add_member(web, "bo", "reviewer")
    expect reviewer.post("/teams/web/keys", `{"label":"a"}`).status() == 403
    expect web.ci.post("/teams/web/keys", `{"label":"a"}`).status() == 401
    expect app.owner.post("/teams/web/keys", `{"label":"a"}`).status() == 404
    expect web.owner.get("/teams/web/keys").int_at("keys.size") == 1

    wait(11m)
    expect web.owner.post("/teams/web/keys", `{"label":"a"}`).status() == 403
    with_password = `{"label":"a","password":"web-owner password"}`
    expect web.owner.post("/teams/web/keys", with_password).status() == 201
  })
}

test "the list of keys says who made each" {
  with_server(() => {
    web = new_team("web")
    made = add_member(web, "bob", "owner").post("/teams/web/keys", `{"label":"bobs"}`)
    list = web.owner.get("/teams/web/keys")
    expect list.text_at("keys.0.created_by") == "web-owner"
    expect list.text_at("keys.1.created_by") == "bob"
    for field in ["id", "label", "created_at", "creator", "revoked"] {
      expect list.json_at("keys.1.{field}") == made.json_at(field)
    }
  })
}

fn expect_revoked(team: TestTeam, run: Str) {
  expect team.ci.get(run).status() == 401
  expect team.ci.get("{run}/snapshot?name=a").status() == 401
  expect send_run(team, "b2", "m1", [("a", "2")]).status() == 401
  expect send_history(team, "m4 m3").status() == 401
}

test "removing someone ends the keys that they made for that team, for good" {
  with_server(() => {
    (web, api) = (new_team("web"), new_team("api"))
    _ = send_history(web, "m3 m2 m1")
    bob = add_member(web, "bob", "owner")
    expect set_role(api, "bob", "owner").status() == 204
    (bobs_web, bobs_api) = (with_new_key(web.path, bob, "w"), with_new_key(api.path, bob, "a"))
    run = upload(bobs_web, "b1", "m1", [("a", "1")])

    expect web.owner.delete("/teams/web/members/bob").status() == 204
    expect_revoked(bobs_web, run)
    kill()
    start([])
    expect_revoked(bobs_web, run)
    expect set_role(web, "bob", "owner").status() == 204
    expect_revoked(bobs_web, run)

    expect web.ci.get("{run}/snapshot?name=a").body == "1"
    expect send_history(bobs_api, "m1").status() == 204
  })
}

test "a key outlasts its maker's role, but an upload that's open when they're removed saves no run" {
  with_server(() => {
    web = new_team("web")
    _ = send_history(web, "m3 m2 m1")
    bobs = with_new_key(web.path, add_member(web, "bob", "owner"), "bobs")
    expect set_role(web, "bob", "reviewer").status() == 204
    _ = upload(bobs, "b1", "m1", [("a", "1")])

    // One upload has a file to store, one only shares a file, and one repeats the first run.
    (commit, contents) = each(("b2", "2"), ("b2", "1"), ("b1", "1"))
    slow = TestTeam { ..bobs, ci: bobs.ci.with_slow_body(10s) }
    (reply, _) = tasks.all(
      () => send_run(slow, commit, "m1", [("a", contents)]),
      () => {
        wait(5s)
        expect web.owner.delete("/teams/web/members/bob").status() == 204
      },
    )

    expect reply.status() == 404
    expect web.ci.get("/teams/web/runs").int_at("runs.size") == 1
  })
}
