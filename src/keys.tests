import server/scenarios { wait }
import ./scenes { add_member, new_team, with_server }

with scenarios

test "a key works for its own team until it's revoked" {
  with_server(() => {
    (web, _) = (new_team("web"), new_team("app"))
    expect web.ci.get("/teams/web").text_at("name") == "web"
    expect web.ci.get("/teams/app").status() == 404

    id = web.owner.get("/teams/web/keys").text_at("keys.0.id")
    expect web.owner.delete("/teams/web/keys/{id}").status() == 204
    expect web.ci.get("/teams/web").status() == 401
  })
}

test "only an owner makes keys, and an old session needs the password" {
  with_server(() => {
    (web, app) = (new_team("web"), new_team("app"))
    reviewer = add_member(web, "bo", "reviewer")
    expect reviewer.post("/teams/web/keys", `{"label":"a"}`).status() == 403
    expect web.ci.post("/teams/web/keys", `{"label":"a"}`).status() == 401
    expect app.owner.post("/teams/web/keys", `{"label":"a"}`).status() == 404
    expect web.owner.get("/teams/web/keys").int_at("keys.size") == 1

    wait(11m)
    expect web.owner.post("/teams/web/keys", `{"label":"a"}`).status() == 403
    with_password = `{"label":"a","password":"web-owner password"}`
    expect web.owner.post("/teams/web/keys", with_password).status() == 201
  })
}
