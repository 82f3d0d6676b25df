import tasks
import server/scenarios { anonymous }
import ./scenes { add_member, log_in, new_team, sign_up, with_server }

with scenarios

test "only an admin can create a team" {
  with_server(() => {
    (ann, root) = (sign_up("ann"), log_in("root"))
    expect anonymous().put("/teams/web", `{"owner":"ann"}`).status() == 401
    expect ann.put("/teams/web", `{"owner":"ann"}`).status() == 403
    expect root.put("/teams/No%20Good", `{"owner":"ann"}`).status() == 404
    expect root.put("/teams/web", `{"owner":"nobody"}`).status() == 404
    expect root.put("/teams/web", `{"owner":"ann"}`).status() == 204
    expect ann.get("/teams/web/members").json_at("members") == `[{"name":"ann","role":"owner"}]`
  })
}

test "only an owner says who is in a team" {
  with_server(() => {
    web = new_team("web")
    (bo, outsider) = (add_member(web, "bo", "reviewer"), sign_up("cy"))
    expect bo.put("/teams/web/members/bo", `{"role":"owner"}`).status() == 403
    expect outsider.put("/teams/web/members/cy", `{"role":"owner"}`).status() == 404
    expect web.owner.delete("/teams/web/members/cy").status() == 404
    expect web.owner.delete("/teams/web/members/bo").status() == 204
    expect bo.get("/teams/web/members").status() == 404
  })
}

test "an admin can give a team an owner again" {
  with_server(() => {
    web = new_team("web")
    _ = add_member(web, "bo", "owner")
    expect web.owner.delete("/teams/web/members/web-owner").status() == 204
    expect web.owner.get("/teams/web/members").status() == 404
    expect log_in("root").put("/teams/web", `{"owner":"web-owner"}`).status() == 204
    expect web.owner.get("/teams/web/members").int_at("members.size") == 2
  })
}

test "a team's last owner can't leave or become a reviewer" {
  with_server(() => {
    (web, _) = (new_team("web"), new_team("web2"))
    _ = add_member(web, "bob", "reviewer")
    for reply in [
      web.owner.delete("/teams/web/members/web-owner"),
      scenes.set_role(web, "web-owner", "reviewer"),
    ] {
      expect reply.status() == 409 and reply.text_at("error") == "last_owner"
    }

    expect web.ci.get("/teams/web").status() == 200
    expect scenes.set_role(web, "web-owner", "owner").status() == 204

    expect scenes.set_role(web, "bob", "owner").status() == 204
    expect web.owner.delete("/teams/web/members/web-owner").status() == 204
    expect web.ci.get("/teams/web").status() == 401
  })
}

test "of two owners who step down at once, one stays" {
  with_server(() => {
    web = new_team("web")
    bob = add_member(web, "bob", "owner")
    (first, second) = simulate(only: [], () => {
      tasks.all(
        () => scenes.set_role(web, "web-owner", "reviewer"),
        () => bob.delete("/teams/web/members/bob"),
      )
    })

    expect [first, second].map(reply => reply.status()).sorted() == [204, 409]
  })
}
