import server/scenarios { anonymous }
import ./scenes { add_member, log_in, new_team, sign_up, with_server }

with scenarios

test "only an admin can create a team" {
  with_server(() => {
    (ann, root) = (sign_up("ann"), log_in("root"))
    expect anonymous().put("/teams/web", `{"owner":"ann"}`).status() == 401
    expect ann.put("/teams/web", `{"owner":"ann"}`).status() == 403
    expect root.put("/teams/No%20Good", `{"owner":"ann"}`).status() == 404
    expect root.put("/teams/web", `{"owner":"nobody"}`).status() == 404
    expect root.put("/teams/web", `{"owner":"ann"}`).status() == 204
    expect ann.get("/teams/web/members").json_at("members") == `[{"name":"ann","role":"owner"}]`
  })
}

test "only an owner says who is in a team" {
  with_server(() => {
    web = new_team("web")
    (bo, outsider) = (add_member(web, "bo", "reviewer"), sign_up("cy"))
    expect bo.put("/teams/web/members/bo", `{"role":"owner"}`).status() == 403
    expect outsider.put("/teams/web/members/cy", `{"role":"owner"}`).status() == 404
    expect web.owner.delete("/teams/web/members/cy").status() == 404
    expect web.owner.delete("/teams/web/members/bo").status() == 204
    expect bo.get("/teams/web/members").status() == 404
  })
}

test "an admin can give a team an owner again" {
  with_server(() => {
    web = new_team("web")
    expect web.owner.delete("/teams/web/members/web-owner").status() == 204
    expect web.owner.get("/teams/web/members").status() == 404
    expect log_in("root").put("/teams/web", `{"owner":"web-owner"}`).status() == 204
    expect web.owner.get("/teams/web/members").int_at("members.size") == 1
  })
}
