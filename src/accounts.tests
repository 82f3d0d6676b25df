import json
import server/scenarios { Reply, anonymous, as_user, start }
import ./scenes { new_team, set_role, sign_up, with_server }

with scenarios

fn post_login(path: Str, name: Str) -> Reply {
  anonymous()
    .post(path, json.object().put("name", name).put("password", "a long password").finish())
}

test "a name with @ can't sign up, and one without can join a team" {
  with_server(() => {
    web = new_team("web")
    for name in ["bob@example.com", "d@e", "@eve"] {
      refusal = post_login("/join", name)
      expect refusal.status() == 400
      expect refusal.text_at("message") == "choose a name without @"
      expect post_login("/login", name).status() == 401
    }

    expect anonymous().post("/join", "name=d%40e&password=a+long+password", :form).status() == 400

    bob = sign_up("bob.smith")
    expect set_role(web, "bob.smith", "reviewer").status() == 204
    expect bob.get("/teams/web/runs").status() == 200
  })
}

// Only the admin's settings can still make an account like those that an older release allowed.
test "an account that has @ in its name still logs in, and can be in a team" {
  with_server(() => {
    web = new_team("web")
    name = each("@eve", "root@example.com")
    start(["ADMIN_NAME={name}", "ADMIN_PASSWORD=a long password"])
    expect set_role(web, name, "reviewer").status() == 204
    start([])
    expect as_user(name).with_login(post_login("/login", name)).get("/teams/web/runs").status()
      == 200
  })
}
