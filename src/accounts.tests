import json
import server/scenarios { Reply, anonymous, as_user, start }
import ./scenes { new_team, set_role, sign_up, with_scene, with_server }

with scenarios

fn post_login(path: Str, name: Str) -> Reply {
  anonymous()
    .post(path, json.object().put("name", name).put("password", "a long password").finish())
}

test "logging out ends that session, and no other session or key" {
  with_scene(scene => {
    second = scenes.log_in("ann")
    expect second.get("/teams/web").status() == 200
    expect second.post("/logout", "").status() == 204
    expect second.get("/teams/web").status() == 401
    for caller in [scene.ann, scene.team.ci] { expect caller.get("/teams/web").status() == 200 }
  })
}

test "a new ADMIN_PASSWORD is ignored for an admin who exists" {
  with_server(() => {
    start(["ADMIN_NAME=root", "ADMIN_PASSWORD=another password"])
    for (password, status) in [("root+password", 200), ("another+password", 401)] {
      expect anonymous().post("/login", "name=root&password={password}", :form).status() == status
    }
  })
}

test "a name with @ can't sign up, and one without can join a team" {
  with_server(() => {
    web = new_team("web")
    for name in ["bob@example.com", "d@e", "@eve"] {
      refusal = post_login("/join", name)
      expect refusal.status() == 400
      expect refusal.text_at("message") == "choose a name without @"
      expect post_login("/login", name).status() == 401
    }

    expect anonymous().post("/join", "name=d%40e&password=a+long+password", :form).status() == 400

    bob = sign_up("bob.smith")
    expect set_role(web, "bob.smith", "reviewer").status() == 204
    expect bob.get("/teams/web/runs").status() == 200
  })
}

// Only the admin's settings can still make an account like those that an older release allowed.
test "an account that has @ in its name still logs in, and can be in a team" {
  with_server(() => {
    web = new_team("web")
    name = each("@eve", "root@example.com")
    start(["ADMIN_NAME={name}", "ADMIN_PASSWORD=a long password"])
    expect set_role(web, name, "reviewer").status() == 204
    start([])
    expect as_user(name).with_login(post_login("/login", name)).get("/teams/web/runs").status()
      == 200
  })
}

// Names are made of pieces that mean something in an address, a path or a form.
const pieces: List<Text> = [
  "bob", "Bob", "@", "＠", "example.com", ".", "+", " ", "%40", "/", "\\", "?", "#", ":", "é", "\"",
]

test "whoever can sign up can be added to a team and removed, and anyone else has no account" (
  names: [List<u8>; 8],
) {
  set_time_limit(2m)
  with_server(() => {
    web = new_team("web")
    for picks in names {
      name = picks.first_items(4).map(pick => pieces[pick % pieces.size]).join("")
      joined = post_login("/join", name)
      if joined.status() == 409 { continue }  // It was drawn before.
      if joined.status() != 200 {
        expect joined.status() == 400
        expect post_login("/login", name).status() == if name.is_blank() { 400 } else { 401 }
        continue
      }

      person = as_user("person").with_login(joined)
      expect set_role(web, name.percent_encode(), "reviewer").status() == 204
      expect person.get("/teams/web/runs").status() == 200
      expect web.owner.delete("/teams/web/members/{name.percent_encode()}").status() == 204
      expect person.get("/teams/web/runs").status() == 404
    }
  })
}
