// Helpers for the tests that run the real server on a simulated network, disk and clock.
import json
import server/scenarios { Reply, TestClient, anonymous, as_user }
import ./main

pub fn with_server(scene: fn()) {
  scenarios.run(main.main, settings: ["ADMIN_NAME=root", "ADMIN_PASSWORD=root password"], scene)
}

pub fn sign_up(name: Str) -> TestClient {
  as_user(name).with_login(anonymous().post("/join", "name={name}&password={name}+password", :form))
}

pub fn log_in(name: Str) -> TestClient {
  as_user(name)
    .with_login(anonymous().post("/login", "name={name}&password={name}+password", :form))
}

pub data TestTeam { path: Text, owner: TestClient, ci: TestClient }

pub fn new_team(name: Str) -> TestTeam {
  (path, owner) = ("/teams/{name}", sign_up("{name}-owner"))
  expect log_in("root").put(path, json.object().put("owner", owner.name).finish()).status() == 204
  key = owner.post("{path}/keys", "label={name}-ci", :form).text_at("key")
  TestTeam { path, owner, ci: as_user("{name}-ci").with_header("authorization", "Bearer {key}") }
}

pub fn add_member(team: TestTeam, name: Str, role: Str) -> TestClient {
  member = sign_up(name)
  body = json.object().put("role", role).finish()
  expect team.owner.put("{team.path}/members/{name}", body).status() == 204
  member
}

// `commits` are newest first.
pub fn send_history(team: TestTeam, commits: Str) -> Reply {
  team.ci.post("{team.path}/main-line", commits, :text)
}
