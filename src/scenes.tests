// Helpers for the tests that run the real server on a simulated network, disk and clock.
import json
import multipart
import tasks
import server/scenarios { Reply, TestClient, anonymous, as_user, becomes_true, set_disk_fault }
import ./main

pub const admin_settings = ["ADMIN_NAME=root", "ADMIN_PASSWORD=root password"]

pub fn with_server(scene: fn()) { scenarios.run(main.main, settings: admin_settings, scene) }

pub fn sign_up(name: Str) -> TestClient {
  as_user(name).with_login(anonymous().post("/join", "name={name}&password={name}+password", :form))
}

pub fn log_in(name: Str) -> TestClient {
  as_user(name)
    .with_login(anonymous().post("/login", "name={name}&password={name}+password", :form))
}

pub data TestTeam { path: Text, owner: TestClient, ci: TestClient }

pub fn new_team(name: Str) -> TestTeam {
  owner = sign_up("{name}-owner")
  set_up_team(log_in("root"), owner, name)
}

pub fn set_up_team(admin: TestClient, owner: TestClient, name: Str) -> TestTeam {
  path = "/teams/{name}"
  expect admin.put(path, json.object().put("owner", owner.name).finish()).status() == 204
  with_new_key(path, owner, "{name}-ci")
}

// Returns the team at `path`, with a key that `owner` makes as its CI.
pub fn with_new_key(path: Str, owner: TestClient, label: Str) -> TestTeam {
  key = owner.post("{path}/keys", "label={label}", :form).text_at("key")
  TestTeam { path, owner, ci: as_user(label).with_header("authorization", "Bearer {key}") }
}

pub fn add_member(team: TestTeam, name: Str, role: Str) -> TestClient {
  member = sign_up(name)
  expect set_role(team, name, role).status() == 204
  member
}

pub fn set_role(team: TestTeam, name: Str, role: Str) -> Reply {
  team.owner.put("{team.path}/members/{name}", json.object().put("role", role).finish())
}

// `commits` are newest first.
pub fn send_history(team: TestTeam, commits: Str) -> Reply {
  team.ci.post("{team.path}/main-line", commits, :text)
}

// `files` has each snapshot's name and contents.
pub fn send_run(team: TestTeam, commit: Str, merge_base: Str, files: [(Text, Text)]) -> Reply {
  var parts: List<multipart.Part> = [:field("commit", commit), :field("merge_base", merge_base)]
  for (name, contents) in files { parts.push(:file(name, "file", "", contents)) }
  form = multipart.encode(parts) catch _ { panic("a test's form can be encoded") }
  team.ci.with_header("content-type", form.content_type)
    .call_with_bytes("POST", "{team.path}/runs", form.body)
}

// Returns the new run's path.
pub fn upload(team: TestTeam, commit: Str, merge_base: Str, files: [(Text, Text)]) -> Text {
  reply = send_run(team, commit, merge_base, files)
  expect reply.status() == 201
  "{team.path}/runs/{reply.text_at("id")}"
}

// The same, once the run has its report.
pub fn compared(team: TestTeam, commit: Str, merge_base: Str, files: [(Text, Text)]) -> Text {
  run = upload(team, commit, merge_base, files)
  _ = report_of(team, run)
  run
}

// Uploads a main-line run, waits for its report and approves it. Returns its path.
pub fn add_baseline(team: TestTeam, commit: Str, files: [(Text, Text)]) -> Text {
  run = compared(team, commit, commit, files)
  expect team.owner.post("{run}/approve", "").status() == 204
  run
}

pub const backlog_size = 100

// Gives the team empty runs from m1, so that its next run stays queued. This slows the disk, so
// that reports are saved more slowly than the runs come in, until the caller sets its fault to
// `:ok`.
pub fn add_backlog(team: TestTeam) {
  set_disk_fault(:slow(1s))
  tasks.each_index(backlog_size, number => _ = upload(team, "backlog{number}", "m1", []))
}

// Waits until the run at this path has been compared.
pub fn report_of(team: TestTeam, run: Str) -> Reply {
  expect becomes_true(1m, () => team.ci.get(run).json_at("report") != "null")
  team.ci.get(run)
}

pub fn prune_once(by: TestClient, team: TestTeam, keep: Int) -> Reply {
  by.post("{team.path}/prune", json.object().put("keep", keep).finish())
}

// Calls until `more` is false, and returns how many runs were deleted in all.
pub fn prune(team: TestTeam, keep: Int) -> Int {
  var deleted = 0
  loop {
    reply = prune_once(team.owner, team, keep)
    expect reply.status() == 200
    deleted += reply.int_at("deleted")
    if reply.json_at("more") == "false" { return deleted }
    expect reply.int_at("deleted") > 0
  }
}

// The paths of the team's newest 200 runs, newest first.
pub fn listed(team: TestTeam) -> List<Text> {
  reply = team.owner.get("{team.path}/runs?limit=200")
  List.filled_by(reply.int_at("runs.size"), at => {
    "{team.path}/runs/{reply.text_at("runs.{at}.id")}"
  })
}

// The heading of each change on a review page, in order.
pub fn headings_in(html: Str) -> List<Text> {
  html.split_text("<h3>").list()[1..].map(rest => rest.cut('<').0)
}

// A team whose history is m3, m2 and m1, newest first. Its owner is Ann, and Bob reviews for it.
pub data Scene { team: TestTeam, ann: TestClient, bob: TestClient, pushes: Int = 0 }

// Starts a server that has one such team, named web.
pub fn with_scene(play: fn(edit Scene)) {
  with_server(() => {
    var scene = new_scene("web", sign_up("ann"), sign_up("bob"))
    play(edit scene)
  })
}

pub fn new_scene(name: Str, ann: TestClient, bob: TestClient) -> Scene {
  team = set_up_team(log_in("root"), ann, name)
  expect set_role(team, "bob", "reviewer").status() == 204
  expect send_history(team, "m3 m2 m1").status() == 204
  Scene { team, ann, bob }
}

// "a=1 b=2" is a run whose snapshot a holds "1", and b "2".
pub fn files_of(snapshots: Str) -> List<(Text, Text)> {
  snapshots.words().map(word => {
    (name, contents) = word.cut('=')
    (name, contents else panic("each snapshot has contents"))
  })
}

// Uploads a branch run with a new commit. Returns its path, once it has its report.
pub fn Scene.push(edit self, snapshots: Str = "a=1", from: Str = "m1") -> Text {
  @pushes += 1
  compared(@team, "b{@pushes}", from, files_of(snapshots))
}

pub fn Scene.add_baseline(self, commit: Str, snapshots: Str) -> Text {
  add_baseline(@team, commit, files_of(snapshots))
}
