// These tests find every route by themselves, and try it as every kind of caller.
import server/access_test { Customer }
import server/request_search
import server/scenarios
import ./scenes {
  add_baseline, add_member, log_in, new_team, prune_once, report_of, send_history, upload,
  with_server,
}

fn set_up_customer(name: Str) -> Customer {
  team = new_team(name)
  reviewer = add_member(team, "{name}-reviewer", "reviewer")
  spare = add_member(team, "{name}-spare", "owner")
  expect send_history(team, "{name}-2 {name}-1").status() == 204
  run = add_baseline(team, "{name}-1", [("{name}.txt", "{name} on main")])
  expect team.owner.get("{run}/snapshot?name={name}.txt").status() == 200
  expect reviewer.post("{report_of(team, run).text_at("run.review_path")}/approve", "").status()
    == 303
  branch = upload(team, "{name}-b", "{name}-2", [("{name}.txt", "{name} on a branch")])
  page = report_of(team, branch).text_at("run.review_path")
  expect reviewer.get(page).status() == 200
  expect reviewer.post("{branch}/accept", "\{\"names\":[\"{name}.txt\"]\}").status() == 200
  expect reviewer.post("{branch}/withdraw", "\{\"names\":[\"{name}.txt\"]\}").status() == 200
  expect reviewer.post("{page}/withdraw", "name={name}.txt", :form).status() == 303
  expect reviewer.post("{page}/accept", "name={name}.txt", :form).status() == 303
  expect prune_once(team.owner, team, 2).status() == 200
  Customer {
    people: [team.owner, reviewer, team.ci],
    staff: [log_in("root")],
    staff_only: ["PUT /teams/:team"],
    refused: [
      (reviewer, "/teams/:team/members/*"),
      (reviewer, "/teams/:team/keys/*"),
      (reviewer, "DELETE /teams/:team/*"),
      (reviewer, "POST /teams/:team/prune"),
      (team.ci, "DELETE /teams/:team/*"),
      (team.ci, "POST /teams/:team/prune"),
      (team.ci, "/teams/:team/members/*"),
      (team.ci, "/teams/:team/keys/*"),
    ],
    leavers: [(spare, team.owner.new_request("DELETE", "{team.path}/members/{name}-spare", ""))],
  }
}

test "each route keeps teams apart" with scenarios {
  set_time_limit(5m)

  // Accounts don't belong to teams, so an owner may add someone who is also in another one.
  access_test.run(with_server, set_up_customer, [
    :shared_input("PUT /teams/:team/members/:name", "name"),
  ])
}

test "no sequence of requests breaks a rule" (seed: request_search.Seed) with scenarios {
  set_time_limit(5m)
  request_search.run(with_server, seed, set_up_customer)
}
