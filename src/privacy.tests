import server/scenarios
import server/two_worlds
import ./scenes { new_team, send_history, send_run, with_server }

// This plays one scene with a secret and without it, and compares all that the outsider is sent. It
// tries each of the scene's words in each input of each route, so keep the scene short.
test "an outsider can't tell that a team has uploaded a run" with scenarios {
  set_time_limit(5m)
  is_key = each(false, true)
  two_worlds.run(with_server, worlds => {
    (web, app) = (new_team("web"), new_team("app"))
    _ = send_history(web, "m1")
    outsider = if is_key { app.ci } else { app.owner }
    _ = worlds.secretly(owner: web.owner, outsiders: [outsider], () => send_run(web, "m1", "m1", [
      ("m1", "m1"),
    ]))

    // A team's only owner can't be removed, so the search finds no arguments for this by itself.
    _ = outsider.delete("/teams/web/members/web-owner")
  })
}
