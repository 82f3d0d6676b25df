import server/scenarios
import ./scenes { new_team, send_history, with_server }

with scenarios

test "a history is refused if it doesn't fit the team's own" {
  with_server(() => {
    (web, app) = (new_team("web"), new_team("app"))
    expect send_history(web, "c\nb\r\na\n").status() == 204
    expect send_history(web, "e d").text_at("error") == "history_gap"
    expect send_history(web, "c a").text_at("error") == "history_conflict"
    expect send_history(app, "c a").status() == 204
    for malformed in ["", "d c!", "d".repeat(65)] {
      expect send_history(web, malformed).status() == 400
    }

    expect send_history(web, "a ".repeat(10_001)).status() == 413
  })
}

test "an owner can start the history again" {
  with_server(() => {
    web = new_team("web")
    expect send_history(web, "a b").status() == 204
    expect web.ci.delete("/teams/web/main-line").status() == 401
    expect web.owner.delete("/teams/web/main-line").status() == 204
    expect send_history(web, "b a").status() == 204
  })
}
