import server/scenarios { anonymous }
import ./scenes { new_team, report_of, send_history, upload, with_server }

with scenarios

const owner_login = "name=web-owner&password=web-owner+password"

test "a reviewer follows the link, logs in, accepts the changes and approves the run" {
  with_server(() => {
    web = new_team("web")
    _ = send_history(web, "m1")
    run = upload(web, "m1", "m1", [("a", "1"), ("b", "2"), ("c", "3")])
    link = report_of(web, run).text_at("run.review_path")

    var browser = anonymous().with_cookies()
    expect browser.get_cross_site(link).body.contains("action=\"{link}/login\"")
    wrong = browser.post("{link}/login", "name=web-owner&password=a+guess")
    expect wrong.status() == 401 and wrong.body.contains("password is wrong")

    html = browser.post("{link}/login", owner_login).body
    for action in ["accept", "accept-all", "approve"] {
      expect html.contains("action=\"{link}/{action}\"")
    }

    expect browser.post("{link}/accept", "name=a&from=0").body.count("Accepted by web-owner") == 1
    expect browser.post("{link}/accept-all", "").body.contains("Nothing is left to review")
    expect browser.post("{link}/approve", "").body.contains("web-owner approved this run")
    expect web.ci.get("/teams/web").int_at("runs.approved") == 1
  })
}

test "another site can't press the buttons, and an outsider gets a 404 page" {
  with_server(() => {
    (web, app) = (new_team("web"), new_team("app"))
    _ = send_history(web, "m1")
    run = upload(web, "b1", "m1", [("a", "1")])
    link = report_of(web, run).text_at("run.review_path")

    var browser = anonymous().with_cookies()
    expect not browser.post("{link}/login", owner_login).body.contains("/approve")
    for action in ["accept-all", "withdraw-all"] {
      expect browser.post_cross_site("{link}/{action}", "").status() == 403
    }

    expect report_of(web, run).text_at("run.status") == "needs_review"

    refused = app.owner.get(link)
    expect refused.status() == 404 and refused.header("content-type").starts_with("text/html")
  })
}

test "a reviewer withdraws one acceptance or all, until the run is approved" {
  with_server(() => {
    web = new_team("web")
    _ = send_history(web, "m1")
    run = upload(web, "m1", "m1", [("a", "1"), ("b", "2"), ("c", "3")])
    link = report_of(web, run).text_at("run.review_path")
    (one, all) = ("action=\"{link}/withdraw\"", "action=\"{link}/withdraw-all\"")

    var browser = anonymous().with_cookies()
    expect not browser.post("{link}/login", owner_login).body.contains(one)
    accepted = browser.post("{link}/accept-all", "").body
    expect accepted.count(one) == 3 and accepted.count(all) == 1

    // It comes back to the page that it was on.
    rest = browser.post("{link}/withdraw", "name=b&from=1").body
    expect rest.count("<section") == 2 and rest.count(one) == 1
    expect web.ci.get(run).json_at("report.added.1.accepted_by") == "null"
    expect browser.post("{link}/withdraw-all", "").body.contains("Accept all 3 that are left")

    _ = browser.post("{link}/accept-all", "")
    approved = browser.post("{link}/approve", "").body
    expect approved.count("Accepted by") == 3 and not approved.contains("Withdraw")
    expect browser.post("{link}/withdraw-all", "").status() == 409
  })
}
