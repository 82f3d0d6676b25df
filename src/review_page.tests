import server/scenarios
import ./scenes { add_baseline, new_team, report_of, send_history, upload, with_server }

with scenarios

test "the page names the baseline, and shows both versions of a change" {
  with_server(() => {
    web = new_team("web")
    _ = send_history(web, "m2 m1")
    on_main = add_baseline(web, "m1", [("<b>", "old"), ("gone", "1"), ("same", "1")])
    run = upload(web, "b1", "m2", [("<b>", "new"), ("logo", "GIF89a\0"), ("same", "1")])
    html = web.owner.get(report_of(web, run).text_at("run.review_path")).body

    expect html.contains("<code>m1</code>, 1 commit before the merge base")
    expect html.contains("1 changed, 1 added, 1 removed and 1 unchanged")
    for heading in ["Changed: &lt;b&gt;", "Added: logo", "Removed: gone"] {
      expect html.contains(heading)
    }

    for side in [on_main, run] { expect html.contains("src=\"{side}/snapshot?name=%3Cb%3E\"") }
    expect html.contains("<img src=\"{run}/snapshot?name=logo\"")
  })
}

test "a long report has several pages" {
  with_server(() => {
    web = new_team("web")
    _ = send_history(web, "m1")
    run = upload(web, "b1", "m1", List.filled_by(101, number => ("{number}", "")))
    first_page = report_of(web, run).text_at("run.review_path")

    html = web.owner.get(first_page).body
    expect html.count("<section") == 100 and html.contains("{first_page}?from=100")
    last = web.owner.get("{first_page}?from=100").body
    expect last.count("<section") == 1 and not last.contains("More changes")
    expect web.owner.get("{first_page}?from=102").status() == 404
  })
}

test "each change has its own category, wherever the page begins" {
  with_server(() => {
    web = new_team("web")
    _ = send_history(web, "m1")
    _ = add_baseline(web, "m1", [("a", "1"), ("b", "1"), ("e", "1"), ("f", "1")])
    run = upload(web, "b1", "m1", [("a", "2"), ("b", "2"), ("c", "1"), ("d", "1")])
    first_page = report_of(web, run).text_at("run.review_path")

    headings = ["Changed: a", "Changed: b", "Added: c", "Added: d", "Removed: e", "Removed: f"]
    for from in 0..headings.size {
      html = web.owner.get("{first_page}?from={from}").body
      for at, heading in headings { expect html.contains(heading) == (at >= from) }
    }
  })
}
