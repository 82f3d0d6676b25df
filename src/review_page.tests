import server/scenarios
import ./scenes {
  add_baseline, compared, headings_in, new_team, report_of, send_history, upload, with_scene,
  with_server,
}

with scenarios

test "the page names the baseline, and shows both versions of a change" {
  with_server(() => {
    web = new_team("web")
    _ = send_history(web, "m2 m1")
    on_main = add_baseline(web, "m1", [("<b>", "old"), ("gone", "1"), ("same", "1")])
    run = upload(web, "b1", "m2", [("<b>", "new"), ("logo", "GIF89a\0"), ("same", "1")])
    html = web.owner.get(report_of(web, run).text_at("run.review_path")).body

    expect html.contains("<code>m1</code>, 1 commit before the merge base")
    expect html.contains("1 changed, 1 added, 1 removed and 1 unchanged")
    for heading in ["Changed: &lt;b&gt;", "Added: logo", "Removed: gone"] {
      expect html.contains(heading)
    }

    for side in [on_main, run] { expect html.contains("src=\"{side}/snapshot?name=%3Cb%3E\"") }
    expect html.contains("<img src=\"{run}/snapshot?name=logo\"")
  })
}

test "the page says if there was no baseline, and only links to a binary snapshot" {
  with_scene(scene => {
    run = compared(scene.team, "b1", "m1", [("a", "\0\u{1}\u{2}")])
    html = scene.ann.get(scene.ann.get(run).text_at("run.review_path")).body
    expect html.contains("There was no baseline at or before the merge base")
    expect html.contains("3 bytes") and html.contains("href=\"{run}/snapshot?name=a\"")
    expect not html.contains("<img") and not html.contains("<iframe")

    download = scene.ann.get("{run}/snapshot?name=a")
    expect download.bytes() == [0, 1, 2]
    expect download.header("content-type") == "application/octet-stream"
  })
}

test "a long report has several pages" {
  with_server(() => {
    web = new_team("web")
    _ = send_history(web, "m1")
    run = upload(web, "b1", "m1", List.filled_by(101, number => ("{number}", "")))
    first_page = report_of(web, run).text_at("run.review_path")

    html = web.owner.get(first_page).body
    expect html.count("<section") == 100 and html.contains("{first_page}?from=100")
    last = web.owner.get("{first_page}?from=100").body
    expect last.count("<section") == 1 and not last.contains("More changes")
    expect web.owner.get("{first_page}?from=102").status() == 404
  })
}

test "each change has its own category, wherever the page begins" {
  with_server(() => {
    web = new_team("web")
    _ = send_history(web, "m1")
    _ = add_baseline(web, "m1", [("a", "1"), ("b", "1"), ("e", "1"), ("f", "1")])
    run = upload(web, "b1", "m1", [("a", "2"), ("b", "2"), ("c", "1"), ("d", "1")])
    first_page = report_of(web, run).text_at("run.review_path")

    headings = ["Changed: a", "Changed: b", "Added: c", "Added: d", "Removed: e", "Removed: f"]
    for from in 0..headings.size {
      html = web.owner.get("{first_page}?from={from}").body
      for at, heading in headings { expect html.contains(heading) == (at >= from) }
    }
  })
}

test "carried changes come after all the others, across the pages" {
  with_server(() => {
    web = new_team("web")
    _ = send_history(web, "m1")
    _ = add_baseline(web, "m1", [("a", "1"), ("b", "1"), ("y", "1"), ("z", "1")])
    earlier = compared(web, "b1", "m1", [("a", "2"), ("b", "1"), ("c", "1"), ("z", "1")])
    expect web.owner.post("{earlier}/accept-all", "").status() == 200

    new_files: List<(Text, Text)> = List.filled_by(99, number => ("n{number.zero_pad(2)}", ""))
    run = upload(web, "b2", "m1", new_files + [("a", "2"), ("b", "2"), ("c", "1")])
    link = report_of(web, run).text_at("run.review_path")

    // One that's accepted in this run keeps its place.
    expect web.owner.post("{run}/accept", `{"names":["b"]}`).status() == 200
    (first, second) = (web.owner.get(link).body, web.owner.get("{link}?from=100").body)
    expect headings_in(first) == ["Changed: b"] + new_files.map(((name, _)) => "Added: {name}")
    expect headings_in(second) == ["Removed: z", "Changed: a", "Added: c", "Removed: y"]
    for html in [first, second] { expect html.contains("3 were carried") }
  })
}

test "a carried change names its reviewer, and links to their run until that's deleted" {
  with_server(() => {
    web = new_team("web")
    _ = send_history(web, "m1")
    earlier = upload(web, "b1", "m1", [("a", "1")])
    earlier_link = report_of(web, earlier).text_at("run.review_path")
    expect web.owner.post("{earlier}/accept-all", "").status() == 200
    expect not web.owner.get(earlier_link).body.contains("carried")

    link = report_of(web, upload(web, "b2", "m1", [("a", "1")])).text_at("run.review_path")
    html = web.owner.get(link).body
    expect html.contains("1 was carried")
    expect html.contains("Accepted by web-owner, and carried from <a href=\"{earlier_link}\">")

    expect web.owner.delete(earlier).status() == 204
    later = web.owner.get(link).body
    expect later.contains("Accepted by web-owner, and carried from a run that's been deleted")
    expect not later.contains(earlier_link)
  })
}
