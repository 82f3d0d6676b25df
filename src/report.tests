test "a report that an older release saved keeps its acceptances, and none is carried" {
  diff = Diff { changed: ["a"], added: ["b"] }
  report = upgraded(ReportV1 { diff, accepted_by: Map.of_pairs([("a", "ann")]) })
  expect report == Report { diff, accepted: Map.of_pairs([("a", Acceptance { reviewer: "ann" })]) }
}
