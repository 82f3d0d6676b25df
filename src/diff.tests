fn outputs(hashes: [(Text, Text)]) -> Outputs {
  Map.of(hashes, ((name, sha256)) => (name, Digest { size: 1, sha256 }))
}

test "each name goes in its category" {
  run = outputs([("edited", "2"), ("new", "1"), ("same", "1")])
  baseline = outputs([("edited", "1"), ("gone", "1"), ("same", "1")])
  expect compare(run, baseline)
    == Diff { unchanged: ["same"], changed: ["edited"], added: ["new"], removed: ["gone"] }
}

test "a renamed snapshot is added and removed, even if only its case differs" {
  expect compare(outputs([("A", "1")]), outputs([("a", "1")]))
    == Diff { added: ["A"], removed: ["a"] }
}

test "either side may be empty" {
  expect compare(outputs([("a", "1")]), outputs([])) == Diff { added: ["a"] }
  expect compare(outputs([]), outputs([("a", "1")])) == Diff { removed: ["a"] }
  expect compare(outputs([]), outputs([])) == Diff {}
}
