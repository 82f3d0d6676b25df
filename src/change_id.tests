// There are few of each, so that two changes often differ in just one part.
const names: List<Text> = ["a", "A", `a","none`]

const versions: List<Digest?> = [
  none,
  Digest { size: 0, sha256: "e" },
  Digest { size: 1, sha256: "x" },
  Digest { size: 1, sha256: "y" },
  Digest { size: 2, sha256: "x" },
]

fn outputs_with(name: Text, version: Digest?) -> Outputs {
  if version is some(digest) { Map.of_pairs([(name, digest)]) } else { Outputs() }
}

test "each name, with each version before and after, has an id of its own" {
  var ids = Set<ChangeId>()
  for name in names {
    for before in versions {
      for after in versions {
        (baseline, run) = (outputs_with(name, before), outputs_with(name, after))
        found = of_changes(diff.compare(run, baseline), run, baseline)
        expect found.has(name) == (before != after)
        ids.extend(found.values())
      }
    }
  }

  expect ids.size == names.size * versions.size * (versions.size - 1)
}

test "once the baseline is deleted, a changed name isn't taken for an added one" {
  run = Map.of(names, name => (name, Digest { size: 1, sha256: "x" }))
  found = of_changes(Diff { changed: ["A"], added: ["a"], removed: ["b"] }, run, Outputs())
  expect found.keys() == ["a"]
}

// Saved ids have to go on matching new ones.
expect id_of("a", none, Digest { size: 1, sha256: "x" })
  == "fa5c40c8b5b8e911759f398a89df32064aef26419f1582d55e491ffb822dd480"
