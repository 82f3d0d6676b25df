// Sorts the names of a run and its baseline into the four categories.

// Stands for a snapshot's bytes.
pub data Digest { size: Size, sha256: Text }

// A run's snapshots, by name.
pub type Outputs = Map<Text, Digest>

pub data Diff {
  unchanged: List<Text> = [],
  changed: List<Text> = [],
  added: List<Text> = [],
  removed: List<Text> = [],
}

// Each list keeps the order that its names have in the outputs.
pub fn compare(run: Outputs, baseline: Outputs) -> Diff {
  claim every name: Text {
    result.unchanged.has(name) == (run.has(name) and run.get(name) == baseline.get(name))
  }

  claim every name: Text {
    result.changed.has(name)
      == (run.has(name) and baseline.has(name) and run.get(name) != baseline.get(name))
  }

  claim every name: Text {
    result.added.has(name) == (run.has(name) and not baseline.has(name))
  }

  claim every name: Text {
    result.removed.has(name) == (baseline.has(name) and not run.has(name))
  }

  // No name is lost, listed twice or made up.
  claim every name: Text {
    times_listed(result, name) == if run.has(name) or baseline.has(name) { 1 } else { 0 }
  }

  var diff = Diff {}
  for name, digest in run {
    invariant every other: Text {
      times_listed(diff, other) == if run.has(other) and not _rest.has(other) { 1 } else { 0 }
    }

    match baseline.get(name) {
      none => diff.added.push(name)
      some(earlier) if earlier == digest => diff.unchanged.push(name)
      some(_) => diff.changed.push(name)
    }
  }

  for name, _ in baseline {
    invariant every other: Text {
      times_listed(diff, other)
        == if run.has(other) or (baseline.has(other) and not _rest.has(other)) { 1 } else { 0 }
    }

    if not run.has(name) { diff.removed.push(name) }
  }

  diff
}

pub spec fn times_listed(diff: Diff, name: Text) -> Int {
  diff.unchanged.count(listed => listed == name)
    + diff.changed.count(listed => listed == name)
    + diff.added.count(listed => listed == name)
    + diff.removed.count(listed => listed == name)
}
