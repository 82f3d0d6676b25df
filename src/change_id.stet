// Tells when two runs have the same change, whatever their commits and baselines.
import codec
import json
import sha256
import ./diff { Diff, Digest, Outputs }

// A hash of a change's name and both of its versions.
pub type ChangeId = Text

// The id of each of a report's changes, by name.
pub type ChangeIds = Map<Text, ChangeId>

// `baseline` is empty if it's been deleted. Only the added names get an id then, since nothing says
// what the others were before.
pub fn of_changes(diff: Diff, run: Outputs, baseline: Outputs) -> ChangeIds {
  var ids = ChangeIds()
  for name in diff.added { ids[name] = id_of(name, none, run.get(name)) }
  for name in diff.changed + diff.removed {
    if baseline.get(name) is some(before) { ids[name] = id_of(name, before, run.get(name)) }
  }

  ids
}

// The ids of just these names' changes, in a run that isn't approved.
pub fn only(ids: ChangeIds, names: [Text]) -> ChangeIds {
  claim every name in names { ids.has(name) }
  claim every name: Text {
    result.get(name) == if names.has(name) { ids.get(name) } else { none }
  }

  var chosen = ChangeIds()
  for name in names {
    chosen[name] = ids.get(name)
      else panic("a run that isn't approved has its baseline, so each change has an id")
  }

  chosen
}

// These ids are saved, so changing how they're made would stop older changes from matching.
fn id_of(name: Str, before: Digest?, after: Digest?) -> ChangeId {
  parts: List<Text> = [name, version_text(before), version_text(after)]
  codec.hex(sha256.sha256(json.encode(parts)))
}

fn version_text(version: Digest?) -> Text {
  digest = version else return "none"
  "{digest.size} {digest.sha256}"
}
