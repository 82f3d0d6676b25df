// Compares the snapshots that are stored for a run with those of its baseline. `State.rules`
// uses these too, so they take a Reader where other modules take a Pass.
import server/private_rows { Reader }
import ./access
import ./change_id { ChangeIds }
import ./diff { Diff, Digest, Outputs, times_listed }
import ./main_line { Baseline }
import ./state { State }

pub fn compare(state: State, reader: Reader, run_id: Str, baseline: Baseline?) -> Diff {
  // No stored snapshot goes missing, and no name is made up or listed twice.
  claim every name: Text {
    times_listed(result, name)
      == if stored(state, reader, run_id, name) is none
          and stored_in(state, reader, baseline, name) is none {
            0
          } else {
            1
          }
  }

  claim every name: Text {
    match (stored_in(state, reader, baseline, name), stored(state, reader, run_id, name)) {
      (some(was), some(now)) => if was == now {
        result.unchanged.has(name)
      } else {
        result.changed.has(name)
      }
      (none, some(_)) => result.added.has(name)
      (some(_), none) => result.removed.has(name)
      (none, none) => true
    }
  }

  diff.compare(outputs_of(state, reader, run_id), outputs_in(state, reader, baseline))
}

// `found` is what `compare` gave for this run.
pub fn change_ids(
  state: State,
  reader: Reader,
  run_id: Str,
  baseline: Baseline?,
  found: Diff,
) -> ChangeIds {
  change_id.of_changes(
    found,
    outputs_of(state, reader, run_id),
    outputs_in(state, reader, baseline),
  )
}

fn outputs_in(state: State, reader: Reader, baseline: Baseline?) -> Outputs {
  match baseline {
    some(chosen) => outputs_of(state, reader, chosen.run_id)
    none => Outputs()
  }
}

fn outputs_of(state: State, reader: Reader, run_id: Str) -> Outputs {
  claim every name: Text { result.get(name) == stored(state, reader, run_id, name) }

  var outputs = Outputs()
  for row in state.snapshots.all().under((reader.owner, run_id)) {
    invariant every name: Text {
      outputs.get(name)
        == if _rest.rows_left().has((reader.owner, run_id, name)) {
          none
        } else {
          stored(state, reader, run_id, name)
        }
    }

    file = access.open_as(reader, row.value()).file
    outputs[row.key().2] = Digest { size: file.blob.size, sha256: file.sha256 }
  }

  outputs
}

spec fn stored(state: State, reader: Reader, run_id: Str, name: Text) -> Digest? {
  snapshot = try state.snapshots.row((reader.owner, run_id, name))?.read(reader)
  Digest { size: snapshot.file.blob.size, sha256: snapshot.file.sha256 }
}

spec fn stored_in(state: State, reader: Reader, baseline: Baseline?, name: Text) -> Digest? {
  stored(state, reader, (try baseline).run_id, name)
}
