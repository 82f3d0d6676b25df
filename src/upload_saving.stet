// The change that saves an upload as a run.
import codec
import error
import json
import sha256
import server/attachments { File }
import server/http { Response, SignedIn }
import server/private_rows { Private }
import server/rules
import server/saved_state { Tx }
import ./access { Pass }
import ./comparing
import ./main_line { Baseline }
import ./runs
import ./staging { Staged }
import ./state { Run, Snapshot, State, database, is_within_quota }
import ./upload_form { Upload }
import ./upload_plan { UploadPlan }

pub type Attempt =
  // The upload has a run, which is new or is the same as an earlier one.
  | saved(Response)
  // Its merge base has been forgotten since it was planned, so it has to be refused. This isn't a
  // failure, since that would undo the change, which gives back its files' room before the reply.
  | history_is_gone
  // No run has one of the contents that it was going to share. Nothing was changed.
  | content_is_gone

pub fn try_saving(
  caller: SignedIn<Text>,
  team: Str,
  sent: Upload,
  plan: UploadPlan,
  staged: Staged,
) -> Attempt {
  database.change(rules.caller(caller), (state, tx) => {
    pass = access.admit_writer(state, tx, caller, team, :upload)
    var files = plan.shared_files_now(state, pass) else return Attempt.content_is_gone
    for hash, file in staged.files { files[hash] = file }

    // From here on, a staged file is freed unless this change saves a run that has it.
    staged.release(edit state)

    if not state.main_lines.knows(team, sent.merge_base) { return Attempt.history_is_gone }
    baseline = state.main_lines.baseline_for(team, sent.merge_base)
    run = Run {
      commit: sent.commit,
      merge_base: sent.merge_base,
      baseline,
      fingerprint: fingerprint_of(sent, baseline),
      uploaded_at: tx.now,
    }

    // A client that got no reply sends the same upload again.
    if state.runs.find(it => it.fingerprint, (team, run.fingerprint)) is some(((_, id), earlier)) {
      return Attempt.saved(http.json_of(200, runs.view(team, id, pass.open(earlier))))
    }

    id = tx.new_id()
    save_run(edit state, edit tx, pass, id, run, sent, files)
    Attempt.saved(http.json_of(201, runs.view(team, id, run)))
  })
}

// Two uploads have the same fingerprint if they would get the same report.
fn fingerprint_of(upload: Upload, baseline: Baseline?) -> Text {
  var parts: List<Text> = [upload.commit, upload.merge_base, baseline?.run_id else ""]
  for output in upload.outputs { parts.extend([output.name, output.sha256]) }
  codec.hex(sha256.sha256(json.encode(parts)))
}

fn save_run(
  edit state: State,
  edit tx: Tx,
  pass: Pass,
  id: Str,
  run: Run,
  upload: Upload,
  files: Map<Text, File>,
) {
  team = pass.team()
  for output in upload.outputs {
    invariant every key: (Text, Text, Text) {
      identical(state.snapshots.row(key), (old state).snapshots.row(key))
        or (key.0 == team and key.1 == id and (old state).snapshots.row(key) is none)
    }

    file = files.get(output.sha256) else panic("each content was stored, now or earlier")
    snapshot = Snapshot { file, format: output.format }
    state.snapshots.insert((team, id, output.name), Private(team, snapshot))
  }

  state.runs.insert((team, id), Private(team, run))
  if not is_within_quota(state.runs.count_under(team), state.snapshots.count_under(team)) {
    fail error.forbidden("delete some of the team's old runs", code: "over_quota")
  }

  comparing.schedule(state, edit tx, pass, id)
}
