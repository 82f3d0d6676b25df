// Works out which of an upload's contents have to be stored. That's done before the change that
// saves its run, since all other writers wait for that.
import server/attachments { File }
import ./access { Pass }
import ./contents
import ./staging { Staged }
import ./state { State }
import ./upload_form { Upload }

// `shared_files` has the contents that the team has already, by hash, which were found in
// `source_runs`. `outputs_to_store` has the position of one output for each of the rest that isn't
// staged yet.
pub type UploadPlan {
  shared_files: Map<Text, File> = Map(),
  source_runs: Set<Text> = Set(),
  pub readonly outputs_to_store: List<Int> = [],
}

pub fn make(state: State, pass: Pass, upload: Upload, staged: Staged) -> UploadPlan {
  var plan = UploadPlan {}, seen = Set.of(staged.files.keys())
  for at, output in upload.outputs {
    if seen.has(output.sha256) { continue }
    seen.add(output.sha256)

    match contents.find_in_runs(state, pass, output.sha256) {
      some((run_id, file)) => {
        plan.shared_files[output.sha256] = file
        plan.source_runs.add(run_id)
      }
      none => plan.outputs_to_store.push(at)
    }
  }

  plan
}

// If a source has been deleted, other runs usually have its contents too. Returns none if not.
pub fn UploadPlan.shared_files_now(self, state: State, pass: Pass) -> Map<Text, File>? {
  if @source_runs.all(id => state.runs.has((pass.team(), id))) { return @shared_files }

  var files = Map<Text, File>()
  for hash, _ in @shared_files {
    files[hash] = (try contents.find_in_runs(state, pass, hash)).1
  }

  files
}
