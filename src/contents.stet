// Most snapshots are the same from run to run, so a team stores each content once. These find the
// file that has a content, by its hash.
import server/attachments { File }
import ./access { Pass }
import ./state { State }

// Returns the id of the team's newest run that has this content, and its file. An older release may
// have stored several copies. Since new runs all take the newest, the others go with their own
// runs.
pub fn find_in_runs(state: State, pass: Pass, hash: Str) -> (Text, File)? {
  alike = state.snapshots.all_with_key(it => it.content, (pass.team(), hash))
  ((_, run_id, _), snapshot) = try alike.reversed().limit(1).to_list().first()
  (run_id, pass.open(snapshot).file)
}

// Also looks at what the team's uploads have staged. Those files may be discarded at any moment, so
// only call this in a change that goes on to keep the file.
pub fn find_in_runs_or_staged(state: State, pass: Pass, hash: Str) -> File? {
  if find_in_runs(state, pass, hash) is some((_, file)) { return file }
  batches = state.staged.all_with_key(it => it.content, (pass.team(), hash)).limit(1).values()
  batches.first()?.files.first_where(file => file.sha256 == hash)
}
