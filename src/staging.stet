// Keeps an upload's new files until its run is saved, and discards them if it ends without one.
//
// An open upload holds a slot that's named for it. That's freed however the upload ends, even by a
// panic or a limit, and no slot outlasts the process. So a batch whose slot is free was abandoned.
import codec
import tasks
import server/attachments { File }
import server/http { SignedIn }
import server/rules
import server/slots
import ./access
import ./contents
import ./freeing
import ./state { Batch, State, database }
import ./upload_turns { files_per_batch }

const one_holder = slots.Limit { name: "open uploads", max_per_key: 1 }

// This is about 10,000 files.
const max_batches_per_change = 300

// The files that an upload has stored so far, by hash, and the batches that keep them.
pub type Staged {
  upload_id: Text,
  pub readonly files: Map<Text, File> = Map(),
  batch_ids: List<Text> = [],
}

// What `upload` stages is kept until it's released, or `upload` ends.
pub fn with_staged<T: Owned, E>(upload: fn(edit Staged) -> T fails E) -> T {
  upload_id = codec.hex(Random.bytes(16))
  outcome = slots.try_run(one_holder, upload_id, () => {
    var staged = Staged { upload_id }
    upload(edit staged)
  })

  outcome else panic("nothing else holds a new id")
}

// Stores a file for each content. If this fails, as it does with HasToWait while the team's deleted
// files are being freed, the batches that it has finished stay staged.
pub fn Staged.store(edit self, caller: SignedIn<Text>, team: Str, new_contents: [[u8]]) {
  if not new_contents.is_empty() { freeing.fail_if_waiting(caller, team) }
  for batch in new_contents.chunks(files_per_batch) {
    (batch_id, files) = upload_turns.with_files_for_batch(caller, team, () => {
      store_batch(caller, team, @upload_id, batch)
    })

    @batch_ids.push(batch_id)
    for file in files { @files[file.sha256] = file }
  }
}

// Stores some files, and returns them with the id of the row that keeps them. If another upload has
// stored one of the contents meanwhile, the row keeps that file in place of the new one, which is
// deleted.
fn store_batch(
  caller: SignedIn<Text>,
  team: Str,
  upload_id: Str,
  batch: [[u8]],
) -> (Text, List<File>) {
  folder = database.upload_folder()
  attachments.create_many(
    rules.caller(caller),
    team,
    folder,
    batch,
    database,
    (state, tx, new_files) => {
      pass = access.admit_writer(state, tx, caller, team, :upload)
      files = new_files.map(file => {
        contents.find_in_runs_or_staged(state, pass, file.sha256) else file
      })

      id = tx.new_id()
      state.staged.insert(id, Batch { files, team, upload_id })
      (id, files)
    },
  )
}

// Stops keeping the files. The store frees each one that no other row has when the change ends.
// It's inline so that the proofs of that change see which table it edits.
pub inline fn Staged.release(self, edit state: State) {
  for id in @batch_ids { state.staged.remove(id) }
}

// Runs until the server stops.
pub fn discard_abandoned_batches() {
  while tasks.sleep(1s) is :woke {
    for upload_id, batch_ids in batches_by_upload() {
      // If this task failed, it might not be started again for a minute.
      _ = slots.try_run(one_holder, upload_id, () => discard(batch_ids)) catch failure {
        Log.line("couldn't discard an upload's files yet: {failure}")
        break
      }
    }
  }
}

fn batches_by_upload() -> Map<Text, List<Text>> {
  var found = Map<Text, List<Text>>()
  state = database.state()
  for row in state.staged.all() {
    found.get_or_insert(row.value().upload_id, []).push(row.key())
  }

  found
}

fn discard(batch_ids: [Text]) {
  for some_ids in batch_ids.chunks(max_batches_per_change) {
    database.change(rules.no_caller(), (state, _) => {
      for id in some_ids { state.staged.remove(id) }
    })
  }
}
