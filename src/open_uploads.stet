// Knows which uploads are still open, and discards the files that the others left staged.
//
// An open upload holds a slot that's named for it. That's freed however the upload ends, even by a
// panic or a limit, and no slot outlasts the process.
import codec
import tasks
import server/rules
import server/slots
import ./state { database }

const one_holder = slots.Limit { name: "open uploads", max_per_key: 1 }

// This is about 10,000 files.
const max_batches_per_change = 300

// Passes `upload` a new id. The batches that are staged under it are kept until `upload` ends.
pub fn with_id<T: Owned, E>(upload: fn(Str) -> T fails E) -> T {
  id = codec.hex(Random.bytes(16))
  slots.try_run(one_holder, id, () => upload(id)) else panic("nothing else holds a new id")
}

// Runs until the server stops.
pub fn discard_abandoned_batches() {
  while tasks.sleep(1s) is :woke {
    for upload_id, batch_ids in batches_by_upload() {
      // If this task failed, it might not be started again for a minute.
      _ = slots.try_run(one_holder, upload_id, () => discard(batch_ids)) catch failure {
        Log.line("couldn't discard an upload's files yet: {failure}")
        break
      }
    }
  }
}

fn batches_by_upload() -> Map<Text, List<Text>> {
  var found = Map<Text, List<Text>>()
  state = database.state()
  for row in state.staged.all() {
    found.get_or_insert(row.value().upload_id, []).push(row.key())
  }

  found
}

fn discard(batch_ids: [Text]) {
  for some_ids in batch_ids.chunks(max_batches_per_change) {
    database.change(rules.no_caller(), (state, _) => {
      for id in some_ids { state.staged.remove(id) }
    })
  }
}
