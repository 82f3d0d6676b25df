// The store makes a team's new files wait until its deleted ones have been freed, which can take
// many seconds. An upload mustn't hold a turn that other teams need meanwhile.
//
// Asking first isn't enough, since a run can be deleted at any moment. So a batch is also watched
// while it's stored, and is given up if its team has to wait.
import error
import tasks
import server/attachments
import server/http { SignedIn }
import server/rules
import ./state { database }

// A batch is usually stored by now, and the files of a small run are freed.
const patience = 25ms

pub data HasToWait {}

// Waits until the team may store files, or fails with 503 after 20 s.
pub fn wait(caller: SignedIn<Text>, team: Str) {
  folder = database.upload_folder()
  attachments.create_many(rules.caller(caller), team, folder, [], database, (_, _, _) => {})
}

// Call this before joining the line for a turn, so that a team that's already waiting stays out of
// it.
pub fn fail_if_waiting(caller: SignedIn<Text>, team: Str) {
  if has_to_wait(caller, team) { fail HasToWait {} }
}

// Runs `store_batch`, or cancels it and fails with HasToWait.
pub fn without_waiting<T>(
  caller: SignedIn<Text>,
  team: Str,
  store_batch: fn() -> T fails error.Error,
) -> T {
  tasks.cancel_when(
    () => store_batch() catch failure {
      if tasks.is_canceled() { fail HasToWait {} }
      fail failure
    },
    () => while tasks.sleep(patience) is :woke and not has_to_wait(caller, team) {},
  )
}

// `wait` ends with an empty change, so it's also slow while the store is busy. It's only waiting
// for files if a change that began well after it ends well before it. Any other failure is left for
// the batch to meet.
fn has_to_wait(caller: SignedIn<Text>, team: Str) -> Bool {
  tasks.cancel_when(
    () => {
      wait(caller, team) catch _ { return tasks.is_canceled() }
      false
    },
    () => {
      _ = tasks.sleep(patience)
      database.change(rules.caller(caller), (_, _) => {}) catch _ {}
      _ = tasks.sleep(patience)
    },
  )
}
