// The store makes a team's new files wait until its deleted ones have been freed, which can take
// many seconds. An upload mustn't hold a turn that other teams need meanwhile.
//
// Asking first isn't enough, since a run can be deleted at any moment. So a batch is also watched
// while it's stored, and is given up if its team has to wait.
import error
import tasks
import server/attachments
import server/http { SignedIn }
import server/rules
import server/slots
import ./state { database }

// A batch is usually stored by now, and the files of a small run are freed.
const patience = 25ms

// The store waits this long too.
const max_wait = 20s

// Each call of `store_nothing` has a folder open until its change is made, so few run at once.
const max_asking = 8

pub data HasToWait {}

// Waits until the team may store files, or fails with 503.
pub fn wait(caller: SignedIn<Text>, team: Str) {
  tasks.limit_waits(max_wait, () => {
    slots.run_when_free("freeing for {team}", () => 1, max_wait, () => store_nothing(caller, team))
      else fail error.new(503)
  })
}

// Call this before joining the line for a turn, so that a team that's already waiting stays out of
// it.
pub fn fail_if_waiting(caller: SignedIn<Text>, team: Str) {
  answer = slots.run_when_free("asking", () => max_asking, forever, () => has_to_wait(caller, team))
  if answer != false { fail HasToWait {} }
}

// Runs `store_batch`, or cancels it and fails with HasToWait.
pub fn without_waiting<T>(
  caller: SignedIn<Text>,
  team: Str,
  store_batch: fn() -> T fails error.Error,
) -> T {
  tasks.cancel_when(
    () => store_batch() catch failure {
      if tasks.is_canceled() { fail HasToWait {} }
      fail failure
    },
    () => while tasks.sleep(patience) is :woke and not has_to_wait(caller, team) {},
  )
}

// `store_nothing` ends with an empty change, so it's also slow while the store is busy. It's only
// waiting for files if a change that began well after it ends well before it. Any other failure is
// left for the batch to meet.
fn has_to_wait(caller: SignedIn<Text>, team: Str) -> Bool {
  tasks.cancel_when(
    () => {
      store_nothing(caller, team) catch _ { return tasks.is_canceled() }
      false
    },
    () => {
      _ = tasks.sleep(patience)
      database.change(rules.caller(caller), (_, _) => {}) catch _ {}
      _ = tasks.sleep(patience)
    },
  )
}

// The store has no call that only waits for a team's files to be freed, so this is an empty batch.
fn store_nothing(caller: SignedIn<Text>, team: Str) {
  folder = database.upload_folder()
  attachments.create_many(rules.caller(caller), team, folder, [], database, (_, _, _) => {})
}
