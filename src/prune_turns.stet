// Shares the store between the teams that are pruning and those that are uploading.
import error
import tasks
import server/http { Response }
import server/slots
import ./state { database }

// For one call to prune, including its wait for other teams' calls.
pub const time_limit = 5m

// An upload makes many small changes, one after another. So that each doesn't wait for every team
// that's pruning, only one of those goes to the store at a time. While files are being staged, it
// then leaves the store to others for as long as it took.
pub fn in_turn(write: fn() -> Response fails error.Error) -> Response {
  outcome = slots.run_when_free("pruning", () => 1, time_limit, () => {
    began = Clock.monotonic()
    response = write()
    if database.state().staged.size() > 0 { _ = tasks.sleep(Clock.monotonic() - began) }
    response
  })

  outcome else fail error.new(503)
}
