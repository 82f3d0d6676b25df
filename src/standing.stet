// The acceptances that stand throughout a team, and are carried over to its later reports.
import server/private_rows { Private }
import ./access { Pass }
import ./change_id { ChangeIds }
import ./report { Acceptance }
import ./state { Run, StandingAcceptance, State }
import ./stored_diff

// The acceptances that a new report with these changes begins with.
pub fn carried(state: State, pass: Pass, ids: ChangeIds) -> Map<Text, Acceptance> {
  claim every name: Text {
    result.get(name)
      == if ids.get(name) is some(change) { state.stands_for(pass.team(), change) } else { none }
  }

  var accepted = Map<Text, Acceptance>()
  for name, change in ids {
    found = find(state, pass, change) else continue
    if found.term != state.current_term(pass.team(), found.term.account_id) { continue }
    accepted[name] = Acceptance { reviewer: found.reviewer, carried_from: found.run_id }
  }

  accepted
}

// Makes this acceptance stand for each of these changes, in place of any other.
pub fn begin(edit state: State, pass: Pass, ids: ChangeIds, acceptance: StandingAcceptance) {
  claim every key: (Text, Text) {
    if key.0 == pass.team() and (any _, change in ids { change == key.1 }) {
      identical(state.standing.row(key), some(Private(pass.team(), acceptance)))
    } else {
      identical(state.standing.row(key), (old state).standing.row(key))
    }
  }

  team = pass.team()
  for _, change in ids {
    state.standing.put((team, change), Private(team, acceptance))
  }
}

// Ends the acceptances that stand for these changes, whichever runs they were made in. Call this
// when they're withdrawn, and when they land, which is once their run is both approved and
// compared. If a change that has landed is reverted and returns, people want to see it again.
pub fn end(edit state: State, pass: Pass, ids: ChangeIds) {
  claim every _, change in ids { state.standing.row((pass.team(), change)) is none }
  claim every key: (Text, Text) {
    identical(state.standing.row(key), (old state).standing.row(key))
      or (state.standing.row(key) is none
        and key.0 == pass.team()
        and any _, change in ids { change == key.1 })
  }

  for _, change in ids { state.standing.remove((pass.team(), change)) }
}

// Call this as a run is deleted. Its changes may have acceptances from other runs, which stay.
pub fn end_those_made_in(edit state: State, pass: Pass, run_id: Str) {
  claim every key: (Text, Text) {
    identical(state.standing.row(key), (old state).standing.row(key))
      or (state.standing.row(key) is none
        and (old state).standing.row(key)?.read(pass.reader)?.run_id == run_id)
  }

  claim if state.change_ids.row((pass.team(), run_id))?.read(pass.reader) is some(saved) {
    every _, change in saved.value {
      state.standing.row((pass.team(), change))?.read(pass.reader)?.run_id != run_id
    }
  }

  ids = state.change_ids.get((pass.team(), run_id)) else return  // Then it has made none.
  for _, change in pass.open(ids) {
    if find(state, pass, change)?.run_id == run_id { state.standing.remove((pass.team(), change)) }
  }
}

// Call this in the change that removes them from the team.
pub fn end_those_made_by(edit state: State, pass: Pass, account_id: Str) {
  team = pass.team()
  state.times_removed.put((team, account_id), state.current_term(team, account_id).number + 1)
}

// Returns the ids of a compared run's changes. If an older release compared it, this saves them
// too.
pub fn ids_for(edit state: State, pass: Pass, id: Str, run: Run) -> Frozen<ChangeIds> {
  claim state.change_ids.differs_only_at((old state).change_ids, (pass.team(), id))
  claim identical(state.change_ids.row((pass.team(), id))?.read(pass.reader), some(result))
  claim (old state).change_ids.row((pass.team(), id)) is none
    or identical(state.change_ids, (old state).change_ids)

  team = pass.team()
  if state.change_ids.get((team, id)) is some(stored) { return pass.open(stored) }

  report = state.reports.get((team, id)) else panic("the run has been compared")
  ids = Frozen.of(
    stored_diff.change_ids(state, pass.reader, id, run.baseline, pass.open(report).report.diff)
  )
  state.change_ids.insert((team, id), Private(team, ids))
  ids
}

fn find(state: State, pass: Pass, change: Str) -> StandingAcceptance? {
  pass.open(try state.standing.get((pass.team(), change)))
}
