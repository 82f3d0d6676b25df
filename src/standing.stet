// The acceptances that stand throughout a team, and are carried over to its later reports.
import server/private_rows { Private, Reader }
import ./change_id { ChangeIds }
import ./report { Acceptance }
import ./state { Run, StandingAcceptance, State }
import ./stored_diff

// The acceptances that a new report with these changes begins with.
pub fn carried(state: State, reader: Reader, ids: ChangeIds) -> Map<Text, Acceptance> {
  claim every name: Text {
    result.get(name)
      == if ids.get(name) is some(change) { state.stands_for(reader.owner, change) } else { none }
  }

  var accepted = Map<Text, Acceptance>()
  for name, change in ids {
    found = find(state, reader, change) else continue
    if found.term != state.current_term(reader.owner, found.term.account_id) { continue }
    accepted[name] = Acceptance { reviewer: found.reviewer, carried_from: found.run_id }
  }

  accepted
}

// Makes this acceptance stand for each of these names' changes, in place of any other.
pub fn begin(
  edit state: State,
  team: Str,
  ids: ChangeIds,
  names: [Text],
  acceptance: StandingAcceptance,
) {
  claim every key: (Text, Text) {
    if key.0 == team and (any name in names { ids.get(name) == key.1 }) {
      identical(state.standing.row(key), some(Private(team, acceptance)))
    } else {
      identical(state.standing.row(key), (old state).standing.row(key))
    }
  }

  for name in names {
    state.standing.put((team, id_of(ids, name)), Private(team, acceptance))
  }
}

// Ends the acceptances that stand for these names' changes, whichever runs they were made in.
pub fn end(edit state: State, team: Str, ids: ChangeIds, names: [Text]) {
  claim every name in names {
    ids.get(name) is some(change) and state.standing.row((team, change)) is none
  }

  claim every key: (Text, Text) {
    identical(state.standing.row(key), (old state).standing.row(key))
      or (state.standing.row(key) is none
        and key.0 == team
        and any name in names { ids.get(name) == key.1 })
  }

  for name in names { state.standing.remove((team, id_of(ids, name))) }
}

// Call this once a run is both approved and compared. If one of its changes is reverted and
// returns, people want to see it again.
pub fn end_landed(edit state: State, team: Str, ids: ChangeIds) {
  claim every _, change in ids { state.standing.row((team, change)) is none }
  claim every key: (Text, Text) {
    identical(state.standing.row(key), (old state).standing.row(key))
      or (state.standing.row(key) is none
        and key.0 == team
        and any _, change in ids { change == key.1 })
  }

  for _, change in ids { state.standing.remove((team, change)) }
}

// Call this as a run is deleted. Its changes may have acceptances from other runs, which stay.
pub fn end_those_made_in(edit state: State, reader: Reader, run_id: Str) {
  claim every key: (Text, Text) {
    identical(state.standing.row(key), (old state).standing.row(key))
      or (state.standing.row(key) is none
        and (old state).standing.row(key)?.read(reader)?.run_id == run_id)
  }

  claim if state.change_ids.row((reader.owner, run_id))?.read(reader) is some(saved) {
    every _, change in saved.value {
      state.standing.row((reader.owner, change))?.read(reader)?.run_id != run_id
    }
  }

  ids = state.change_ids.get((reader.owner, run_id)) else return  // Then it has made none.
  for _, change in opened(ids, reader) {
    if find(state, reader, change)?.run_id == run_id {
      state.standing.remove((reader.owner, change))
    }
  }
}

// Call this in the change that removes them from the team.
pub fn end_those_made_by(edit state: State, team: Str, account_id: Str) {
  state.times_removed.put((team, account_id), state.current_term(team, account_id).number + 1)
}

// Returns the ids of a compared run's changes. If an older release compared it, this saves them
// too.
pub fn ids_for(edit state: State, reader: Reader, id: Str, run: Run) -> Frozen<ChangeIds> {
  claim state.change_ids.differs_only_at((old state).change_ids, (reader.owner, id))
  claim identical(state.change_ids.row((reader.owner, id))?.read(reader), some(result))
  claim (old state).change_ids.row((reader.owner, id)) is none
    or identical(state.change_ids, (old state).change_ids)

  team = reader.owner
  if state.change_ids.get((team, id)) is some(stored) { return opened(stored, reader) }

  report = state.reports.get((team, id)) else panic("the run has been compared")
  ids = Frozen.of(
    stored_diff.change_ids(state, reader, id, run.baseline, opened(report, reader).report.diff)
  )
  state.change_ids.insert((team, id), Private(team, ids))
  ids
}

fn id_of(ids: ChangeIds, name: Str) -> Text {
  ids.get(name) else panic("a run that isn't approved has its baseline, so each change has an id")
}

fn find(state: State, reader: Reader, change: Str) -> StandingAcceptance? {
  opened(try state.standing.get((reader.owner, change)), reader)
}

fn opened<T>(stored: Private<T>, reader: Reader) -> read T {
  from stored

  stored.read(reader) else panic("a row is stored under its own team")
}
