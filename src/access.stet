// Who may do what in a team. Handlers don't test the caller themselves.
import error
import server/api_keys
import server/http { MaybeStaff, SignedIn }
import server/members { Members }
import server/private_rows { Private, Reader }
import server/saved_state { Tx }
import ./state { Role, State }

// A route takes only people's sessions, unless it's added under one of these.
pub const people_and_keys = http.Options { caller_kinds: ["_", "team_key"] }
pub const keys_only = http.Options { caller_kinds: ["team_key"] }

// What a caller is to a team, if they aren't an outsider.
pub type Insider = person(Role) | ci_key

pub type Action = see_runs | upload | review | manage

table may(insider: Insider, action: Action) -> Bool {
  _               | :see_runs => true
  :ci_key         | :upload   => true
  :person(_)      | :review   => true
  :person(:owner) | :manage   => true
  _               | _         => false
}

fn insider_in(state: State, accounts: Members, caller: SignedIn<Text>, team: Str) -> Insider? {
  if api_keys.team_of(accounts, caller) is some(key_team) {
    return if key_team == team { :ci_key } else { none }
  }

  :person(try state.seats.get((team, caller.id)))
}

// Shows that whoever is asking may act in this team. It can't be saved, so each read or change
// looks them up again.
pub check Pass { pub readonly reader: Reader }

pub fn Pass.team(self) -> Str { @reader.owner }

// Looks inside a row that was found under the pass's team.
pub fn Pass.open<T>(self, stored: Private<T>) -> read T { open_as(@reader, stored) }

// The same, for code that `State.rules` calls too, since a rule has no caller and so no pass.
pub fn open_as<T>(reader: Reader, stored: Private<T>) -> read T {
  from stored

  stored.read(reader) else panic("a row is stored under its own team")
}

// Someone who isn't in the team gets 404, as if it didn't exist.
pub fn admit(
  state: State,
  accounts: Members,
  caller: SignedIn<Text>,
  team: Str,
  action: Action,
) -> Pass {
  claim if succeeds { result.reader.owner == team }
  claim if succeeds {
    state.seats.row((team, caller.id)) is not none
      or api_keys.team_of(accounts, caller) == some(team)
  }

  // A key never acts as one of the team's people.
  claim if succeeds and action is :review | :manage {
    state.seats.row((team, caller.id)) is not none
  }

  claim if succeeds and action is :manage { state.seats.row((team, caller.id)) == :owner }
  claim if succeeds and action is :upload { api_keys.team_of(accounts, caller) == some(team) }

  insider = error.found(insider_in(state, accounts, caller, team))
  if not may(insider, action) { fail error.forbidden(code: "not_allowed") }
  Pass { reader: private_rows.read_as(team) }
}

// Use this inside a change. `State.rules` only sees who that's for, and not the route's caller.
pub fn admit_writer(
  state: State,
  tx: Tx,
  caller: SignedIn<Text>,
  team: Str,
  action: Action,
) -> Pass {
  require caller.id == tx.user_id

  admit(state, tx.members, caller, team, action)
}

// A background job has no caller. package.stet says which module may use this.
pub fn admit_job(team: Str) -> Pass { Pass { reader: private_rows.read_as(team) } }

// The teams whose counts someone may see. An admin sees every team's, but not its runs.
pub fn teams_counted_for(state: State, asker: MaybeStaff<Text>) -> List<Text> {
  teams = state.teams.all().keys()
  if asker.staff is not none { return teams }
  teams.filter(team => state.seats.has((team, asker.caller.id)))
}
