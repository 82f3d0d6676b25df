// Who may do what in a team. Handlers don't test the caller themselves.
import error
import server/http { SignedIn }
import ./state { Role, State }

pub type Action = see_runs | manage

table may(role: Role, action: Action) -> Bool {
  :owner    | _         => true
  :reviewer | :see_runs => true
  :reviewer | :manage   => false
}

// Shows that whoever is asking may act in this team. It can't be saved, so each read or change
// looks them up again.
pub check Pass { pub readonly team: Text }

// Someone who isn't in the team gets 404, as if it didn't exist.
pub fn admit(state: State, caller: SignedIn<Text>, team: Str, action: Action) -> Pass {
  claim succeeds == (state.seats.row((team, caller.id)) is some(role) and may(role, action))
  claim if succeeds { result.team == team }

  role = error.found(state.seats.get((team, caller.id)))
  if not may(role, action) { fail error.forbidden(code: "not_allowed") }
  Pass { team }
}
