// The routes that set up teams, and say who is in them.
import error
import json { Json }
import server/http { Request, Response, SignedIn, Staff }
import server/saved_state { Tx }
import server/verbs { Verbs }
import ./access
import ./keys
import ./standing
import ./state { Role, State, Team, TeamName, database }

pub fn add_routes(edit router: http.Router<Text>) {
  router.write("PUT /teams/:team", set_up_team)
  router.read("GET /teams/:team/members", list_members)
  router.write("PUT /teams/:team/members/:name", set_role)
  router.write("DELETE /teams/:team/members/:name", remove_member)
}

fn account_id(tx: Tx, name: Str) -> Text {
  account = tx.members.by_name(name) else fail error.not_found("nobody has that name")
  account.id
}

data NewTeam is Json { owner: Text }

// Only an admin creates teams, because each one gets its own share of the workers and the disk. For
// a team that exists, this adds an owner, in case none of its own can be reached.
fn set_up_team(admin: Staff<Text>, request: Request, team: TeamName, new: NewTeam) -> Response {
  database.write(request, admin, (state, tx) => {
    if not state.teams.has(team) {
      state.teams.insert(team, Team { number: state.teams.size() + 1 })
    }

    state.seats.put((team, account_id(tx, new.owner)), :owner)
    http.empty(204)
  })
}

data MemberView { name: Text, role: Role }
data MemberList is Json { members: List<MemberView> }

fn list_members(caller: SignedIn<Text>, request: Request, team: TeamName) -> MemberList {
  accounts = database.members()
  database.read(request, state => {
    pass = access.admit(state, accounts, caller, team, :manage)
    var members = List<MemberView>()
    for seat in state.seats.all().under(pass.team()) {
      // Accounts are never removed, so this only skips one that's newer than `accounts`.
      account = accounts.get(seat.key().1) else continue
      members.push(MemberView { name: account.name, role: seat.value() })
    }

    MemberList { members }
  })
}

// Only an owner can make a new key. Call this after editing a seat, since failing undoes the edit.
fn refuse_if_ownerless(state: State, team: Str) {
  if not state.has_owner(team) {
    fail error.conflict("make someone else an owner first", code: "last_owner")
  }
}

data NewRole is Json { role: Role }

fn set_role(
  caller: SignedIn<Text>,
  request: Request,
  team: TeamName,
  name: Str,
  new: NewRole,
) -> Response {
  database.write(request, caller, (state, tx) => {
    pass = access.admit_writer(state, tx, caller, team, :manage)
    state.seats.put((pass.team(), account_id(tx, name)), new.role)
    refuse_if_ownerless(state, team)
    http.empty(204)
  })
}

fn remove_member(caller: SignedIn<Text>, request: Request, team: TeamName, name: Str) -> Response {
  database.write(request, caller, (state, tx) => {
    pass = access.admit_writer(state, tx, caller, team, :manage)
    id = account_id(tx, name)
    if not state.seats.has((pass.team(), id)) { fail error.not_found("they aren't in this team") }
    state.seats.remove((pass.team(), id))
    refuse_if_ownerless(state, team)
    keys.revoke_made_by(edit tx, pass, id)
    standing.end_those_made_by(edit state, pass, id)
    tx.withhold_stored_responses(id)
    tx.allow_when_full()  // It may add a row, but a full store mustn't keep someone in the team.
    http.empty(204)
  })
}
