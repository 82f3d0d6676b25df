// The routes for the keys that a team's CI machines sign in with.
import format
import json { Json }
import server/account
import server/api_keys
import server/http { Request, Response, SignedIn }
import server/members { Members }
import server/saved_state { Tx }
import server/verbs { Verbs }
import ./access { Pass }
import ./state { TeamName, database }

pub fn add_routes(edit router: http.Router<Text>) {
  router.with(members.slow, group => group.write("POST /teams/:team/keys", create))
  router.read("GET /teams/:team/keys", list)
  router.write("DELETE /teams/:team/keys/:id", revoke)
}

// A key outlasts a session, so ten minutes after logging in, this needs the owner's password.
fn create(caller: SignedIn<Text>, request: Request, team: TeamName) -> Response {
  (password, label) = (account.password_if_sent(request), account.text_in(request, "label"))
  api_keys.create(
    request,
    caller,
    password,
    label,
    database,
    password_grace: 10m,
    (state, tx, key) => {
      _ = access.admit_writer(state, tx, caller, team, :manage)
      http.json_of(201, key)
    },
    rights: :team(team),
  )
}

data KeyView { key: format.Flat<api_keys.Key>, created_by: Text }
data KeyList is Json { keys: List<KeyView> }

fn view(accounts: Members, key: api_keys.Key) -> KeyView {
  maker = accounts.get(key.creator else panic("a team's key has a creator"))
    else panic("accounts are never removed")
  KeyView { key: format.Flat(key), created_by: maker.name }
}

fn list(caller: SignedIn<Text>, request: Request, team: TeamName) -> KeyList {
  accounts = database.members()
  database.read(request, state => {
    pass = access.admit(state, accounts, caller, team, :manage)
    KeyList { keys: api_keys.list(accounts, :team(pass.team())).map(key => view(accounts, key)) }
  })
}

fn revoke(caller: SignedIn<Text>, request: Request, team: TeamName, id: Str) -> Response {
  database.write(request, caller, (state, tx) => {
    pass = access.admit_writer(state, tx, caller, team, :manage)
    api_keys.revoke(edit tx, :team(pass.team()), id)
    http.empty(204)
  })
}

// Call this in the change that removes them from the team, since they may have kept a copy.
pub fn revoke_made_by(edit tx: Tx, pass: Pass, account_id: Str) {
  for key in api_keys.list(tx.members, :team(pass.team())) {
    if key.creator == account_id { api_keys.revoke(edit tx, :team(pass.team()), key.id) }
  }
}
