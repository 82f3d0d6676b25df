// The stored data, and the rules that every change to it has to follow.
import server/members
import server/saved_state { Tx }
import server/store
import ./main_line { MainLines }

const team_name_letters = ascii_set("abcdefghijklmnopqrstuvwxyz0123456789-_")

pub type TeamName = Text
  where 1 <= it.size <= 64 and it.bytes.all(letter => team_name_letters.has(letter))

// Teams are numbered from 1, in the order that they were created.
pub data Team { number: Int }

pub type Role = owner | reviewer

pub type State {
  pub teams: store.Table<Text, Team> = store.Table(),          // by name
  pub seats: store.Table<(Text, Text), Role> = store.Table(),  // by team and account id
  pub main_lines: MainLines = MainLines.new(),
}

pub State is store.Tables

pub const database = saved_state.Database<State>.new()

// Sessions are cookies, since reviewers open reports in a browser.
pub const store_options = saved_state.Options {
  members: members.Options { token_transport: :cookie },
}

// The role of the accounts that run the service, as opposed to a role within a team.
pub const admin_role = 1

pub State is saved_state.Stored {
  keeps_members = true

  fn rules(before: State, after: State, edit tx: Tx) {
    // A new table won't compile until it's listed here.
    State { teams, seats: _, main_lines: _ } = after

    tx.guard_rule(
      "a team is never changed or removed",
      teams.all_old_rows(before.teams, _ => false),
    )
  }
}
