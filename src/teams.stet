// The routes that set up teams.
import server/http { Request, Response, Staff }
import server/verbs { Verbs }
import ./state { Team, TeamName, database }

pub fn add_routes(edit router: http.Router<Text>) { router.write("PUT /teams/:team", set_up_team) }

// Only an admin creates teams, because each one gets its own share of the workers and the disk.
fn set_up_team(admin: Staff<Text>, request: Request, team: TeamName) -> Response {
  database.write(request, admin, (state, _) => {
    if not state.teams.has(team) {
      state.teams.insert(team, Team { number: state.teams.size() + 1 })
    }

    http.empty(204)
  })
}
