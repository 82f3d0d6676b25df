// The API's routes for what reviewers decide. review_forms.stet has the same five for a browser.
import json { Json }
import server/http { Request, Response, SignedIn }
import server/verbs { Verbs }
import ./reviews
import ./runs { RunView }
import ./state { TeamName }

pub fn add_routes(edit router: http.Router<Text>) {
  router.with(reviews.options, group => {
    group.write("POST /teams/:team/runs/:id/accept", accept)
    group.write("POST /teams/:team/runs/:id/accept-all", accept_all)
    group.write("POST /teams/:team/runs/:id/withdraw", withdraw)
    group.write("POST /teams/:team/runs/:id/withdraw-all", withdraw_all)
    group.write("POST /teams/:team/runs/:id/approve", approve)
  })
}

data Chosen is Json { names: List<Text> }

fn accept(
  caller: SignedIn<Text>,
  request: Request,
  team: TeamName,
  id: Str,
  chosen: Chosen,
) -> Response {
  reviews.decide(caller, request, team, id, :accept(:named(chosen.names)), show)
}

fn accept_all(caller: SignedIn<Text>, request: Request, team: TeamName, id: Str) -> Response {
  reviews.decide(caller, request, team, id, :accept(:all), show)
}

fn withdraw(
  caller: SignedIn<Text>,
  request: Request,
  team: TeamName,
  id: Str,
  chosen: Chosen,
) -> Response {
  reviews.decide(caller, request, team, id, :withdraw(:named(chosen.names)), show)
}

fn withdraw_all(caller: SignedIn<Text>, request: Request, team: TeamName, id: Str) -> Response {
  reviews.decide(caller, request, team, id, :withdraw(:all), show)
}

fn approve(caller: SignedIn<Text>, request: Request, team: TeamName, id: Str) -> Response {
  reviews.decide(caller, request, team, id, :approve, _ => http.empty(204))
}

fn show(run: RunView) -> Response { http.json_of(200, run) }
