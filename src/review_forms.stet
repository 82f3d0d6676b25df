// What a browser needs around the review page: logging in, its buttons, and errors as pages.
import error
import markup
import server/account
import server/http { Anyone, NoLimit, Request, Response, SignedIn }
import server/members
import server/page
import server/verbs { Verbs }
import ./review_page
import ./review_paths
import ./reviews { Decision }
import ./state { TeamName, database }

pub fn add_routes(edit router: http.Router<Text>) {
  router.with(members.slow, group => group.write("POST /review/:team/:id/login", log_in))
  router.with(reviews.options, group => {
    group.write("POST /review/:team/:id/accept", accept)
    group.write("POST /review/:team/:id/accept-all", accept_all)
    group.write("POST /review/:team/:id/withdraw", withdraw)
    group.write("POST /review/:team/:id/withdraw-all", withdraw_all)
    group.write("POST /review/:team/:id/approve", approve)
  })
}

// Makes the response for every failure, which is a page under /review and JSON elsewhere.
pub fn errors(request: Request, failure: error.Error) -> Response {
  (team, id) = review_paths.run_in(request.path) else return http.coded_errors(request, failure)

  if failure.status != 401 {
    return page.html(
      failure.status,
      review_page.layout("Sorry", "<p>{failure.public_message()}</p>"),
    )
  }

  warning: Html = if review_paths.is_login(request.path) {
    "<p>That name or password is wrong.</p>"
  } else {
    ""
  }

  page.html(
    401,
    review_page.layout(
      "Log in to see this report",
      """
        {warning}<form method="post" action="{review_paths.action(team, id, :log_in)}">
        <label>Name <input name="name" autocomplete="username" required></label>
        <label>Password <input name="password" type="password" autocomplete="current-password" required></label>
        <button>Log in</button></form>
        """,
    ),
  )
}

data LoginForm is http.Form { name: Text, password: account.Password }

fn log_in(
  _: Anyone<NoLimit>,
  request: Request,
  team: TeamName,
  id: Str,
  form: LoginForm,
) -> Response {
  members.log_in(request, members.Login(form.name, form.password), database, (_, _) => {
    back_to_page(team, id)
  })
}

// `from` is the page to go back to.
data ChangeForm is http.Form { name: Text, from: Size = 0 }

fn accept(
  caller: SignedIn<Text>,
  request: Request,
  team: TeamName,
  id: Str,
  form: ChangeForm,
) -> Response {
  decision = Decision.accept(:named([form.name]))
  reviews.decide(caller, request, team, id, decision, _ => back_to_page(team, id, form.from))
}

fn accept_all(caller: SignedIn<Text>, request: Request, team: TeamName, id: Str) -> Response {
  reviews.decide(caller, request, team, id, :accept(:all), _ => back_to_page(team, id))
}

fn withdraw(
  caller: SignedIn<Text>,
  request: Request,
  team: TeamName,
  id: Str,
  form: ChangeForm,
) -> Response {
  decision = Decision.withdraw(:named([form.name]))
  reviews.decide(caller, request, team, id, decision, _ => back_to_page(team, id, form.from))
}

fn withdraw_all(caller: SignedIn<Text>, request: Request, team: TeamName, id: Str) -> Response {
  reviews.decide(caller, request, team, id, :withdraw(:all), _ => back_to_page(team, id))
}

fn approve(caller: SignedIn<Text>, request: Request, team: TeamName, id: Str) -> Response {
  reviews.decide(caller, request, team, id, :approve, _ => back_to_page(team, id))
}

fn back_to_page(team: Str, id: Str, from: Size = 0) -> Response {
  http.redirect(review_paths.page_from(team, id, from))
}
