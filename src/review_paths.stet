// The addresses under /review. review_page.stet and review_forms.stet add the routes that answer
// them.

pub fn page(team: Str, id: Str) -> Href { "/review/{team}/{id}" }

// `from` is how many of the report's changes are on earlier pages.
pub fn page_from(team: Str, id: Str, from: Size) -> Href { "/review/{team}/{id}?from={from}" }

// What the page's forms do.
pub table Form | segment: Str {
  log_in       | "login"
  accept       | "accept"
  accept_all   | "accept-all"
  withdraw     | "withdraw"
  withdraw_all | "withdraw-all"
  approve      | "approve"
}

pub fn action(team: Str, id: Str, form: Form) -> Href { "/review/{team}/{id}/{form.segment}" }

// The team and the run id in a path, if it's a page or is under one.
pub fn run_in(path: Str) -> (Text, Text)? {
  ["", "review", team, id, ..] = path.split('/').list() else return none
  (team, id)
}

pub fn is_login(path: Str) -> Bool { path.ends_with("/{Form.log_in.segment}") }
