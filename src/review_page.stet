// The page that a pull request links to. It has no scripts, and review_forms.stet handles its
// buttons.
import error
import markup
import server/http { Request, Response, SignedIn }
import server/page
import server/verbs { Verbs }
import ./access { Pass }
import ./report { Acceptance, Category, Counts, Report }
import ./reports
import ./review_paths { action }
import ./runs
import ./state { Run, State, TeamName, database }

const changes_per_page = 100
const style: Html = embed "review_style.html"

pub fn add_routes(edit router: http.Router<Text>) { router.read("GET /review/:team/:id", show) }

pub fn layout(title: Str, body: Html) -> Html {
  """
    <!doctype html><html lang="en"><meta charset="utf-8">
    <meta name="viewport" content="width=device-width, initial-scale=1">
    <title>{title}</title>{style}<h1>{title}</h1>{body}</html>
    """
}

// `from` is how many of the report's changes are on earlier pages.
data Position is http.Query { from: Size = 0 }

fn show(
  caller: SignedIn<Text>,
  request: Request,
  team: TeamName,
  id: Str,
  position: Position,
) -> Response {
  accounts = database.members()
  html = database.read(request, state => {
    pass = access.admit(state, accounts, caller, team, :see_runs)
    run = runs.find(state, pass, id)
    findings: Html = match reports.find(state, pass, id) {
      some(report) => report_html(state, pass, id, run, report, position.from)
      none => "<p>This run is waiting to be compared. Reload the page in a moment.</p>"
    }

    layout("{team}: run at {run.commit}", "{baseline_html(run)}{findings}")
  })

  page.html(200, html)
}

fn baseline_html(run: Run) -> Html {
  baseline = run.baseline
    else return "<p>There was no baseline at or before the merge base, <code>{run.merge_base}</code>.</p>"

  place: Html = if baseline.commits_behind == 0 {
    "the merge base"
  } else {
    "{baseline.commits_behind.with_noun("commit", "commits")} before the merge base, <code>{run.merge_base}</code>"
  }

  "<p>The baseline is at <code>{baseline.commit}</code>, {place}.</p>"
}

fn report_html(state: State, pass: Pass, id: Str, run: Run, report: Report, from: Size) -> Html {
  changes = report.in_review_order()
  if from > changes.size { fail error.not_found() }
  shown = changes[from..].first_items(changes_per_page)

  var sections = List<Html>()
  for (category, name) in shown {
    before: Html? = if category is :added { none } else { before_html(state, pass, run, name) }
    after = version_html(state, pass, id, name, "This run")
    decision: Html = match report.accepted.get(name) {
      some(acceptance) if run.approved_by is not none => acceptance_html(state, pass, acceptance)
      some(acceptance) => {
        withdraw = change_button(action(pass.team(), id, :withdraw), "Withdraw", name, from)
        "{acceptance_html(state, pass, acceptance)}{withdraw}"
      }
      none => change_button(action(pass.team(), id, :accept), "Accept", name, from)
    }

    sections.push(change_html(category, name, before, after, decision))
  }

  next = from + shown.size
  more: Html = if next < changes.size {
    """
      <p><a href="{review_paths.page_from(pass.team(), id, next)}">More changes</a></p>
      """
  } else {
    ""
  }

  counts = report.counts()
  status = status_html(pass.team(), id, run, counts)
  "{counts_html(counts)}{carried_html(report.carried_count())}{status}{sections}{more}"
}

fn acceptance_html(state: State, pass: Pass, acceptance: Acceptance) -> Html {
  source_id = acceptance.carried_from else return "<p>Accepted by {acceptance.reviewer}</p>"
  source: Html = if state.runs.has((pass.team(), source_id)) {
    """
      <a href="{review_paths.page(pass.team(), source_id)}">another run</a>
      """
  } else {
    "a run that's been deleted"
  }

  "<p>Accepted by {acceptance.reviewer}, and carried from {source}</p>"
}

fn carried_html(count: Int) -> Html {
  if count == 0 { return "" }
  "<p>{count} {if count == 1 { "was" } else { "were" }} carried over from other runs, and listed last.</p>"
}

fn status_html(team: Str, id: Str, run: Run, counts: Counts) -> Html {
  if run.approved_by is some(reviewer) {
    return "<p>{reviewer} approved this run as a baseline.</p>"
  }

  review: Html = if counts.unaccepted == 0 {
    "<p>Nothing is left to review.</p>"
  } else {
    button(action(team, id, :accept_all), "Accept all {counts.unaccepted} that are left")
  }

  withdraw: Html = if counts.changed + counts.added + counts.removed == 0 {
    ""
  } else {
    button(action(team, id, :withdraw_all), "Withdraw all")
  }

  if not run.is_main_line() { return "{review}{withdraw}" }
  approve = button(action(team, id, :approve), "Approve as the baseline at this commit")
  "{review}{withdraw}{approve}"
}

fn button(target: Href, label: Str) -> Html {
  """
    <form method="post" action="{target}"><p><button>{label}</button></p></form>
    """
}

fn change_button(target: Href, label: Str, name: Str, from: Size) -> Html {
  """
    <form method="post" action="{target}">
    <input type="hidden" name="name" value="{name}"><input type="hidden" name="from" value="{from}">
    <button>{label}</button></form>
    """
}

fn counts_html(counts: Counts) -> Html {
  """
    <p>{counts.changed} changed, {counts.added} added, {counts.removed} removed and {counts.unchanged} unchanged.</p>
    """
}

fn change_html(category: Category, name: Str, before: Html?, after: Html?, decision: Html) -> Html {
  nothing: Html = ""
  """
    <section><h3>{category.title}: {name}</h3>
    <div class="versions">{before else nothing}{after else nothing}</div>{decision}</section>
    """
}

// `name` is changed or removed, so the baseline had it.
fn before_html(state: State, pass: Pass, run: Run, name: Str) -> Html {
  baseline = run.baseline else panic("with no baseline, every name is added")
  version_html(state, pass, baseline.run_id, name, "Baseline")
    else "<figure><figcaption>The baseline's version was deleted.</figcaption></figure>"
}

// Returns none if that run has no such snapshot.
fn version_html(state: State, pass: Pass, run_id: Str, name: Str, caption: Str) -> Html? {
  snapshot = try runs.find_snapshot(state, pass, run_id, name)
  source = runs.snapshot_path(pass.team(), run_id, name)
  contents: Html = match snapshot.format {
    :png | :jpeg | :gif | :webp => """
      <img src="{source}" alt="{caption}" loading="lazy">
      """
    :text => markup.sandboxed_iframe(source.text(), caption)
    :binary => ""
  }

  size = snapshot.file.blob.size.with_noun("byte", "bytes")
  """
    <figure><figcaption><a href="{source}">{caption}</a>, {size}</figcaption>{contents}</figure>
    """
}
