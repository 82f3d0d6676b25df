// What reviewers decide. review_api.stet and review_forms.stet have a route for each decision.
import error
import server/http { Request, Response, SignedIn }
import server/private_rows { Private }
import server/saved_state { Tx }
import ./access
import ./change_id
import ./report { Acceptance, Report }
import ./reports
import ./runs { RunView }
import ./standing
import ./state { StandingAcceptance, State, database }

// The longest report has 20,000 changes, which come close to the usual limit for one request.
pub const options = http.Options { cpu: 5s }

pub type Decision = accept(Selection) | withdraw(Selection) | approve
pub type Selection = all | named(List<Text>)

// Saves a decision about a run. `respond` is given the run as it then is.
pub fn decide(
  caller: SignedIn<Text>,
  request: Request,
  team: Str,
  id: Str,
  decision: Decision,
  respond: fn(RunView) -> Response,
) -> Response {
  // With a change for each kind, the rules are proved for one kind at a time.
  match decision {
    :accept(selection) => database.write(request, caller, (state, tx) => {
      respond(accept(edit state, tx, caller, team, id, selection))
    })
    :withdraw(selection) => database.write(request, caller, (state, tx) => {
      respond(withdraw(edit state, tx, caller, team, id, selection))
    })
    :approve => database.write(request, caller, (state, tx) => {
      respond(approve(edit state, tx, caller, team, id))
    })
  }
}

// Makes a main-line run the baseline at its commit, in place of any that's there.
fn approve(edit state: State, tx: Tx, caller: SignedIn<Text>, team: Str, id: Str) -> RunView {
  claim if succeeds and state.run_row(team, id)?.status() == :approved {
    state.has_none_standing_for(team, id)
  }

  pass = access.admit_writer(state, tx, caller, team, :review)
  var run = runs.find(state, pass, id)
  if not run.is_main_line() {
    fail error.conflict("only a main-line run can be approved", code: "not_main_line")
  }

  run.approved_by = reviewer_name(tx)
  state.main_lines.set_baseline(team, run.commit, id)
  state.runs.put((team, id), Private(team, run))

  // A run that's still queued does this as its report is saved.
  if run.status() is :approved {
    ids = standing.ids_for(edit state, pass, id, run)
    standing.end(edit state, pass, ids)
  }

  runs.view(team, id, run)
}

fn Selection.names_in(self, report: Report) -> List<Text> {
  match self {
    :all => report.changes()
    :named(names) => names
  }
}

fn not_a_change() -> error.Error {
  error.bad_request("one of the names isn't changed, added or removed", code: "not_a_change")
}

// Marks changes as accepted in this run's report.
fn accept(
  edit state: State,
  tx: Tx,
  caller: SignedIn<Text>,
  team: Str,
  id: Str,
  selection: Selection,
) -> RunView {
  claim if succeeds {
    state.has_only_reviewed(old state, team, id) and state.seats.row((team, tx.user_id)) is not none
  }

  claim if succeeds {
    state.run_row(team, id)?.counts == state.report_row(team, id)?.counts()
  }

  // What was accepted stays as it was, and the rest are accepted under the caller's own name.
  claim if succeeds
      and (old state).report_row(team, id) is some(was)
      and state.report_row(team, id) is some(now) {
    (every name, acceptance in was.accepted { now.accepted.get(name) == acceptance })
      and every name, acceptance in now.accepted {
        was.accepted.has(name)
          or (tx.members.get(tx.user_id)?.name == acceptance.reviewer
            and acceptance.carried_from is none)
      }
  }

  pass = access.admit_writer(state, tx, caller, team, :review)
  run = runs.find(state, pass, id)
  var report = reports.find(state, pass, id) else fail runs.still_queued()
  names = selection.names_in(report)

  newly_accepted = names.filter(name => not report.accepted.has(name))
  reviewer = reviewer_name(tx)
  if not report.accept(names, reviewer) { fail not_a_change() }

  if run.approved_by is none {
    ids = standing.ids_for(edit state, pass, id, run)
    acceptance = StandingAcceptance {
      reviewer,
      term: state.current_term(team, tx.user_id),
      run_id: id,
    }

    standing.begin(edit state, pass, change_id.only(ids, newly_accepted), acceptance)
  }

  state.put_report(team, id, run, report)
  runs.view(team, id, runs.find(state, pass, id))
}

// Makes changes unaccepted in this run's report.
fn withdraw(
  edit state: State,
  tx: Tx,
  caller: SignedIn<Text>,
  team: Str,
  id: Str,
  selection: Selection,
) -> RunView {
  claim if succeeds {
    state.has_only_reviewed(old state, team, id) and state.seats.row((team, tx.user_id)) is not none
  }

  claim if succeeds {
    state.run_row(team, id)?.counts == state.report_row(team, id)?.counts()
  }

  claim if succeeds { state.run_row(team, id)?.approved_by is none }

  // Nothing becomes accepted, and no acceptance stands for a change that was withdrawn.
  claim if succeeds
      and (old state).report_row(team, id) is some(was)
      and state.report_row(team, id) is some(now) {
    (every name, acceptance in now.accepted { was.accepted.get(name) == acceptance })
      and every name, _ in was.accepted {
        now.accepted.has(name)
          or (state.ids_row(team, id)?.get(name) is some(change)
            and state.standing.row((team, change)) is none)
      }
  }

  pass = access.admit_writer(state, tx, caller, team, :review)
  run = runs.find(state, pass, id)
  var report = reports.find(state, pass, id) else fail runs.still_queued()
  if run.approved_by is not none {
    fail error.conflict("the run has been approved", code: "already_approved")
  }

  names = selection.names_in(report)
  if not report.withdraw(names) { fail not_a_change() }

  ids = standing.ids_for(edit state, pass, id, run)
  standing.end(edit state, pass, change_id.only(ids, names))
  state.put_report(team, id, run, report)
  runs.view(team, id, runs.find(state, pass, id))
}

fn reviewer_name(tx: Tx) -> Text {
  (tx.members.get(tx.user_id) else panic("only a person with an account can review")).name
}
