// The background work that makes each run's report.
//
// A job is saved in the same change as its run, so it outlasts a crash, and is retried until its
// report is saved. The saved jobs then wait in memory for a worker, where teams take turns.
import json { Json }
import runtime
import tasks
import server/http
import server/jobs
import server/private_rows { Private }
import server/saved_state { Tx }
import server/store
import server/work_queue
import ./access { Pass }
import ./change_id { ChangeIds }
import ./diff { Diff }
import ./report { Report }
import ./runs
import ./standing
import ./state { State, database }
import ./stored_diff

const worker_count = 4

// How many saved jobs may be with the workers, or waiting in memory for one. A team's limit is
// small, so that backlogs don't fill the places that other teams need.
const max_in_memory = 512
const max_in_memory_per_team = worker_count

pub data Comparison { team: Text, team_number: Int, run_id: Text }
pub Comparison is Json { is_saved = true }

pub data Findings { diff: Diff, change_ids: ChangeIds }

data SavedJobs {}

SavedJobs is jobs.Queue {
  name = "comparisons"
  Value = Comparison
}

pub locked port Workers = work_queue.Queue<Comparison, Findings>

// It has twice the room that's needed, since a queue keeps its last places in reserve.
pub fn new_queue() -> work_queue.Queue<Comparison, Findings> { work_queue.new(2 * max_in_memory) }

pub fn add_background_work(edit router: http.Router<Text>) {
  options = jobs.Options {
    give_up: :not_ever,
    max_concurrent: max_in_memory,
    max_concurrent_per_owner: max_in_memory_per_team,
    try_timeout: 10m,
  }

  router.background(
    () => SavedJobs {}.run(database, :exact, job => take_turn(job.value), save, options)
  )
  router.background(() => tasks.each_index(worker_count, _ => work_queue.worker(Workers, compare)))
}

// Call this in the change that saves the run.
pub fn schedule(state: State, edit tx: Tx, pass: Pass, run_id: Str) {
  team = state.teams.get(pass.team()) else panic("a team is never removed")
  SavedJobs {}.add(edit tx, pass.team(), Comparison {
    team: pass.team(),
    team_number: team.number,
    run_id,
  })
}

// A free worker goes to the tenant that has the fewest jobs running.
fn take_turn(job: Comparison) -> Findings {
  runtime.set_tenant(job.team_number)
  work_queue.call(Workers, job)
}

fn compare(job: Comparison) -> Findings {
  store.read_state(database.state(), state => {
    pass = access.admit_job(job.team)
    baseline = runs.find(state, pass, job.run_id).baseline
    diff = stored_diff.compare(state, pass.reader, job.run_id, baseline)
    change_ids = stored_diff.change_ids(state, pass.reader, job.run_id, baseline, diff)
    Findings { diff, change_ids }
  })
}

fn save(edit state: State, edit tx: Tx, job: Comparison, found: Findings) {
  claim if succeeds {
    identical(state.ids_row(job.team, job.run_id), some(found.change_ids))
      and state.report_row(job.team, job.run_id) is some(report)
      and every name: Text {
        report.accepted.get(name)
          == if found.change_ids.get(name) is some(change) {
            (old state).stands_for(job.team, change)
          } else {
            none
          }
      }
  }

  claim if succeeds and state.run_row(job.team, job.run_id)?.status() == :approved {
    state.has_none_standing_for(job.team, job.run_id)
  }

  if state.reports.has((job.team, job.run_id)) { panic("a job's answer is only saved once") }

  pass = access.admit_job(job.team)
  var run = runs.find(state, pass, job.run_id)
  run.compared_at = tx.now

  // The worker doesn't look these up, since one may be withdrawn before this change.
  accepted = standing.carried(state, pass, found.change_ids)
  if run.approved_by is not none { standing.end(edit state, pass, found.change_ids) }

  state.put_report(job.team, job.run_id, run, Report { diff: found.diff, accepted })
  state.change_ids.insert((job.team, job.run_id), Private(job.team, Frozen.of(found.change_ids)))
}
