// The stored data, and the rules that every change to it has to follow.
import server/attachments
import server/members
import server/private_rows { Private }
import server/saved_state { Tx }
import server/store
import ./main_line { Baseline, CommitId, MainLines }
import ./report { Counts, Report }
import ./upload_form { Format }

const team_name_letters = ascii_set("abcdefghijklmnopqrstuvwxyz0123456789-_")

pub type TeamName = Text
  where 1 <= it.size <= 64 and it.bytes.all(letter => team_name_letters.has(letter))

// Teams are numbered from 1, in the order that they were created.
pub data Team { number: Int }

pub type Role = owner | reviewer

pub data Run {
  commit: CommitId,
  merge_base: CommitId,
  baseline: Baseline?,
  fingerprint: Text,
  uploaded_at: Moment,
  compared_at: Moment? = none,
  counts: Counts? = none,  // from its report, so that a list needn't read that
  approved_by: Text? = none,
}

// A commit on the main line is its own merge base.
pub fn Run.is_main_line(self) -> Bool { @commit == @merge_base }

// A run has passed if it has no changes, or all of them have been accepted.
pub type Status = queued | needs_review | passed | approved

pub fn Run.status(self) -> Status {
  counts = @counts else return :queued
  if @approved_by is not none { return :approved }
  if counts.unaccepted > 0 { :needs_review } else { :passed }
}

// Each key is a team, or begins with one. Those that are named for a count keep the team's total.
pub data RunIndexes {
  fingerprint: store.Index<(Text, Text)>,
  status: store.Index<(Text, Text)>,
  unchanged: store.Index<Text>,
  changed: store.Index<Text>,
  added: store.Index<Text>,
  removed: store.Index<Text>,
  unaccepted: store.Index<Text>,
}

pub RunIndexes is store.Indexes<(Text, Text), Private<Run>> {
  fn add_keys(edit self, key: (Text, Text), stored: Private<Run>) {
    team = key.0
    run = stored.read_for_index(@fingerprint)
    @fingerprint.add_unique((team, run.fingerprint))
    @status.add((team, run.status().name))

    counts = run.counts else return
    @unchanged.add_amount(team, counts.unchanged)
    @changed.add_amount(team, counts.changed)
    @added.add_amount(team, counts.added)
    @removed.add_amount(team, counts.removed)

    // Approving a run leaves nothing in it to review.
    if run.status() is :needs_review { @unaccepted.add_amount(team, counts.unaccepted) }
  }
}

pub data Snapshot { file: attachments.File, format: Format }

pub data SnapshotIndexes { content: store.Index<(Text, Text)> }  // by team and hash

pub SnapshotIndexes is store.Indexes<(Text, Text, Text), Private<Snapshot>> {
  fn add_keys(edit self, key: (Text, Text, Text), stored: Private<Snapshot>) {
    @content.add((key.0, stored.read_for_index(@content).file.sha256))
  }
}

// Files of an upload that's under way.
pub data Batch { files: List<attachments.File>, abandoned_at: Moment }

pub data BatchIndexes { abandoned: store.Due }

pub BatchIndexes is store.Indexes<Text, Batch> {
  fn add_keys(edit self, _id: Text, batch: Batch) { @abandoned.add(batch.abandoned_at) }
}

pub type State {
  pub teams: store.Table<Text, Team> = store.Table(),          // by name
  pub seats: store.Table<(Text, Text), Role> = store.Table(),  // by team and account id
  pub main_lines: MainLines = MainLines.new(),
  pub staged: store.Table<Text, Batch, store.InMemory, BatchIndexes> = store.Table(),

  // By team and run id.
  pub runs: store.Table<(Text, Text), Private<Run>, store.OnDisk, RunIndexes> = store.Table(),
  pub reports: store.Table<(Text, Text), Private<Report>, store.OnDisk> = store.Table(),

  // By team, run id and name.
  pub snapshots: store.Table<(Text, Text, Text), Private<Snapshot>, store.OnDisk, SnapshotIndexes> =
    store.Table(),
}

pub State is store.Tables

// Saves a report, and brings its run's counts up to date.
pub fn State.put_report(edit self, team: Str, id: Str, take run: Run, take report: Report) {
  counts = report.counts()
  @runs.put((team, id), Private(team, Run { ..run, counts }))
  @reports.put((team, id), Private(team, report))
}

pub const database = saved_state.Database<State>.new()

// The files' quota doesn't limit these, since runs share their files.
const max_runs_per_team = 1_000_000
const max_snapshots_per_team = 100_000_000

pub fn is_within_quota(runs: Int, snapshots: Int) -> Bool {
  runs <= max_runs_per_team and snapshots <= max_snapshots_per_team
}

pub const store_options = saved_state.Options {
  members: members.Options { token_transport: :cookie },  // Reviewers open reports in a browser.
  files: attachments.Options { max_bytes_per_owner: 100 << 30, max_files_per_owner: 1_000_000 },
}

// The role of the accounts that run the service, as opposed to a role within a team.
pub const admin_role = 1

pub State is saved_state.Stored {
  keeps_members = true
  keeps_files = true
  keeps_jobs = true

  fn rules(before: State, after: State, edit tx: Tx) {
    // A new table won't compile until it's listed here.
    State { teams, seats: _, main_lines, staged: _, runs, reports, snapshots } = after

    teams_are_fixed = teams.all_old_rows(before.teams, _ => false)
    tx.guard_rule("a team is never changed or removed", teams_are_fixed)

    old_baselines = before.main_lines.baselines
    set_by_team = main_lines.baselines.all_changes(old_baselines, ((team, _), _, _) => {
      before.seats.has((team, tx.user_id))
    })

    tx.guard_rule("only a team's people set its baselines", set_by_team)

    is_approved = main_lines.baselines.all_changes(old_baselines, ((team, commit), _, run_id) => {
      stored = runs.get((team, run_id else return false)) else return false
      run = stored.read(private_rows.read_as(team)) else return false
      run.is_main_line() and run.commit == commit and run.approved_by is not none
    })

    tx.guard_rule("a baseline is an approved main-line run, at its own commit", is_approved)

    runs_are_fixed = runs.all_changes(before.runs, ((team, _), old_row, new_row) => {
      reader = private_rows.read_as(team)
      match (old_row?.read(reader), new_row?.read(reader)) {
        (some(was), some(run)) =>
          (run.commit, run.merge_base, run.baseline) == (was.commit, was.merge_base, was.baseline)
        else => true
      }
    })

    tx.guard_rule("a run keeps its commits and its baseline", runs_are_fixed)

    reports_are_fixed = reports.all_changes(before.reports, ((team, _), old_row, new_row) => {
      reader = private_rows.read_as(team)
      match (old_row?.read(reader), new_row?.read(reader)) {
        (some(was), some(report)) => report.diff == was.diff
        else => true
      }
    })

    tx.guard_rule("a report keeps its categories", reports_are_fixed)

    needed_runs_stay = runs.all_changes(before.runs, ((team, _), old_row, new_row) => {
      was = old_row?.read(private_rows.read_as(team)) else return true
      new_row is not none or was.status() is :needs_review | :passed
    })

    tx.guard_rule("a run isn't deleted while it's queued, or once it's approved", needed_runs_stay)

    snapshots_are_fixed = snapshots.all_changes(before.snapshots, ((team, run_id, _), was, now) => {
      if was is none {
        not before.runs.has((team, run_id))
      } else {
        now is none and not runs.has((team, run_id))
      }
    })

    tx.guard_rule("snapshots only come and go with their run", snapshots_are_fixed)
  }
}
