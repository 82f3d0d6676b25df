// The stored data. state_rules.stet has the rules that every change to it has to follow.
part state_rules, proofs/state
part rules/teams, rules/baselines, rules/runs, rules/reports, rules/standing, rules/callers
part rules/valid_states

import server/api_keys
import server/attachments
import server/members
import server/private_rows { Private }
import server/saved_state { Tx }
import server/store
import ./change_id { ChangeIds }
import ./main_line { Baseline, CommitId, MainLines }
import ./report { Acceptance, Counts, Report, SavedReport }
import ./stored_diff
import ./upload_form { Format }

const team_name_letters = ascii_set("abcdefghijklmnopqrstuvwxyz0123456789-_")

pub type TeamName = Text
  where 1 <= it.size <= 64 and it.bytes.all(letter => team_name_letters.has(letter))

// Teams are numbered from 1, in the order that they were created.
pub data Team { number: Int }

pub type Role = owner | reviewer

pub data Run {
  commit: CommitId,
  merge_base: CommitId,
  baseline: Baseline?,
  fingerprint: Text,
  uploaded_at: Moment,
  compared_at: Moment? = none,
  counts: Counts? = none,  // from its report, so that a list needn't read that
  approved_by: Text? = none,
}

// A commit on the main line is its own merge base.
pub fn Run.is_main_line(self) -> Bool { @commit == @merge_base }

// A run has passed if it has no changes, or all of them have been accepted.
pub type Status = queued | needs_review | passed | approved

pub fn Run.status(self) -> Status {
  counts = @counts else return :queued
  if @approved_by is not none { return :approved }
  if counts.unaccepted > 0 { :needs_review } else { :passed }
}

// The id of the baseline that this run still needs. One that was approved while it was queued needs
// it until it's been compared.
fn Run.baseline_in_use(self) -> Text? {
  if @status() is :approved { none } else { @baseline?.run_id }
}

// Each key is a team, or begins with one. Those that are named for a count keep the team's total.
pub data RunIndexes {
  fingerprint: store.Index<(Text, Text)>,
  status: store.Index<(Text, Text)>,
  baseline_in_use: store.Index<(Text, Text)>,
  unchanged: store.Index<Text>,
  changed: store.Index<Text>,
  added: store.Index<Text>,
  removed: store.Index<Text>,
  unaccepted: store.Index<Text>,
}

pub RunIndexes is store.Indexes<(Text, Text), Private<Run>> {
  fn add_keys(edit self, key: (Text, Text), stored: Private<Run>) {
    team = key.0
    run = stored.read_for_index(@fingerprint)
    @fingerprint.add_unique((team, run.fingerprint))
    @status.add((team, run.status().name))
    if run.baseline_in_use() is some(id) { @baseline_in_use.add((team, id)) }

    counts = run.counts else return
    @unchanged.add_amount(team, counts.unchanged)
    @changed.add_amount(team, counts.changed)
    @added.add_amount(team, counts.added)
    @removed.add_amount(team, counts.removed)

    // Approving a run leaves nothing in it to review.
    if run.status() is :needs_review { @unaccepted.add_amount(team, counts.unaccepted) }
  }
}

pub data Snapshot { file: attachments.File, format: Format }

pub data SnapshotIndexes { content: store.Index<(Text, Text)> }  // by team and hash

pub SnapshotIndexes is store.Indexes<(Text, Text, Text), Private<Snapshot>> {
  fn add_keys(edit self, key: (Text, Text, Text), stored: Private<Snapshot>) {
    @content.add((key.0, stored.read_for_index(@content).file.sha256))
  }
}

// One person's time in a team, which ends when they're removed. Their first is number 0.
pub data Term { account_id: Text, number: Int }

// An acceptance that later reports begin with, and the run that it was made in. It only stands
// during its reviewer's `term`, since they may have made too many to remove in one change.
pub data StandingAcceptance { reviewer: Text, term: Term, run_id: Text }

// Files of an upload that has no run yet. An older release saved neither its team nor its upload.
pub data Batch { files: List<attachments.File>, team: Text = "", upload_id: Text = "" }
pub Batch is store.Row { removed = ["abandoned_at"] }

pub data BatchIndexes { content: store.Index<(Text, Text)> }  // by team and hash

pub BatchIndexes is store.Indexes<Text, Batch> {
  fn add_keys(edit self, _id: Text, batch: Batch) {
    for file in batch.files { @content.add((batch.team, file.sha256)) }
  }
}

pub type State {
  pub teams: store.Table<Text, Team> = store.Table(),                 // by name
  pub seats: store.Table<(Text, Text), Role> = store.Table(),         // by team and account id
  pub times_removed: store.Table<(Text, Text), Int> = store.Table(),  // likewise
  pub main_lines: MainLines = MainLines.new(),
  pub staged: store.Table<Text, Batch, store.InMemory, BatchIndexes> = store.Table(),

  // By team and run id.
  pub runs: store.Table<(Text, Text), Private<Run>, store.OnDisk, RunIndexes> = store.Table(),
  pub reports: store.Table<(Text, Text), Private<SavedReport>, store.OnDisk> = store.Table(),

  // Likewise. These are apart from the reports, which are written again at each acceptance. A
  // report that an older release saved may have none.
  pub change_ids: store.Table<(Text, Text), Private<Frozen<ChangeIds>>, store.OnDisk> =
    store.Table(),

  // By team and change id.
  pub standing: store.Table<(Text, Text), Private<StandingAcceptance>, store.OnDisk> =
    store.Table(),

  // By team, run id and name.
  pub snapshots: store.Table<(Text, Text, Text), Private<Snapshot>, store.OnDisk, SnapshotIndexes> =
    store.Table(),
}

pub State is store.Tables

pub fn State.has_owner(self, team: Str) -> Bool {
  claim result == any key: (Text, Text) { key.0 == team and @seats.row(key) == :owner }

  @seats.all().under(team).values().has(:owner)
}

pub fn State.current_term(self, team: Str, account_id: Str) -> Term {
  Term { account_id, number: @times_removed.get((team, account_id)) else 0 }
}

// Whether any run still needs this one as its baseline.
fn State.is_in_use(self, team: Str, id: Str) -> Bool {
  @runs.count_by(it => it.baseline_in_use, (team, id)) > 0
}

// Returns the id of one such run. Only call this if there is one.
pub fn State.run_that_uses(self, team: Str, id: Str) -> Text {
  @runs.all_with_key(it => it.baseline_in_use, (team, id)).limit(1).keys()[0].1
}

// Whether this run can't be deleted yet, either by itself or by pruning.
pub fn State.is_needed(self, team: Str, id: Str, run: Run) -> Bool {
  run.status() is :queued or @is_in_use(team, id)
}

// Saves a report, and brings its run's counts up to date.
pub fn State.put_report(edit self, team: Str, id: Str, take run: Run, take report: Report) {
  claim @runs.differs_only_at(old @runs, (team, id))
  claim @reports.differs_only_at(old @reports, (team, id))
  claim identical(@report_row(team, id), some(old report))
  claim @run_row(team, id) is some(saved)
    and identical(saved, Run { ..old run, counts: saved.counts })

  claim @run_row(team, id)?.counts == @report_row(team, id)?.counts()
  claim if (old self).passes_only_accepted_runs() { @passes_only_accepted_runs() }
  claim if value_in((old @runs).row((team, id)), team) is some(was)
      and (was.commit, was.merge_base) == (run.commit, run.merge_base)
      and (was.baseline, was.approved_by) == (run.baseline, run.approved_by) {
    (if (old self).has_approved_baselines() { @has_approved_baselines() })
      and if (old self).has_baselines_in_use() { @has_baselines_in_use() }
  }

  counts = report.counts()
  @runs.put((team, id), Private(team, Run { ..run, counts }))
  @reports.put((team, id), Private(team, SavedReport(report)))
}

pub const database = saved_state.Database<State>.new()

// The files' quota doesn't limit these, since runs share their files.
const max_runs_per_team = 1_000_000
const max_snapshots_per_team = 100_000_000

pub fn is_within_quota(runs: Int, snapshots: Int) -> Bool {
  runs <= max_runs_per_team and snapshots <= max_snapshots_per_team
}

pub const store_options = saved_state.Options {
  members: members.Options { token_transport: :cookie },  // Reviewers open reports in a browser.
  files: attachments.Options { max_bytes_per_owner: 100 << 30, max_files_per_owner: 1_000_000 },
}

// The role of the accounts that run the service, as opposed to a role within a team.
pub const admin_role = 1
