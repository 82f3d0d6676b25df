// What's true of all the rows, in a store that starts empty. `State.rules` ends with the
// proof that every change keeps each of these true.
part of state

pub proof fn a_new_store_is_valid() {
  claim State {}.main_lines.is_ordered()
  claim State {}.has_approved_baselines() and State {}.has_baselines_in_use()
  claim State {}.passes_only_accepted_runs()

  State {}.main_lines.is_ordered_if_empty()
}

// No new run is compared with a branch, or with a run that's unapproved or gone.
spec fn State.has_approved_baselines(self) -> Bool {
  opaque
  every key: (Text, Text) {
    if @main_lines.baselines.row(key) is some(id) { @is_approved(key.0, id, key.1) }
  }
}

// A run's baseline is still there and approved, until the run itself is compared and approved.
spec fn State.has_baselines_in_use(self) -> Bool {
  opaque
  every key: (Text, Text) {
    if value_in(@runs.row(key), key.0) is some(run)
        and run.status() is not :approved
        and run.baseline is some(baseline) {
      @is_approved(key.0, baseline.run_id, baseline.commit)
    }
  }
}

// `needed_runs_stay` looks for these very runs in the index `baseline_in_use`, and is proved. But a
// proof doesn't know which rows an index on disk finds, so it's assumed that none is missed.
spec fn deleted_runs_were_unused(before: State, after: State) -> Bool {
  every key: (Text, Text) {
    if value_in(before.runs.row(key), key.0) is some(run) and run.baseline_in_use() is some(id) {
      before.runs.row((key.0, id)) is none or after.runs.row((key.0, id)) is not none
    }
  }
}

spec fn State.is_approved(self, team: Text, id: Text, commit: Text) -> Bool {
  value_in(@runs.row((team, id)), team) is some(run)
    and run.commit == commit
    and run.merge_base == commit
    and run.approved_by is not none
}

// CI is never told that a run has passed while it has no report, or a change that isn't accepted.
spec fn State.passes_only_accepted_runs(self) -> Bool {
  opaque
  every key: (Text, Text) {
    if value_in(@runs.row(key), key.0) is some(run) and run.status() is :passed {
      report_in(@reports.row(key), key.0) is some(report) and report.is_all_accepted()
    }
  }
}
