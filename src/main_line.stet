// What's known of each team's main line. Commit ids have no order of their own, and CI finishes
// commits out of order, so "earlier" always means "reached by following parents".
import server/store

const commit_letters =
  ascii_set_where(letter => letter is 'a'..='z' | 'A'..='Z' | '0'..='9' | '-' | '_')

pub type CommitId = Text
  where 1 <= it.size <= 64 and it.bytes.all(letter => commit_letters.has(letter))

pub const max_commits_per_team = 100_000

// The oldest commit that's known has no parent.
data Link { parent: CommitId? }

// A team's links form one tree, with no gaps and no cycles. It only forks if the main line was
// rewritten, or a branch began at a commit that came in by a merge.
pub type MainLines {
  links: store.Table<(Text, Text), Link> = store.Table(),                   // by team and commit
  pub readonly baselines: store.Table<(Text, Text), Text> = store.Table(),  // a run's id, likewise
}

pub MainLines is store.Tables

pub fn MainLines.new() -> MainLines { MainLines {} }

pub fn MainLines.knows(self, team: Str, commit: Str) -> Bool { @links.has((team, commit)) }

pub type Refusal = contradicts | leaves_gap | too_many

// `history` is newest first, and each commit is followed by its parent.
fn MainLines.refusal(self, team: Str, history: [CommitId]) -> Refusal? {
  if Set.of(history).size < history.size { return :contradicts }

  known = @links.count_under(team)
  new = history.count(commit => not @knows(team, commit))
  if known > 0 and new > 0 and new == history.size { return :leaves_gap }

  for at in 1..history.size {
    link = @links.get((team, history[at - 1])) else continue
    fits = match link.parent {
      some(parent) => parent == history[at]
      // Every known commit comes after this one, so none of them can come before it.
      none => not history[at..].any(commit => @knows(team, commit))
    }

    if not fits { return :contradicts }
  }

  if known + new > max_commits_per_team { :too_many } else { none }
}

// Adds what `history` says to what's known, or fails with a Refusal and changes nothing.
pub fn MainLines.record(edit self, team: Str, history: [CommitId]) {
  if @refusal(team, history) is some(refusal) { fail refusal }

  for at, commit in history {
    link = Link { parent: history.get(at + 1) }
    is_news = match @links.get((team, commit)) {
      none => true
      some(known) => known.parent is none and link.parent is not none
    }

    if is_news { @links.put((team, commit), link) }
  }
}

// Baselines are kept, and are found again once their commits are known.
pub fn MainLines.forget_history(edit self, team: Str) { _ = @links.remove_range(:under(team)) }

pub fn MainLines.set_baseline(edit self, team: Str, commit: Str, run_id: Str) {
  @baselines.put((team, commit), run_id)
}

// The baseline that a run is compared with. `commits_behind` is 0 if it's at the merge base.
pub data Baseline { commit: CommitId, run_id: Text, commits_behind: Size }

pub fn MainLines.baseline_for(self, team: Str, merge_base: CommitId) -> Baseline? {
  // It's the run that was approved at the commit that it names, which is the merge base or earlier.
  claim if result is some(found) {
    @baselines.row((team, found.commit)) == some(found.run_id)
      and @ancestor(team, merge_base, found.commits_behind) == some(found.commit)
  }

  // No nearer commit has one, and it's only none if no commit at all has one.
  claim if result is some(found) {
    every steps in 0..found.commits_behind { not @has_baseline_behind(team, merge_base, steps) }
  }

  claim if result is none {
    every steps: Int { not @has_baseline_behind(team, merge_base, steps) }
  }

  var commit: CommitId = merge_base, commits_behind: Size = 0
  loop {
    invariant @ancestor(team, merge_base, commits_behind) == some(commit)
    invariant every steps in 0..commits_behind { not @has_baseline_behind(team, merge_base, steps) }

    if @baselines.get((team, commit)) is some(run_id) {
      return Baseline { commit, run_id, commits_behind }
    }

    commit = @links.get((team, commit))?.parent else {
      prove every steps: Int { not @has_baseline_behind(team, merge_base, steps) } by {
        @history_ends(team, merge_base, commits_behind + 1, steps)
      }

      return none
    }

    commits_behind += 1
  }
}

// The commit that's `steps` parents before `start`, if one is known.
spec fn MainLines.ancestor(self, team: Str, start: CommitId, steps: Int) -> CommitId? {
  if steps <= 0 { return start }
  child = try @ancestor(team, start, steps - 1)
  link = try @links.row((team, child))
  link.parent
}

spec fn MainLines.has_baseline_behind(self, team: Str, start: CommitId, steps: Int) -> Bool {
  @ancestor(team, start, steps) is some(commit) and @baselines.row((team, commit)) is not none
}

proof fn MainLines.history_ends(self, team: Str, start: CommitId, end: Int, steps: Int) {
  require @ancestor(team, start, end) is none
  claim if steps >= end { @ancestor(team, start, steps) is none }

  if steps > end { @history_ends(team, start, end, steps - 1) }
}
