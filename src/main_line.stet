// What's known of each team's main line. Commit ids have no order of their own, and CI finishes
// commits out of order, so "earlier" always means "reached by following parents".
part proofs/main_line

import server/store

const commit_letters =
  ascii_set_where(letter => letter is 'a'..='z' | 'A'..='Z' | '0'..='9' | '-' | '_')

pub type CommitId = Text
  where 1 <= it.size <= 64 and it.bytes.all(letter => commit_letters.has(letter))

pub const max_commits_per_team = 100_000

// The oldest commit that's known has no parent.
pub data Link { parent: CommitId? }

// A team's links form one tree, with no gaps and no cycles. It only forks if the main line was
// rewritten, or a branch began at a commit that came in by a merge.
pub type MainLines {
  pub readonly links: store.Table<(Text, Text), Link> = store.Table(),      // by team and commit
  pub readonly baselines: store.Table<(Text, Text), Text> = store.Table(),  // a run's id, likewise
}

pub MainLines is store.Tables

pub fn MainLines.new() -> MainLines { MainLines {} }

pub fn MainLines.knows(self, team: Str, commit: Str) -> Bool { @links.has((team, commit)) }

pub type Refusal = contradicts | leaves_gap | too_many

// `history` is newest first, and each commit is followed by its parent.
fn MainLines.refusal(self, team: Str, history: [CommitId]) -> Refusal? {
  claim (result is none) == (@agrees_with(team, history) and @has_place_for(team, history))

  if Set.of(history).size < history.size { return :contradicts }

  known = @links.count_under(team)
  new = history.count(commit => not @knows(team, commit))
  if known > 0 and new > 0 and new == history.size { return :leaves_gap }

  for at in 1..history.size {
    link = @links.get((team, history[at - 1])) else continue
    fits = match link.parent {
      some(parent) => parent == history[at]
      // Every known commit comes after this one, so none of them can come before it.
      none => not history[at..].any(commit => @knows(team, commit))
    }

    if not fits { return :contradicts }
  }

  if known + new > max_commits_per_team { :too_many } else { none }
}

// No commit comes twice or is given another parent, and none that's known comes before the oldest.
spec fn MainLines.agrees_with(self, team: Str, history: [CommitId]) -> Bool {
  history.all_distinct(commit => commit) and every at in 1..history.size {
    if @is_known(team, history[at - 1]) {
      match @parent(team, history[at - 1]) {
        some(parent) => parent == history[at]
        none => every later in at..history.size { not @is_known(team, history[later]) }
      }
    }
  }
}

// It shares a commit with what's known, if anything is, and keeps the team within its limit.
spec fn MainLines.has_place_for(self, team: Str, history: [CommitId]) -> Bool {
  known = @links.count_in(:under(team))
  new = history.count(commit => not @is_known(team, commit))
  (known == 0 or new == 0 or new < history.size) and known + new <= max_commits_per_team
}

// Adds what `history` says to what's known, or fails with a Refusal and changes nothing.
pub fn MainLines.record(edit self, team: Str, history: [CommitId]) {
  claim succeeds
    == ((old self).agrees_with(team, history) and (old self).has_place_for(team, history))
  claim if succeeds { @has_learned(old self, team, history) } else { identical(self, old self) }
  claim identical(@baselines, old @baselines)

  // Whatever CI sends, what was earlier stays earlier, and never becomes later too.
  claim every key: (Text, Text) {
    if (old self).parent(key.0, key.1) is some(parent) { @parent(key.0, key.1) == some(parent) }
  }

  claim if (old self).is_ordered() { @is_ordered() }

  if @refusal(team, history) is some(refusal) { fail refusal }

  for at, commit in history {
    invariant every i in 0..at { @has_link(old self, team, history, i) }
    invariant every key: (Text, Text) {
      key.0 == team and (any i in 0..at { history[i] == key.1 })
        or @links.row(key) == (old @links).row(key)
    }

    link = Link { parent: history.get(at + 1) }
    is_news = match @links.get((team, commit)) {
      none => true
      some(known) => known.parent is none and link.parent is not none
    }

    if is_news { @links.put((team, commit), link) }
  }

  proof if (old self).is_ordered() { stays_ordered(old self, self, team, history) }
}

// Each commit in `history` now has the next as its parent, and nothing else has changed since
// `was`.
spec fn MainLines.has_learned(self, was: MainLines, team: Str, history: [CommitId]) -> Bool {
  (every at in 0..history.size { @has_link(was, team, history, at) }) and every key: (Text, Text) {
    key.0 == team and (any commit in history { commit == key.1 })
      or @links.row(key) == was.links.row(key)
  }
}

spec fn MainLines.has_link(self, was: MainLines, team: Str, history: [CommitId], at: Int) -> Bool {
  commit = history.get(at) else return false
  @is_known(team, commit)
    and @parent(team, commit) == (history.get(at + 1) else was.parent(team, commit))
}

// Baselines are kept, and are found again once their commits are known.
pub fn MainLines.forget_history(edit self, team: Str) {
  claim every key: (Text, Text) {
    @links.row(key) == if key.0 == team { none } else { (old @links).row(key) }
  }

  claim identical(@baselines, old @baselines)
  claim if (old self).is_ordered() { @is_ordered() }

  _ = @links.remove_range(:under(team))
  proof if (old self).is_ordered() { stays_ordered_without(old self, self, team) }
}

pub fn MainLines.set_baseline(edit self, team: Str, commit: Str, run_id: Str) {
  @baselines.put((team, commit), run_id)
}

// Leaves the commit with no baseline, unless another run has replaced this one there.
pub fn MainLines.withdraw_baseline(edit self, team: Str, commit: Str, run_id: Str) {
  if @is_baseline(team, commit, run_id) { @baselines.remove((team, commit)) }
}

pub fn MainLines.is_baseline(self, team: Str, commit: Str, run_id: Str) -> Bool {
  @baselines.get((team, commit)) == run_id
}

pub fn MainLines.parent_of(self, team: Str, commit: Str) -> CommitId? {
  @links.get((team, commit))?.parent
}

// The baseline that a run is compared with. `commits_behind` is 0 if it's at the merge base.
pub data Baseline { commit: CommitId, run_id: Text, commits_behind: Size }

pub fn MainLines.baseline_for(self, team: Str, merge_base: CommitId) -> Baseline? {
  // It's the run that was approved at the commit that it names, which is the merge base or earlier.
  claim if result is some(found) {
    @baselines.row((team, found.commit)) == some(found.run_id)
      and @ancestor(team, merge_base, found.commits_behind) == some(found.commit)
  }

  // No nearer commit has one, and it's only none if no commit at all has one.
  claim if result is some(found) {
    every steps in 0..found.commits_behind { not @has_baseline_behind(team, merge_base, steps) }
  }

  claim if result is none {
    every steps: Int { not @has_baseline_behind(team, merge_base, steps) }
  }

  // It's never at a commit that was merged after the branch began.
  claim if @is_ordered() and result is some(found) {
    every steps: Size {
      if steps > 0 { @ancestor(team, found.commit, steps) != some(merge_base) }
    }
  }

  var commit: CommitId = merge_base, commits_behind: Size = 0
  loop {
    invariant @ancestor(team, merge_base, commits_behind) == some(commit)

    // This is why the first one that's found is the nearest.
    invariant every steps in 0..commits_behind { not @has_baseline_behind(team, merge_base, steps) }

    if @baselines.get((team, commit)) is some(run_id) {
      prove if @is_ordered() {
        every steps: Size {
          if steps > 0 { @ancestor(team, commit, steps) != some(merge_base) }
        }
      } by {
        @is_not_later(team, merge_base, commits_behind, commit)
      }

      return Baseline { commit, run_id, commits_behind }
    }

    commit = @parent_of(team, commit) else {
      prove every steps: Int { not @has_baseline_behind(team, merge_base, steps) } by {
        @history_ends(team, merge_base, commits_behind + 1, steps)
      }

      return none
    }

    commits_behind += 1
  }
}

// `cleared` has commits whose baselines are about to go, along with every commit before them. This
// adds `start`, unless that would leave a baseline at an earlier commit.
pub fn MainLines.try_clearing(self, team: Str, start: CommitId, edit cleared: Set<Text>) -> Bool {
  claim if @has_parents_in(team, old cleared) { @has_parents_in(team, cleared) }
  claim if result { cleared.has(start) }
  claim every commit: Text {
    if (old cleared).has(commit) { cleared.has(commit) }
  }

  claim every commit: Text {
    if cleared.has(commit) and not (old cleared).has(commit) {
      result and (commit == start or @baselines.row((team, commit)) is none)
    }
  }

  var commit: CommitId = start, passed = Set<Text>()
  passed.add(start)
  while @parent_of(team, commit) is some(parent) and not cleared.has(parent) {
    invariant passed.has(start) and passed.has(commit)
    invariant every other: Text {
      if passed.has(other) {
        (other == start or @baselines.row((team, other)) is none)
          and (other == commit or (@parent(team, other) is some(next) and passed.has(next)))
      }
    }

    if @baselines.has((team, parent)) { return false }
    passed.add(parent)
    commit = parent
  }

  cleared.add_all(passed)
  true
}

// An upload from `start` now gets the baseline that it would have got in `was`, or none.
pub spec fn keeps_or_loses_baseline(
  was: MainLines,
  now: MainLines,
  team: Str,
  start: CommitId,
) -> Bool {
  if was.baseline_for(team, start) returns before {
    if now.baseline_for(team, start) returns after { after is none or after == before }
  }
}

pub spec fn MainLines.has_parents_in(self, team: Str, commits: Set<Text>) -> Bool {
  every commit: Text {
    if commits.has(commit) and @parent(team, commit) is some(parent) { commits.has(parent) }
  }
}

spec fn MainLines.is_known(self, team: Str, commit: Str) -> Bool {
  @links.row((team, commit)) is not none
}

spec fn MainLines.parent(self, team: Str, commit: Str) -> CommitId? {
  @links.row((team, commit))?.parent
}

// Every parent is known too, and following parents always comes to an end.
pub spec fn MainLines.is_ordered(self) -> Bool {
  opaque
  every team: Text {
    every commit: CommitId {
      @has_oldest(team, commit)
        and if @parent(team, commit) is some(parent) { @is_known(team, parent) }
    }
  }
}

spec data Steps { count: Int }

spec fn MainLines.has_oldest(self, team: Str, start: CommitId) -> Bool {
  any steps: Steps { @ancestor(team, start, steps.count) is none }
}

// The commit that's `steps` parents before `start`, if one is known.
spec fn MainLines.ancestor(self, team: Str, start: CommitId, steps: Int) -> CommitId? {
  if steps <= 0 { return start }
  @parent(team, try @ancestor(team, start, steps - 1))
}

spec fn MainLines.has_baseline_behind(self, team: Str, start: CommitId, steps: Int) -> Bool {
  @ancestor(team, start, steps) is some(commit) and @baselines.row((team, commit)) is not none
}
