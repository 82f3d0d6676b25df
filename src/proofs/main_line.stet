// Lemmas about following parents, for the claims in main_line.stet.
part of main_line

proof fn MainLines.history_ends(self, team: Str, start: CommitId, end: Int, steps: Int) {
  require @ancestor(team, start, end) is none
  claim if steps >= end { @ancestor(team, start, steps) is none }

  if steps > end { @history_ends(team, start, end, steps - 1) }
}

proof fn MainLines.steps_add_up(
  self,
  team: Str,
  start: CommitId,
  first: Int,
  middle: CommitId,
  more: Int,
) {
  require first >= 0, more >= 0, @ancestor(team, start, first) == some(middle)
  claim @ancestor(team, start, first + more) == @ancestor(team, middle, more)

  if more > 0 { @steps_add_up(team, start, first, middle, more - 1) }
}

// A commit's history ends if it has no parent, or its parent's does.
proof fn MainLines.ends_with_parent(self, team: Str, commit: CommitId) {
  require if @parent(team, commit) is some(parent) { @has_oldest(team, parent) }
  claim @has_oldest(team, commit)

  prove @ancestor(team, commit, 1) == @parent(team, commit)

  if @parent(team, commit) is some(parent) {
    prove every steps: Steps {
      if @ancestor(team, parent, steps.count) is none { @has_oldest(team, commit) }
    } by {
      @steps_add_up(team, commit, 1, parent, steps.count)
    }
  }
}

// ## No commit is both earlier and later than another

proof fn MainLines.cycle_never_ends(self, team: Str, start: CommitId, length: Int, steps: Int) {
  require length > 0, @ancestor(team, start, length) == some(start)
  claim @ancestor(team, start, steps) is not none
  decreases max(steps, 0)

  if steps > length {
    @cycle_never_ends(team, start, length, steps - length)
    @steps_add_up(team, start, length, start, steps - length)
  }
}

proof fn MainLines.is_not_later(self, team: Str, start: CommitId, behind: Int, earlier: CommitId) {
  require @has_oldest(team, start), behind >= 0, @ancestor(team, start, behind) == some(earlier)
  claim every steps: Size {
    if steps > 0 { @ancestor(team, earlier, steps) != some(start) }
  }

  prove every steps: Size {
    if steps > 0 { @ancestor(team, earlier, steps) != some(start) }
  } by {
    @steps_add_up(team, start, behind, earlier, steps)
    if @ancestor(team, earlier, steps) == some(start) {
      prove every end: Steps { @ancestor(team, start, end.count) is not none } by {
        @cycle_never_ends(team, start, behind + steps, end.count)
      }
    }
  }
}

// ## Changes keep the order

// A history that ended in `was` still does, if each commit that got another parent has an end.
proof fn still_ends(was: MainLines, now: MainLines, team: Str, start: CommitId, steps: Int) {
  require was.ancestor(team, start, steps) is none
  require every commit: CommitId {
    now.parent(team, commit) == was.parent(team, commit) or now.has_oldest(team, commit)
  }

  claim now.has_oldest(team, start)
  decreases max(steps, 0)

  if now.parent(team, start) == was.parent(team, start) {
    if was.parent(team, start) is some(parent) {
      was.steps_add_up(team, start, 1, parent, steps - 1)
      still_ends(was, now, team, parent, steps - 1)
    }

    now.ends_with_parent(team, start)
  }
}

proof fn all_still_end(was: MainLines, now: MainLines, team: Text) {
  require was.is_ordered()
  require every commit: CommitId {
    now.parent(team, commit) == was.parent(team, commit) or now.has_oldest(team, commit)
  }

  claim every commit: CommitId { now.has_oldest(team, commit) }

  prove every commit: CommitId { now.has_oldest(team, commit) } by {
    prove every steps: Steps {
      if was.ancestor(team, commit, steps.count) is none { now.has_oldest(team, commit) }
    } by {
      still_ends(was, now, team, commit, steps.count)
    }
  }
}

// The last commit that was sent is either new and has no parent, or keeps the ancestors that it
// had. Each of the others leads to it.
proof fn sent_commit_ends(
  was: MainLines,
  now: MainLines,
  team: Text,
  history: [CommitId],
  at: Int,
) {
  require was.is_ordered(), was.agrees_with(team, history), now.has_learned(was, team, history)
  require 0 <= at < history.size
  claim now.has_oldest(team, history[at])
  decreases history.size - at

  commit = history[at]
  if at + 1 < history.size {
    sent_commit_ends(was, now, team, history, at + 1)
    now.ends_with_parent(team, commit)
  } else if was.is_known(team, commit) {
    prove was.has_oldest(team, commit)
  }
}

proof fn stays_ordered(was: MainLines, now: MainLines, team: Text, history: [CommitId]) {
  require was.is_ordered(), was.agrees_with(team, history), now.has_learned(was, team, history)
  claim now.is_ordered()

  prove every at in 0..history.size { now.has_oldest(team, history[at]) } by {
    sent_commit_ends(was, now, team, history, at)
  }

  prove every owner: Text {
    every commit: CommitId { now.has_oldest(owner, commit) }
  } by {
    all_still_end(was, now, owner)
  }
}

proof fn stays_ordered_without(was: MainLines, now: MainLines, team: Text) {
  require was.is_ordered()
  require every key: (Text, Text) {
    now.links.row(key) == if key.0 == team { none } else { was.links.row(key) }
  }

  claim now.is_ordered()

  prove every commit: CommitId { now.has_oldest(team, commit) } by {
    now.ends_with_parent(team, commit)
  }

  prove every owner: Text {
    every commit: CommitId { now.has_oldest(owner, commit) }
  } by {
    all_still_end(was, now, owner)
  }
}

pub proof fn MainLines.is_ordered_if_empty(self) {
  require every key: (Text, Text) { @links.row(key) is none }
  claim @is_ordered()

  prove every team: Text {
    every commit: CommitId { @has_oldest(team, commit) }
  } by {
    @ends_with_parent(team, commit)
  }
}

// ## Taking away baselines from the oldest commits on uncovers none

proof fn same_ancestor(was: MainLines, now: MainLines, team: Str, start: CommitId, steps: Int) {
  require identical(now.links, was.links)
  claim now.ancestor(team, start, steps) == was.ancestor(team, start, steps)

  if steps > 0 { same_ancestor(was, now, team, start, steps - 1) }
}

proof fn MainLines.stays_among(
  self,
  team: Str,
  commits: Set<Text>,
  start: CommitId,
  first: Int,
  steps: Int,
) {
  require @has_parents_in(team, commits), 0 <= first <= steps
  require @ancestor(team, start, first) is some(commit) and commits.has(commit)
  claim if @ancestor(team, start, steps) is some(commit) { commits.has(commit) }

  if steps > first { @stays_among(team, commits, start, first, steps - 1) }
}

// The commits in `cleared` have lost their baselines since `was`, and nothing else has changed.
pub spec fn MainLines.has_cleared(self, was: MainLines, team: Str, cleared: Set<Text>) -> Bool {
  identical(@links, was.links) and was.has_parents_in(team, cleared) and every commit: Text {
    @baselines.row((team, commit))
      == if cleared.has(commit) { none } else { was.baselines.row((team, commit)) }
  }
}

pub proof fn never_falls_back(was: MainLines, now: MainLines, team: Str, start: CommitId) {
  require any cleared: Set<Text> { now.has_cleared(was, team, cleared) }
  claim keeps_or_loses_baseline(was, now, team, start)

  if now.baseline_for(team, start) returns after {
    if was.baseline_for(team, start) returns before {
      if after is some(found) {
        same_ancestor(was, now, team, start, found.commits_behind)
        if before is some(nearest) and nearest.commits_behind < found.commits_behind {
          same_ancestor(was, now, team, start, nearest.commits_behind)
          prove every cleared: Set<Text> { not now.has_cleared(was, team, cleared) } by {
            if now.has_cleared(was, team, cleared) {
              was.stays_among(team, cleared, start, nearest.commits_behind, found.commits_behind)
            }
          }
        }
      }
    }
  }
}
