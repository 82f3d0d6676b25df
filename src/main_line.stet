// What's known of each team's main line. Commit ids have no order of their own, and CI finishes
// commits out of order, so "earlier" always means "reached by following parents".
import server/store

const commit_letters =
  ascii_set_where(letter => letter is 'a'..='z' | 'A'..='Z' | '0'..='9' | '-' | '_')

pub type CommitId = Text
  where 1 <= it.size <= 64 and it.bytes.all(letter => commit_letters.has(letter))

pub const max_commits_per_team = 100_000

// The oldest commit that's known has no parent.
data Link { parent: CommitId? }

// A team's links form one tree, with no gaps and no cycles. It only forks if the main line was
// rewritten, or a branch began at a commit that came in by a merge.
pub type MainLines { links: store.Table<(Text, Text), Link> = store.Table() }  // by team and commit
pub MainLines is store.Tables

pub fn MainLines.new() -> MainLines { MainLines {} }

pub fn MainLines.knows(self, team: Str, commit: Str) -> Bool { @links.has((team, commit)) }

pub type Refusal = contradicts | leaves_gap | too_many

// `history` is newest first, and each commit is followed by its parent.
fn MainLines.refusal(self, team: Str, history: [CommitId]) -> Refusal? {
  if Set.of(history).size < history.size { return :contradicts }

  known = @links.count_under(team)
  new = history.count(commit => not @knows(team, commit))
  if known > 0 and new > 0 and new == history.size { return :leaves_gap }

  for at in 1..history.size {
    link = @links.get((team, history[at - 1])) else continue
    fits = match link.parent {
      some(parent) => parent == history[at]
      // Every known commit comes after this one, so none of them can come before it.
      none => not history[at..].any(commit => @knows(team, commit))
    }

    if not fits { return :contradicts }
  }

  if known + new > max_commits_per_team { :too_many } else { none }
}

// Adds what `history` says to what's known, or fails with a Refusal and changes nothing.
pub fn MainLines.record(edit self, team: Str, history: [CommitId]) {
  if @refusal(team, history) is some(refusal) { fail refusal }

  for at, commit in history {
    link = Link { parent: history.get(at + 1) }
    is_news = match @links.get((team, commit)) {
      none => true
      some(known) => known.parent is none and link.parent is not none
    }

    if is_news { @links.put((team, commit), link) }
  }
}

pub fn MainLines.forget_history(edit self, team: Str) { _ = @links.remove_range(:under(team)) }
