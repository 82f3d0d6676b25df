// Each letter is a commit, newest first.
fn MainLines.learn(edit self, letters: Str) {
  @record("web", letters.char_list().map(letter => CommitId("{letter}")))
}

// The letters from `start` back to the oldest commit. A cycle fails the test.
fn MainLines.trace_from(self, start: Str) -> Text {
  var letters = "", next: Text? = start
  while next is some(commit) {
    expect not letters.contains(commit)
    letters.add(commit)
    next = (@links.get(("web", commit)) else panic("the history has a gap")).parent
  }

  letters
}

test "histories that overlap are joined, in whatever order they arrive" {
  var lines = MainLines {}
  for history in ["dc", "fed", "e", "cba", "edc", ""] { lines.learn(history) }
  expect lines.trace_from("f") == "fedcba"
}

test "a rewritten main line forks" {
  var lines = MainLines {}
  for history in ["cba", "yxa"] { lines.learn(history) }
  expect lines.trace_from("c") == "cba" and lines.trace_from("y") == "yxa"
}

test "a history that leaves a gap or contradicts what's known is refused" {
  var lines = MainLines {}
  lines.learn("cba")
  expect lines.learn("ed") fails :leaves_gap
  expect lines.learn(each("ca", "abc", "axc", "dcd", "dcx")) fails :contradicts
  expect lines.trace_from("c") == "cba" and not lines.knows("web", "d")
}

test "a team's history has a limit" {
  var lines = MainLines {}
  lines.record("web", List.filled_by(max_commits_per_team, number => CommitId("{number}")))
  lines.learn("01")
  expect lines.learn("a0") fails :too_many
}

type Letter = u8 where 'a' <= it <= 'f'

test "every accepted history stays true, and none makes a cycle or a gap" (
  histories: List<List<Letter>>,
) {
  var lines = MainLines {}, accepted = List<Text>()
  for history in histories {
    letters = history.map(letter => "{Char(letter)}").join("")
    lines.learn(letters) catch _ { continue }
    if not letters.is_empty() { accepted.push(letters) }
  }

  traces = accepted.map(letters => lines.trace_from(letters[..1]))
  for at, letters in accepted {
    expect traces[at].starts_with(letters)
    expect traces[at].bytes.last() == traces[0].bytes.last()
  }
}

type Position = Int where 0 <= it < 12

// The model numbers the commits, and knows nothing of parents. Ids don't sort as positions do.
test "a run gets the latest baseline that isn't after its merge base" (
  approved: List<Position>,
  merge_base: Position,
) {
  var lines = MainLines {}
  lines.record("web", List.filled_by(12, behind => CommitId("c{11 - behind}")))
  lines.set_baseline("app", "c{merge_base}", "another team's")
  for position in approved { lines.set_baseline("web", "c{position}", "run {position}") }

  latest = approved.filter(position => position <= merge_base).max()
  expect lines.baseline_for("web", "c{merge_base}") == latest.map(position => Baseline {
    commit: "c{position}",
    run_id: "run {position}",
    commits_behind: merge_base - position,
  })
}

test "a baseline on another fork isn't used" {
  var lines = MainLines {}
  for history in ["cba", "yxa"] { lines.learn(history) }
  for commit in ["a", "b"] { lines.set_baseline("web", commit, "run") }
  expect lines.baseline_for("web", "y")?.commit == "a"
}
