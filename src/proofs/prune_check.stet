// Lemmas for the claims in prune_check.stet and pruning.stet.
part of prune_check

pub proof fn removal_never_falls_back(was: State, now: State, team: Str, ids: [Text]) {
  require now.has_only_removed(was, team, ids)
  require any cleared: Set<Text> { clears(was, team, ids, cleared) }
  claim every commit: CommitId {
    keeps_or_loses_baseline(was.main_lines, now.main_lines, team, commit)
  } by {
    main_line.never_falls_back(was.main_lines, now.main_lines, team, commit)
  }
}

proof fn is_no_larger<K: Key, V>(part: SpecMap<K, V>, whole: SpecMap<K, V>) {
  require every key: K {
    if part.has(key) { whole.has(key) }
  }

  claim part.size() <= whole.size()
  decreases part.size()

  if part.keys().first() is some(key) { is_no_larger(part.without(key), whole.without(key)) }
}
