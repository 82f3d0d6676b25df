// A run's report, and which of its changes have been accepted.
import json { Json }
import server/store
import ./diff { Diff }

// `carried_from` is the id of the run where the reviewer accepted the change, if that was another.
pub data Acceptance { reviewer: Text, carried_from: Text? = none }

// `accepted` has each change that's accepted, by name.
pub data Report { diff: Diff, accepted: Map<Text, Acceptance> = Map() }

// Each rule on saved data gets its own copy of a row, and a report can take 20 MB. Copies of this
// share one report.
pub data SavedReport { report: Frozen<Report> }

pub fn SavedReport.new(take report: Report) -> SavedReport {
  SavedReport { report: Frozen.of(report) }
}

pub SavedReport is store.Row {
  version = 2
  fn upgrade(take old: ReportV1) -> SavedReport { SavedReport(upgraded(old)) }
}

// A report from before acceptances were carried over.
data ReportV1 { diff: Diff, accepted_by: Map<Text, Text> = Map() }
pub ReportV1 is store.Row

fn upgraded(take saved: ReportV1) -> Report {
  var report = Report { diff: saved.diff }
  for name, reviewer in saved.accepted_by { report.accepted[name] = Acceptance { reviewer } }
  report
}

// The names that a reviewer has to accept.
pub fn Report.changes(self) -> List<Text> { @diff.changed + @diff.added + @diff.removed }

pub table Category | title: Str {
  changed          | "Changed"
  added            | "Added"
  removed          | "Removed"
}

// The changes in the order that a reviewer sees them, which has the carried ones last.
pub fn Report.in_review_order(self) -> List<(Category, Text)> {
  changes = @diff.changed.map(name => (Category.changed, name))
    + @diff.added.map(name => (Category.added, name))
    + @diff.removed.map(name => (Category.removed, name))
  changes.sorted_by(((_, name)) => @accepted.get(name)?.carried_from is not none)
}

pub fn Report.carried_count(self) -> Int {
  @accepted.count((_, acceptance) => acceptance.carried_from is not none)
}

spec fn Report.is_change(self, name: Text) -> Bool {
  @diff.changed.has(name) or @diff.added.has(name) or @diff.removed.has(name)
}

pub spec fn Report.is_all_accepted(self) -> Bool {
  opaque
  every name: Text {
    if @is_change(name) { @accepted.has(name) }
  }
}

// Returns false, and accepts nothing, if one of the names isn't a change. A change that's already
// accepted, or was carried, stays as it is.
pub fn Report.accept(edit self, names: [Text], reviewer: Str) -> Bool {
  claim result == every name in names { (old self).is_change(name) }
  claim @diff == old @diff
  claim every name: Text {
    @accepted.has(name) == ((old @accepted).has(name) or (result and names.has(name)))
  }

  claim every name, acceptance in @accepted {
    acceptance == ((old @accepted).get(name) else Acceptance { reviewer })
  }

  if not @are_changes(names) { return false }
  for name in names {
    if not @accepted.has(name) { @accepted[name] = Acceptance { reviewer } }
  }

  true
}

// Returns false, and withdraws nothing, if one of the names isn't a change.
pub fn Report.withdraw(edit self, names: [Text]) -> Bool {
  claim result == every name in names { (old self).is_change(name) }
  claim @diff == old @diff
  claim every name: Text {
    @accepted.get(name) == if result and names.has(name) { none } else { (old @accepted).get(name) }
  }

  if not @are_changes(names) { return false }
  for name in names { @accepted.swap_remove(name) }
  true
}

fn Report.are_changes(self, names: [Text]) -> Bool {
  changes = Set.of(@changes())
  names.all(name => changes.has(name))
}

// How many names are in each category, and how many changes nobody has accepted yet.
pub data Counts is Json {
  unchanged: Size,
  changed: Size,
  added: Size,
  removed: Size,
  unaccepted: Size,
}

pub fn Report.counts(self) -> Counts {
  claim (result.unaccepted == 0) == @is_all_accepted()
  claim result.unchanged == @diff.unchanged.size and result.changed == @diff.changed.size
  claim result.added == @diff.added.size and result.removed == @diff.removed.size

  Counts {
    unchanged: @diff.unchanged.size,
    changed: @diff.changed.size,
    added: @diff.added.size,
    removed: @diff.removed.size,
    unaccepted: @unaccepted(@diff.changed) + @unaccepted(@diff.added) + @unaccepted(@diff.removed),
  }
}

fn Report.unaccepted(self, names: [Text]) -> Size { names.count(name => not @accepted.has(name)) }
