# Notes

## Open questions about the spec
- **How does the service know which main-line commit is earlier?** An upload has two commit ids,
  which have no order, and CI finishes commits out of order or skips them. So CI also sends the main
  line's history, and a run is refused until its merge base is in that history.
- **Is "recorded later" about commits or about time?** Both are ruled out. The baseline is chosen as
  the run is uploaded, from its merge base and the commits before it. One that's approved afterward
  doesn't change the report, and uploading the run again picks it up.
- **What if no such commit has a baseline?** Every snapshot is added, and the report's baseline
  commit is null.
- **What does accepting a change do?** It marks that name in that report. Only approving a main-line
  run changes a baseline.
- **Can a team have several main lines?** No. A team with two repositories is set up as two teams.

## Rules that must always hold
1. My branch isn't blamed for what was merged after it began. It's compared with the baseline at its
   merge base, or else at the nearest earlier commit that has one, and the report names that commit.
2. No snapshot goes missing from a report. Every name in the run or the baseline is in exactly one
   of unchanged, changed, added and removed.
3. A difference is never hidden. Two snapshots are unchanged only when their bytes are equal.
4. Only a main-line run that one of the team's people approved is a baseline, at its own commit.
5. An upload that was acknowledged gets its report, even after a crash, and the report then stays
   as it is.
6. Another team's backlog doesn't starve my run.
7. Nobody outside my team sees or changes its runs, and a CI key can't accept or approve anything.
