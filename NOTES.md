# Notes

## Open questions about the spec
- **Should an approved run ever be deleted?** It can't be, even once it's been replaced. So a secret
  in one stays for good, and a team whose approved runs fill a quota can't upload again. That takes
  10,000 runs of 10,000 snapshots, or 100 GiB. An owner could be allowed to delete one that no
  other run is compared with.
- **Should a run be refused if the history may be too short to reach its baseline?** After an owner
  forgets the history and CI sends a short one, a run gets no baseline, though an earlier commit has
  one. Its snapshots are all added, and none shows as removed. A full history has to be forgotten.
- **Do a merge's other parents count as earlier?** Only first parents do. So if main is merged into
  a branch and then fast-forwarded to it, the baselines from meanwhile are skipped, and later
  branches are blamed for those changes until the next approval. CI could send every parent.
- **What should approving a run again do?** It makes it the baseline again, and the run then names
  only the latest approver. The alternative is to keep the first name, as an acceptance does.
- **How does the service know which main-line commit is earlier?** An upload has two commit ids,
  which have no order, and CI finishes commits out of order or skips them. So CI also sends the main
  line's history, and a run is refused until its merge base is in that history.
- **Is "recorded later" about commits or about time?** Both are ruled out. The baseline is chosen as
  the upload is saved, from its merge base and the commits before it. One that's approved afterward
  doesn't change the report, and uploading the run again picks it up.
- **What if no such commit has a baseline?** Every snapshot is added, and the report's baseline
  commit is null.
- **What does accepting a change do?** It marks that name in that report. Only approving a main-line
  run changes a baseline.
- **Is a hash enough to say that bytes are equal?** This takes it to be. Snapshots are compared by
  size and SHA-256, which the server works out from the uploaded bytes.
- **How long are runs kept?** Until an owner deletes them, so a busy team has to delete old ones to
  stay under its quotas.
- **Who sees "counts for each team"?** People see those of their own teams, and the admin sees all.
- **Can a team have several main lines?** No. A team with two repositories is set up as two teams.

## Rules that must always hold
1. My branch isn't blamed for what was merged after it began. It's compared with the baseline at its
   merge base, or else at the nearest earlier commit that has one, and the report names that commit.
2. No snapshot goes missing from a report. Every name in the run or the baseline is in exactly one
   of unchanged, changed, added and removed.
3. A difference is never hidden. Two snapshots are unchanged only when their bytes are equal.
4. Only a main-line run that one of the team's people approved is a baseline, at its own commit.
5. An upload that was acknowledged gets its report, even after a crash, and the report then stays
   as it is.
6. Another team's backlog doesn't starve my run.
7. Nobody outside my team sees or changes its runs, and a CI key can't accept or approve anything.
8. Once someone is removed from my team, neither their login nor a key that they made for it can see
   or change its runs.

## Other rules
- A history has to share a commit with what's known, or it gets 409 `history_gap`. Send a longer one,
  from the main line's tip. One that gives a commit another parent gets `history_conflict`.
- The search for a baseline ends at the oldest commit that was sent. So after forgetting the
  history, send one that reaches back to a baseline.
- A rewritten main line becomes a fork, and baselines on the other fork aren't used.
- Main-line runs are compared too, by the same rule, and can be approved whatever their status.
- Approving a second run at a commit replaces its baseline, for later uploads only.
- An upload with the same commits, snapshots and baseline as an existing run gets that run, with 200.
- Accepted changes don't carry over to another run, and an acceptance can't be withdrawn.
- A team's count of unaccepted changes leaves out approved runs.
- Names and commit ids are compared byte for byte. A snapshot's name has 1 to 512 bytes and no
  control characters. A commit id has up to 64 letters, digits, `-` and `_`, and so does a team's
  name, in lower case.
- A name is read as browsers and curl send it, so `%22` in it is a quote. One that begins with `=?`,
  ends in a backslash, or has two backslashes in a row, U+FFFD, `%0A` or `%0D` is refused.
- A part with `filename=""` and no bytes is a file input that was left empty, and isn't a snapshot.
- One request to accept may have 64 KiB of names. Accepting all has no limit.
- An upload with a repeated name, or a field other than its two commits, is refused.
- The page shows PNG, JPEG, GIF, WebP and UTF-8 text, and links to anything else.
- A team may keep 100,000 commits of history, a million runs and 100 million snapshots, with 100 GiB
  and a million files of distinct contents. Its keys may have 256 calls open at once.
- A team's open uploads may add up to 1 GiB, and its others wait unread. One that doesn't give its
  length counts as 128 MiB. Uploads that have arrived take turns by team while memory or open files
  are short. All of that is within an upload's ten minutes.
- After a team deletes runs, its uploads wait for the files to be freed, and get 503 if that takes
  over 20 s, as it can for half a million files.
- An upload that's still open when its key is revoked saves no run. It gets 404 if its body was
  still arriving, and 401 if its files were being stored.
- Someone outside a team gets 404. That includes the admin, though they can make themselves an owner.
