# Notes

## Rules that must always hold
1. My branch isn't blamed for what was merged after it began. It's compared with the baseline at its
   merge base, or else at the nearest earlier commit that has one, and the report names that commit.
2. Only a main-line run that one of the team's people approved is a baseline, at its own commit, and
   no new run is compared with a deleted one.
3. No snapshot goes missing from a report. Every name in the run or the baseline is in exactly one
   of unchanged, changed, added and removed.
4. A difference is never hidden. Two snapshots are unchanged only when their bytes are equal, which
   the server tells from sizes and SHA-256 hashes that it works out itself.
5. An upload that was acknowledged gets its report, even after a crash. Its categories and its
   baseline then stay, and it only changes as people accept and withdraw in that run. Only an
   approved run's can lose its `before` versions, when its baseline is deleted or pruned.
6. Every snapshot of a run that we keep downloads with its own bytes, whatever other uploads
   overlapped it, failed or were deleted.
7. A change is only ever accepted because a person in my team accepted that very name, with those
   very bytes before and after, and the report names that person. No acceptance, whether it's made,
   carried or withdrawn, changes a baseline or an approval.
8. Once a change is withdrawn, no report saved afterward begins with it accepted, until a person
   accepts it again.
9. Nobody outside my team sees or changes its runs, and a CI key can't accept, withdraw or approve
   anything. Someone who is removed is outside it at once, and so is each key that they made for it.
   A key whose maker left under an earlier version works until it's revoked.
10. Pruning never deletes one of my team's newest `keep` runs, and never makes my upload fall back on
    an older baseline: it gets the one that it would have got, or none. `deleted` is exactly how many
    runs that call deleted, and they stay deleted after a restart.
11. Once my team's uploads have ended, only the distinct contents of the runs that we keep count
    against our files and bytes. Copies that an earlier version stored may stay until their runs go.
12. Another team's backlog doesn't starve my run, and my upload doesn't wait for other teams' files to
    be freed, however many teams prune.

## Other rules

### Teams
- Someone outside a team gets 404. That includes the admin, though they can make themselves an owner.
- Removing a team's last owner, or making them a reviewer, gets 409 `last_owner`.
- A team has one main line. One with two repositories is set up as two teams.
- A team may keep 100,000 commits of history, a million runs and 100 million snapshots, with 100 GiB
  and a million files of distinct contents. Runs stay until an owner deletes or prunes them. Its keys
  may have 256 calls open at once.

### Names
- Names and commit ids are compared byte for byte. A snapshot's name has 1 to 512 bytes and no
  control characters. A commit id has up to 64 letters, digits, `-` and `_`, and so does a team's
  name, in lower case.
- A snapshot's name is read as browsers and curl send it, so `%22` in it is a quote. One that begins
  with `=?`, ends in a backslash, or has two backslashes in a row, U+FFFD, `%0A` or `%0D` is refused.

### History and baselines
- A history has to share a commit with what's known, or it gets 409 `history_gap`. Send a longer one,
  from the main line's tip. One that gives a commit another parent gets `history_conflict`.
- A rewritten main line becomes a fork, and baselines on the other fork aren't used.
- The spec's "never one recorded later" rules out both later commits and later approvals. The baseline
  is chosen as the upload is saved, and uploading the run again picks up one that was approved
  afterward. If there's none, the report's baseline commit is null.
- Main-line runs are compared too, by the same rule, and can be approved whatever their status. One
  that's approved before it's compared is still `queued`.
- The latest approval at a commit makes its baseline, for later uploads only. A run that was replaced
  only comes back by being approved again, which takes the API, since its page has no button for that.

### Uploads
- An upload gets 409 `unknown_merge_base` until its merge base is in the history.
- An upload with the same commits, snapshots and baseline as an existing run gets that run, with 200.
- An upload with a repeated name, or a field other than its two commits, is refused. A part with
  `filename=""` and no bytes is a file input that was left empty, and isn't a snapshot.
- A team's open uploads may add up to 1 GiB, and its others wait unread. One that doesn't give its
  length counts as 128 MiB. Uploads that have arrived take turns by team while memory or open files
  are short, and give up their turns while their team's files are freed. All of that is within an
  upload's ten minutes.
- An upload that saves no new run gives back its room within 30 s of its end, or of the next start if
  the server was killed. One that's still open may take up room.
- An upload that's still open when its key is revoked saves no run. It gets 404 if its body was
  still arriving, and 401 if its files were being stored.

### Reviewing
- One request to accept or withdraw may have 64 KiB of names. Doing so for all has no limit. Both get
  409 `still_queued` until the run has its report.
- An acceptance only begins to stand if the change wasn't yet accepted in that run.
- A standing acceptance ends even if its change is withdrawn in a run where it isn't accepted, or its
  change's run is approved a second time, or has lost its baseline by then. A run that's approved while
  it's queued first carries the acceptances, which end as its report is saved. One that has ended or
  been replaced never comes back, even if its person rejoins the team.
- In data from before acceptances were carried over, a new acceptance in an old run stands. If an old
  approved run's baseline is gone, approving it again only ends the acceptances of its added names.
- The page shows PNG, JPEG, GIF, WebP and UTF-8 text, and links to anything else. Once withdrawn, a
  change no longer counts as carried there.
- A team's count of unaccepted changes leaves out approved runs.

### Deleting and pruning
- Deleting a run gets 409 `still_queued` while it's queued.
- Deleting a commit's baseline leaves that commit with none, even if it had replaced another run there.
  An `approved` run that was compared with it keeps its status, baseline commit, categories, counts
  and acceptances, and its page says that each `before` version was deleted.
- A call to prune doesn't wait for a run that's queued or still needed, and a baseline goes in a later
  call than the runs that need it. It takes the baselines of earlier commits along, even if they were
  uploaded later. `more` is true if the call deleted a run and over `keep` are left. So the last call
  may delete none, and one just after it may delete more.
- Calls to prune take turns, whatever their team, and go at half speed while uploads are storing files.
  One that gets no turn in five minutes gets 503.
- Someone who may not prune gets their 403 or 404 even if `keep` is bad.
