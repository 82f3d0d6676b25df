# Notes

## Open questions about the spec
None.

## Rules that must always hold
1. My branch isn't blamed for what was merged after it began. It's compared with the baseline at its
   merge base, or else at the nearest earlier commit that has one, and the report names that commit.
2. No snapshot goes missing from a report. Every name in the run or the baseline is in exactly one
   of unchanged, changed, added and removed.
3. A difference is never hidden. Two snapshots are unchanged only when their bytes are equal.
4. Only a main-line run that one of the team's people approved is a baseline, at its own commit.
5. An upload that was acknowledged gets its report, even after a crash, and the report then only
   changes as people accept and withdraw in that run. Only an approved run's can lose its `before`
   versions, when its baseline is deleted.
6. Another team's backlog doesn't starve my run.
7. Nobody outside my team sees or changes its runs, and a CI key can't accept, withdraw or approve
   anything.
8. Once someone is removed from my team, neither their login nor a key that they made for it can see
   or change its runs. A key whose maker left under an older release works until it's revoked.
9. Deleting or pruning a run never changes the report of another run that isn't approved, and both
   versions of each of its changes still download.
10. No new run is compared with a deleted one.
11. A change is only ever accepted because a person in my team accepted that very name, with those
    very bytes before and after, and the report names that person.
12. Once a change is withdrawn, no report saved afterward begins with it accepted, until a person
    accepts it again.
13. Carrying and withdrawing never change a category, a baseline or an approval.
14. Pruning never deletes one of my team's newest `keep` runs.
15. A prune's `deleted` is exactly how many runs that call deleted, and they stay deleted after a
    restart.
16. Pruning never makes my upload fall back on an older baseline. It gets the one that it would have
    got, or none.
17. Once my team's uploads have ended, only the distinct contents of the runs that we keep count
    against our files and bytes. Copies that an older release stored may stay until their runs go.
18. Every snapshot of a run that we keep downloads with its own bytes, whatever other uploads
    overlapped it, failed or were deleted.
19. My upload doesn't wait for other teams' files to be freed, however many teams prune.

## Other rules
These were open questions, and the owner has settled them:
- CI sends the main line's history, since commit ids have no order. A run is refused until its merge
  base is in that history.
- Only first parents count as earlier.
- The search for a baseline ends at the oldest commit that was sent, and a run isn't refused because
  the history may be too short.
- "Never one recorded later" rules out both later commits and later approvals. The baseline is chosen
  as the upload is saved, and uploading the run again picks up one that was approved afterward.
- If no commit has a baseline, every snapshot is added, and the report's baseline commit is null.
- Accepting a change never changes a baseline, or another report that already exists.
- Approving a run again makes it the baseline again, and the run then names only the latest approver.
- Bytes are taken to be equal if their size and SHA-256 are, which the server works out itself.
- Runs are kept until an owner deletes or prunes them, so a busy team has to clear out old ones to
  stay under its quotas.
- People see the counts of their own teams, and the admin sees all.
- A team has one main line. One with two repositories is set up as two teams.
- Approving a run again ends the acceptances that stand for its changes, even if its baseline has
  been deleted. But for a run that was approved before acceptances carried over, nothing records
  what a deleted baseline held, so only those of its added names end.
- A run that's approved while it's queued begins its report with the acceptances that stand, and
  they end as it's saved.
- Pruning spares a queued run, and the baseline of a run that stays and isn't approved, and waits for
  neither. So a call just after `more` is false may delete more.

The rest:
- Removing a team's last owner, or making them a reviewer, gets 409 `last_owner`.
- Deleting a run gets 409 `still_queued` while it's queued. It gets `in_use`, with one such run's id,
  while it's the baseline of a run that's `queued`, `needs_review` or `passed`. A run that was
  approved before it was compared is still `queued`.
- An `approved` run whose baseline is deleted keeps its status, baseline commit, categories, counts
  and acceptances. Each `before` becomes null, and its page says that that version was deleted.
- Deleting the baseline at a commit leaves that commit with none. A run that it had replaced only
  comes back by being approved again, through the API, since its page has no button for that.
  Deleting a replaced run leaves the commit's baseline as it is.
- Pruning goes from the oldest run on, and a baseline goes in a later call than the runs that need
  it. It takes the baselines of earlier commits along, even if they were uploaded later. `more` is
  true if the call deleted a run and over `keep` are left, so the last may delete none.
- Calls to prune take turns, whatever their team, and go at half speed while uploads are storing files.
  One that gets no turn in five minutes gets 503.
- Someone who may not prune gets their 403 or 404 even if `keep` is bad.
- A history has to share a commit with what's known, or it gets 409 `history_gap`. Send a longer one,
  from the main line's tip. One that gives a commit another parent gets `history_conflict`.
- A rewritten main line becomes a fork, and baselines on the other fork aren't used.
- Main-line runs are compared too, by the same rule, and can be approved whatever their status.
- Approving a second run at a commit replaces its baseline, for later uploads only.
- An upload with the same commits, snapshots and baseline as an existing run gets that run, with 200.
- An acceptance only stands if the change wasn't accepted in that run, and the run isn't approved. It
  replaces any that stood for the same change. One that has ended or been replaced never comes back,
  even if its person rejoins the team. Changing their role ends nothing.
- Acceptances from before they carried over don't stand, but a new one in an older run does.
- Withdrawing a name that isn't accepted in that run still ends its standing acceptance. Withdrawing
  gets 409 `still_queued` until the run has its report, and then `already_approved` if it's approved.
- The page lists carried changes last. Once withdrawn, a change no longer counts as carried.
- A team's count of unaccepted changes leaves out approved runs.
- Names and commit ids are compared byte for byte. A snapshot's name has 1 to 512 bytes and no
  control characters. A commit id has up to 64 letters, digits, `-` and `_`, and so does a team's
  name, in lower case.
- A name is read as browsers and curl send it, so `%22` in it is a quote. One that begins with `=?`,
  ends in a backslash, or has two backslashes in a row, U+FFFD, `%0A` or `%0D` is refused.
- A part with `filename=""` and no bytes is a file input that was left empty, and isn't a snapshot.
- One request to accept or withdraw may have 64 KiB of names. Doing so for all has no limit.
- An upload with a repeated name, or a field other than its two commits, is refused.
- The page shows PNG, JPEG, GIF, WebP and UTF-8 text, and links to anything else.
- A team may keep 100,000 commits of history, a million runs and 100 million snapshots, with 100 GiB
  and a million files of distinct contents. Its keys may have 256 calls open at once.
- A team's open uploads may add up to 1 GiB, and its others wait unread. One that doesn't give its
  length counts as 128 MiB. Uploads that have arrived take turns by team while memory or open files
  are short. All of that is within an upload's ten minutes.
- An upload that saves no new run gives back its room within 30 s of its end, or of the next start if
  the server was killed. One that's still open may take up room.
- After a team deletes or prunes runs, its uploads wait for the files to be freed, and get 503 if
  that takes over 20 s, as it can for 100,000 files. They give up their turns meanwhile.
- An upload that's still open when its key is revoked saves no run. It gets 404 if its body was
  still arriving, and 401 if its files were being stored.
- Someone outside a team gets 404. That includes the admin, though they can make themselves an owner.
