# Reviews

## 2027-01-07, at 6658700
One bug was found. All of this was seen in the built server.

### Bug: a refused upload uses up the team's quota, and the room that pruning then makes
**Input.** Push 199 runs of 5,000 snapshots, each with 16 random bytes, so that the team keeps 995,000
of its million files. That took about 15 minutes. Let L be a run with 6,000 new contents, and S one
with 100. Then take these steps, waiting 10 s after each prune for its files to be freed.

| Step | Files in the team's runs | Right answer | What it did | Files on disk afterward |
|-|-|-|-|-|
| Upload L | 995,000 | refused | 507 `too_many_files` | 999,992 |
| Upload S | 995,000 | 201 | 507 `too_many_files` | |
| Prune to 198, upload L and S | 990,000 | both are taken | 507 for both | 999,984 |
| Prune to 197, upload L and S | 985,000 | both are taken | 507 for both | 999,976 |
| Prune to 196, upload L and S | 980,000 | both are taken | 507 for both | 1,000,000 |

A restart didn't help. S got 507 until about 20 minutes after the first refusal, and then both were
taken.

**Why it's wrong.** NOTES.md says that a team may keep a million files of distinct contents, and the
ticket's reason for pruning is to make room. In the last step the team has room for 20,000 and no upload
open, and can't add 100. Each retry of the same refused run takes the room that the owner has just made,
and no list or count shows why. So they're led to delete more runs than they need to.

### For the owner to decide
README.md or NOTES.md gives the rule behind each of these, so they aren't counted as bugs.
1. **Pruning can delete the newest baseline and keep an older one, so that a regression passes.**
   Approve `{a: 1}` at m1 and `{a: 2}` at m2, push a branch from m1, and prune with `keep` 1. The
   baseline at m2 goes, and the one at m1 stays for that branch. A push of `{a: 1}` from m2, which
   undoes main's change and needed review before, is now `passed`. One of `{a: 2}` is blamed for main's
   change. README.md's part on pruning only warns that uploads may have no baseline. With none, a run
   that has lost all its snapshots is `passed` too. Should pruning spare the newest baseline?
2. **A call straight after `more: false` can delete more,** which the ticket rules out. This is
   NOTES.md's open question. After a burst of 40 uploads, with `keep` 2, it deleted 2 to 8 more runs in
   five tries out of ten.
3. **A withdrawn acceptance still passes a run that carried it, even if CI runs again.** Accept X, push
   Y with the same change, and withdraw it in X. Uploading Y again gets the old run, still `passed`.
   Nothing lists the runs that carried it.
4. **A large prune, with no pauses between calls, stops the team's CI.** Its next upload got 503 after
   300,000 files were pruned. After 250,000 and a restart, uploads got 503 for a minute. Other teams'
   uploads didn't wait for those files.
5. **README.md's pruning loop takes a refusal for the end.** With no login, it printed `null` and ended
   with status 0, so a scheduled prune whose cookie has expired would seem to work.
6. **The two limits on history are as README.md says.** After main is fast-forwarded to a branch, an
   unchanged run is blamed for main's change. After too short a history, all its snapshots are added.

### Tried, with nothing wrong
- 3,200 random steps against a separate model: pushing, approving, accepting, withdrawing, deleting,
  pruning, removing a person and killing the server. It checked lists, counts, reports and downloads.
- Six uploaders who also reviewed, against three pruners, for 40 s. `deleted` added up exactly over
  1,648 runs, and no snapshot's file was left after the last prune and a restart.
- Pruning at the quota of files, a kill while they were being freed, and pruning data that was saved
  by the release before acceptances carried over.
- A stranger, a reviewer, the admin, keys, another team's ids and cursors, and requests from another
  site. Odd values of `keep`, repeated requests, and teams whose names begin alike.
- About 40 odd snapshot names, through the report, the download, and the page's links and form.
- The longest report with names that need escaping, 120 MiB that resembles a form's boundary, a slow
  chunked upload, and one that's cut short.

Not tried: a real browser, a full disk, and the quotas on runs, snapshots and bytes.

## 2027-01-07, a second review, at bfac2a2
Two more bugs were found, in the same code. All of this was seen in the built server.

### Bug: uploads that overlap each use up quota for the same contents
**Input.** Make 5,000 snapshots of 16 random bytes each. Upload them in eight runs at the same time,
under eight commits, as when several branches are tested after one change to the app's theme. Do that
25 times, with new contents each time, which took about six minutes. Then upload one new snapshot.

**Right answer.** 201. NOTES.md says that a team may keep a million files of distinct contents, and
this one has 125,000.

**What it did.** 507 `too_many_files`, with a million files on disk, eight for each content. Unlike
the first review's bug, no upload had been refused, and it doesn't wear off. It was the same after a
restart and another 22 minutes.

To see it in seconds, count the files in DATA/blobs. Eight runs with the same 1,000 new contents leave
1,000 files if they're sent in turn, and 8,000 if they're sent at once. Two at once left 2,000, in all
of three tries.

### Bug: someone who signs up with an email address can never be added to a team
**Input.** `POST /join` with the name `bob@example.com`, which gets 200, as does logging in. Team web's
owner then sends `PUT /teams/web/members/bob@example.com` with `{"role": "reviewer"}`.

**Right answer.** 204, and bob can review. Or else the sign-up should have been refused. Neither
README.md nor NOTES.md limits a person's name, and an address is an ordinary one to choose.

**What it did.** 404 "nobody has that name", though signing up with it again gets 409 `taken`. The
admin gets the same 404 for `{"owner": "bob@example.com"}`. Writing `%40` or restarting doesn't help.
The sign-up's answer has `"unconfirmed": true`, but no route confirms an account. `d@e` fails too, and
`@eve` works.

### For the owner to decide
1. **Sending a snapshot again doesn't mend its damaged file, and the new run loses it too.** Approve
   `{a: X}` at m1, and cut X's file in DATA/blobs short. Approve `{a: X}` at m2, delete the first run
   and restart. The second upload got 201, but a branch from m2 gets 503 for a's `before`. X downloaded
   again once every run that had it was pruned and it was sent anew. This isn't counted as a bug,
   since it takes damage from outside, and wrong bytes were never served.
2. **Two teams that prune at once can hold up a third team's upload.** With 1,024 open files allowed,
   two teams each pruned 200,000 files with no pauses, while eight CI jobs of each kept uploading. A
   third team's run of 1,000 new snapshots took 52 s, in place of 0.5 s. In a similar try, a run of one
   snapshot took 20 s. NOTES.md only says that the pruning team's own uploads wait. With just one team
   pruning, the worst was 6 s, and with two and README.md's `sleep 5`, it was 1.5 s.
3. **A leaked password can't be changed.** No route changes one. After a restart with a new
   `ADMIN_PASSWORD`, the old one still logs in and the new one gets 401, which README.md doesn't say.
   The admin can make themselves an owner of any team.

### Tried, with nothing wrong
- Six uploaders through two kills, two SIGTERMs, and two spells of failing writes, made by a limit on
  file size. All 1,013 acknowledged runs got their reports, and every snapshot downloaded rightly.
- A second server on the same data, data reached through a link, a kill during a 50 MiB upload, and a
  stored file that was cut short, overwritten or removed.
- A 100 MiB download while its run is deleted, 200 downloads at once, and a stranger with a good ETag.
- The longest report with Japanese names, twelve at once. With 2 GiB of memory all were served. With
  512 MiB, some calls failed for lack of memory, and the reports could then be read one at a time.
- A history of 100,000 of the longest commit ids with its baseline at the far end, an upload of exactly
  128 MiB, and one over each limit.
- Forms that are nested, doubled, gzipped or in base64, UTF-16 snapshots, and Windows paths as names.
- About 25 odd names for people, idempotency keys, logging in from the page with an ended session, and
  the headers that a browser sends for a link from a pull request, a frame and a form.

Not tried: a real browser, a disk that's really full, and the quotas on runs, snapshots and bytes.
