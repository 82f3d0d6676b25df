# Reviews

## 2027-01-07, at 6658700
One bug was found. All of this was seen in the built server.

### Bug: a refused upload uses up the team's quota, and the room that pruning then makes
**Input.** Push 199 runs of 5,000 snapshots, each with 16 random bytes, so that the team keeps 995,000
of its million files. That took about 15 minutes. Let L be a run with 6,000 new contents, and S one
with 100. Then take these steps, waiting 10 s after each prune for its files to be freed.

| Step | Files in the team's runs | Right answer | What it did | Files on disk afterward |
|-|-|-|-|-|
| Upload L | 995,000 | refused | 507 `too_many_files` | 999,992 |
| Upload S | 995,000 | 201 | 507 `too_many_files` | |
| Prune to 198, upload L and S | 990,000 | both are taken | 507 for both | 999,984 |
| Prune to 197, upload L and S | 985,000 | both are taken | 507 for both | 999,976 |
| Prune to 196, upload L and S | 980,000 | both are taken | 507 for both | 1,000,000 |

A restart didn't help. S got 507 until about 20 minutes after the first refusal, and then both were
taken.

**Why it's wrong.** NOTES.md says that a team may keep a million files of distinct contents, and the
ticket's reason for pruning is to make room. In the last step the team has room for 20,000 and no upload
open, and can't add 100. Each retry of the same refused run takes the room that the owner has just made,
and no list or count shows why. So they're led to delete more runs than they need to.

### For the owner to decide
README.md or NOTES.md gives the rule behind each of these, so they aren't counted as bugs.
1. **Pruning can delete the newest baseline and keep an older one, so that a regression passes.**
   Approve `{a: 1}` at m1 and `{a: 2}` at m2, push a branch from m1, and prune with `keep` 1. The
   baseline at m2 goes, and the one at m1 stays for that branch. A push of `{a: 1}` from m2, which
   undoes main's change and needed review before, is now `passed`. One of `{a: 2}` is blamed for main's
   change. README.md's part on pruning only warns that uploads may have no baseline. With none, a run
   that has lost all its snapshots is `passed` too. Should pruning spare the newest baseline?
2. **A call straight after `more: false` can delete more,** which the ticket rules out. This is
   NOTES.md's open question. After a burst of 40 uploads, with `keep` 2, it deleted 2 to 8 more runs in
   five tries out of ten.
3. **A withdrawn acceptance still passes a run that carried it, even if CI runs again.** Accept X, push
   Y with the same change, and withdraw it in X. Uploading Y again gets the old run, still `passed`.
   Nothing lists the runs that carried it.
4. **A large prune, with no pauses between calls, stops the team's CI.** Its next upload got 503 after
   300,000 files were pruned. After 250,000 and a restart, uploads got 503 for a minute. Other teams'
   uploads didn't wait for those files.
5. **README.md's pruning loop takes a refusal for the end.** With no login, it printed `null` and ended
   with status 0, so a scheduled prune whose cookie has expired would seem to work.
6. **The two limits on history are as README.md says.** After main is fast-forwarded to a branch, an
   unchanged run is blamed for main's change. After too short a history, all its snapshots are added.

### Tried, with nothing wrong
- 3,200 random steps against a separate model: pushing, approving, accepting, withdrawing, deleting,
  pruning, removing a person and killing the server. It checked lists, counts, reports and downloads.
- Six uploaders who also reviewed, against three pruners, for 40 s. `deleted` added up exactly over
  1,648 runs, and no snapshot's file was left after the last prune and a restart.
- Pruning at the quota of files, a kill while they were being freed, and pruning data that was saved
  by the release before acceptances carried over.
- A stranger, a reviewer, the admin, keys, another team's ids and cursors, and requests from another
  site. Odd values of `keep`, repeated requests, and teams whose names begin alike.
- About 40 odd snapshot names, through the report, the download, and the page's links and form.
- The longest report with names that need escaping, 120 MiB that resembles a form's boundary, a slow
  chunked upload, and one that's cut short.

Not tried: a real browser, a full disk, and the quotas on runs, snapshots and bytes.
