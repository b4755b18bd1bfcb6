# Reviews

## 2027-01-07, at a99dcfe (urgent recalls)

One bug was found, in downloads. None was found in urgent recalls.

### Bug: a download that's resumed after damage succeeds, with the wrong bytes

**Input.** With `IDLE_AFTER=1s`, and `$ann` and `$api` as in README.md:

1. Ann uploads 1,000,000 bytes of `a` as `storm/day1`. Once it's on tape she recalls it, and an
   advance stages it.
2. The first byte of the staged copy, the only file in data/staging, is changed to `X`.
3. While an operator advances the drives twice a second, she runs
   `wget --header "$ann" -O got http://$api/experiments/storm/files/day1/content`.

**The right answer.** Either she gets the file that she uploaded, or her download fails. Rule 2 of
NOTES.md is "What I download is what was uploaded, byte for byte."

**What it did.** wget exits with 0, and `got` has 1,000,000 bytes and begins `Xaaa`. The first reply is
a 200 with the good file's etag and `accept-ranges: bytes`. It sends 983,616 bytes, the `X` among them,
and breaks off. The file is staged again, wget resumes by itself, and a 206 gives it the last 16,384.

It doesn't depend on timing: `curl -o got`, an advance, and then `curl -C - -o got` give the same wrong
file, even with the etag in `If-Range`. NOTES.md lets a damaged download break off, but a client can't
tell that from a dropped connection, and nothing told Ann not to resume. A fresh download is right.

### For the owner to decide

README.md or NOTES.md names the first seven. Each was tried, and each could hurt a user.

1. **An urgent tape can wait behind the whole line** (the open question in NOTES.md). A pass counts
   against every tape ahead, so they reach their limit together. With one drive, `MAX_PASSES=3`,
   ordinary recalls of tapes 1 to 6, and then urgent ones of 7 to 10, the mounts were 7, 8, 9, then
   1 to 6, and 10 last. That keeps SPEC.md's rule, and not the ticket's "before any other".
2. **An urgent file behind the head waits while later tapes go first.** With two drives and
   `MAX_PASSES=1`, six ordinary tapes that were asked for after it were mounted before it was read.
3. **A bulk recall that fills staging stops an urgent one.** With `STAGING_BYTES=50` and the ticket's
   files, Ann recalled `a`, and Bo urgently recalled `a/10`. Five of hers were read, and then nothing.
   He has to wait for her holds to end, which by default can take six hours.
4. **A share doesn't stop a member from holding all of staging.** Bo, with a share of 1 byte, recalled
   Ann's staged files, and so held all 50 bytes after she let go. Her urgent recall got `staging_full`.
5. **Anyone who joins can stop all uploads.** One upload that had declared all of `DISK_BYTES`, and
   sent one byte, made another member's upload get 507.
6. **An experiment that would fit on one tape can be split.** With 10 of tape 1's 100 bytes free, two
   files of 10 bytes, the second uploaded after the first was migrated, went to tapes 1 and 2.
7. **A damaged disk copy can't be mended through the service.** Its recall says `ready`, its download
   gets 503, and uploading the same bytes again gets 409.
8. **A tape's folder can't be a link to somewhere outside `TAPES`.** Its sound files become
   `unreadable`, and only the log says why. `TAPES`, `DISK` and `DATA` themselves may be links.
9. **A few names that NOTES.md allows get 400** `odd_path` from the server library, such as `.\day1`
   and `..;x`.

### What else was tried, with no fault found

- 40 random histories of 400 steps against an independent model, with urgency, shares, damaged staged
  and tape copies, empty files, and kills followed by new settings. Every mount, read, status, use and
  `files_before` matched. The model didn't check the order of tapes that join the line together.
- Ten callers at once for 150 s, with holds of 1 s and 27 kills. No reply was a 500, all 112 accepted
  uploads came back whole, and no copy was left behind.
- Strangers, repeated idempotency keys, odd values of `urgent`, every visible character as a name,
  paging, ranges and conditions, a removed staging folder, and a second server on the same data.
- Uploads and downloads that took over five minutes, and a line of nearly 15,000 tapes.
- A member who left with 100 recalls of 5,000 files (cleared in 53 s), and 50,000 holds that ran out
  while the server was down (cleared in 7 s).

Not tried: a full catalog disk, files of over 60 MiB, and an earlier release's data.

## 2027-01-07, at e5741f1 (a full disk, large files and upgrades)

This looked where the review above didn't, and found two bugs. Both break NOTES.md's "While the
catalog's disk is full, holds can still be ended and idle files are still migrated." No file was lost or
changed. The code is as it was above, so that review's bug is still open too.

The built server ran under a wrapper that gave a folder a fixed size, by failing writes past it with
ENOSPC. Each bug was then seen again in a scene, with the tests' own `fill_disk`. The bugs' files have
10,000 bytes (1 in the scenes), and names like `gfs.t00z.pgrb2.0p25.f0001.grib`.

### Bug 1: on a full disk, a few dozen idle files are never migrated

**Input.** `DATA` and `DISK` share a disk, and `TAPES` is on one with plenty of room. With
`IDLE_AFTER=40s`, Ann uploads files to `storm` until the disk is full and she gets 507. Here 36 fitted.

**The right answer.** They go to tape 40 seconds later, which frees the disk for uploads.

**What it did.** None was migrated: not then, not at the retry five minutes later, and not after a
restart. Uploads still got 507, and the log said `couldn't migrate a file reason=it can't be saved now:
full`. Files can't be deleted, so the service stays stuck until someone makes room by hand. The same
happened with 117, 224, 1,033, 2,034, 3,022 and 5,011 files, though a few of those later took another
upload. It isn't every time: 416 files were migrated at once, and 720 at the retry.

**As a scene.** With `DISK_BYTES=100000`, `TAPE_BYTES=100000` and `IDLE_AFTER=1h`, upload 36 files, call
`fill_disk` with `spare_bytes: 100`, and wait 90 minutes. `disk.used` is still 36. With 5 files it's 0.

### Bug 2: on a full disk, a large recall can't be deleted, and its holds stop expiring

**Input.** Ann recalls an experiment of 5,000 files, and all are ready. Then the catalog's disk fills.

**The right answer.** However her holds end, they do end, and any staged copies give their room back.

**What it did.**
- With the files staged, `DELETE /recalls/:id` got 507 `full`, for her and for an operator, and all
  50 MB stayed. It worked once she had released 600 files one by one. With 3,000 files only the
  operator's delete worked, and with 2,000 hers did.
- When she left instead, by `DELETE /me`, her recall still held all 5,000 files 30 seconds later.
- With the files on the fast disk and `HOLD_FOR=20s`, about 2,000 holds expired, and the rest stayed
  `ready`, even after a restart, until the disk was given room. Meanwhile Ann's login got 507.

**As a scene.** With `DISK_BYTES=100000`, `IDLE_AFTER=100h` and `HOLD_FOR=1h`, upload 5,000 files, recall
them and call `fill_disk`. The delete gets 507, and 70 minutes later 2,994 files are still `ready`.

### For the owner to decide

README.md or NOTES.md names the first four. Each was tried, and each could hurt a user.

1. **One file that the disk has no room for stops every read.** With 10 MB free, Ann recalled 20 MB, and
   Bo then urgently recalled 5 bytes from another tape, which got the second drive. All 20 advances got
   507, until her recall was deleted. The status had `is_waiting_for_staging` false, and named no file.
2. **The staging folder can hold many times `STAGING_BYTES`,** since freed copies are deleted only once a
   second. With a limit of 10 MB, a script that recalled, advanced, downloaded and deleted as fast as it
   could took the folder to 240 MB. SPEC.md says that staging is never overfilled.
3. **Every range costs a read of the whole file.** 1,000 bytes of a 4 GiB file took 3 s, and 32 such
   ranges at once took 34 s. Ranges are the usual way to fetch a few fields of a GRIB file. A request
   for two ranges gets all 4 GiB.
4. **A member can shed their own share** by leaving and joining again, even under the same name.
5. **A restart with a new `OPERATOR_PASSWORD` changes nothing, and gives no warning.** The old password
   still works. No route changes a password or removes someone else's account.
6. **An upload's `Content-Digest` is ignored.** One with the wrong digest got 201, and so took the name
   for good.

### What else was tried, with no fault found

- Data from the releases at 6e63583, 415e953 and a7d911a, upgraded directly and through each in turn,
  after a stop and after a kill, with files staged, waiting, deferred and half uploaded. Every file that
  was still wanted came back whole, and use and staging went back to 0.
- Uploads of 4 GiB with and without a length, of one byte too many, in chunks of 80 bytes, cut short,
  and by a member who left partway.
- Files of 2 GiB: kills and stops during migration and reading, a recall deleted and made again during
  its read, a release during a download, and a tape copy cut short during its read.
- A full fast disk or tape disk by itself. On a full catalog disk, small releases and expiries,
  downloads, shares and restarts.
- An expiry that lets in 5,000 files with the longest names, on one tape and on 5,000.
- The largest settings, folders that are the same or inside one another, odd members' names, and a
  member whose name is later given as `OPERATOR_NAME`.

Not tried: a real full file system, a clock that's set back, and running short of memory.
