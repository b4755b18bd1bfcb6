# Reviews

## 2027-01-07, at a99dcfe (urgent recalls)

One bug was found, in downloads. None was found in urgent recalls.

### Bug: a download that's resumed after damage succeeds, with the wrong bytes

**Input.** With `IDLE_AFTER=1s`, and `$ann` and `$api` as in README.md:

1. Ann uploads 1,000,000 bytes of `a` as `storm/day1`. Once it's on tape she recalls it, and an
   advance stages it.
2. The first byte of the staged copy, the only file in data/staging, is changed to `X`.
3. While an operator advances the drives twice a second, she runs
   `wget --header "$ann" -O got http://$api/experiments/storm/files/day1/content`.

**The right answer.** Either she gets the file that she uploaded, or her download fails. Rule 2 of
NOTES.md is "What I download is what was uploaded, byte for byte."

**What it did.** wget exits with 0, and `got` has 1,000,000 bytes and begins `Xaaa`. The first reply is
a 200 with the good file's etag and `accept-ranges: bytes`. It sends 983,616 bytes, the `X` among them,
and breaks off. The file is staged again, wget resumes by itself, and a 206 gives it the last 16,384.

It doesn't depend on timing: `curl -o got`, an advance, and then `curl -C - -o got` give the same wrong
file, even with the etag in `If-Range`. NOTES.md lets a damaged download break off, but a client can't
tell that from a dropped connection, and nothing told Ann not to resume. A fresh download is right.

### For the owner to decide

README.md or NOTES.md names the first seven. Each was tried, and each could hurt a user.

1. **An urgent tape can wait behind the whole line** (the open question in NOTES.md). A pass counts
   against every tape ahead, so they reach their limit together. With one drive, `MAX_PASSES=3`,
   ordinary recalls of tapes 1 to 6, and then urgent ones of 7 to 10, the mounts were 7, 8, 9, then
   1 to 6, and 10 last. That keeps SPEC.md's rule, and not the ticket's "before any other".
2. **An urgent file behind the head waits while later tapes go first.** With two drives and
   `MAX_PASSES=1`, six ordinary tapes that were asked for after it were mounted before it was read.
3. **A bulk recall that fills staging stops an urgent one.** With `STAGING_BYTES=50` and the ticket's
   files, Ann recalled `a`, and Bo urgently recalled `a/10`. Five of hers were read, and then nothing.
   He has to wait for her holds to end, which by default can take six hours.
4. **A share doesn't stop a member from holding all of staging.** Bo, with a share of 1 byte, recalled
   Ann's staged files, and so held all 50 bytes after she let go. Her urgent recall got `staging_full`.
5. **Anyone who joins can stop all uploads.** One upload that had declared all of `DISK_BYTES`, and
   sent one byte, made another member's upload get 507.
6. **An experiment that would fit on one tape can be split.** With 10 of tape 1's 100 bytes free, two
   files of 10 bytes, the second uploaded after the first was migrated, went to tapes 1 and 2.
7. **A damaged disk copy can't be mended through the service.** Its recall says `ready`, its download
   gets 503, and uploading the same bytes again gets 409.
8. **A tape's folder can't be a link to somewhere outside `TAPES`.** Its sound files become
   `unreadable`, and only the log says why. `TAPES`, `DISK` and `DATA` themselves may be links.
9. **A few names that NOTES.md allows get 400** `odd_path` from the server library, such as `.\day1`
   and `..;x`.

### What else was tried, with no fault found

- 40 random histories of 400 steps against an independent model, with urgency, shares, damaged staged
  and tape copies, empty files, and kills followed by new settings. Every mount, read, status, use and
  `files_before` matched. The model didn't check the order of tapes that join the line together.
- Ten callers at once for 150 s, with holds of 1 s and 27 kills. No reply was a 500, all 112 accepted
  uploads came back whole, and no copy was left behind.
- Strangers, repeated idempotency keys, odd values of `urgent`, every visible character as a name,
  paging, ranges and conditions, a removed staging folder, and a second server on the same data.
- Uploads and downloads that took over five minutes, and a line of nearly 15,000 tapes.
- A member who left with 100 recalls of 5,000 files (cleared in 53 s), and 50,000 holds that ran out
  while the server was down (cleared in 7 s).

Not tried: a full catalog disk, files of over 60 MiB, and an earlier release's data.
