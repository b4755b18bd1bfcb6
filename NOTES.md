# Notes

## What must always hold
1. My file's disk copy is dropped only after its tape copy has been read back and found the same.
2. Every byte of a file that I'm sent is the byte that was uploaded, even in a reply that breaks off.
3. A file that several of us want is read from tape once, and stays until all of us are done. Only a
   damaged staged copy goes sooner, and that costs none of us our recall.
4. No read takes the staging folder past `STAGING_BYTES`, counting unfinished and freed copies. No
   upload takes saved files and uploads under way, together, past the fast disk's limit.
5. The tape that I wait for is never passed over more than the allowed number of times, not even for an
   urgent tape.
6. An experiment stays together on one tape where it fits.
7. Only I and the operators can see or end my recall, and only operators advance the drives or change
   a share.
8. No file is let in that takes me past my share, unless my use was 0, and my next file is never left
   deferred when it could be let in, except that a very large let-in goes in batches.
9. An urgent recall never takes back a file that's already let in or ready, mine or anyone's.
10. A full catalog disk doesn't stop migration or the ending of holds, which are what make room.

## Other rules
These are the ones that neither SPEC.md nor README.md gives.

### Members
- Every member can see which tapes wait, which of those are urgent, and which files are staged or still
  on disk, though that hints at others' recalls.
- Members have no quotas on the fast disk. One can fill it, or keep its room with slow uploads for up
  to six hours each.
- A member who leaves loses their recalls and their own share. Their files stay.

### Uploads
- A name is 1 to 255 visible ASCII characters with no slash. Split at each `\` and `;`, no part of it may
  be `.` or `..`, so `..`, `.\day1` and `..;x` get 400. Case matters. In a URL, a `\` or a leading `;` has
  to be percent-encoded.
- An upload with a length takes all its room as it begins, and one without as its bytes arrive. It gets
  507 `disk_full` as soon as that room isn't there.
- An upload that fails, hangs up or is silent for a minute is deleted, and then gives its room back,
  even if it couldn't be deleted. That waits while the catalog can't be saved. A start does the same
  for those that a crash cut short.
- An upload ignores idempotency keys: a retry of one that was saved gets 409, and the checksum tells why.
- An upload with a `Content-Range` gets 400, unless that and its length show that it's the whole file.
- Each `sha-256` in a `Content-Digest` has to match, however many lines that has. Its name's case, its
  parameters and missing padding don't matter.
- A bad or taken name, a range or too large a length is refused first. Then come `disk_full`, `full`,
  `bad_digest` and `wrong_digest`. An upload with no length can still be refused for its size as it
  arrives, so it's read to its end before the last two.

### Migration
- Migration runs by itself, as if on a drive of its own. Operators advance only the drives that read.
- When an experiment's first file goes idle, all its files on disk get their places on tape, in the
  smallest gap that holds them. Later uploads join them if there's still room, so they may land on
  another tape, though all would have fitted on a blank one. Blank tapes never run out.
- A file that can't be migrated stays on disk, and is tried again after five minutes, or at the next
  start. No other file waits for it.

### Recalls, holds and freed copies
- A new recall's other refusals come before 507 `full`.
- A recalled file that's on the fast disk is ready at once, takes no staging space, and isn't migrated
  while it's held.
- Each recall's hold runs from when the file became ready for it. New recalls can thus keep a file
  staged for as long as they come, and operators can delete them if that holds up others.
- A staged copy is freed when its last hold ends, and a disk copy when it's migrated. Each is deleted
  a moment later, and a staged one before the next read. One that can't be deleted is logged once, and
  tried again every second.
- A freed staged copy that can't be deleted keeps its room, so a read that needs that stops with
  `staging_full`. `is_waiting_for_staging` shows that, but `staging.used` counts only staged files.

### The line and the drives
- Tapes join the line in the order that their files are let in. For a member with no limit, that's the
  order in which the recall names them.
- A tape keeps its place in line, or its drive, if one of its files is let in as its last is let go.
- A tape isn't waiting while it has a drive. So one that's wanted behind its head, or whose drive is
  taken away at a restart, joins the line afresh, and any number of later tapes can be ahead of it.
- Mounted tapes take turns to read. One whose next file doesn't fit in staging is passed over up to
  `MAX_PASSES` times for that file, and then all reading waits until it fits.
- A tape copy with the wrong checksum, or that fails three times to read, is `unreadable` for all who
  wait.
- An advance gets 507 `full` if a read would leave the catalog's disk with less free space than the
  catalog's own files take.
- An advance that fails partway keeps the steps that it took. It ignores idempotency keys.

### Shares and urgency
- A share limits only what's read for a member. A file that's already staged is ready even past it, so
  one member can still stop all reading by recalling others' staged files again and again.
- A deferred file that several of a member's recalls want has its place in the oldest urgent one that
  still does, or else the oldest. An urgent file that doesn't fit holds up smaller ordinary ones.
- A deferred file keeps no tape in line or in a drive, and never expires. A read for someone else that
  fails makes it `unreadable`. If all who waited have gone before a read ends, it stays deferred.
- A let-in's batch is about 5,000, and the rest begins to follow within a second. The release, delete,
  new share or urgent recall that began it waits for it, for up to 30 seconds, but another request may
  meanwhile see a file deferred that has room. A new recall's reply counts only the first batch.
- While the catalog's disk has under 64 MiB free, a batch is about 50, so that holds can still be ended.
  No reply then waits for the rest, which stay deferred for as long as they can't be saved.
- An operator's list of shares has every member, in the order that they joined. Removing a share that
  isn't there gets 204.
- A recall with `"urgent": null` gets 400.

### Downloads and damage
- A download answers ranges and conditions in the same way from disk and from staging. Its etag is the
  file's checksum.
- If a part that's still to be sent is damaged during a download, the reply breaks off before it.
- A damaged disk copy stays, unmigrated, until it's restored by hand, even if a good copy is on tape.
- Only a download finds that a staged copy is missing, or has the wrong size or checksum. A client that
  hangs up, or one that gets a 304, drops nothing.
- Those who held a dropped copy wait as for any newly wanted file, but are never deferred. Their holds
  start afresh, and one that had ended or run out stays ended.
- A read error isn't damage, since it may pass and a sound copy has to stay. A staged copy that keeps
  giving errors can't be had until its holds end.

### Restarts and upgrades
- A tape keeps the `MAX_PASSES` that it joined the line with, and its capacity from when it was new.
- The server won't start if staging is too small for what's staged or for a stored file, or if a new
  tape is too small for a file that has no place yet.
- Copies that an earlier release staged in DATA/blobs are dropped at the start, as damaged ones are.
