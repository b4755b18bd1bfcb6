# Notes

## What must always hold
1. My file's disk copy is dropped only after its tape copy has been read back and found the same.
2. Every byte of a file that I'm sent is the byte that was uploaded, even in a reply that breaks off.
3. A file that several of us want is read from tape once, and stays until all of us are done. Only a
   damaged staged copy goes sooner, and that costs none of us our recall.
4. No read takes the staging folder past `STAGING_BYTES`, counting unfinished and freed copies. No
   upload takes saved files and uploads under way, together, past the fast disk's limit.
5. The tape that I wait for is never passed over more than the allowed number of times, not even for an
   urgent tape.
6. An experiment stays together on one tape where it fits.
7. Only I and the operators can see or end my recall, and only operators advance the drives or change
   a share.
8. No file is let in that takes me past my share, unless my use was 0, and my next file is never left
   deferred when it could be let in, except that a very large let-in goes in batches: of about 5,000,
   or about 50 while the catalog's disk is nearly full.
9. An urgent recall never takes back a file that's already let in or ready, mine or anyone's.
10. With no urgent recall, urgency plays no part in any mount, read or let-in.
11. A full catalog disk doesn't stop migration or the ending of holds, which are what make room.

## Other rules
- The archive is shared. Anyone who can reach the server may join, add files to any experiment and
  read every file. Files can't be deleted or replaced.
- A recall's owner and its list of files are hidden, but every member can see which tapes wait, which
  of those are urgent, and which files are staged or still on disk.
- Any member may make any of their recalls urgent, and that never changes. `"urgent": null` gets 400.
- A tape is urgent while an urgent recall has a file `waiting` on it, so not for one that's deferred.
- An ordinary tape gets a drive while an urgent one waits only if it can't be passed over again. Going
  first for urgency counts as a pass, like any other. With `MAX_PASSES=0`, urgency thus changes no mount.
- Urgency cuts no sweep short, and gives no extra share, staging space or turns to read.
- Members have no quotas on the fast disk. One can fill it, or keep its room with slow uploads for up
  to six hours each.
- A share limits only what's read for a member. A file that's already staged is ready even past it, so
  one member can still stop all reading by recalling others' staged files again and again.
- A member's use is the size of the files that are waiting, or ready in staging, in their recalls, each
  counted once. Lowering a share takes nothing back.
- Deferred files are let in strictly in order: urgent recalls before the others, then oldest recall
  first, and then by tape and position. One that several of a member's recalls want has its place in
  the first of them that still does. So an urgent file that doesn't fit holds up smaller ordinary ones.
- A deferred file causes no read, keeps no tape in line or in a drive, and never expires. A read for
  someone else makes it ready or `unreadable`, unless all who waited have gone before that read ends.
- After a full batch, the rest of a let-in begins to follow within a second. The release, delete, new
  share or urgent recall that began it waits for it, for up to 30 seconds, but another request may
  meanwhile see a file deferred that has room. A new recall's reply counts only the first batch.
- The catalog's disk is nearly full with under 64 MiB free. Small batches then let holds still be ended.
  No reply waits for the rest, which stay deferred for as long as they can't be saved.
- Tapes join the line in the order that their files are let in. For a member with no limit, that's the
  order in which the recall names them.
- An operator's list of shares has every member, in the order that they joined. Removing a share that
  isn't there gets 204.
- A tape keeps its place in line, or its drive, if one of its files is let in as its last is let go.
- A name is 1 to 255 visible ASCII characters with no slash. Split at each `\` and `;`, no part of it may
  be `.` or `..`, so `..`, `.\day1` and `..;x` get 400. Case matters. In a URL, a `\` or a leading `;` has
  to be percent-encoded.
- An upload with a length takes all its room as it begins, and one without as its bytes arrive. It gets
  507 `disk_full` as soon as that room isn't there. A taken name or too large a length is refused first.
- An upload that fails, hangs up or is silent for a minute is deleted, and then gives its room back,
  even if it couldn't be deleted. That waits while the catalog can't be saved. A start does the same
  for those that a crash cut short.
- An upload ignores idempotency keys: a retry of one that was saved gets 409, and the checksum tells why.
- An upload can't be resumed. One with a `Content-Range` gets 400, unless that and its length show
  that it's the whole file.
- Each `sha-256` in an upload's `Content-Digest` has to match, however many lines that has. Its name's
  case, its parameters and missing padding don't matter. `bad_digest` comes before `wrong_digest`, and
  all other refusals before both, so an upload with no length is read to its end first.
- A recall is for one experiment and at most 5,000 files, and a member has at most 100 recalls. A
  finished recall counts until it's deleted.
- A download of a damaged or missing copy gets 503. If a part that's still to be sent is damaged later,
  the reply breaks off before it. A disk copy then stays, unmigrated, until it's restored by hand, even
  if a good copy is on tape.
- A staged copy that's found like that is dropped. Those who held it wait again, as for any newly
  wanted file, but are never deferred. Their holds start afresh, and one that had ended or run out
  stays ended.
- A read error isn't damage, since it may pass and a sound copy has to stay. A staged copy that keeps
  giving errors can't be had until its holds end.
- Files that were staged in DATA/blobs, by an earlier release, are queued again like that at the start.
- Only a download finds that a staged copy is missing, or has the wrong size or checksum. A client that
  hangs up, or one that gets a 304, drops nothing.
- A download answers ranges and conditions in the same way from disk and from staging. Its etag is the
  file's checksum.
- Downloading doesn't release a file, since only the client knows that it all arrived.
- A file on the fast disk is ready at once, takes no staging space, and isn't migrated while held.
- A staged copy is freed when its last hold ends, and a disk copy when it's migrated. Each is deleted
  a moment later, and a staged one before the next read. One that can't be deleted is logged once, and
  tried again every second.
- A freed staged copy that can't be deleted keeps its room, so a read that needs that stops with
  `staging_full`. `is_waiting_for_staging` shows that, but `staging.used` counts only staged files.
- Each recall's hold runs from when the file became ready for it. New recalls can thus keep a file
  staged for as long as they come, and operators can delete them if that holds up others.
- A tape is passed over when one that began to wait later gets a drive first.
- A tape isn't waiting while it has a drive. So one that's wanted behind its head, or whose drive is
  taken away at a restart, goes to the back of the line, and any number of later tapes can go first.
- Mounted tapes take turns to read. One whose next file doesn't fit in staging is passed over up to
  `MAX_PASSES` times for that file, and then all reading waits until it fits.
- A tape keeps the `MAX_PASSES` that it joined the line with, and its capacity from when it was new.
- When an experiment's first file goes idle, all its files on disk get their places on tape. Later
  uploads join them if there's still room. Blank tapes never run out.
- An experiment's first files go in the smallest gap that holds them, so later ones may land on
  another tape, though all would have fitted on a blank one.
- Migration runs by itself, as if on a drive of its own. Operators advance only the drives that read.
- A file that can't be migrated stays on disk, and is tried again after five minutes, or at the next
  start. No other file waits for it.
- An upload or a new recall gets 507 `full` if the catalog's disk can't also set aside the room to
  record its migration or its end. Its other refusals come first.
- A tape copy with the wrong checksum, or that fails three times to read, is `unreadable` for all who
  wait. A new recall tries it again.
- An advance gets 507 `full` if a read would leave the catalog's disk with less free space than the
  catalog's own files take.
- An advance that fails partway keeps the steps that it took. It ignores idempotency keys.
- The server won't start if staging is too small for what's staged or for a stored file, or if a new
  tape is too small for a file that has no place yet.
- A member who leaves loses their recalls and their own share. Their files stay.
