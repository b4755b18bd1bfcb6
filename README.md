# Model Output Tape Recall

An HTTP service for weather model output. Developers upload files to a fast disk, and the service
moves idle ones to folders that stand in for tapes, keeping each experiment together where it fits.
A *recall* brings old files back into limited staging space as operators advance the simulated
drives. Recalls are ordered to limit tape changes, without starving small requests.

## Running it

Build it with `stet build`, and start it. Here files go idle after two seconds, and not a week:

    IDLE_AFTER=2s OPERATOR_NAME=olga OPERATOR_PASSWORD='a long password' tmp/main

In another shell:

    api=127.0.0.1:8080
    token() { curl -s $api/$1 -d "name=$2&password=a+long+password" | sed 's/.*"token":"\([^"]*\)".*/\1/'; }
    ann="Authorization: Bearer $(token join ann)"
    olga="Authorization: Bearer $(token login olga)"

    echo 'north wind' | curl -H "$ann" -T - $api/experiments/storm/files/day1.grib
    sleep 4  # It moves to tape.
    id=$(curl -s -H "$ann" $api/recalls --json '{"experiment":"storm"}' | cut -d'"' -f4)
    curl -H "$ann" $api/recalls/$id/files  # her place in line
    curl -H "$olga" $api/drives/advance --json '{"steps":10}'
    curl -H "$ann" $api/experiments/storm/files/day1.grib/content
    curl -H "$ann" -X DELETE $api/recalls/$id  # frees the staging space

| Setting | Default | |
|-|-|-|
| `HOST`, `PORT` | 127.0.0.1, 8080 | Where it listens |
| `DATA`, `DISK`, `TAPES` | data, disk, tapes | The folders for the catalog and staging, the fast disk, and the tapes |
| `OPERATOR_NAME`, `OPERATOR_PASSWORD` | | Adds an operator. Restart with another name to add more |
| `DISK_BYTES`, `TAPE_BYTES`, `STAGING_BYTES` | 64GiB, 16GiB, 4GiB | The fast disk, each new tape, and staging. A file has to fit in all three |
| `SHARE_BYTES` | no limit | Each member's share of staging, unless an operator gives them their own |
| `DRIVES` | 2 | How many tapes can be read at once |
| `MAX_PASSES` | 3 | How often a waiting tape may be passed over |
| `IDLE_AFTER` | 7d | How long after its last upload, download or recall a file is migrated |
| `HOLD_FOR` | 6h | How long a ready file is kept for a recall that doesn't release it |

Back up the three folders together, and restore them together. A catalog from another time names
disk copies that are no longer there, and a lost disk copy gets 503 until it's restored by hand.

### When the catalog's disk is full

Idle files still go to tape, and holds still end, whether they're released, deleted, left or expire.
The catalog has to grow to record that, so the file `reserve` in `DATA` keeps room for it: about 1 KB
for each file on the fast disk, and 1.5 KB for each file in a recall, or up to 6 KB with the longest
names. Uploads and new recalls get 507 `full` if it can't grow. It needn't be backed up.

These limits remain:
- The tapes' disk needs room for the files.
- The reserve is no help if the disk was too full to make it, as it may be at an upgrade, or if another
  program takes the room as it's given up. Migration, releases and expiry may then stop after a thousand
  files or so, or fewer with long names, and a recall of hundreds may not be deleted until there's room.
- After a crash, nothing is saved until the catalog has been written out again. The reserve is lent for
  that, but if the catalog is larger, someone has to make room.
- The reserve isn't sized for saving a line of thousands of waiting tapes again at each of many releases.

## Routes

All but the first row need a bearer token. Lists take `?limit=` and `?from=`, and return `items` and
`next`, which is the following page's `from`.

| Route | |
|-|-|
| `POST /join`, `POST /login`, `GET /healthz` | The first two take `name` and `password`, and return `token` |
| `POST /logout`, `DELETE /me` | |
| `PUT /experiments/:experiment/files/:name` | Uploads the body, which has to be the whole file. 409 if the name is taken, 413 if it's too large, 507 if saved files and other uploads leave it no room on the disk. With `Content-Digest: sha-256=:BASE64:`, it gets 400 `wrong_digest` if the body doesn't match, and 400 `bad_digest` if that isn't 32 bytes in base64. Other algorithms are ignored |
| `GET /experiments`, `…/:experiment/files`, `…/files/:name` | Each file's size, checksum and `location`: `disk`, `tape` or `staged` |
| `GET /experiments/:experiment/files/:name/content` | Downloads it, or a range of it. 409 if it's only on tape, 503 if its copy is damaged. A damaged staged copy is dropped, and its recalls wait for another read |
| `POST /recalls` | `{"experiment": "storm", "files": ["a"]}`. Leave out `files` for all of them, and add `"urgent": true` for one that can't wait |
| `GET /recalls`, `GET /recalls/:id` | Your recalls, and whether each is `urgent`. Operators see everyone's |
| `GET /recalls/:id/files` | Each file's `status`: `deferred`, `waiting`, `ready`, `released`, `expired` or `unreadable` |
| `DELETE /recalls/:id/files/:name` | Releases one file, once you've downloaded it or no longer want it |
| `DELETE /recalls/:id` | Releases them all, and forgets the recall |
| `GET /shares` | Your `used` bytes, your `limit` if you have one, and how many files you have `deferred`. Operators see everyone's |
| `PUT /shares/:name`, `DELETE /shares/:name` | For operators. `{"bytes": 50}` gives a member their own share, of 1 to 2^50 bytes, and deleting it goes back to `SHARE_BYTES` |
| `GET /status` | The drives, the line of tapes and whether each is `urgent`, and the space in use. `disk.used` is saved files, and `disk.uploading` is the room that uploads under way have taken |
| `POST /drives/advance` | For operators. Takes up to `{"steps": 1000}`, each one mount or one read, and says what happened |

A waiting file has a `wait`, with its tape and position and the `files_before` it there. If the tape
needs a drive, `wait.line` has its `place`, how often it's been `passed_over`, and
`max_tapes_before`, the most tapes that can still go first.

## Shares

A share keeps one large recall from filling staging. Your *use* is the size of the files that are
`waiting`, or `ready` in staging, in your recalls. A file counts once for you, however many of your
recalls want it, and in full for each other member who does. Files on the fast disk count nothing.

A file that has to be read is `deferred` until it's let in, and causes no read until then. Your files
are let in strictly in order: urgent recalls before the others, then oldest recall first, and then by
tape and position. The next one goes in as soon as it fits in your share, or by itself if your use is
0, though a very large let-in goes in batches. So release files as you collect them.
A deferred file's `wait` has `waits_for: "share"`, and its `files_before` are your deferred files that
go first. A read for someone else makes it ready too, even past your share.

With the server above, this gives Ann 1 GB, and shows her where she stands:

    curl -H "$olga" -X PUT $api/shares/ann --json '{"bytes":1000000000}'
    curl -H "$ann" $api/shares
    # {"items":[{"member":"ann","used":0,"limit":1000000000,"deferred":0}],"next":null}

Shares may add up to more than staging, whose limit still holds. Lowering one takes nothing back.

## Urgent recalls

Any member can make a recall urgent as they create it, and it stays so. With the server above:

    curl -H "$ann" $api/recalls --json '{"experiment":"storm","files":["day1.grib"],"urgent":true}'
    curl -H "$ann" $api/status
    # … "waiting":[{"tape":1,"files":1,"urgent":true,"line":{"place":1,"passed_over":0,"max_tapes_before":3}}]}

- **Its tapes get drives first.** A tape is urgent while an urgent recall has a file `waiting` on it.
  It keeps its place in the status's list, but a free drive takes it before any ordinary tape, except
  one ahead of it that has already been passed over `MAX_PASSES` times. No sweep is cut short.
- **Its deferred files are let in before your others.** A file that both kinds of recall want has its
  place in the oldest urgent one that still does, and `files_before` shows that.
- **It gets no extra share, and takes nothing back.** If your share is full, release a file to make
  room. The tape isn't urgent until your file is let in.

## How recalls are ordered

Tapes wait in the order that they were first wanted. A free drive prefers an urgent tape, then one
that's still in a drive, and then the one with the most files to read, but it never goes past a tape
that has been passed over `MAX_PASSES` times. A mounted tape is read once from start to end. A file
that's asked for ahead of the head joins in, and one behind it sends the tape to the back of the line
afterward.

## What's proved, and what's tested

Each promise below is split into up to three parts:
- *Proved:* the compiler has shown that no route or background job can break it.
- *Checked:* the running server checks it on every change, and saves no change that breaks it.
- *Only tested:* it holds in the cases that the tests try.

Most of the rules are in `State.rules` (src/state.stet). The proofs share these limits:
- They take the store's library, and its signing in, on trust.
- They start from an empty store, so for older data they hold if it was sound before.
- They limit what a change can save, and don't say that a request succeeds.
- Where a source file is named, the proof covers only the function there. That the routes call it, and
  show its answer, is only tested.

**The only copy is kept**
- Proved: a file gives up its disk copy only for a verified tape copy with its size and checksum. A
  disk or staged copy is deleted only once it's marked for that, and is never marked while a file has it.
- Checked: a new copy's id isn't in use.
- Only tested: that verifying reads the right bytes.

**A download is what was uploaded**
- Proved: no file is removed or replaced. Its disk copy is the one that was uploaded for it. Its staged
  copy was made for a read, and recorded with the upload's checksum.
- Only tested: that no reply carries a wrong byte, even if its copy is damaged partway through, cutting
  out a range, and refusing an upload that's only part of a file or doesn't match its digest.
- **The cost:** a download reads and checks the whole copy before it sends anything, even for a small
  range. That takes about a second a GiB, so allow for it in a client's timeout. What it sends is then
  read and checked a second time, which can double a download's time. In a local test, 4 GiB began to
  arrive after 3 s and took 7 s in all, against 4 s with one read.

**A file is read once**
- Proved: a ready file stays ready while any recall wants it, unless its staged copy is reported
  damaged or an earlier release staged it. The read that stages a file makes it ready for everyone who
  had it waiting or deferred. A step reads only a file that it has just found waiting on tape.
- Only tested: that steps run one at a time when several operators advance. A read that fails or is cut
  short is done again.

**Damage costs nobody their recall**
- Proved: a hold that has ended never begins again.
- Proved (src/staging.stet): dropping a damaged copy sends each hold with time left back to wait, and
  expires the rest. It changes no other recall, except to let deferred files in. A report about a copy
  that the file no longer has changes nothing.
- Checked: nobody is left holding the file, and its tape is in line if anyone waits.
- Only tested: that damage is reported when there is some, and only then.

**Space isn't overfilled**
- Proved: the staged files' sizes never add up to more than the staging space. No read takes room that
  brings staged, unfinished and freed copies, together, past it. No upload takes saved files and uploads
  under way, together, over the fast disk's limit. A tape's used space is the size of its files. These
  are the catalog's counts.
- Checked: a freed staged copy keeps its room until it's recorded as deleted. A tape's used space is
  within its capacity.
- Only tested: that an upload or a read writes only into room that it has taken, and gives it back if it
  fails, that unfinished and freed copies are deleted, and counting those that an earlier release left.

**No tape is passed over too often**
- Proved: a tape gets a drive only from the line, with a pass counted against each one ahead of it, and
  never past one that's at its limit. A waiting tape keeps its place and its count while it has files to
  read, and newcomers go behind it. A tape that's being read isn't waiting, so no passes are counted
  for a file behind its head.
- Checked: a tape with files to read is in line or being read. It's read only in a drive, and keeps that
  to the end of its sweep, unless a restart takes the drive away.
- Only tested: that a free drive isn't left idle while a tape waits, counting a tape's files to read,
  and the turns of mounted tapes.

**Shares are kept**
- Proved: a file that's waiting or ready is never deferred again. Only an operator changes a member's
  own share, until they leave.
- Proved (src/shares.stet): a deferred file is let in only if it's the member's next, and it fits in
  their share or their use is 0. Letting in stops only when the next doesn't fit, or at a full batch
  (NOTES.md).
- Checked: no file begins to wait that takes a member past their share, unless it's all of their use. No
  change short of a full batch makes room for their next file and leaves it deferred. The files that
  count toward their use are those in their recalls.
- Only tested: which share applies to a member, adding up their use, which file is next, and letting in
  at a start or after a full batch.

**Urgency goes first, and takes nothing back**
- Proved: a recall's urgency never changes.
- Proved (src/schedule.stet): an ordinary tape gets a drive before an urgent one only if it's at its
  limit of passes, and every urgent tape is behind one that's at its limit.
- Proved (src/recalls.stet): making a recall changes no other recall's files, except to let deferred
  ones in, and unstages no file that anyone holds.
- Checked: the files that count as urgent are just those that urgent recalls need from tape or staging,
  and a deferred file has its place in the right recall.
- Only tested: which tapes count as urgent, the choice among them, that urgent files are let in first,
  and that mounts, reads and let-ins keep their usual order when no recall is urgent.

**Recalls are private**
- Proved: a recall is made in its caller's name. Only its owner or an operator deletes it, or ends a hold
  early, though anyone's download of a damaged copy sends a hold back to wait. Only an operator mounts
  a tape or stages a file.
- Proved (src/recall_routes.stet, src/recall_privacy.stet and src/share_routes.stet): a member's lists
  have only their own recalls and share. Showing, listing, deleting or releasing someone else's recall
  gets the same refusal as a missing one.
- Only tested: that no other route gives a recall away. Nothing checks how long a reply takes.

**Your place in line gets nearer**
- Proved (src/line.stet): when a tape gets a drive, every other waiting tape's `max_tapes_before` goes
  down by one.
- Only tested: a file's `files_before`, and that everyone who waits or is deferred is served in the end.

**An experiment stays together**
- Proved (src/placement.stet): a file goes on one of its experiment's tapes if any has room. Otherwise
  it goes on a blank tape, or one with room for all the experiment's files that have no place yet.
- Only tested: finding the tapes and their room.

These are only tested too: the order of mounts and reads; crashes, power cuts and disk errors during
upload, download, migration and recall; making room on a full disk; that staged and disk copies answer
alike; that a failed migration holds up no other; starting on an earlier release's data; and the largest
sizes (the scripts in test/, and slow/largest.py and slow/shares.py by hand).
