# Model Output Tape Recall

Weather models produce more output than a fast disk can hold. This HTTP service takes developers'
files, and moves the idle ones to folders that stand in for tapes, keeping each experiment together
where it fits. That move is called *migration*.

To get old files back, a developer makes a *recall*. Operators advance the simulated tape drives, which
read those files into a limited *staging* space, and they can be downloaded from there. The service
orders the reads to limit tape changes, without starving small requests.

## Storing a file and getting it back

Build the server and start it, with Olga as its operator. Here a file is idle after two seconds, in
place of the usual week.

    stet build
    IDLE_AFTER=2s OPERATOR_NAME=olga OPERATOR_PASSWORD='a long password' tmp/main

In another shell, Ann joins as a member, and Olga logs in.

    api=127.0.0.1:8080
    token() { curl -s $api/$1 -d "name=$2&password=a+long+password" | sed 's/.*"token":"\([^"]*\)".*/\1/'; }
    ann="Authorization: Bearer $(token join ann)"
    olga="Authorization: Bearer $(token login olga)"

Ann uploads a file to the experiment `storm`, and it soon moves to tape.

    echo 'north wind' | curl -H "$ann" -T - $api/experiments/storm/files/day1.grib
    sleep 4

She recalls the experiment and looks at her place in line. Olga then advances the drives.

    id=$(curl -s -H "$ann" $api/recalls --json '{"experiment":"storm"}' | cut -d'"' -f4)
    curl -H "$ann" $api/recalls/$id/files
    curl -H "$olga" $api/drives/advance --json '{"steps":10}'

The file is now ready, and Ann's recall has a *hold* on it, which keeps it ready for six hours.
Downloading doesn't end a hold, since only the client knows that the whole file arrived. So she deletes
the recall afterward, which frees the staging space.

    curl -H "$ann" $api/experiments/storm/files/day1.grib/content
    curl -H "$ann" -X DELETE $api/recalls/$id

## Using the service

The archive is shared. Anyone who can reach the server may join, add files to any experiment and read
every file. A file can't be deleted or replaced.

Every route needs a bearer token, apart from those in the first two rows. A list takes `?limit=` and
`?from=`, and returns `items` and `next`, which is the following page's `from`.

| Route | What it does |
|-|-|
| `POST /join`, `POST /login` | Takes `name` and `password`, and returns `token`. |
| `GET /healthz` | Says that the server is up. |
| `POST /logout`, `DELETE /me` | Ends your session, or your account. |
| `PUT /experiments/:experiment/files/:name` | Uploads a file. |
| `GET /experiments` | Lists the experiments. |
| `GET /experiments/:experiment/files`, `…/files/:name` | Gives each file's size, checksum and `location`, which is `disk`, `tape` or `staged`. |
| `GET /experiments/:experiment/files/:name/content` | Downloads a file, or a range of it. |
| `POST /recalls` | Recalls `{"experiment": "storm", "files": ["a"]}`, or without `files` the whole experiment. |
| `GET /recalls`, `GET /recalls/:id` | Shows your recalls, and whether each is `urgent`. Operators see everyone's. |
| `GET /recalls/:id/files` | Gives each file's `status` and its place in line. |
| `DELETE /recalls/:id/files/:name` | Releases one file that you've downloaded or no longer want. |
| `DELETE /recalls/:id` | Releases all of a recall's files, and forgets it. |
| `GET /status` | Shows the drives, the line of tapes and the space in use. |
| `GET /shares` | Shows your share of staging. Operators see everyone's. |
| `PUT /shares/:name`, `DELETE /shares/:name` | Sets or removes a member's own share, for operators only. |
| `POST /drives/advance` | Takes up to `{"steps": 1000}`, each one mount or one read, for operators only. |

### Uploads and downloads

An upload's body has to be the whole file. It gets 409 if the name is taken, 413 if it's too large, and
507 if the fast disk has no room for it. That room is taken by saved files and by uploads under way,
which the status shows as `disk.used` and `disk.uploading`.

To have an upload checked, send `Content-Digest: sha-256=:BASE64:`. It gets 400 `wrong_digest` if the
body doesn't match, and 400 `bad_digest` if the digest isn't 32 bytes in base64. Other algorithms are
ignored.

A download gets 409 if the file is only on tape, and 503 if its copy is damaged or missing. A damaged
staged copy is dropped, and its recalls wait for another read. A request for several ranges gets the
whole file.

A download reads and checks the whole copy before it sends anything, even for a small range. That takes
about a second a GiB, so allow for it in your client's timeout. What it sends is then read and checked
again, which can double its time. In a local test, 4 GiB began to arrive after 3 s and took 7 s in all,
against 4 s with one read.

### Recalls and their order

A recall is for one experiment and at most 5,000 files. A member can have 100 recalls, and a finished
one counts until it's deleted. Each of its files has one of these statuses.

| Status | What it means |
|-|-|
| `deferred` | It doesn't fit in your share yet, as the next section explains. |
| `waiting` | It's in line to be read from tape. |
| `ready` | It can be downloaded, and your recall holds it. |
| `released`, `expired` | You let it go, or your hold ran out. |
| `unreadable` | Its tape copy couldn't be read. A new recall tries again. |

Tapes wait for a drive in the order that they were first wanted. A free drive prefers an urgent tape,
then one that's still in a drive, and then the one with the most files to read. A tape is *passed over*
when one that began to wait later gets a drive first, and that happens to it at most `MAX_PASSES` times.

A mounted tape is read once from its start toward its end, which is called a *sweep*. A file that's
asked for ahead of the drive's head joins the sweep. One behind the head sends the tape to the back of
the line afterward.

A waiting file has a `wait`, with its tape, its position and the `files_before` it there. If the tape
needs a drive, `wait.line` has its `place`, how often it's been `passed_over`, and `max_tapes_before`,
which is the most tapes that can still go first.

### Shares

A *share* keeps one member's large recall from filling staging. Your *use* is the size of the files that
are `waiting`, or `ready` in staging, in your recalls. A file counts once for you, however many of your
recalls want it, and in full for each other member who does. Files on the fast disk count nothing.

A file that has to be read is `deferred` until it's *let in* to wait, and causes no read until then.
Your files are let in strictly in order: urgent recalls before the others, then oldest recall first, and
then by tape and position. The next one goes in as soon as it fits in your share, or by itself if your
use is 0, though thousands at once go in batches. So release files as you collect them.

A deferred file's `wait` has `waits_for: "share"`, and its `files_before` are your deferred files that
go first. A read for someone else makes it ready too, even past your share.

With the server above, Olga gives Ann a share of 1 GB, and Ann sees where she stands.

    curl -H "$olga" -X PUT $api/shares/ann --json '{"bytes":1000000000}'
    curl -H "$ann" $api/shares
    # {"items":[{"member":"ann","used":0,"limit":1000000000,"deferred":0}],"next":null}

A member's own share is 1 to 2^50 bytes, and without one they have `SHARE_BYTES`. Shares may add up to
more than staging, whose limit still holds. Lowering a share takes nothing back.

### Urgent recalls

Any member can make a recall urgent as they create it, and it stays so.

    curl -H "$ann" $api/recalls --json '{"experiment":"storm","files":["day1.grib"],"urgent":true}'
    curl -H "$ann" $api/status
    # … "waiting":[{"tape":1,"files":1,"urgent":true,"line":{"place":1,"passed_over":0,"max_tapes_before":3}}]}

A tape is urgent while an urgent recall has a file `waiting` on it. It keeps its place in the status's
list, but a free drive takes it before any ordinary tape, except one ahead of it that can't be passed
over again.

Urgency cuts no sweep short, takes nothing back, and gives no extra share, staging space or turns to
read. If your share is full, your urgent file is deferred, and doesn't make its tape urgent. Release a
file to make room for it.

## Running the server

The server reads these environment variables. The *catalog* is its record of members, files and recalls.

| Setting | Default | What it sets |
|-|-|-|
| `HOST`, `PORT` | 127.0.0.1, 8080 | Where it listens |
| `DATA` | data | The folder for the catalog and staging |
| `DISK`, `TAPES` | disk, tapes | The folders for the fast disk and the tapes |
| `OPERATOR_NAME`, `OPERATOR_PASSWORD` | | An operator to add |
| `DISK_BYTES`, `TAPE_BYTES`, `STAGING_BYTES` | 64GiB, 16GiB, 4GiB | The sizes of the fast disk, each new tape, and staging |
| `SHARE_BYTES` | no limit | The share of each member who doesn't have their own |
| `DRIVES` | 2 | How many tapes can be read at once |
| `MAX_PASSES` | 3 | How often a waiting tape may be passed over |
| `IDLE_AFTER` | 7d | How long after its last upload, download or recall a file is migrated |
| `HOLD_FOR` | 6h | How long a hold lasts if it isn't released |

- A file has to fit on the fast disk, on one tape and in staging.
- To add another operator, restart with another name. No route changes a password, and nor does a
  restart with a new `OPERATOR_PASSWORD`.
- A tape's folder can't be a link out of `TAPES`. Its files would be `unreadable`, and only the log would
  say why. `DATA`, `DISK` and `TAPES` themselves may be links.
- Back up the three folders together, and restore them together. A catalog from another time names disk
  copies that are no longer there, and a lost disk copy gets 503 until it's restored by hand.

### When the catalog's disk is full

Idle files still go to tape, and holds still end, whether by a release, a delete, expiry or their
member's leaving. The catalog has to grow to record that, so the file `reserve` in `DATA` keeps room for
it. That takes about 1 KB for each file on the fast disk, and 1.5 KB for each file in a recall, or up to
6 KB with the longest names. Uploads and new recalls get 507 `full` if the reserve can't grow. It needn't
be backed up.

These limits remain:
- The tapes' disk needs room for the files.
- The reserve is no help if the disk was too full to make it, as it may be at an upgrade, or if another
  program takes the room as it's given up. Migration, releases and expiry may then stop after a thousand
  files or so, or fewer with long names, and a recall of hundreds may not be deleted until there's room.
- After a crash, nothing is saved until the catalog has been written out again. The reserve is lent for
  that, but if the catalog is larger, someone has to make room.
- The reserve isn't sized for saving a line of thousands of waiting tapes again at each of many releases.

## What's proved, and what's only tested

*Proved* means that the compiler has shown that no route or job can break a rule. *Checked* means that
the running server saves no change that breaks it. The proofs trust the library that stores the catalog
and signs members in. They cover older data only if it was sound, and don't say that a request succeeds.
A proof that names a file covers only the function there, and how that's called is only tested.

**The only copy is kept.** It's proved that a file leaves the fast disk only for a verified tape copy
with its size and checksum, and that a copy is deleted only once it's marked for that, which it never is
while a file has it. It's only tested that verifying reads the right bytes.

**A download is what was uploaded.** It's proved that no file is removed or replaced, that its disk copy
is the one that was uploaded, and that its staged copy was recorded with the upload's checksum. It's only
tested that no reply carries a wrong byte, and that a partial upload or a wrong digest is refused.

**A file is read once.** It's proved that a step reads only a file that it has just found waiting, and
that staging it serves everyone who wants it. It then stays ready for them, unless it's reported damaged
or an earlier release staged it. It's only tested that steps run one at a time, and that a read that
fails is tried again.

**Damage costs nobody their recall.** It's proved that a hold that has ended stays ended, and in
src/staging.stet that dropping a damaged copy sends each hold with time left back to wait. It's checked
that their tape is then in line. It's only tested that damage is reported exactly when there is some.

**Space isn't overfilled.** It's proved that, by the catalog's counts, staging is never over its limit,
and that no read or upload takes staging or the fast disk past its limit, counting those under way. It's
checked that a freed staged copy counts until it's deleted, and that no tape is over its capacity. It's
only tested that the folders hold no more than those counts, and that freed copies are deleted.

**No tape is passed over too often.** It's proved that a waiting tape keeps its place, that each pass is
counted, and that no tape goes past one that's at its limit. It's checked that a tape with files to read
is in line or being read, and keeps its drive for its sweep. Counting those files, keeping the drives
busy and the order of reads are only tested.

**Your place in line gets nearer.** It's proved in src/line.stet that each mount lowers every other
waiting tape's `max_tapes_before` by one. It's only tested that `files_before` is right, and that
everyone is served in the end.

**Shares are kept.** It's proved that a file that's let in is never deferred again, and in
src/shares.stet that only a member's next file is let in, and only if it fits or their use is 0. It's
checked that no change short of a full batch makes room for that file and leaves it deferred. Finding a
member's share, their use and their next file is only tested, and so are the later batches.

**Urgency goes first, and takes nothing back.** It's proved in src/schedule.stet that an ordinary tape
goes before an urgent one only at its limit of passes, and in src/recalls.stet that a new recall takes no
file from another. Which tapes count as urgent, and that urgent files are let in first, are only tested.

**Recalls are private.** It's proved that only its owner or an operator deletes a recall or releases its
files, and that only an operator advances the drives or sets a share. It's proved in
src/recall_routes.stet and src/share_routes.stet that a member's lists have only their own recalls and
share, and in src/recall_privacy.stet that another's recall is refused just as a missing one is. It's
only tested that no other route gives a recall away, and nothing checks how long a reply takes.

**An experiment stays together.** It's proved in src/placement.stet that a file goes on one of its
experiment's tapes if any has room, and otherwise on a blank tape or one with room for all that have yet
to be placed. Finding the tapes and their room is only tested.

Crashes, power cuts, disk errors, making room on a full disk, starting on an earlier release's data and
the largest sizes are only tested too. To run the proofs and the tests, use `stet prove --thorough` and
`stet test --thorough --scripts`. The two scripts slow/largest.py and slow/shares.py are run by hand.
