# Model Output Tape Recall

An HTTP service for weather model output. Developers upload files to a fast disk, and the service
moves idle ones to folders that stand in for tapes, keeping each experiment together where it fits.
A *recall* brings old files back into limited staging space as operators advance the simulated
drives. Recalls are ordered to limit tape changes, without starving small requests.

## Running it

Build it with `stet build`, and start it. Here files go idle after two seconds, and not a week:

    IDLE_AFTER=2s OPERATOR_NAME=olga OPERATOR_PASSWORD='a long password' tmp/main

In another shell:

    api=127.0.0.1:8080
    token() { curl -s $api/$1 -d "name=$2&password=a+long+password" | sed 's/.*"token":"\([^"]*\)".*/\1/'; }
    ann="Authorization: Bearer $(token join ann)"
    olga="Authorization: Bearer $(token login olga)"

    echo 'north wind' | curl -H "$ann" -T - $api/experiments/storm/files/day1.grib
    sleep 4  # It moves to tape.
    id=$(curl -s -H "$ann" $api/recalls --json '{"experiment":"storm"}' | cut -d'"' -f4)
    curl -H "$ann" $api/recalls/$id/files  # her place in line
    curl -H "$olga" $api/drives/advance --json '{"steps":10}'
    curl -H "$ann" $api/experiments/storm/files/day1.grib/content
    curl -H "$ann" -X DELETE $api/recalls/$id  # frees the staging space

| Setting | Default | |
|-|-|-|
| `HOST`, `PORT` | 127.0.0.1, 8080 | Where it listens |
| `DATA`, `DISK`, `TAPES` | data, disk, tapes | The folders for the catalog and staging, the fast disk, and the tapes. Back up all three |
| `OPERATOR_NAME`, `OPERATOR_PASSWORD` | | Adds an operator. Restart with another name to add more |
| `DISK_BYTES`, `TAPE_BYTES`, `STAGING_BYTES` | 64GiB, 16GiB, 4GiB | The fast disk, each new tape, and staging. A file has to fit in all three |
| `DRIVES` | 2 | How many tapes can be read at once |
| `MAX_PASSES` | 3 | How often a waiting tape may be passed over |
| `IDLE_AFTER` | 7d | How long after its last upload, download or recall a file is migrated |
| `HOLD_FOR` | 6h | How long a ready file is kept for a recall that doesn't release it |

## Routes

All but the first row need a bearer token. Lists take `?limit=` and `?from=`, and return `items` and
`next`, which is the following page's `from`.

| Route | |
|-|-|
| `POST /join`, `POST /login`, `GET /healthz` | The first two take `name` and `password`, and return `token` |
| `POST /logout`, `DELETE /me` | |
| `PUT /experiments/:experiment/files/:name` | Uploads the body. 409 if the name is taken, 413 if it's too large, 507 if the disk is full |
| `GET /experiments`, `…/:experiment/files`, `…/files/:name` | Each file's size, checksum and `location`: `disk`, `tape` or `staged` |
| `GET /experiments/:experiment/files/:name/content` | Downloads it. 409 if it's only on tape |
| `POST /recalls` | `{"experiment": "storm", "files": ["a"]}`. Leave out `files` for all of them |
| `GET /recalls`, `GET /recalls/:id` | Your recalls. Operators see everyone's |
| `GET /recalls/:id/files` | Each file's `status`: `waiting`, `ready`, `released`, `expired` or `unreadable` |
| `DELETE /recalls/:id/files/:name` | Releases one file, once you've downloaded it or no longer want it |
| `DELETE /recalls/:id` | Releases them all, and forgets the recall |
| `GET /status` | The drives, the line of tapes, and the space in use |
| `POST /drives/advance` | For operators. Takes up to `{"steps": 1000}`, each one mount or one read, and says what happened |

A waiting file has a `wait`, with its tape and position and the `files_before` it there. If the tape
needs a drive, `wait.line` has its `place`, how often it's been `passed_over`, and
`max_tapes_before`, the most tapes that can still go first.

## How recalls are ordered

Tapes wait in the order that they were first wanted. A free drive prefers a tape that's still in a
drive, and then the one with the most files to read, but it never goes past a tape that has been
passed over `MAX_PASSES` times. A mounted tape is read once from start to end. A file that's asked
for ahead of the head joins in, and one behind it sends the tape to the back of the line afterward.

## What's proved, and what's tested

Proved for every route and background job, taking the store's library on trust, and also checked on
every change (src/state.stet):
- A file gives up its disk copy only for a verified tape copy with its size and checksum. That
  verifying reads the right bytes is only tested. That no other disk copy is marked for deletion is
  checked on every change, and not proved.
- The sizes of the staged files never add up to more than the staging space, and no upload is saved
  that takes the fast disk over its limit. That the freed files are then deleted is only tested.
- A file that's ready stays ready while any recall wants it, so it needs no second read. That one
  read serves all who wait, even with several operators at work, is only tested.
- No file is removed or replaced, and a file is staged only with the upload's checksum. That a
  download sends those bytes is only tested.
- Only its owner or an operator deletes a recall. Who may see one, or release a file, is only tested.

Proved of single functions:
- Serving a tape counts a pass against each one ahead of it, and brings every other tape's
  `max_tapes_before` down by one (src/line.stet). It's checked on every call that no count goes over
  the limit. That the scheduler keeps each tape in its place in the line is only tested.
- The tape chosen for a file has room for it, is one of its experiment's if any of those has room,
  and is otherwise blank or has room for the rest of the experiment (src/placement.stet). Finding
  the tapes and their room is only tested.

Only tested: the order of mounts and reads, against a model; that everyone who waits is served in
the end; crashes, power cuts and disk errors during upload, migration and recall; and the largest sizes
(test/run.stet, and slow/largest.py by hand).
