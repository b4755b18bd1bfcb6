// The route for uploading a file. Clients can see the order of its refusals, which NOTES.md gives.
import error
import server/http { Created, Reply, Request, SignedIn }
import server/rules
import server/verbs { Verbs }
import ./copies { NewCopy }
import ./digests
import ./file_routes
import ./limits { Bytes, Limits }
import ./loose_copies
import ./reserve { Pledge }
import ./state { database, FileKey, ModelFile, Name, room_to_migrate, State }
import ./tapes { Fingerprint }

pub fn add_routes(edit router: http.Router<Text>, limits: Limits) {
  options = http.Options {
    max_body: max(limits.largest_file(), 1),
    stream_body: true,
    time_limit: 6h,
  }

  router.with(
    options,
    group => group.write_stream("PUT /experiments/:experiment/files/:name", upload),
  )
}

fn upload(
  caller: SignedIn<Text>,
  edit out: http.Stream,
  experiment: Str,
  name: Str,
  request: Request,
) {
  key = checked_key(experiment, name)
  declared = checked_headers(request)

  pledge = reserve.pledge(room_to_migrate(key))
  new = NewCopy(:disk)
  database.change(caller, (state, _) => admit(edit state, key, new.id, declared, pledge))

  fingerprint = write_body(edit out, request, new, room_taken: declared.length else 0)
  file = database.change(caller, (state, tx) => {
    added = add_file(edit state, key, new.id, fingerprint, tx.now)
    digests.check(declared.digests, added.sha256)  // This comes after the other refusals.
    added
  })

  out.send(Created(file_routes.view_of(name, file)).respond())
}

fn checked_key(experiment: Str, name: Str) -> FileKey {
  error.check(
    Name.of(experiment) is not none and Name.of(name) is not none,
    "a name is 1 to 255 visible ASCII characters, with no slash",
    code: "bad_name",
  )

  (experiment, name)
}

// What an upload's headers say about its body.
data Declared { length: Int?, digests: Text }

fn checked_headers(request: Request) -> Declared {
  length = request.header("content-length")?.to_int()

  // A file can't be added to later. `curl -C -` may name the whole of one as a range.
  if request.header("content-range") is some(range) {
    size = length else 0
    error.check(
      range == "bytes 0-{size - 1}/{size}",
      "an upload can't be resumed or sent in parts, so send the whole file",
      code: "partial_upload",
    )
  }

  Declared { length, digests: request.header_bytes("content-digest")?.utf8_lossy() else "" }
}

// Makes every refusal that it can before the body is read, so that a doomed upload needn't be sent.
fn admit(edit state: State, key: FileKey, id: Str, declared: Declared, pledge: Pledge) {
  check_name_is_free(state, key)
  loose_copies.take_upload_room(edit state, id, declared.length else 0)
  pledge.check()

  // Without a length, it may yet be refused for its size, which comes first.
  if declared.length is not none { digests.check_form(declared.digests) }
  loose_copies.begin(edit state, :disk, id)
}

// A body with no length takes its room as it arrives, before each chunk is written.
fn write_body(
  edit out: http.Stream,
  request: Request,
  new: NewCopy,
  room_taken: Int,
) -> Fingerprint {
  var arrived = 0
  new.write(add => out.each_chunk(request, chunk => {
    arrived += chunk.size
    if arrived > room_taken {
      database.change(
        rules.no_caller(),
        (state, _) => loose_copies.take_upload_room(edit state, new.id, arrived),
      )
    }

    add(chunk)
  }))
}

fn check_name_is_free(state: State, key: FileKey) {
  if state.files.has(key) {
    fail error.conflict("the experiment already has a file of that name", code: "exists")
  }
}

pub fn add_file(
  edit state: State,
  key: FileKey,
  id: Str,
  fingerprint: Fingerprint,
  now: Moment,
) -> ModelFile {
  size = Bytes.of(fingerprint.size) else panic("an upload is no larger than the largest file")
  check_name_is_free(state, key)
  file = ModelFile { size, sha256: fingerprint.sha256, last_used: now, location: :disk(id) }
  state.files.insert(key, file)
  loose_copies.finish(edit state, :disk, id)
  state.disk_used += size
  loose_copies.check_disk_has_room(state)
  file
}
