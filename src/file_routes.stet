// The routes for uploading, listing and downloading files.
import error
import json { Json }
import server/attachments
import server/http { Created, Reply, Request, SignedIn }
import server/rules
import server/verbs { Verbs }
import ./limits { Bytes, Limits }
import ./state { database, FileKey, ModelFile, Name, State }

pub fn add_routes(edit router: http.Router<Text>, limits: Limits) {
  uploads = http.Options {
    max_body: max(limits.largest_file(), 1),
    stream_body: true,
    time_limit: 6h,
  }

  router.with(
    uploads,
    group => group.write_stream("PUT /experiments/:experiment/files/:name", upload),
  )
}

data FileView is Json { name: Text, size: Int, sha256: Text }

fn view_of(name: Str, file: ModelFile) -> FileView {
  FileView { name, size: file.size, sha256: file.sha256 }
}

fn upload(
  caller: SignedIn<Text>,
  edit out: http.Stream,
  experiment: Str,
  name: Str,
  request: Request,
) {
  error.check(
    Name.of(experiment) is not none and Name.of(name) is not none,
    "a name is 1 to 255 visible ASCII characters, with no slash",
    code: "bad_name",
  )

  key: FileKey = (experiment, name)
  declared_size = request.header("content-length")?.to_int() else 0
  attachments.receive(
    request,
    rules.caller(caller),
    database.upload_folder(),
    database.state().limits.largest_file(),
    edit out,
    database,
    // This runs before the body is read, so that a doomed upload needn't be sent in full.
    (state, tx) => {
      check_upload(state, key, declared_size)
      tx.user_id
    },
    (state, tx, contents) => {
      file = add_file(edit state, key, contents, tx.now)
      Created(view_of(name, file)).respond()
    },
  )
}

fn check_upload(state: State, key: FileKey, size: Int) {
  if state.files.has(key) {
    fail error.conflict("the experiment already has a file of that name", code: "exists")
  }

  if size > state.limits.disk_bytes - state.disk_used {
    fail error.new(507, "the fast disk is full", code: "disk_full")
  }
}

pub fn add_file(
  edit state: State,
  key: FileKey,
  contents: attachments.File,
  now: Moment,
) -> ModelFile {
  size = Bytes.of(contents.blob.size) else panic("an upload is no larger than the largest file")
  check_upload(state, key, size)
  file = ModelFile { size, sha256: contents.sha256, last_used: now, location: :disk(contents) }
  state.files.insert(key, file)
  state.disk_used += size
  file
}
