// The routes for listing and downloading files.
import error
import json { Json }
import logging
import tasks
import server/http { Request, SignedIn }
import server/rules
import server/verbs { Verbs }
import ./copies { Damaged }
import ./full_disk
import ./paging { Page, Wanted }
import ./staging
import ./state { Area, database, FileKey, ModelFile, Name, State }
import ./tapes { Fingerprint }

pub fn add_routes(edit router: http.Router<Text>) {
  router.read("GET /experiments", list_experiments)
  router.read("GET /experiments/:experiment/files", list_files)
  router.read("GET /experiments/:experiment/files/:name", show_file)

  // A download saves the time that its file was used. It takes the checksum of the whole file
  // before it sends anything, so its CPU time depends on that file's size.
  router.any_cpu(
    group => group.write_stream("GET /experiments/:experiment/files/:name/content", download)
  )
}

pub type Whereabouts = disk | tape | staged

pub data FileView is Json {
  name: Text,
  size: Int,
  sha256: Text,
  location: Whereabouts,
  tape: Int?,
  position: Int?,
}

pub fn view_of(name: Str, file: ModelFile) -> FileView {
  location: Whereabouts = match file.location {
    :disk(_) | :outbound(_, _) => :disk
    :tape(_) => :tape
    :in_staging(_, _) | :attached(_, _) => :staged
  }

  spot = file.tape_copy()?.spot
  FileView {
    name,
    size: file.size,
    sha256: file.sha256,
    location,
    tape: spot?.tape,
    position: spot?.position,
  }
}

data ExperimentView is Json { name: Text, files: Int }

// Experiments have no rows of their own, so this jumps from each one's first file to the next's.
fn list_experiments(_: SignedIn<Text>, request: Request, wanted: Wanted) -> Page<ExperimentView> {
  database.read(request, state => {
    var items = List<ExperimentView>()
    var next = first_experiment(state.files.all().from(wanted.from).limit(1).keys())
    while next is some(name) and items.size < wanted.limit {
      items.push(ExperimentView { name, files: state.files.count_under(name) })
      next = first_experiment(state.files.all().after(name).limit(1).keys())
    }

    Page { items, next }
  })
}

fn first_experiment(keys: [FileKey]) -> Text? { keys.first().map(key => key.0) }

fn list_files(
  _: SignedIn<Text>,
  request: Request,
  experiment: Name,
  wanted: Wanted,
) -> Page<FileView> {
  database.read(request, state => {
    if state.files.count_under(experiment) == 0 { fail error.not_found() }
    rows = state.files.all().under(experiment)
    page = rows.page(wanted.from, wanted.limit, ((_, name), file) => view_of(name, file))
    Page { items: page.items, next: page.next }
  })
}

fn show_file(_: SignedIn<Text>, experiment: Name, name: Name) -> FileView {
  view_of(name, error.found(database.state().files.get((experiment, name))))
}

fn download(
  caller: SignedIn<Text>,
  edit out: http.Stream,
  experiment: Name,
  name: Name,
  request: Request,
) {
  key: FileKey = (experiment, name)

  // A file can still be downloaded when nothing can be saved. It may just be migrated sooner.
  database.change(rules.caller(caller), (state, tx) => mark_used(edit state, key, tx.now)) catch e {
    logging.warn("couldn't save that a file was used", [("reason", "{e}")])
  }

  file = error.found(database.state().files.get(key))
  match file.location {
    :disk(id) | :outbound(id, _) => send_copy(edit out, request, key, :disk, id, file.fingerprint())
    :in_staging(contents, _) =>
      send_copy(edit out, request, key, :staging, contents.id, file.fingerprint())
    :attached(_, _) => panic("these are dropped at the start")
    :tape(_) => fail error.conflict("the file is on tape, so recall it first", code: "on_tape")
  }
}

// A damaged copy gets an error. If it's damaged once the reply has begun, that breaks off first.
fn send_copy(
  edit out: http.Stream,
  request: Request,
  key: FileKey,
  area: Area,
  id: Str,
  expected: Fingerprint,
) {
  version = http.Version { tag: expected.sha256, size: expected.size }
  answer = request.check_preconditions(version)
  (first, upto) = match answer {
    :full => (0, expected.size)
    :partial(from, to) => (from, to)
    :not_modified => return out.send(answer.empty_response(version))
    :precondition_failed => fail error.new(412, "the version doesn't match", code: "bad_condition")
    :unsatisfiable => fail http.range_error(expected.size)
  }

  head = http.download(key.1, []).header("etag", version.etag()).header("accept-ranges", "bytes")
  out.send_with(head, to => {
    if answer is :full { to.set_length(upto) } else { to.set_range(first, upto, expected.size) }

    copies.read_checked(
      area,
      id,
      expected,
      first,
      upto,
      block => to.add(block),
    ) catch Damaged(damaged) {
      logging.warn("refused to send a file", [("reason", "{damaged}")])
      if area is :staging { report_damage(key, damaged) }
      fail error.unavailable("the file's copy is damaged")
    }
  })
}

// It's saved even if the client has gone. If it can't be, the next download finds the damage again.
fn report_damage(key: FileKey, damage: Damaged) {
  tasks.uncanceled(
    5s,
    () => full_disk.save((state, tx) => staging.drop_damaged(edit state, key, damage, tx.now)),
  ) catch e {
    logging.warn("couldn't drop a damaged staged copy", [("reason", "{e}")])
  }
}

fn mark_used(edit state: State, key: FileKey, now: Moment) {
  if state.files.get(key) is some(file) and file.is_on_disk() {
    state.files.put(key, ModelFile { ..file, last_used: now })
  }
}
