// Helpers for the tests that work on a State directly, with no server.
import server/attachments { fake_file }
import ./copies
import ./file_routes
import ./limits { Limits }
import ./migration
import ./recalls
import ./state { FileKey, Recall, State }
import ./tapes

pub fn contents_of(size: Int) -> attachments.File { fake_file("x".repeat(size)) }

pub fn add_file(edit state: State, key: FileKey, size: Int) {
  fingerprint = tapes.Fingerprint { size, sha256: contents_of(size).sha256 }
  id = "{key.0} {key.1}"
  copies.begin(edit state, id)
  _ = file_routes.add_file(edit state, key, id, fingerprint, Moment.epoch())
}

// Each list is the sizes of the files on one tape. Tape 1 has the experiment "t1", whose files are
// named "1", "2" and so on by their positions.
pub fn archive(limits: Limits, layout: [List<Int>]) -> State {
  var state = State { limits }
  for index, sizes in layout {
    experiment = "t{index + 1}"
    state.limits.tape_bytes = sizes.sum()
    for at, size in sizes { add_file(edit state, (experiment, "{at + 1}"), size) }

    migration.reserve_spots(edit state, experiment)
  }

  for (key, file) in state.files.all().to_list() {
    verified = tapes.fake_copy(file.spot() else panic("it was placed"), file.fingerprint())
    migration.drop_disk_copy(edit state, key, verified, Moment.epoch() + limits.idle_after)
  }

  state.limits = limits
  state
}

pub fn ask(edit state: State, id: Str, tape: Int, positions: [Int]) {
  recall = Recall { owner: "ann", experiment: "t{tape}", created: Moment.epoch() }
  recalls.open(edit state, id, recall, positions.map(position => "{position}"))
}
