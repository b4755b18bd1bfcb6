// Helpers for the tests that work on a State directly, with no server.
import codec
import sha256
import server/saved_state
import ./limits { Limits }
import ./loose_copies
import ./migration
import ./recalls
import ./staging
import ./state { FileKey, operator_role, Recall, StagedCopy, State }
import ./tapes
import ./uploads

pub fn checksum_of(size: Int) -> Text { codec.hex(sha256.sha256("x".repeat(size))) }

// Every archive has a staged copy that's been begun, for its next read.
fn begin_read(edit state: State) {
  loose_copies.begin(edit state, :staging, codec.hex(Random.bytes(16)))
}

// That copy, once this many bytes have been read into it.
pub fn contents_of(state: State, size: Int) -> StagedCopy {
  (id, _) = state.loose_copies.all().to_list().first_where(((_, kind)) => kind is :reading)
    else panic("one has been begun")
  StagedCopy { id, sha256: checksum_of(size) }
}

// Saves a read that found this many bytes, or one that failed. Freed copies go first, as in a step.
pub fn save_read(edit state: State, key: FileKey, size: Int?) -> staging.Outcome {
  for id in state.loose_room.all().keys() { loose_copies.forget(edit state, id) }
  found = size.map(it => contents_of(state, it))
  outcome = staging.record_read(edit state, key, found, Moment.epoch())
  if outcome is :staged { begin_read(edit state) }
  outcome
}

pub fn add_file(edit state: State, key: FileKey, size: Int) {
  fingerprint = tapes.Fingerprint { size, sha256: checksum_of(size) }
  id = "{key.0} {key.1}"
  loose_copies.begin(edit state, :disk, id)
  _ = uploads.add_file(edit state, key, id, fingerprint, Moment.epoch())
}

// Each list is the sizes of the files on one tape. Tape 1 has the experiment "t1", whose files are
// named "1", "2" and so on by their positions.
pub fn archive(limits: Limits, layout: [List<Int>]) -> State {
  var state = State { limits }
  for index, sizes in layout {
    experiment = "t{index + 1}"
    state.limits.tape_bytes = sizes.sum()
    for at, size in sizes { add_file(edit state, (experiment, "{at + 1}"), size) }

    migration.assign_spots(edit state, experiment)
  }

  for (key, file) in state.files.all().to_list() {
    verified = tapes.fake_copy(file.spot() else panic("it was placed"), file.fingerprint())
    migration.drop_disk_copy(edit state, key, verified, Moment.epoch() + limits.idle_after)
  }

  state.limits = limits
  begin_read(edit state)
  state
}

pub fn ask(
  edit state: State,
  id: Str,
  tape: Int,
  positions: [Int],
  owner: Str = "ann",
  is_urgent: Bool = false,
) {
  recall = Recall { owner, experiment: "t{tape}", created: Moment.epoch(), is_urgent }
  recalls.open(edit state, id, recall, positions.map(position => "{position}"))
}

// The rule that refuses a change from one state to the other, or "" if none does.
pub fn refusal_between(
  before: State,
  after: State,
  member: Str = "ann",
  role: Int = operator_role,
  now: Moment = Moment.epoch(),
) -> Text {
  var tx = saved_state.fake_tx(member, now, role)
  saved_state.run_rules(before, after, edit tx)
  tx.broken_rule.map(broken => "{broken}") else ""
}

pub fn edited(state: State, make_edit: fn(edit State)) -> State {
  var after = copy state
  make_edit(edit after)
  after
}
