// Brings the saved state into line with the settings and the release, which may have changed since
// the last start.
import settings
import ./full_disk
import ./limits { Limits }
import ./reserve
import ./rules/fairness
import ./schedule
import ./shares
import ./staging
import ./state { database, FileKey, State, Want, WantKey }

// Call this before anything else can change the state.
pub fn adopt(limits: Limits) {
  if database.state().limits == limits { return }

  check_files_fit(database.state(), limits)

  // The server has to start on a full disk, but the reserve keeps no room for new settings.
  full_disk.save_in_margin((state, _) => set_limits(edit state, limits))
}

// Refuses limits under which a file could never be migrated or recalled.
fn check_files_fit(state: State, limits: Limits) {
  for row in state.files.all() {
    file = row.value()
    if file.size > limits.staging_bytes {
      fail settings.invalid(
        "STAGING_BYTES",
        "a stored file has {file.size} bytes, and wouldn't fit",
      )
    }

    if file.spot() is none and file.size > limits.tape_bytes {
      fail settings.invalid("TAPE_BYTES", "a stored file has {file.size} bytes, and wouldn't fit")
    }
  }
}

pub fn set_limits(edit state: State, limits: Limits) {
  claim fairness.begins_no_sweep(old state, state)

  if state.staging_used > limits.staging_bytes {
    fail settings.invalid(
      "STAGING_BYTES",
      "{state.staging_used} bytes are staged, and wouldn't fit",
    )
  }

  state.limits = limits

  // A tape whose drive has been taken away waits for another.
  var unloaded = List<Int>()
  while state.drives.size > limits.drives and state.drives.pop() is some(drive) {
    invariant state.drives.is_prefix_of((old state).drives)

    state.reading.leave(drive.tape)
    unloaded.push(drive.tape)
  }

  schedule.line_up(edit state, unloaded)
}

// A release from before shares counted nobody's use. Call this before any want can be edited.
pub fn count_older_wants() {
  full_disk.save_each(
    uncounted_wants(database.state()),
    (state, _, keys) => count_wants(edit state, keys),
  )
}

fn uncounted_wants(state: State) -> List<WantKey> {
  var keys = List<WantKey>()
  for row in state.wants.all() {
    want = row.value()
    if want.member is not none or not want.is_active() { continue }
    if state.files.get(want.file)?.is_on_disk() == false { keys.push(row.key()) }
  }

  keys
}

fn count_wants(edit state: State, keys: [WantKey]) {
  original = copy state.wants
  for key in keys {
    want = state.wants.get(key) else panic("it was just found")
    is_ready = state.files.get(want.file)?.is_ready()
    if original.get(key) != want or not want.is_let_in() or is_ready != (want.progress is :ready) {
      panic("each comes once, and is waiting for a file on tape or holding one that's ready")
    }

    recall = state.recalls.get(key.0) else panic("a want goes with its recall")
    shares.put_want(edit state, key, Want { ..want, member: recall.owner })
  }
}

// Call this before any download can begin. A range of such a copy couldn't be checked.
pub fn drop_attached_copies() {
  for key in attached_files(database.state()) {
    // The release that staged these kept no reserve, and this one makes it only once it's serving.
    full_disk.save_in_margin((state, tx) => staging.drop_attached(edit state, key, tx.now))
  }
}

fn attached_files(state: State) -> List<FileKey> {
  var keys = List<FileKey>()
  for row in state.files.all() {
    if row.value().location is :attached(_, _) { keys.push(row.key()) }
  }

  keys
}
