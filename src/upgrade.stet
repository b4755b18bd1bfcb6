// What has to be done about data that an earlier release wrote.
import io
import ./full_disk
import ./limits { Bytes }
import ./shares
import ./staging
import ./state { database, FileKey, State, Want, WantKey }

// A release from before shares counted nobody's use. Call this before any want can be edited.
pub fn count_older_wants() {
  full_disk.save_each(
    uncounted_wants(database.state()),
    (state, _, keys) => count_wants(edit state, keys),
  )
}

fn uncounted_wants(state: State) -> List<WantKey> {
  var keys = List<WantKey>()
  for row in state.wants.all() {
    want = row.value()
    if want.member is not none or not want.is_active() { continue }
    if state.files.get(want.file)?.is_on_disk() == false { keys.push(row.key()) }
  }

  keys
}

fn count_wants(edit state: State, keys: [WantKey]) {
  original = copy state.wants
  for key in keys {
    want = state.wants.get(key) else panic("it was just found")
    is_ready = state.files.get(want.file)?.is_ready()
    if original.get(key) != want or not want.is_let_in() or is_ready != (want.progress is :ready) {
      panic("each comes once, and is waiting for a file on tape or holding one that's ready")
    }

    recall = state.recalls.get(key.0) else panic("a want goes with its recall")
    shares.put_want(edit state, key, Want { ..want, member: recall.owner })
  }
}

// A release that staged files in DATA/blobs left copies whose ranges can't be checked. Call this
// before any download can begin.
pub fn drop_attached_copies() {
  for key in attached_files(database.state()) {
    // The release that staged these kept no reserve, and this one makes it only once it's serving.
    full_disk.save_in_margin((state, tx) => staging.drop_attached(edit state, key, tx.now))
  }
}

fn attached_files(state: State) -> List<FileKey> {
  var keys = List<FileKey>()
  for row in state.files.all() {
    if row.value().location is :attached(_, _) { keys.push(row.key()) }
  }

  keys
}

// A release from before `loose_room` saved no room for a freed staged copy. That only matters if
// it's stuck, so it's measured then, and not at the start. One that can't be may be of any size.
pub fn room_of_older_copy(path: Path) -> Bytes {
  all = database.state().limits.staging_bytes
  found = io.stat(path) catch _ { return all }
  Bytes.of(found?.size else 0) else all
}
