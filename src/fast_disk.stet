// The folder that holds the disk copies, each under a random id.
//
// A copy that belongs to no file is listed in `state.loose_copies`: from before its upload begins
// until that's saved, and again once it's migrated. Only a copy that's listed as discarded is ever
// deleted, so a crash leaves nothing behind, and a lost or old catalog can't cost a file.
import codec
import io
import logging
import settings
import sha256 { Sha256 }
import tasks
import server/rules
import ./state { database, State }
import ./tapes { Fingerprint }

const cleanup_interval = 1s
const max_copies_per_change = 1000

// The folder is private, so that no other module can name a copy to read or delete it.
pub type FastDisk { folder: Path }

pub fn FastDisk.new(folder: Path) -> FastDisk { FastDisk { folder } }

fn path_of(id: Str) -> Path { "{settings.Given<FastDisk>.get().folder}/{id}" }

// A copy that's gone, or isn't what was uploaded.
pub data Damaged { id: Text }

Damaged is Shown {
  fn text(self) -> LogLine { "the disk copy {@id} is missing or has the wrong contents" }
}

// Passes a whole copy to `add`, and fails unless it was what's expected. That's only known at the
// end, so the caller mustn't save or finish anything with the bytes until this returns.
pub fn read<E>(id: Str, expected: Fingerprint, add: fn([u8]) fails E) {
  file = io.open(path_of(id)) catch io.Error { reason: :missing, .. } { fail Damaged { id } }
  if file.size() != expected.size { fail Damaged { id } }

  var hash = Sha256.new()
  file.read_with(max_bytes: expected.size, chunk => {
    hash.add(chunk)
    add(chunk)
  })

  if codec.hex(hash.digest()) != expected.sha256 { fail Damaged { id } }
}

// Durably writes the bytes that `fill` adds.
pub fn write<E>(id: Str, fill: fn(fn([u8]) fails io.Error) fails E | io.Error) -> Fingerprint {
  file = io.create_new(path_of(id), replacing: none)
  var hash = Sha256.new()
  fill(chunk => {
    file.add(chunk)
    hash.add(chunk)
  })

  file.sync()
  io.sync_parent(path_of(id))
  Fingerprint { size: hash.size(), sha256: codec.hex(hash.digest()) }
}

pub fn begin_upload(edit state: State, id: Str) {
  if state.files_using(id) > 0 { panic("an id is never given out twice") }
  state.loose_copies.insert(id, :uploading)
}

// Call this in the change that gives the copy to its file.
pub fn finish_upload(edit state: State, id: Str) {
  if state.loose_copies.get(id) != :uploading {
    panic("an upload is abandoned only once it's over")
  }

  state.loose_copies.remove(id)
}

// It does nothing if the upload was saved after all.
pub fn abandon_upload(edit state: State, id: Str) {
  if state.loose_copies.has(id) { state.loose_copies.put(id, :discarded) }
}

// Call this before any upload can begin. Those that a crash cut short are abandoned.
pub fn prepare() {
  io.make_folders(settings.Given<FastDisk>.get().folder)
  if database.state().loose_copies.size() == 0 { return }

  database.change(rules.no_caller(), (state, tx) => {
    tx.allow_when_full()
    for id in state.loose_copies.all().keys() { abandon_upload(edit state, id) }
  })
}

// One that can't be deleted stays listed, and doesn't hold up the others.
pub fn delete_discarded_copies() {
  claim before delete(id) { last discarded returned ids and ids.has(id) }

  var reported = Set<Text>()
  while tasks.sleep(cleanup_interval) is :woke {
    var deleted = List<Text>()
    for id in discarded(database.state()) {
      delete(id) catch e {
        if tasks.is_canceled() { return }
        if reported.add(id) {
          logging.warn("couldn't delete a disk copy", [("reason", "{e}")])
        }

        continue
      }

      deleted.push(id)
      if deleted.size == max_copies_per_change { break }
    }

    if deleted.is_empty() { continue }
    io.sync(settings.Given<FastDisk>.get().folder)
    database.change(
      rules.no_caller(),
      (state, _) => for id in deleted { state.loose_copies.remove(id) },
    )
  }
}

fn delete(id: Str) { io.remove(path_of(id), durable: false) }

fn discarded(state: State) -> List<Text> {
  claim every id in result { state.loose_copies.row(id) == :discarded }

  loose = state.loose_copies.all().to_list()
  loose.filter(((_, kind)) => kind is :discarded).map(((id, _)) => id)
}
