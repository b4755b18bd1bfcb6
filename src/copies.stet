// The folder that holds the disk copies, each under a random id.
//
// A copy that belongs to no file is listed in `state.loose_copies`: from before its upload begins
// until that's saved, and again once it's migrated. Only a copy that's listed as discarded is ever
// deleted, so a crash leaves nothing behind, and a lost or old catalog can't cost a file.
import codec
import io
import logging
import settings
import sha256 { Sha256 }
import tasks
import server/rules
import ./state { database, State }
import ./tapes { Fingerprint }

const cleanup_interval = 1s
const max_copies_per_change = 1000

// The folder is private, so that no other module can name a copy to read or delete it.
pub type FastDisk { folder: Path }

pub fn FastDisk.new(folder: Path) -> FastDisk { FastDisk { folder } }

fn path_of(id: Str) -> Path { "{settings.Given<FastDisk>.get().folder}/{id}" }

// A copy that's gone, or isn't what was uploaded.
pub data Damaged { id: Text }

Damaged is Shown {
  fn text(self) -> LogLine { "the disk copy {@id} is missing or has the wrong contents" }
}

// Passes a whole copy to `add`, and fails unless it was what's expected. That's only known at the
// end, so the caller mustn't save or finish anything with the bytes until this returns.
pub fn read<E>(id: Str, expected: Fingerprint, add: fn([u8]) fails E) {
  file = io.open(path_of(id)) catch io.Error { reason: :missing, .. } { fail Damaged { id } }
  if file.size() != expected.size { fail Damaged { id } }

  var hash = Sha256.new()
  file.read_with(max_bytes: expected.size, chunk => {
    hash.add(chunk)
    add(chunk)
  })

  if codec.hex(hash.digest()) != expected.sha256 { fail Damaged { id } }
}

// A copy that's being made. Pass its id to `begin`, write it, and then pass its id to `finish`.
// Unless that's saved, the copy is discarded when this is dropped, however its request ends.
pub unique type NewCopy { pub readonly id: Text } cleanup abandon(id)

pub fn NewCopy.new() -> NewCopy { NewCopy { id: codec.hex(Random.bytes(16)) } }

// Durably writes the bytes that `fill` adds.
pub fn NewCopy.write<E>(self, fill: fn(fn([u8]) fails io.Error) fails E | io.Error) -> Fingerprint {
  path = path_of(@id)
  file = io.create_new(path, replacing: none)
  var hash = Sha256.new()
  fill(chunk => {
    file.add(chunk)
    hash.add(chunk)
  })

  file.sync()
  io.sync_parent(path)
  Fingerprint { size: hash.size(), sha256: codec.hex(hash.digest()) }
}

pub fn begin(edit state: State, id: Str) {
  if state.files_using(id) > 0 { panic("an id is never given out twice") }
  state.loose_copies.insert(id, :uploading)
}

// Call this in the change that gives the copy to its file.
pub fn finish(edit state: State, id: Str) {
  if state.loose_copies.get(id) != :uploading { panic("a copy is abandoned only once it's over") }

  state.loose_copies.remove(id)
}

fn abandon(id: Str) {
  if database.state().files_using(id) > 0 { return }

  tasks.uncanceled(5s, () => database.change(rules.no_caller(), (state, tx) => {
    tx.allow_when_full()
    discard_unfinished(edit state, id)
  })) catch e {
    logging.warn("an unfinished copy stays until the next start", [("reason", "{e}")])
  }
}

// It does nothing if the copy was saved after all.
fn discard_unfinished(edit state: State, id: Str) {
  if state.loose_copies.has(id) { state.loose_copies.put(id, :discarded) }
}

// Call this before any upload can begin. Those that a crash cut short are abandoned.
pub fn prepare() {
  io.make_folders(settings.Given<FastDisk>.get().folder)
  if database.state().loose_copies.size() == 0 { return }

  database.change(rules.no_caller(), (state, tx) => {
    tx.allow_when_full()
    for id in state.loose_copies.all().keys() { discard_unfinished(edit state, id) }
  })
}

// One that can't be deleted stays listed, and doesn't hold up the others.
pub fn delete_discarded_copies() {
  claim before delete(id) { last discarded returned ids and ids.has(id) }

  var reported = Set<Text>()
  while tasks.sleep(cleanup_interval) is :woke {
    var deleted = List<Text>()
    for id in discarded(database.state()) {
      delete(id) catch e {
        if tasks.is_canceled() { return }
        if reported.add(id) {
          logging.warn("couldn't delete a disk copy", [("reason", "{e}")])
        }

        continue
      }

      deleted.push(id)
      if deleted.size == max_copies_per_change { break }
    }

    if deleted.is_empty() { continue }
    io.sync(settings.Given<FastDisk>.get().folder)
    database.change(
      rules.no_caller(),
      (state, _) => for id in deleted { state.loose_copies.remove(id) },
    )
  }
}

fn delete(id: Str) { io.remove(path_of(id), durable: false) }

fn discarded(state: State) -> List<Text> {
  claim every id in result { state.loose_copies.row(id) == :discarded }

  loose = state.loose_copies.all().to_list()
  loose.filter(((_, kind)) => kind is :discarded).map(((id, _)) => id)
}
