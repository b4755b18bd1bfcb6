// The folders that hold the disk copies and the staged copies, each under a random id.
// loose_copies.stet tells how the catalog keeps track of those that belong to no file.
import codec
import error
import io
import logging
import settings
import sha256 { Sha256 }
import tasks
import server/rules
import server/store
import ./catalog_disk
import ./full_disk
import ./limits { Bytes }
import ./loose_copies { freed_in }
import ./reserve
import ./state { Area, database }
import ./tapes { Fingerprint }

const cleanup_interval = 1s
const min_block_size = 64 << 10

// The folders are private, so that no other module can name a copy to read or delete it.
pub type Folders { disk: Path, data: Path }

pub fn Folders.new(disk: Path, data: Path) -> Folders { Folders { disk, data } }

fn folder_of(area: Area) -> Path {
  folders = settings.Given<Folders>.get()
  match area {
    :disk => folders.disk
    :staging => "{folders.data}/staging"
  }
}

fn path_of(area: Area, id: Str) -> Path { "{folder_of(area)}/{id}" }

// Evidence that a copy is gone, or isn't what was uploaded. Only reading it makes one.
pub type Damaged { pub readonly id: Text }
pub Damaged is Equal, store.Row

pub Damaged is Shown {
  fn text(self) -> LogLine { "the copy {@id} is missing or has the wrong contents" }
}

type OpenCopy { file: io.File, id: Text, expected: Fingerprint }

fn open(area: Area, id: Str, expected: Fingerprint) -> OpenCopy {
  file = io.open(path_of(area, id)) catch io.Error { reason: :missing, .. } { fail Damaged { id } }
  if file.size() != expected.size { fail Damaged { id } }
  OpenCopy { file, id, expected }
}

fn OpenCopy.read_part<E>(self, first: Int, upto: Int, add: fn([u8]) fails E) {
  @file.read_with(first, upto - first, chunk => add(chunk)) catch e {
    if @file.size() != @expected.size { fail Damaged { id: @id } }  // It was cut short meanwhile.
    fail e
  }
}

fn OpenCopy.check_whole(self, hash: Sha256) {
  if codec.hex(hash.digest()) != @expected.sha256 { fail Damaged { id: @id } }
}

// Passes a whole copy to `add`, and fails unless it was what's expected. That's only known at the
// end, so the caller mustn't save or send the bytes until this returns.
pub fn read_then_check<E>(area: Area, id: Str, expected: Fingerprint, add: fn([u8]) fails E) {
  source = open(area, id, expected)
  var hash = Sha256.new()
  source.read_part(0, expected.size, chunk => {
    hash.add(chunk)
    add(chunk)
  })

  source.check_whole(hash)
}

// Passes bytes `first..upto` of a copy to `send`, each only once it's known to be right.
//
// Only a whole file has a checksum. So this first checks the whole copy, and notes the checksum so
// far after each block of the range. It then reads each block again, and compares it with its note.
pub fn read_checked<E>(
  area: Area,
  id: Str,
  expected: Fingerprint,
  first: Int,
  upto: Int,
  send: fn([u8]) fails E,
) {
  source = open(area, id, expected)

  // For a large range, a block takes as much memory as all the notes.
  block_size = max(min_block_size, (32 * (upto - first)).isqrt())

  var hash = Sha256.new(), notes = Deque<[u8; 32]>()
  source.read_part(0, first, chunk => hash.add(chunk))
  var second_hash = copy hash
  for at in first..upto by block_size {
    source.read_part(at, min(at + block_size, upto), chunk => hash.add(chunk))
    notes.push_back(hash.digest())
  }

  source.read_part(upto, expected.size, chunk => hash.add(chunk))
  source.check_whole(hash)

  var block = List<u8>()
  for at in first..upto by block_size {
    block.clear()
    source.read_part(at, min(at + block_size, upto), chunk => block.extend(chunk))
    second_hash.add(block)
    if second_hash.digest() != notes.pop_front() { fail Damaged { id } }
    send(block)
  }
}

// Call this before a staged copy is begun. Their folder may have gone along with the last one. It
// shares a disk with the catalog, which needs room to be written out again.
pub fn prepare_staging(new_copy: Int) {
  folder = folder_of(:staging)
  if not io.exists(folder) { io.make_folders(folder) }

  if not catalog_disk.can_rewrite_catalog_after_adding(new_copy, folder) {
    fail error.new(507, "the disk that holds the staged copies is full", code: "full")
  }
}

// A copy that's being made. List it with `loose_copies.begin`, write it, and then `finish` it.
// Unless that's saved, the copy is abandoned when this is dropped, however its request ends.
pub unique type NewCopy { area: Area, pub readonly id: Text } cleanup abandon(area, id)

pub fn NewCopy.new(area: Area) -> NewCopy { NewCopy { area, id: codec.hex(Random.bytes(16)) } }

// Durably writes the bytes that `fill` adds.
pub fn NewCopy.write<E>(self, fill: fn(fn([u8]) fails io.Error) fails E | io.Error) -> Fingerprint {
  path = path_of(@area, @id)
  file = io.create_new(path, replacing: none)
  var hash = Sha256.new()
  fill(chunk => {
    file.add(chunk)
    hash.add(chunk)
  })

  file.sync()
  io.sync_parent(path)
  Fingerprint { size: hash.size(), sha256: codec.hex(hash.digest()) }
}

// The abandoned copies that the store couldn't be told about, which are tried again.
pub locked port Abandoned = Backlog { add, take_all }

pub type Backlog { copies: List<(Area, Text)> = [] }

pub fn Backlog.new() -> Backlog { Backlog {} }
fn Backlog.add(edit self, area: Area, id: Str) { @copies.push((area, id)) }
fn Backlog.take_all(edit self) -> List<(Area, Text)> { replace(edit @copies, []) }

fn abandon(area: Area, id: Str) {
  if database.state().files_using(id) > 0 { return }

  tasks.uncanceled(5s, () => clear_away(area, id)) catch _ { Abandoned.add(area, id) }
}

pub fn retry_abandoned_copies() {
  while tasks.sleep(cleanup_interval) is :woke {
    for (area, id) in Abandoned.take_all() { abandon(area, id) }
  }
}

// The copy is deleted before its room is given back, so that failed uploads can't overrun the disk.
fn clear_away(area: Area, id: Str) {
  claim before delete(_, doomed) { last freed_in returned ids and ids.has(doomed) }

  full_disk.save((state, _) => loose_copies.free_unfinished(edit state, id))

  // It stays listed, so `delete_freed_copies` makes this durable, or reports that it's stuck.
  if freed_in(database.state(), area).has(id) {
    delete(area, id) catch _ {}
  }

  database.change(
    rules.no_caller(),
    (state, _) => loose_copies.give_back_upload_room(edit state, id),
  )
}

// Call this before any copy can be begun. Those that a crash cut short are abandoned.
pub fn prepare() {
  io.make_folders(folder_of(:disk))
  for (id, kind) in database.state().loose_copies.all().to_list() {
    if kind.is_unfinished() { abandon(kind.area(), id) }
  }
}

pub fn keep_deleting_copies(area: Area) {
  while tasks.sleep(cleanup_interval) is :woke {
    delete_freed_copies(area) catch io.Error(e) { fail e.error() }
  }
}

// One that can't be deleted stays listed, and doesn't hold up the others.
pub fn delete_freed_copies(area: Area) {
  claim before delete(_, id) { last freed_in returned ids and ids.has(id) }

  var deleted = List<Text>()
  for id in freed_in(database.state(), area) {
    delete(area, id) catch e {
      if tasks.is_canceled() { return }
      note_stuck(area, id, e)
      continue
    }

    deleted.push(id)
  }

  if deleted.is_empty() { return }
  io.sync(folder_of(area))
  full_disk.save_each(deleted, (state, _, ids) => {
    for id in ids { loose_copies.forget(edit state, id) }
  })
}

fn note_stuck(area: Area, id: Str, failure: io.Error) {
  if database.state().stuck_copies.has(id) { return }

  logging.warn("couldn't delete a copy", [("reason", "{failure}")])
  room: Bytes = if area is :staging { room_in_staging(id) } else { 0 }

  // This table is only in memory, so it needs none of the reserve.
  full_disk.save_in_margin((state, _) => loose_copies.mark_stuck(edit state, id, room))
}

// An earlier release saved no room for a loose copy. One that can't be measured may be of any size.
fn room_in_staging(id: Str) -> Bytes {
  if database.state().loose_room.get(id) is some(room) { return room }

  all = database.state().limits.staging_bytes
  found = io.stat(path_of(:staging, id)) catch _ { return all }
  Bytes.of(found?.size else 0) else all
}

fn delete(area: Area, id: Str) { io.remove(path_of(area, id), durable: false) }
