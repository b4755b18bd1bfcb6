// The life of a *loose* copy, which is one on the fast disk or in staging that belongs to no file.
// This module makes every edit of the four tables that track them.
//
// 1. Unfinished. A copy is listed in `loose_copies` before its first byte is written, as
//    `:uploading` or `:reading`. It takes its room in `upload_room` or `loose_room`.
// 2. A file's own. `finish` takes it off the list, and it then counts in `disk_used` or
//    `staging_used`. A copy that's abandoned skips this.
// 3. Freed. It's listed as `:discarded` if it's on the fast disk, and as `:unstaged` or `:damaged`
//    in staging, where it keeps its room in `loose_room`. On the fast disk a migrated copy has no
//    room, and an abandoned upload keeps its own until the first try at deleting it.
// 4. Stuck, if it can't be deleted. It's then in `stuck_copies` too, so that it's logged only once
//    and no read counts on getting its room.
// 5. Forgotten, once it has been deleted.
//
// Only a freed copy is ever deleted. So a crash leaves nothing behind that isn't listed, and a lost
// or old catalog can't cost a file. copies.stet does the writing and the deleting.
import error
import ./limits { Bytes }
import ./state { Area, FileKey, LooseCopy, ModelFile, State }

pub fn begin(edit state: State, area: Area, id: Str) {
  if state.files_using(id) > 0 { panic("an id is never given out twice") }
  state.loose_copies.insert(id, unfinished_in(area))
}

fn unfinished_in(area: Area) -> LooseCopy {
  if area is :disk { :uploading } else { :reading }
}

// Gives an upload this much room in all. Call it in a change, which undoes it if it fails.
pub fn take_upload_room(edit state: State, id: Str, size: Int) {
  state.upload_room.put(
    id,
    Bytes.of(size) else panic("an upload is no larger than the largest file"),
  )
  check_disk_has_room(state)
}

pub fn check_disk_has_room(state: State) {
  if state.disk_uploading() > state.limits.disk_bytes - state.disk_used {
    fail error.new(507, "the fast disk is full", code: "disk_full")
  }
}

pub data NoRoom {}

// Begins a staged copy, and takes its room. Call it in a change, which undoes it if it fails.
pub fn begin_read(edit state: State, id: Str, size: Bytes) {
  begin(edit state, :staging, id)
  state.loose_room.insert(id, size)
  if state.staging_taken() > state.limits.staging_bytes { fail NoRoom {} }
}

// Call this in the change that gives the copy to its file.
pub fn finish(edit state: State, area: Area, id: Str) {
  if state.loose_copies.get(id) != unfinished_in(area) {
    panic("a copy is abandoned only once it's over")
  }

  state.loose_copies.remove(id)
  match area {
    :disk => state.upload_room.remove(id)
    :staging => state.loose_room.remove(id)
  }
}

// It does nothing if the copy was saved after all.
pub fn free_unfinished(edit state: State, id: Str) {
  match state.loose_copies.get(id) {
    some(:uploading) => state.loose_copies.put(id, :discarded)
    some(:reading) => state.loose_copies.put(id, :unstaged)
    else => {}
  }
}

pub fn give_back_upload_room(edit state: State, id: Str) { state.upload_room.remove(id) }

// Call this in the change that leaves its file only on tape.
pub fn free_migrated(edit state: State, id: Str) { state.loose_copies.insert(id, :discarded) }

// Saves a staged file as only on tape, and frees its copy. An `:attached` one has no id to list,
// and the library deletes it.
pub fn unstage(edit state: State, key: FileKey, file: ModelFile, listed_as: LooseCopy = :unstaged) {
  require file.is_staged() and listed_as is :unstaged | :damaged(_)

  if file.staged_copy() is some(id) {
    state.loose_copies.insert(id, listed_as)
    state.loose_room.insert(id, file.size)
  }

  verified = file.tape_copy() else panic("a staged file is on tape")
  state.files.put(key, ModelFile { ..file, location: :tape(verified) })
  state.staging_used -= file.size
}

pub fn freed_in(state: State, area: Area) -> List<Text> {
  claim every id in result { state.loose_copies.row(id)?.is_unfinished() == false }

  loose = state.loose_copies.all().to_list()
  loose.filter(((_, kind)) => kind.area() == area and not kind.is_unfinished()).map(((id, _)) => id)
}

pub fn mark_stuck(edit state: State, id: Str, staging_room: Bytes) {
  // A step of the drives and the background task may both be deleting it.
  if state.loose_copies.has(id) { state.stuck_copies.put(id, staging_room) }
}

pub fn forget(edit state: State, id: Str) {
  state.loose_copies.remove(id)
  state.loose_room.remove(id)
  state.stuck_copies.remove(id)
}
