// Deletes the copies that have been abandoned or freed.
part of copies

const cleanup_interval = 1s

// The abandoned copies that the store couldn't be told about, which are tried again.
pub locked port Abandoned = Backlog { add, take_all }

pub type Backlog { copies: List<(Area, Text)> = [] }

pub fn Backlog.new() -> Backlog { Backlog {} }
fn Backlog.add(edit self, area: Area, id: Str) { @copies.push((area, id)) }
fn Backlog.take_all(edit self) -> List<(Area, Text)> { replace(edit @copies, []) }

fn abandon(area: Area, id: Str) {
  if database.state().files_using(id) > 0 { return }

  tasks.uncanceled(5s, () => clear_away(area, id)) catch _ { Abandoned.add(area, id) }
}

pub fn retry_abandoned_copies() {
  while tasks.sleep(cleanup_interval) is :woke {
    for (area, id) in Abandoned.take_all() { abandon(area, id) }
  }
}

// The copy is deleted before its room is given back, so that failed uploads can't overrun the disk.
fn clear_away(area: Area, id: Str) {
  claim before delete(_, doomed) { last freed_in returned ids and ids.has(doomed) }

  full_disk.save((state, _) => loose_copies.free_unfinished(edit state, id))

  // It stays listed, so `delete_freed_copies` makes this durable, or reports that it's stuck.
  if freed_in(database.state(), area).has(id) {
    delete(area, id) catch _ {}
  }

  database.change(
    rules.no_caller(),
    (state, _) => loose_copies.give_back_upload_room(edit state, id),
  )
}

pub fn keep_deleting_copies(area: Area) {
  while tasks.sleep(cleanup_interval) is :woke {
    delete_freed_copies(area) catch io.Error(e) { fail e.error() }
  }
}

// One that can't be deleted stays listed, and doesn't hold up the others.
pub fn delete_freed_copies(area: Area) {
  claim before delete(_, id) { last freed_in returned ids and ids.has(id) }

  var deleted = List<Text>()
  for id in freed_in(database.state(), area) {
    delete(area, id) catch e {
      if tasks.is_canceled() { return }
      note_stuck(area, id, e)
      continue
    }

    deleted.push(id)
  }

  if deleted.is_empty() { return }
  io.sync(folder_of(area))
  full_disk.save_each(deleted, (state, _, ids) => {
    for id in ids { loose_copies.forget(edit state, id) }
  })
}

fn note_stuck(area: Area, id: Str, failure: io.Error) {
  if database.state().stuck_copies.has(id) { return }

  logging.warn("couldn't delete a copy", [("reason", "{failure}")])
  room: Bytes = if area is :staging { room_in_staging(id) } else { 0 }

  // This table is only in memory, so it needs none of the reserve.
  full_disk.save_in_margin((state, _) => loose_copies.mark_stuck(edit state, id, room))
}

fn room_in_staging(id: Str) -> Bytes {
  database.state().loose_room.get(id) else upgrade.room_of_older_copy(path_of(:staging, id))
}

fn delete(area: Area, id: Str) { io.remove(path_of(area, id), durable: false) }
