// The space on the fast disk, in staging and on each tape is counted, and is never overfilled.
import server/saved_state { Tx }
import ../state { State }

pub fn check_fast_disk(before: State, after: State, edit tx: Tx) {
  saved_change = after.files.total_change(before.files, file => file.bytes_on_disk())
  disk_adds_up = tx.keeps_rule(
    "the disk space in use adds up",
    saved_change == i128(after.disk_used) - i128(before.disk_used),
  )
  proved require disk_adds_up

  // The operator may lower the limit below what's in use, and then nothing can be added.
  disk_has_room = tx.keeps_rule(
    "an upload fits on the fast disk",
    after.disk_used <= after.limits.disk_bytes or after.disk_used <= before.disk_used,
  )
  proved require disk_has_room

  uploading_change = after.upload_room.total_change(before.upload_room, room => room)
  uploads_have_room = tx.keeps_rule(
    "saved files and uploads under way fit on the fast disk together",
    saved_change + uploading_change <= 0
      or after.disk_uploading() <= after.limits.disk_bytes - after.disk_used,
  )
  proved require uploads_have_room
}

pub fn check_staging(before: State, after: State, edit tx: Tx) {
  staged_change = after.files.total_change(before.files, file => file.bytes_staged())
  staging_adds_up = tx.keeps_rule(
    "the staging space in use adds up",
    staged_change == i128(after.staging_used) - i128(before.staging_used),
  )
  proved require staging_adds_up

  // A new State isn't overfilled, so by this rule no later one is.
  staging_has_room = tx.keeps_rule(
    "staging space is never overfilled",
    after.staging_used <= after.limits.staging_bytes
      or before.staging_used > before.limits.staging_bytes,
  )
  proved require staging_has_room

  tx.guard_rule(
    "a copy keeps its room in staging for as long as it's loose",
    gives_freed_copies_room(before, after) and keeps_room_while_loose(before, after),
  )

  loose_change = after.loose_room.total_change(before.loose_room, room => room)
  folder_has_room = tx.keeps_rule(
    "no read takes the staging folder past its limit",
    staged_change + loose_change <= 0 or after.staging_taken() <= after.limits.staging_bytes,
  )
  proved require folder_has_room
}

fn gives_freed_copies_room(before: State, after: State) -> Bool {
  after.files.all_changes(before.files, (_, earlier, later) => {
    id = earlier?.staged_copy() else return true
    later?.staged_copy() == id or after.loose_room.get(id) == earlier?.size
  })
}

fn keeps_room_while_loose(before: State, after: State) -> Bool {
  after.loose_room.all_changes(before.loose_room, (id, earlier, _) => {
    earlier is none or not after.loose_copies.has(id)
  })
}

pub fn check_tapes(before: State, after: State, edit tx: Tx) {
  spots_are_fixed = tx.keeps_rule(
    "a file keeps its spot on tape",
    after.files.all_changes(before.files, (_, earlier, later) => {
      earlier?.spot() is none or later?.spot() == earlier?.spot()
    }),
  )
  proved require spots_are_fixed

  // A Tape's type keeps this total within its capacity.
  tapes_add_up = tx.keeps_rule(
    "the space in use on each tape adds up",
    after.files.totals_match(
      before.files,
      key: file => file.spot()?.tape else 0,
      amount: file => if file.spot() is none { 0 } else { file.size },
      totals: after.tapes,
      totals_before: before.tapes,
      total: tape => tape.used,
    ),
  )
  proved require tapes_add_up
}
