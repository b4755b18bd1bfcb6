// A file's only copy is kept, and each of its copies is what was uploaded.
import server/saved_state { Tx }
import ../state { ModelFile, State }

pub fn check(before: State, after: State, edit tx: Tx) {
  files_are_kept = tx.keeps_rule(
    "a file is never removed or replaced",
    after.files.all_changes(before.files, (_, earlier, later) => {
      was = earlier else return true
      later is some(now) and now.sha256 == was.sha256 and now.size == was.size
    }),
  )
  proved require files_are_kept

  verified_first = tx.keeps_rule(
    "a file leaves the disk only with a verified tape copy",
    every_file_keeps(
      before,
      after,
      file => file.is_on_disk() or file.tape_copy()?.fingerprint == file.fingerprint(),
    ),
  )
  proved require verified_first

  tx.guard_rule(
    "a copy isn't freed while its file needs it",
    after.loose_copies.all_changes(before.loose_copies, (id, _, later) => {
      later is none or after.files_using(id) == 0
    }),
  )

  tx.guard_rule(
    "a file's copy is taken off the loose list",
    after.files.all_changes(before.files, (_, _, later) => {
      not after.loose_copies.has(later?.copy_id() else return true)
    }),
  )

  // So a file can't be given a copy that's about to be deleted, or that already has been.
  disk_copy_is_its_own = tx.keeps_rule(
    "a file's disk copy is the one that was uploaded",
    takes_only_uploads(before, after) and revives_no_copy(before, after),
  )
  proved require disk_copy_is_its_own

  staged_copy_is_its_own = tx.keeps_rule(
    "a file's staged copy is one that was just read",
    after.files.all_changes(before.files, (_, earlier, later) => {
      id = later?.staged_copy() else return true
      earlier?.staged_copy() == id or before.loose_copies.get(id) == :reading
    }),
  )
  proved require staged_copy_is_its_own

  contents_are_right = tx.keeps_rule(
    "a staged copy has the upload's checksum",
    every_file_keeps(
      before,
      after,
      file => file.location is not :in_staging(contents, _) or contents.sha256 == file.sha256,
    ),
  )
  proved require contents_are_right
}

fn takes_only_uploads(before: State, after: State) -> Bool {
  after.files.all_changes(before.files, (_, earlier, later) => {
    id = later?.disk_copy() else return true
    if earlier is some(was) { return was.disk_copy() == id }
    before.loose_copies.get(id) == :uploading
  })
}

fn revives_no_copy(before: State, after: State) -> Bool {
  after.loose_copies.all_changes(before.loose_copies, (_, earlier, later) => {
    earlier?.is_unfinished() != false or later?.is_unfinished() != true
  })
}

// Whether a change leaves `holds` true of each file that's new, or that it was true of. Since there
// are no files at first, it's then always true of them all.
fn every_file_keeps(before: State, after: State, holds: fn(ModelFile) -> Bool) -> Bool {
  after.files.all_changes(before.files, (_, earlier, later) => {
    now = later else return true
    holds(now) or (earlier is some(was) and not holds(was))
  })
}
