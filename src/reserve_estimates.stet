// How much room reserve.stet has to keep for the rows that migration and the ending of holds have
// yet to write. The indexes of files and wants add these up.
part of state

// No less than the catalog grows by when it saves or removes this many rows about one file.
fn room_for_rows(count: Size, key: FileKey) -> Size { count * (key.0.size + key.1.size + 256) }

// A file's row is saved with its spot, and again without its disk copy, which is then loose.
pub fn room_to_migrate(key: FileKey) -> Size { room_for_rows(3, key) }

// Letting a want in saves it, its file and its demand. So does ending it, which may also leave a
// loose copy. Last, it's removed along with its recall.
pub fn room_to_end(key: FileKey, progress: Progress) -> Size {
  match progress {
    :deferred => room_for_rows(8, key)
    :waiting | :ready => room_for_rows(5, key)
    :released | :expired | :unreadable => room_for_rows(1, key)
  }
}

const room_to_forget_copy = 128

// The room that the catalog needs to migrate every file, end every recall and forget their copies.
pub fn State.reserve_needed(self) -> Int {
  @files.sum_by(it => it.reserve, 0)
    + @wants.sum_by(it => it.reserve, 0)
    + @loose_copies.size() * room_to_forget_copy
}
