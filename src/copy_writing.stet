// Writes a new copy, for an upload or a read from tape.
part of copies

// Call this before a staged copy is begun. Their folder may have gone along with the last one. It
// shares a disk with the catalog, which needs room to be written out again.
pub fn prepare_staging(new_copy: Int) {
  folder = folder_of(:staging)
  if not io.exists(folder) { io.make_folders(folder) }

  if not catalog_disk.can_rewrite_catalog_after_adding(new_copy, folder) {
    fail error.new(507, "the disk that holds the staged copies is full", code: "full")
  }
}

// A copy that's being made. List it with `loose_copies.begin`, write it, and then `finish` it.
// Unless that's saved, the copy is abandoned when this is dropped, however its request ends.
pub unique type NewCopy { area: Area, pub readonly id: Text } cleanup abandon(area, id)

pub fn NewCopy.new(area: Area) -> NewCopy { NewCopy { area, id: codec.hex(Random.bytes(16)) } }

// Durably writes the bytes that `fill` adds.
pub fn NewCopy.write<E>(self, fill: fn(fn([u8]) fails io.Error) fails E | io.Error) -> Fingerprint {
  path = path_of(@area, @id)
  file = io.create_new(path, replacing: none)
  var hash = Sha256.new()
  fill(chunk => {
    file.add(chunk)
    hash.add(chunk)
  })

  file.sync()
  io.sync_parent(path)
  Fingerprint { size: hash.size(), sha256: codec.hex(hash.digest()) }
}
