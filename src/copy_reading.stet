// Reads a copy, and checks it against its file's size and checksum.
part of copies

const min_block_size = 64 << 10

// Evidence that a copy is gone, or isn't what was uploaded. Only reading it makes one.
pub type Damaged { pub readonly id: Text }
pub Damaged is Equal, store.Row

pub Damaged is Shown {
  fn text(self) -> LogLine { "the copy {@id} is missing or has the wrong contents" }
}

type OpenCopy { file: io.File, id: Text, expected: Fingerprint }

fn open(area: Area, id: Str, expected: Fingerprint) -> OpenCopy {
  file = io.open(path_of(area, id)) catch io.Error { reason: :missing, .. } { fail Damaged { id } }
  if file.size() != expected.size { fail Damaged { id } }
  OpenCopy { file, id, expected }
}

fn OpenCopy.read_part<E>(self, first: Int, upto: Int, add: fn([u8]) fails E) {
  @file.read_with(first, upto - first, chunk => add(chunk)) catch e {
    if @file.size() != @expected.size { fail Damaged { id: @id } }  // It was cut short meanwhile.
    fail e
  }
}

fn OpenCopy.check_whole(self, hash: Sha256) {
  if codec.hex(hash.digest()) != @expected.sha256 { fail Damaged { id: @id } }
}

// Passes a whole copy to `add`, and fails unless it was what's expected. That's only known at the
// end, so the caller mustn't save or send the bytes until this returns.
pub fn read_then_check<E>(area: Area, id: Str, expected: Fingerprint, add: fn([u8]) fails E) {
  source = open(area, id, expected)
  var hash = Sha256.new()
  source.read_part(0, expected.size, chunk => {
    hash.add(chunk)
    add(chunk)
  })

  source.check_whole(hash)
}

// Passes bytes `first..upto` of a copy to `send`, each only once it's known to be right.
//
// Only a whole file has a checksum. So this first checks the whole copy, and notes the checksum so
// far after each block of the range. It then reads each block again, and compares it with its note.
pub fn read_checked<E>(
  area: Area,
  id: Str,
  expected: Fingerprint,
  first: Int,
  upto: Int,
  send: fn([u8]) fails E,
) {
  source = open(area, id, expected)

  // For a large range, a block takes as much memory as all the notes.
  block_size = max(min_block_size, (32 * (upto - first)).isqrt())

  var hash = Sha256.new(), notes = Deque<[u8; 32]>()
  source.read_part(0, first, chunk => hash.add(chunk))
  var second_hash = copy hash
  for at in first..upto by block_size {
    source.read_part(at, min(at + block_size, upto), chunk => hash.add(chunk))
    notes.push_back(hash.digest())
  }

  source.read_part(upto, expected.size, chunk => hash.add(chunk))
  source.check_whole(hash)

  var block = List<u8>()
  for at in first..upto by block_size {
    block.clear()
    source.read_part(at, min(at + block_size, upto), chunk => block.extend(chunk))
    second_hash.add(block)
    if second_hash.digest() != notes.pop_front() { fail Damaged { id } }
    send(block)
  }
}
