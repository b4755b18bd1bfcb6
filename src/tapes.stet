// The folders that stand in for tapes. A tape is a folder, with one file for each position on it.
import codec
import io
import sha256 { Sha256 }
import server/store

// A place on a tape. Tapes and positions both count from 1.
pub data Spot { tape: Int, position: Int }

// What a file has to hold.
pub data Fingerprint { size: Int, sha256: Text }

// Evidence that a tape copy was read back and found right. Only `Shelf.verify` makes one.
pub type VerifiedCopy { pub readonly spot: Spot, pub readonly fingerprint: Fingerprint }
pub VerifiedCopy is Equal, store.Row

pub data WrongContents { spot: Spot }

WrongContents is Shown {
  fn text(self) -> LogLine {
    "position {@spot.position} of tape {@spot.tape} has the wrong contents"
  }
}

// The folder that holds all the tapes.
pub data Shelf { folder: Path }

fn Shelf.tape_folder(self, tape: Int) -> Path { "{@folder}/T{tape.zero_pad(6)}" }

// The checksum is in the name, so that a server whose data was restored from an old backup, and
// which gives out a position again, can't overwrite the file that's already there.
fn Shelf.path_of(self, spot: Spot, fingerprint: Fingerprint) -> Path {
  "{@tape_folder(spot.tape)}/{spot.position.zero_pad(8)}-{fingerprint.sha256}"
}

// Durably writes the bytes that `fill` adds. It's safe to repeat after a crash.
pub fn Shelf.write<E>(
  self,
  spot: Spot,
  fingerprint: Fingerprint,
  fill: fn(fn([u8]) fails io.Error) fails E | io.Error,
) {
  io.make_folders(@tape_folder(spot.tape))
  io.save_with(@path_of(spot, fingerprint), add => fill(chunk => add(chunk)))
}

// Fails if the copy is missing or has the wrong size. The caller has to compare the checksum.
pub fn Shelf.open(self, spot: Spot, fingerprint: Fingerprint) -> io.File {
  file = io.open(@path_of(spot, fingerprint))
  if file.size() != fingerprint.size { fail WrongContents { spot } }
  file
}

// Reads a whole copy back, and fails unless it's what was expected.
pub fn Shelf.verify(self, spot: Spot, expected: Fingerprint) -> VerifiedCopy {
  claim if succeeds { result.spot == spot and result.fingerprint == expected }

  var hash = Sha256.new()
  @open(spot, expected).read_with(chunk => hash.add(chunk))
  found = Fingerprint { size: hash.size(), sha256: codec.hex(hash.digest()) }
  if found != expected { fail WrongContents { spot } }
  VerifiedCopy { spot, fingerprint: found }
}
