import system { FakeDisk }

with Fs, Disk, FileInfo, FileControl = FakeDisk.new()

// For tests of the state, which have no disk.
pub fn fake_copy(spot: Spot, fingerprint: Fingerprint) -> VerifiedCopy {
  VerifiedCopy { spot, fingerprint }
}

const somewhere = Spot { tape: 2, position: 7 }

fn fingerprint_of(text: Str) -> Fingerprint {
  Fingerprint { size: text.size, sha256: codec.hex(sha256.sha256(text)) }
}

test "a copy is verified if it reads back the same" {
  (shelf, contents) = (Shelf { folder: "tapes" }, each("", "wind", "rain".repeat(100_000)))
  fingerprint = fingerprint_of(contents)
  shelf.write(somewhere, fingerprint, add => add(contents))
  expect shelf.verify(somewhere, fingerprint).spot == somewhere
  expect Fs.files.has("tapes/T000002/00000007-{fingerprint.sha256}")
}

test "a copy that's missing, short, long or changed isn't" {
  (shelf, fingerprint) = (Shelf { folder: "tapes" }, fingerprint_of("wind"))
  expect shelf.verify(somewhere, fingerprint) fails io.Error { reason: :missing, .. }

  written = each("win", "windy", "wine")
  shelf.write(somewhere, fingerprint, add => add(written))
  expect shelf.verify(somewhere, fingerprint) fails WrongContents { .. }
}
