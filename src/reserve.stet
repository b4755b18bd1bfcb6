// Room on the catalog's disk that's set aside for migration and the ending of holds.
//
// Those are what make room on a full disk, but the catalog has to grow to record them, and the
// store's margin takes only a few small changes. So a file of zeros keeps as much room as they
// can still need, and new work is refused unless that file can grow to cover it. To save a change
// that draws on it, see full_disk.stet.
import codec
import error
import io
import logging
import semaphore
import tasks
import ./catalog_disk { reserve_path, reserve_size }
import ./state { database }

const check_interval = 1s

// The file grows and shrinks by this much at a time.
pub const piece = 64 << 10

// Has one permit, which is held to change the file's size.
pub locked port Resizing = semaphore.Semaphore

// The room for new work that isn't in the catalog yet, by the id of its pledge.
pub locked port Pledged = Pledges { add, withdraw, total }

pub type Pledges { bytes: Map<Text, Int> = Map() }

pub fn Pledges.new() -> Pledges { Pledges {} }
fn Pledges.add(edit self, id: Str, bytes: Int) { @bytes[id] = bytes }
fn Pledges.withdraw(edit self, id: Str) { _ = @bytes.swap_remove(id) }
fn Pledges.total(self) -> Int { @bytes.values().sum() }

// Keeps room for some new work. Hold it until that's saved, and call `check` in the change.
pub unique type Pledge { id: Text, is_met: Bool = false } cleanup withdraw(id)

pub fn pledge(bytes: Size) -> Pledge {
  var made = Pledge { id: codec.hex(Random.bytes(16)) }
  with_turn(() => {
    made.is_met = refit(extra: bytes)
    if made.is_met { Pledged.add(made.id, bytes) }
  })

  made
}

// The work may have needed less than was pledged. If that can't be given back now, `run` does it.
fn withdraw(id: Str) {
  Pledged.withdraw(id)
  _ = with_turn(() => refit()) catch _ {}
}

// This is apart from `pledge`, so that a request's other refusals can come first.
pub fn Pledge.check(self) {
  if not @is_met {
    fail error.new(507, "the catalog's disk is full", code: "full")
  }
}

// Does some work that the reserve is kept for. For as long as that finds the disk full, more of the
// reserve is given up and it's tried again. The turn stops `refit` from taking that room back.
pub fn spend_on<T: Owned>(work: fn() -> T fails error.Error) -> T {
  work() catch refusal {
    if not found_disk_full(refusal) { fail refusal }
    with_turn(() => {
      var bytes = piece
      loop {
        is_empty = give_up(bytes) catch e { fail e.no_effect_error() }
        return work() catch e {
          if is_empty or not found_disk_full(e) { fail e }
          bytes *= 4
          continue
        }
      }
    })
  }
}

pub fn found_disk_full(failure: error.Error) -> Bool {
  failure.cause is :full and failure.had_no_effect()
}

// Gives up one piece of the reserve for a write that isn't the catalog's.
pub fn lend_piece<E>(write: fn() fails E) {
  with_turn(() => {
    _ = give_up(piece)
    write()
  })
}

// Call this before the store is opened. After a crash it saves nothing until it has written the
// catalog out again. That frees the old one, and `run` then takes the room back.
pub fn lend_for_start() {
  {
    if reserve_size() > 0 and not catalog_disk.can_rewrite_catalog() { _ = give_up(reserve_size()) }
  } catch e {
    logging.warn("couldn't lend the reserve for the start", [("reason", "{e}")])
  }
}

// Returns whether that was all of it.
fn give_up(bytes: Int) -> Bool {
  had = reserve_size()
  if had > 0 {
    io.open_to_write(reserve_path(), create: false).resize(max(had - bytes, 0))
  }

  had <= bytes
}

pub fn run() {
  var was_whole = true
  loop {
    is_whole = with_turn(() => refit())
    if was_whole and not is_whole {
      logging.warn("the catalog's disk is too full for its reserve")
    }

    was_whole = is_whole
    if tasks.sleep(check_interval) is not :woke { return }
  }
}

fn with_turn<T: Owned, E>(work: fn() -> T fails E) -> T {
  semaphore.with_permit(Resizing, () => work()) catch tasks.CancelReason(_) {
    fail error.unavailable("the catalog's reserve was still busy")
  }
}

// Gives the file the size that it needs, and returns false if the disk has no room for that.
fn refit(extra: Size = 0) -> Bool {
  // A pledge is withdrawn after its work is saved, so in this order none is missed.
  pledged = Pledged.total()
  needed = pledged + database.state().reserve_needed()
  resize(needed + extra, or_at_most: needed) catch e { fail e.no_effect_error() }
}

// If the disk fills first, the file keeps no more of what it gained than `or_at_most` calls for.
fn resize(bytes: Int, or_at_most: Int) -> Bool {
  (had, wanted) = (reserve_size(), bytes.round_up(piece))
  if had == wanted { return true }

  file = io.open_to_write(reserve_path()) catch io.Error { reason: :full, .. } { return false }

  if had > wanted {
    file.resize(wanted)
    return true
  }

  grow(file, had, wanted) catch io.Error { reason: :full, .. } {
    file.resize(min(file.size(), max(had, or_at_most.round_up(piece))))
    return false
  }

  true
}

// A file that's only resized takes no room.
fn grow(file: io.File, had: Int, wanted: Int) {
  zeros = List.filled(piece, u8(0))
  for at in had..wanted by piece { file.write_at_yielding(at, zeros.first_items(wanted - at)) }
  file.sync()
}
