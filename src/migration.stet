// Moves idle files from the fast disk to tape, in three steps: assign a spot, write and verify the
// copy there, and drop the disk copy. A spot is saved before it's written and is never given to
// another file, so after a crash the second step is just done again.
import io
import logging
import settings
import tasks
import ./catalog_disk
import ./copies
import ./full_disk
import ./loose_copies
import ./placement { Candidate }
import ./reserve
import ./state { database, FileKey, ModelFile, State, Tape }
import ./tapes { Fingerprint, Shelf, Spot, VerifiedCopy }

const check_interval = 1s
const retry_interval = 5m

pub fn run() {
  var retry_at = Map<FileKey, MonotonicTime>()
  while tasks.sleep(check_interval) is :woke { migrate_idle_files(edit retry_at) }
}

// One that can't be migrated stays on disk until its time in `retry_at`, and the others go on.
fn migrate_idle_files(edit retry_at: Map<FileKey, MonotonicTime>) {
  began = Clock.monotonic()
  retry_at.retain((_, time) => time > began)

  var has_logged = false
  for key in idle_files(database.state(), Clock.now()) {
    if retry_at.has(key) { continue }
    migrate(key) catch e {
      if tasks.is_canceled() { return }
      if not has_logged { logging.warn("couldn't migrate a file", [("reason", "{e}")]) }
      has_logged = true
      retry_at[key] = Clock.monotonic() + retry_interval
    }
  }
}

pub fn idle_files(state: State, now: Moment) -> List<FileKey> {
  state.files.all_by(it => it.last_used).through(now - state.limits.idle_after).keys()
}

fn is_idle(state: State, file: ModelFile, now: Moment) -> Bool {
  file.wanted_by == 0 and now - file.last_used >= state.limits.idle_after
}

fn migrate(key: FileKey) {
  // The whole experiment gets its spots, even the files that aren't idle yet, so that another
  // experiment can't take their room on the tape in the meantime.
  full_disk.save_in_batches(
    () => database.state().files.count_by(it => it.unplaced, key.0) > 0,
    (state, _, most) => assign_spots(edit state, key.0, most),
  )

  file = database.state().files.get(key) else panic("files are never removed")
  :outbound(id, spot) = file.location else return
  write_to_tape(id, spot, file.fingerprint()) catch io.Error(failure) {
    // The tapes may be on the catalog's disk, and the catalog may have taken the last of their
    // room.
    if failure.reason is not :full or not catalog_disk.has_less_free_than(reserve.piece) {
      fail failure
    }

    reserve.lend_piece(() => write_to_tape(id, spot, file.fingerprint()))
  }

  verified = settings.Given<Shelf>.get().verify(spot, file.fingerprint())
  full_disk.save((state, tx) => drop_disk_copy(edit state, key, verified, tx.now))
}

fn write_to_tape(id: Str, spot: Spot, expected: Fingerprint) {
  shelf = settings.Given<Shelf>.get()
  shelf.write(
    spot,
    expected,
    add => copies.read_then_check(:disk, id, expected, chunk => add(chunk)),
  )
}

// Gives spots on one tape to as many of an experiment's unplaced files as fit, in order of name.
pub fn assign_spots(
  edit state: State,
  experiment: Str,
  most: Size = full_disk.max_rows_per_change,
) {
  unplaced = state.files.all_with_key(it => it.unplaced, experiment).limit(most).keys()
  first_key = unplaced.first() else return
  first = state.files.get(first_key) else panic("an indexed file is there")
  (number, chosen) = tape_for(state, experiment, first.size)
  var tape = chosen
  for key in unplaced {
    file = state.files.get(key) else panic("an indexed file is there")
    :disk(id) = file.location else panic("an unplaced file is on disk")
    if file.size > tape.capacity - tape.used { break }
    tape = Tape { ..tape, used: tape.used + file.size, files: tape.files + 1 }
    spot = Spot { tape: number, position: tape.files }
    state.files.put(key, ModelFile { ..file, location: :outbound(id, spot) })
  }

  if tape == chosen { panic("every file fits on a blank tape") }
  state.tapes.put(number, tape)
}

fn tape_for(state: State, experiment: Str, next_file: Int) -> (Int, Tape) {
  candidates = state.tapes.all().to_list().map(((number, tape)) => Candidate {
    tape: number,
    free: tape.capacity - tape.used,
    has_experiment: state.files.count_by(it => it.placed, (experiment, number)) > 0,
  })

  rest = state.files.sum_by(it => it.unplaced, experiment)
  chosen = placement.choose_tape(candidates, next_file, rest) else return blank_tape(state)
  (chosen.tape, state.tapes.get(chosen.tape) else panic("a candidate is a tape"))
}

fn blank_tape(state: State) -> (Int, Tape) {
  number = state.tapes.size() + 1
  if state.tapes.has(number) { panic("tapes are numbered from 1, with no gaps") }
  (number, Tape { capacity: state.limits.tape_bytes })
}

// A file that was used while it was being written stays on disk, and keeps its spot for next time.
pub fn drop_disk_copy(edit state: State, key: FileKey, verified: VerifiedCopy, now: Moment) {
  file = state.files.get(key) else panic("files are never removed")
  if verified.spot != file.spot() or verified.fingerprint != file.fingerprint() {
    panic("the copy that was verified is this file's")
  }

  :outbound(id, _) = file.location else return
  if not is_idle(state, file, now) { return }
  state.files.put(key, ModelFile { ..file, location: :tape(verified) })
  loose_copies.free_migrated(edit state, id)
  state.disk_used -= file.size
}
