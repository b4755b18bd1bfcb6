// Which tape goes in a drive next, and which file is read next.
//
// A tape with files to read waits in `state.waiting`. Once it's in a drive it gets one *sweep*,
// from its start toward its end, and is in `state.reading` for that time. Files that are asked for
// ahead of the head join the sweep. Those behind it wait for the tape's next turn, so a stream of
// requests for one tape can't keep a drive for ever.
import ./line { Entry, Line }
import ./rules/fairness
import ./state { Drive, FileKey, ModelFile, State }
import ./tapes { Spot }

// Puts each of these tapes in the line where it belongs, or in neither. Call it once in a change,
// after the last edit to their queued files, so that none can leave and come back with a new count.
pub fn line_up(edit state: State, tapes: [Int]) {
  claim identical(state, State { ..old state, waiting: state.waiting, reading: state.reading })
  claim every entry in state.reading.entries { (old state).reading.has(entry.tape) }
  claim state.waiting.entries == (old state).waiting.entries
    or fairness.keeps_places((old state).waiting.entries, state)

  for tape in tapes {
    invariant identical(state, State { ..old state, reading: state.reading })
    invariant every entry in state.reading.entries { (old state).reading.has(entry.tape) }

    if state.reading.has(tape) and next_on(state, tape) is none { state.reading.leave(tape) }
  }

  // Most reads and releases leave the line as it is, and it may be long.
  if tapes.all(tape => state.waiting.has(tape) == needs_drive(state, tape)) { return }

  var waiting = copy state.waiting
  waiting.keep_only(tape => state.queued_on(tape) > 0)
  spec kept = waiting.entries
  for tape in tapes {
    invariant fairness.only_adds_to(kept, waiting.entries, state.limits.max_passes)

    if needs_drive(state, tape) { waiting.join(tape, state.limits.max_passes) }
  }

  state.waiting = waiting
}

fn needs_drive(state: State, tape: Int) -> Bool {
  state.queued_on(tape) > 0 and not state.reading.has(tape)
}

pub fn drive_of(state: State, tape: Int) -> Int? {
  state.drives.find_where(drive => drive.tape == tape)
}

// The first file to read ahead of the head, on a tape that's in a drive.
fn next_on(state: State, tape: Int) -> (FileKey, ModelFile)? {
  drive = drive_of(state, tape) else panic("a tape that's being read is in a drive")
  ahead = state.files.all_by(it => it.queue).under(tape).after((tape, state.drives[drive].head))
  ahead.limit(1).to_list().first()
}

// `drive` is a place in `state.drives`. If the tape was already in it, it's only rewound.
pub data Mount { drive: Int, tape: Int, is_change: Bool }

pub fn can_mount(state: State) -> Bool {
  not state.waiting.entries.is_empty() and state.reading.entries.size < state.limits.drives
}

// Begins a sweep of the best waiting tape, if there is one and a drive is free.
pub fn mount_next(edit state: State) -> Mount? {
  // A free drive is never left idle, and its choice never goes past a tape that's at its limit.
  claim (result is not none) == can_mount(old state)
  claim before Line.serve(line, at) { line.may_serve(at) }
  claim if result is some(mount) {
    any entry in (old state).waiting.entries {
      entry.tape == mount.tape and puts_urgent_first(old state, entry)
    }
  }

  claim if result is none {
    identical(state, old state)
  } else {
    fairness.serves_one(old state, state)
  }

  if not can_mount(state) { return none }

  place = best_place(state)
  tape = state.waiting.entries[place].tape
  loaded_in = drive_of(state, tape)
  drive = loaded_in else free_drive(state)

  if drive == state.drives.size {
    state.drives.push(Drive { tape })
  } else {
    state.drives[drive] = Drive { tape }
  }

  if loaded_in is none { state.tape_changes += 1 }
  state.waiting.serve(place)
  state.reading.join(tape, state.limits.max_passes)
  Mount { drive, tape, is_change: loaded_in is none }
}

// An ordinary tape goes before an urgent one only if it can't be passed over again, and every
// urgent one would have to pass a tape like that.
spec fn puts_urgent_first(state: State, chosen: Entry) -> Bool {
  state.is_urgent(chosen.tape) or every at, entry in state.waiting.entries {
    if state.is_urgent(entry.tape) {
      chosen.passes == chosen.allowed and not state.waiting.may_serve(at)
    }
  }
}

// The place in line of the tape that gets the next drive. The best is an urgent one, then one that
// needs no tape change, and then the one with the most files to read.
fn best_place(state: State) -> Int {
  require not state.waiting.entries.is_empty()

  claim state.waiting.may_serve(result)
  claim puts_urgent_first(state, state.waiting.entries[result])
  claim if state.waiting.entries.all(entry => not state.is_urgent(entry.tape)) {
    result == state.waiting.contenders()
      .find_min_by(entry => (drive_of(state, entry.tape) is none, -state.queued_on(entry.tape)))
  }

  contenders = state.waiting.contenders()
  has_urgent = state.has_urgent_tape()  // The line may be long.
  best = contenders.find_min_by(
    entry => (
      not (has_urgent and state.is_urgent(entry.tape)),
      drive_of(state, entry.tape) is none,
      -state.queued_on(entry.tape),
    )
  ) else panic("a line that isn't empty has a contender")

  // Not even an urgent tape goes past one that's at its limit, so that one is got out of its way.
  is_held_back = has_urgent
    and not state.is_urgent(contenders[best].tape)
    and state.waiting.entries.any(entry => state.is_urgent(entry.tape))
  if is_held_back { contenders.size - 1 } else { best }
}

// Prefers an empty drive, and then one whose tape isn't wanted again.
fn free_drive(state: State) -> Int {
  if state.drives.size < state.limits.drives { return state.drives.size }
  state.drives.find_where(drive => not state.is_in_line(drive.tape))
    else state.drives.find_where(drive => not state.reading.has(drive.tape))
    else panic("fewer tapes are being read than there are drives")
}

// The tapes in drives take turns to read. One whose next file doesn't fit in staging space lets
// the others go on, but only as often as it may be passed over. Then they all wait until it fits,
// or a stream of small files could keep a large one out for ever.
pub fn next_read(state: State) -> (FileKey, ModelFile)? {
  claim if result is some((key, file)) {
    state.files.row(key) == file and file.is_queued() and state.has_staging_room(file.size)
  }

  for entry in state.reading.contenders() {
    (key, file) =
      next_on(state, entry.tape) else panic("a tape is being read only while it has a file ahead")
    if state.has_staging_room(file.size) { return (key, file) }
  }

  none
}

// Moves the head past a file that has been read, and sends its tape to the back of those that are
// being read. Call `line_up` afterward.
pub fn finish_read(edit state: State, spot: Spot) {
  claim identical(state, State { ..old state, drives: state.drives, reading: state.reading })
  claim fairness.begins_no_sweep(old state, state)

  // The sweep may have ended during the read, if its recalls were canceled.
  if state.reading.find(spot.tape) is some(place) {
    drive = drive_of(state, spot.tape) else panic("a tape that's being read is in a drive")
    if spot.position < state.drives[drive].head { panic("a sweep only goes forward") }
    state.drives[drive].head = spot.position

    // allow(slow-guard): this line has at most one tape for each drive.
    state.reading.serve(place)
    state.reading.join(spot.tape, state.limits.max_passes)
  }
}
