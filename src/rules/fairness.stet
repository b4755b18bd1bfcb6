// No waiting tape is passed over more often than is allowed. These rules call nothing in
// schedule.stet, which they're there to check.
import server/saved_state { Tx }
import ../line { Entry }
import ../state { State }

pub fn check(before: State, after: State, edit tx: Tx) {
  tx.guard_rule(
    "a tape with files to read is in line",
    lines_up_queued_files(before, after) and drops_only_unwanted_tapes(before, after),
  )

  passes_are_counted = tx.keeps_rule(
    "a waiting tape keeps its place, and each pass is counted",
    serves_none(before, after) or serves_one(before, after),
  )
  proved require passes_are_counted

  tx.guard_rule("a tape keeps its drive until its sweep is over", lets_sweeps_finish(before, after))
  tx.guard_rule(
    "a file is read only from a tape that's in a drive",
    reads_only_from_drives(before, after),
  )
}

fn lines_up_queued_files(before: State, after: State) -> Bool {
  after.files.all_changes(before.files, (_, _, later) => {
    verified = later?.tape_copy() else return true
    later?.is_queued() == false or after.is_in_line(verified.spot.tape)
  })
}

fn drops_only_unwanted_tapes(before: State, after: State) -> Bool {
  (after.waiting == before.waiting and after.reading == before.reading)
    or tapes_in_line(before)
      .difference(tapes_in_line(after))
      .all(tape => after.queued_on(tape) == 0)
}

fn tapes_in_line(state: State) -> Set<Int> {
  Set.of((state.waiting.entries + state.reading.entries).map(entry => entry.tape))
}

// No tape gets a drive, and those that are still wanted keep their places and their counts.
fn serves_none(before: State, after: State) -> Bool {
  was = before.waiting.entries
  begins_no_sweep(before, after) and (after.waiting.entries == was or keeps_places(was, after))
}

// A tape that was waiting gets a drive, and a pass is counted against each that was ahead of it.
pub fn serves_one(before: State, after: State) -> Bool {
  any at, served in before.waiting.entries {
    is_after_serving(before.waiting.entries, at, after.waiting.entries)
      and after.reading.has(served.tape)
      and begins_no_sweep(before, after, except: served.tape)
  }
}

// A tape begins a sweep if it joins those that are being read, is put in a drive or is rewound.
pub fn begins_no_sweep(before: State, after: State, except: Int? = none) -> Bool {
  none_moved = every at, drive in after.drives {
    drive.tape == except
      or (before.drives.get(at) is some(was) and was.tape == drive.tape and was.head <= drive.head)
  }

  none_moved
    and after.reading.entries.all(entry => entry.tape == except or before.reading.has(entry.tape))
}

// Newcomers go behind all the tapes that still have files to read, with the limit that's in force.
pub fn keeps_places(was: [Entry], after: State) -> Bool {
  kept = was.filter(entry => after.queued_on(entry.tape) > 0)
  only_adds_to(kept, after.waiting.entries, after.limits.max_passes)
}

pub fn only_adds_to(kept: [Entry], now: [Entry], allowed: Int) -> Bool {
  now.starts_with(kept)
    and every at in kept.size..now.size { now[at].passes == 0 and now[at].allowed == allowed }
}

fn is_after_serving(was: [Entry], at: Int, now: [Entry]) -> Bool {
  0 <= at <= now.size
    and now.size == was.size - 1
    and now[at..] == was[at + 1..]
    and every i in 0..at {
      now[i].tape == was[i].tape
        and now[i].allowed == was[i].allowed
        and now[i].passes == was[i].passes + 1
        and now[i].passes <= was[i].allowed
    }
}

// Otherwise a tape could be given its turn, and be sent to the back of the line unread.
fn lets_sweeps_finish(before: State, after: State) -> Bool {
  if after.reading == before.reading { return true }

  for at, was in before.drives.first_items(after.limits.drives) {
    if not before.reading.has(was.tape) or after.reading.has(was.tape) { continue }
    head = if after.drives.get(at) is some(now) and now.tape == was.tape {
      now.head
    } else {
      was.head
    }

    ahead = after.files.all_by(it => it.queue).under(was.tape).after((was.tape, head))
    if ahead.count() > 0 { return false }
  }

  true
}

// Otherwise a tape could be read without ever taking a turn.
fn reads_only_from_drives(before: State, after: State) -> Bool {
  after.files.all_changes(before.files, (_, earlier, later) => {
    some(:tape(verified)) = earlier?.location else return true
    later?.is_ready() == false or before.drives.any(drive => drive.tape == verified.spot.tape)
  })
}
