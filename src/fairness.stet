// The rule that limits how often a tape is passed over, as a comparison of the state before a
// change with the state after it. It calls nothing in schedule.stet, which it's there to check.
import ./line { Entry }
import ./state { State }

// Either no tape gets a drive and those that are still wanted keep their places and their counts,
// or one that was waiting gets a drive, and a pass is counted against each that was ahead of it.
pub fn counts_every_pass(before: State, after: State) -> Bool {
  was = before.waiting.entries
  (begins_no_sweep(before, after) and (after.waiting.entries == was or keeps_places(was, after)))
    or serves_one(before, after)
}

pub fn serves_one(before: State, after: State) -> Bool {
  any at, served in before.waiting.entries {
    is_after_serving(before.waiting.entries, at, after.waiting.entries)
      and after.reading.has(served.tape)
      and begins_no_sweep(before, after, except: served.tape)
  }
}

// A tape begins a sweep if it joins those that are being read, is put in a drive or is rewound.
pub fn begins_no_sweep(before: State, after: State, except: Int? = none) -> Bool {
  none_moved = every at, drive in after.drives {
    drive.tape == except
      or (before.drives.get(at) is some(was) and was.tape == drive.tape and was.head <= drive.head)
  }

  none_moved
    and after.reading.entries.all(entry => entry.tape == except or before.reading.has(entry.tape))
}

// Newcomers go behind all the tapes that still have files to read, with the limit that's in force.
pub fn keeps_places(was: [Entry], after: State) -> Bool {
  kept = was.filter(entry => after.queued_on(entry.tape) > 0)
  only_adds_to(kept, after.waiting.entries, after.limits.max_passes)
}

pub fn only_adds_to(kept: [Entry], now: [Entry], allowed: Int) -> Bool {
  now.starts_with(kept)
    and every at in kept.size..now.size { now[at].passes == 0 and now[at].allowed == allowed }
}

pub fn is_after_serving(was: [Entry], at: Int, now: [Entry]) -> Bool {
  0 <= at <= now.size
    and now.size == was.size - 1
    and now[at..] == was[at + 1..]
    and every i in 0..at {
      now[i].tape == was[i].tape
        and now[i].allowed == was[i].allowed
        and now[i].passes == was[i].passes + 1
        and now[i].passes <= was[i].allowed
    }
}

// Otherwise a tape could be given its turn, and be sent to the back of the line unread.
pub fn lets_sweeps_finish(before: State, after: State) -> Bool {
  if after.reading == before.reading { return true }

  for at, was in before.drives.first_items(after.limits.drives) {
    if not before.reading.has(was.tape) or after.reading.has(was.tape) { continue }
    head = if after.drives.get(at) is some(now) and now.tape == was.tape {
      now.head
    } else {
      was.head
    }

    ahead = after.files.all_by(it => it.queue).under(was.tape).after((was.tape, head))
    if ahead.count() > 0 { return false }
  }

  true
}

// Otherwise a tape could be read without ever taking a turn.
pub fn reads_only_from_drives(before: State, after: State) -> Bool {
  after.files.all_changes(before.files, (_, earlier, later) => {
    some(:tape(verified)) = earlier?.location else return true
    later?.is_ready() == false or before.drives.any(drive => drive.tape == verified.spot.tape)
  })
}
