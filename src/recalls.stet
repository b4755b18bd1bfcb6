// What a recall does to the state. Each of its files may be deferred, and then waits, is ready for
// a while, and ends.
import error
import ./loose_copies
import ./shares { is_let_in }
import ./state { FileKey, ModelFile, Progress, Recall, State, Want, WantKey }

// A recall begins and ends in one change, which other writers wait for.
pub const max_files = 5000
const max_recalls_per_member = 100

// Begins a recall of some of an experiment's files.
pub fn open(edit state: State, id: Str, recall: Recall, names: [Text]) {
  claim if succeeds {
    stays_valid(old state, state) and frees_only_unwanted(old state, state)
  }

  claim if succeeds {
    every key: WantKey {
      state.wants.row(key) == (old state).wants.row(key)
        or is_let_in((old state).wants.row(key), state.wants.row(key))
        or (key.0 == id and (old state).wants.row(key) is none)
    }
  }

  if names.size > max_files {
    fail error.bad_request("a recall has at most 5,000 files, so name some", code: "too_many_files")
  }

  if state.recalls.count_by(it => it.owner, recall.owner) >= max_recalls_per_member {
    fail error.conflict("you have 100 recalls, so delete one first", code: "too_many_recalls")
  }

  if names.find_where(name => not state.files.has((recall.experiment, name))) is some(at) {
    fail error.with_field(error.not_found("the experiment has no such file"), "files[{at}]")
  }

  state.recalls.insert(id, recall)
  is_limited = shares.is_limited(state, recall.owner)
  var tapes = List<Int>()
  for name in names {
    invariant stays_valid(old state, state) and only_adds_wants(old state, state, id)

    if add_want(edit state, (id, name), recall, is_limited) is some(tape) { tapes.push(tape) }
  }

  shares.settle(edit state, [recall.owner], tapes)
}

// Only this recall gets new wants, and no file becomes ready or stops being so.
spec fn only_adds_wants(before: State, after: State, id: Str) -> Bool {
  every key: (Text, Text) {
    (after.wants.row(key) == before.wants.row(key)
        or (key.0 == id and before.wants.row(key) is none))
      and after.files.row(key)?.is_ready() == before.files.row(key)?.is_ready()
  }
}

// Returns the tape that the file has to be read from, unless it's ready or deferred.
fn add_want(edit state: State, key: WantKey, recall: Recall, is_limited: Bool) -> Int? {
  if state.wants.has(key) { return none }  // It was named twice.

  file_key: FileKey = (recall.experiment, key.1)
  file = state.files.get(file_key) else panic("the caller has found it")
  member: Text? = if file.is_on_disk() { none } else { recall.owner }
  urgent_tape = if recall.is_urgent { file.tape_copy()?.spot.tape } else { none }
  want = Want { file: file_key, progress: :waiting, member, urgent_tape }
  if is_limited
      and not file.is_ready()
      and not state.is_in_use((recall.owner, recall.experiment, key.1)) {
    shares.put_want(edit state, key, Want { ..want, progress: :deferred })
    return none
  }

  now = recall.created
  state.files.put(file_key, ModelFile { ..file, wanted_by: file.wanted_by + 1, last_used: now })
  shares.put_want(
    edit state,
    key,
    if file.is_ready() { made_ready(state, want, now) } else { want },
  )
  if file.location is :tape(verified) { verified.spot.tape } else { none }
}

fn made_ready(state: State, want: Want, now: Moment) -> Want {
  Want { ..want, progress: :ready, held_until: now + state.limits.hold_for }
}

// Those whose file is deferred are among them.
pub fn waiters(state: State, file: FileKey) -> List<WantKey> {
  state.wants.all_with_key(it => it.unserved, file).keys()
}

pub fn holders(state: State, file: FileKey) -> List<WantKey> {
  state.wants.all_with_key(it => it.holding, file).keys()
}

// Begins the hold of every recall that's waiting for a file that has just been staged, or has it
// deferred. Nobody's use falls, so nothing is let in.
pub fn serve_waiters(edit state: State, file: FileKey, now: Moment) {
  claim only_serves(old state, state, file)
  claim every key: WantKey {
    if state.wants.row(key) is some(want) and want.is_unserved() {
      want.file != file and (old state).wants.row(key) == want
    }
  }

  keys = waiters(state, file)
  for done, key in keys {
    invariant only_serves(old state, state, file)
    invariant every other: WantKey {
      if state.wants.row(other) is some(want) and want.is_unserved() {
        (old state).wants.row(other) == want and (want.file != file or keys[done..].has(other))
      }
    }

    want = state.wants.get(key) else panic("an indexed want is there")
    if not want.is_unserved() {
      panic("only a want that's waiting or deferred becomes ready")
    }

    if want.progress is :deferred { shares.count_wanters(edit state, want.file, 1) }
    shares.put_want(edit state, key, made_ready(state, want, now))
  }
}

// Only this file's wants change, and they become ready. A file changes only in its count of them.
spec fn only_serves(before: State, after: State, file: FileKey) -> Bool {
  wants_are_kept = every key: WantKey {
    after.wants.row(key) == before.wants.row(key)
      or (before.wants.row(key)?.is_unserved() == true
        and after.wants.row(key) is some(now)
        and now.file == file
        and now.progress is :ready)
  }

  files_are_kept = every key: FileKey {
    shares.differs_in_count(before.files.row(key), after.files.row(key))
  }

  wants_are_kept and files_are_kept and identical(after.loose_copies, before.loose_copies)
}

// Sends those who held a file back to wait for it, once it has lost its staged copy. A hold whose
// time is up ends here, in case its job hasn't come to it yet. The caller has to settle.
pub fn wait_again(edit state: State, file: FileKey, now: Moment) {
  claim if succeeds { stays_valid(old state, state) }
  claim if succeeds {
    every key: WantKey {
      is_after_loss((old state).wants.row(key), state.wants.row(key), file, now)
    }
  }

  keys = holders(state, file)
  for done, key in keys {
    invariant stays_valid(old state, state)
    invariant every other: WantKey {
      if keys[..done].has(other) {
        is_after_loss((old state).wants.row(other), state.wants.row(other), file, now)
      } else {
        state.wants.row(other) == (old state).wants.row(other)
      }
    }

    want = state.wants.get(key) else panic("an indexed want is there")
    if want.progress is not :ready or state.files.get(want.file)?.is_ready() != false {
      panic("only a hold on a file that's gone back to tape waits again")
    }

    if want.held_until is some(end) and end <= now {
      shares.put_want(edit state, key, Want {
        file: want.file,
        progress: :expired,
        member: none,
        urgent_tape: none,
      })

      shares.count_wanters(edit state, want.file, -1)
    } else {
      shares.put_want(edit state, key, Want { ..want, progress: :waiting, held_until: none })
    }
  }
}

// Losing a file's copy costs nobody a hold that has time left, and touches no other want.
pub spec fn is_after_loss(earlier: Want?, later: Want?, file: FileKey, now: Moment) -> Bool {
  if earlier is some(was) and was.file == file and was.progress is :ready {
    has_run_out = was.held_until is some(end) and end <= now
    later
      == if has_run_out {
        Want { file, progress: :expired }
      } else {
        Want { file, progress: :waiting, member: was.member, urgent_tape: was.urgent_tape }
      }
  } else {
    later == earlier
  }
}

pub spec fn stays_valid(before: State, after: State) -> Bool {
  (not before.copies_are_apart() or after.copies_are_apart())
    and (not before.waits_only_for_tape() or after.waits_only_for_tape())
}

// Ends one recall's wait for a file, or its hold on it. It does nothing if that has already ended.
pub fn end_want(edit state: State, key: WantKey, outcome: Progress) {
  end_wants(edit state, [key], outcome)
}

pub fn end_wants(edit state: State, keys: [WantKey], outcome: Progress) {
  claim if succeeds {
    stays_valid(old state, state) and only_ends_wants(old state, state, keys, outcome)
  }

  claim if succeeds and (old state).waits_only_for_tape() { frees_only_unwanted(old state, state) }

  members = shares.members_of(state, keys)
  var tapes = List<Int>()
  for key in keys {
    invariant stays_valid(old state, state) and frees_only_unwanted(old state, state)
    invariant only_ends_wants(old state, state, keys, outcome)
    invariant every other: WantKey {
      state.wants.row(other) == (old state).wants.row(other)
        or state.wants.row(other)?.is_active() == false
    }

    if let_go(edit state, key, outcome) is some(tape) { tapes.push(tape) }
  }

  shares.settle(edit state, members, tapes)
}

// No want begins or is served, though deferred ones may be let in, and no file becomes ready.
spec fn only_ends_wants(before: State, after: State, keys: [WantKey], outcome: Progress) -> Bool {
  every key: (Text, Text) {
    (after.wants.row(key) == before.wants.row(key)
        or (keys.has(key)
          and before.wants.row(key) is some(was)
          and was.is_active()
          and after.wants.row(key) == Want { file: was.file, progress: outcome })
        or (is_let_in(before.wants.row(key), after.wants.row(key))
          and after.wants.row(key) is some(now)
          and after.files.row(now.file)?.is_ready() == false))
      and (after.files.row(key)?.is_ready() != true or before.files.row(key)?.is_ready() == true)
  }
}

pub spec fn frees_only_unwanted(before: State, after: State) -> Bool {
  every key: FileKey {
    if before.files.row(key)?.is_ready() == true {
      after.files.row(key) is some(now) and (now.is_ready() or now.wanted_by == 0)
    }
  }
}

// Returns the tape that the file was queued on, if any, which the caller has to line up.
fn let_go(edit state: State, key: WantKey, outcome: Progress) -> Int? {
  require outcome is :released | :expired | :unreadable

  claim if succeeds {
    stays_valid(old state, state) and frees_only_unwanted(old state, state)
  }

  want = error.found(state.wants.get(key))
  if not want.is_active() { return none }
  shares.put_want(edit state, key, Want {
    file: want.file,
    progress: outcome,
    member: none,
    urgent_tape: none,
  })

  if want.progress is :deferred { return none }

  var file = state.files.get(want.file) else panic("files are never removed")
  queued_on: Int? = if file.location is :tape(verified) { verified.spot.tape } else { none }
  file.wanted_by -= 1
  if file.wanted_by == 0 and file.location is :in_staging(_, _) {
    loose_copies.unstage(edit state, want.file, file)
  } else {
    state.files.put(want.file, file)
  }

  queued_on
}

// Lets go of all of a recall's files, and forgets it.
pub fn close(edit state: State, id: Str) {
  claim if succeeds and (old state).waits_only_for_tape() { frees_only_unwanted(old state, state) }
  claim if succeeds { stays_valid(old state, state) }
  claim if succeeds {
    every key: WantKey {
      if key.0 == id {
        state.wants.row(key) is none
      } else {
        state.wants.row(key) == (old state).wants.row(key)
          or is_let_in((old state).wants.row(key), state.wants.row(key))
      }
    }
  }

  owner = error.found(state.recalls.get(id)).owner
  keys = state.wants.all().under(id).keys()
  var tapes = List<Int>()
  for done, key in keys {
    invariant stays_valid(old state, state) and frees_only_unwanted(old state, state)
    invariant every other: WantKey {
      state.wants.row(other)
        == if keys[..done].has(other) { none } else { (old state).wants.row(other) }
    }

    if let_go(edit state, key, :released) is some(tape) { tapes.push(tape) }
    state.wants.remove(key)
  }

  state.recalls.remove(id)
  shares.settle(edit state, [owner], tapes)
}

// Closes one recall of a member who has left, and returns false if there are none. It's the newest,
// since closing an older one would usually make room for that one's files.
pub fn close_one_of(edit state: State, member: Str) -> Bool {
  (id, _) = state.recalls.all_with_key(it => it.owner, member).reversed().limit(1).to_list().first()
    else return false
  close(edit state, id)
  true
}
