// What happens to the state when a file is read from tape, or its staged copy goes bad.
import ./copies { Damaged }
import ./loose_copies
import ./recalls
import ./schedule
import ./shares
import ./state { FileKey, LooseCopy, ModelFile, StagedCopy, State, WantKey }

// `not_needed` means that everyone stopped waiting for the file while it was being read.
pub type Outcome = staged | unreadable | not_needed

// Saves what a drive read, which is none if the tape copy couldn't be read. One read serves
// everyone who is waiting for the file or has it deferred. If it's bad they're all told, and the
// drive moves on.
pub fn record_read(edit state: State, key: FileKey, found: StagedCopy?, now: Moment) -> Outcome {
  claim if succeeds { recalls.stays_valid(old state, state) }
  claim if succeeds and (old state).waits_only_for_tape() {
    recalls.frees_only_unwanted(old state, state)
  }

  file = state.files.get(key) else panic("files are never removed")
  :tape(verified) = file.location else return :not_needed
  if file.wanted_by == 0 { return :not_needed }

  if found is some(contents) and contents.sha256 == file.sha256 {
    state.files.put(key, ModelFile { ..file, location: :in_staging(contents, verified) })
    loose_copies.finish(edit state, :staging, contents.id)
    state.staging_used += file.size
    if state.staging_taken() > state.limits.staging_bytes { panic("its read had taken the room") }

    recalls.serve_waiters(edit state, key, now)
    schedule.finish_read(edit state, verified.spot)
    schedule.line_up(edit state, [verified.spot.tape])
    return :staged
  }

  schedule.finish_read(edit state, verified.spot)
  recalls.end_wants(edit state, recalls.waiters(state, key), :unreadable)
  :unreadable
}

// Drops a staged copy, and queues its file again for those who held it. It does nothing if that
// copy has already gone, even if the file has a newer one.
pub fn drop_damaged(edit state: State, key: FileKey, damage: Damaged, now: Moment) {
  claim if succeeds { recalls.stays_valid(old state, state) }
  claim if (old state).files.row(key)?.staged_copy() != damage.id {
    identical(state, old state)
  } else if succeeds {
    every want: WantKey {
      recalls.is_after_loss((old state).wants.row(want), state.wants.row(want), key, now)
        or shares.is_let_in((old state).wants.row(want), state.wants.row(want))
    }
  }

  file = state.files.get(key) else panic("files are never removed")
  if file.staged_copy() != damage.id { return }

  queue_again(edit state, key, file, :damaged(damage), now)
}

// The same for a copy that an earlier release staged. The library then deletes it.
pub fn drop_attached(edit state: State, key: FileKey, now: Moment) {
  claim if succeeds {
    every other: FileKey {
      state.files.row(other)?.is_ready() == (old state).files.row(other)?.is_ready()
        or (old state).files.row(other)?.location is some(:attached(_, _))
    }
  }

  file = state.files.get(key) else panic("files are never removed")
  if file.location is :attached(_, _) { queue_again(edit state, key, file, :unstaged, now) }
}

fn queue_again(
  edit state: State,
  key: FileKey,
  file: ModelFile,
  listed_as: LooseCopy,
  now: Moment,
) {
  verified = file.tape_copy() else panic("a staged file is on tape")
  loose_copies.unstage(edit state, key, file, listed_as)
  members = shares.members_of(state, recalls.holders(state, key))
  recalls.wait_again(edit state, key, now)
  shares.settle(edit state, members, [verified.spot.tape])
}
