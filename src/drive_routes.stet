// The operators' routes, which advance the simulated drives.
import error
import io
import json { Json }
import logging
import semaphore
import settings
import tasks
import server/http { Staff }
import server/verbs { Verbs }
import ./copies { NewCopy }
import ./loose_copies { NoRoom }
import ./schedule
import ./staging { Outcome }
import ./state { database, FileKey, ModelFile, StagedCopy }
import ./tapes { Shelf, Spot }

const read_tries = 3

// Has one permit, which a step holds. Without it, two operators could both read one file, or both
// count on the same staging space.
pub locked port Steps = semaphore.Semaphore

pub fn add_routes(edit router: http.Router<Text>) {
  // Reading a file takes CPU time in proportion to its size, which only the settings limit.
  router.any_cpu(
    unlimited => unlimited.with(
      http.Options { time_limit: 6h },
      group => group.write("POST /drives/advance", advance),
    )
  )
}

type StepCount = Int where 1 <= it <= 1000
data Advance is Json { steps: StepCount = 1 }

data Mounted { drive: Int, tape: Int, is_tape_change: Bool }
data Read { tape: Int, position: Int, experiment: Text, name: Text, outcome: Outcome }

type Event = mount(Mounted) | read(Read)
Event is Json { tag = :member("action") }

type Stop = steps_done | nothing_to_do | staging_full
type Step = did(Event) | stopped(Stop)

data Advanced is Json { events: List<Event>, stopped: Stop }

// Each step is saved by itself, so if one fails, those before it stay done.
fn advance(operator: Staff<Text>, asked: Advance) -> Advanced {
  var events = List<Event>()
  for _ in 0..asked.steps {
    step = semaphore.with_permit(Steps, () => take_step(operator)) catch tasks.CancelReason(_) {
      fail error.unavailable("the drives were still busy")
    }

    match take step {
      :did(event) => events.push(event)
      :stopped(stopped) => return Advanced { events, stopped }
    }
  }

  Advanced { events, stopped: :steps_done }
}

// A step is one mount if a drive is free and a tape is waiting, and otherwise one read.
fn take_step(operator: Staff<Text>) -> Step {
  // It reads only the file that it has just found to be waited for, and not again once that works.
  claim before read_into_staging(_, key, _, _) {
    last schedule.next_read returned some((planned, _))
      and planned == key
      and not read_into_staging returned _
  }

  if schedule.can_mount(database.state())
      and database.change(operator, (state, _) => schedule.mount_next(edit state)) is some(mount) {
    return :did(:mount(Mounted {
      drive: mount.drive + 1,
      tape: mount.tape,
      is_tape_change: mount.is_change,
    }))
  }

  copies.delete_freed_copies(:staging)  // The plan has to know which of them are stuck.
  (key, file) = plan_read() catch stop { return :stopped(stop) }
  spot = file.spot() else panic("a queued file is on tape")
  outcome = read_with_retries(operator, key, file, spot) catch NoRoom(_) {
    return :stopped(:staging_full)
  }

  :did(:read(Read {
    tape: spot.tape,
    position: spot.position,
    experiment: key.0,
    name: key.1,
    outcome,
  }))
}

fn plan_read() -> (FileKey, ModelFile) {
  state = database.state()
  if state.reading.entries.is_empty() { fail Stop.nothing_to_do }
  schedule.next_read(state) else fail Stop.staging_full
}

// People may have waited hours for this file, so one error doesn't make it unreadable.
fn read_with_retries(operator: Staff<Text>, key: FileKey, file: ModelFile, spot: Spot) -> Outcome {
  for _ in 0..read_tries {
    return read_into_staging(operator, key, file, spot) catch BadCopy(bad) {
      logging.warn("couldn't read a tape copy", [("reason", "{bad.reason}")])
      continue
    }
  }

  database.change(operator, (state, tx) => staging.record_read(edit state, key, none, tx.now))
}

// The tape is at fault, and not the staging disk or an interruption.
data BadCopy { reason: Text }

fn is_interruption(failure: io.Error) -> Bool { failure.reason is :canceled | :busy }

fn read_into_staging(operator: Staff<Text>, key: FileKey, file: ModelFile, spot: Spot) -> Outcome {
  on_tape = settings.Given<Shelf>.get().open(spot, file.fingerprint()) catch e {
    if e is io.Error(failure) and is_interruption(failure) { fail failure }
    fail BadCopy { reason: "{e}" }
  }

  // A failed try, or a release since the plan, may have left a copy in the way.
  copies.delete_freed_copies(:staging)
  copies.prepare_staging(file.size)
  new = NewCopy(:staging)
  database.change(operator, (state, _) => loose_copies.begin_read(edit state, new.id, file.size))
  written = new.write(add => {
    var at: Size = 0
    while at < file.size {
      chunk = on_tape.next_at(edit at) catch e {
        if is_interruption(e) { fail e }
        fail BadCopy { reason: "{e}" }
      }

      if at > file.size { fail BadCopy { reason: "it grew as it was read" } }
      add(chunk else break)
    }
  })

  found = StagedCopy { id: new.id, sha256: written.sha256 }
  database.change(operator, (state, tx) => staging.record_read(edit state, key, found, tx.now))
}
