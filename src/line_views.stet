// What developers and operators are shown of the line.
import json { Json }
import server/http { Request, SignedIn }
import server/verbs { Verbs }
import ./line { Line }
import ./schedule
import ./state { database, DemandKey, State }
import ./tapes { Spot }

pub fn add_routes(edit router: http.Router<Text>) { router.read("GET /status", status) }

// A tape's place in the line for a drive. The front is 1.
pub data PlaceView { place: Int, passed_over: Int, max_tapes_before: Int }

fn place_view(line: Line, at: Int) -> PlaceView {
  PlaceView {
    place: at + 1,
    passed_over: line.entries[at].passes,
    max_tapes_before: line.longest_wait(at),
  }
}

// `next_sweep` means that the tape is being read, but the head is already past this file.
pub type WaitsFor = drive | read | next_sweep | share

// `files_before` are on the same tape, in the sweep that will read this one. For a deferred file,
// they're its member's other deferred files.
pub data WaitView is Json {
  waits_for: WaitsFor,
  tape: Int,
  position: Int,
  files_before: Int,
  line: PlaceView?,
}

// For a file that's queued.
pub fn wait_view(state: State, spot: Spot) -> WaitView {
  (tape, position) = (spot.tape, spot.position)
  line = state.waiting.find(tape).map(at => place_view(state.waiting, at))
  (waits_for, start): (WaitsFor, Int) = if line is not none {
    (:drive, 0)
  } else {
    drive = schedule.drive_of(state, tape) else panic("a tape that isn't waiting is being read")
    head = state.drives[drive].head
    if head < position { (:read, head) } else { (:next_sweep, 0) }
  }

  before = state.files.all_by(it => it.queue).after((tape, start)).before((tape, position))
  WaitView { waits_for, tape, position, files_before: before.count(), line }
}

pub fn deferred_view(state: State, key: DemandKey) -> WaitView {
  turn = state.demands.get(key)?.turn else panic("a deferred file has a turn")
  before = state.demands.all_by(it => it.turns).under(key.0).before(turn.rank(key.0))
  WaitView {
    waits_for: :share,
    tape: turn.spot.tape,
    position: turn.spot.position,
    files_before: before.count(),
    line: none,
  }
}

data Space { used: Int, limit: Int }
data DiskSpace { used: Int, uploading: Int, limit: Int }
data DriveView { drive: Int, tape: Int?, head: Int?, is_reading: Bool }
data WaitingTape { tape: Int, files: Int, urgent: Bool, line: PlaceView }

data StatusView is Json {
  disk: DiskSpace,
  staging: Space,
  is_waiting_for_staging: Bool,
  tapes: Int,
  tape_changes: Int,
  drives: List<DriveView>,
  waiting: List<WaitingTape>,
}

fn status(_: SignedIn<Text>, request: Request) -> StatusView {
  database.read(request, state => StatusView {
    disk: DiskSpace {
      used: state.disk_used,
      uploading: state.disk_uploading(),
      limit: state.limits.disk_bytes,
    },
    staging: Space { used: state.staging_used, limit: state.limits.staging_bytes },
    is_waiting_for_staging: not state.reading.entries.is_empty()
      and schedule.next_read(state) is none,
    tapes: state.tapes.size(),
    tape_changes: state.tape_changes,
    drives: List.filled_by(state.limits.drives, at => drive_view(state, at)),
    waiting: List.filled_by(state.waiting.entries.size, at => waiting_tape(state, at)),
  })
}

fn drive_view(state: State, at: Int) -> DriveView {
  loaded = state.drives.get(at)
  is_reading = loaded is some(drive) and state.reading.has(drive.tape)
  DriveView { drive: at + 1, tape: loaded?.tape, head: loaded?.head, is_reading }
}

fn waiting_tape(state: State, at: Int) -> WaitingTape {
  tape = state.waiting.entries[at].tape
  WaitingTape {
    tape,
    files: state.queued_on(tape),
    urgent: state.is_urgent(tape),
    line: place_view(state.waiting, at),
  }
}
