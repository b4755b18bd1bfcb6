// Brings the saved state into line with the settings, which may have changed since the last start.
import settings
import ./full_disk
import ./limits { Limits }
import ./rules/fairness
import ./schedule
import ./state { database, State }

// Call this before anything else can change the state.
pub fn adopt(limits: Limits) {
  if database.state().limits == limits { return }

  check_files_fit(database.state(), limits)

  // The server has to start on a full disk, but the reserve keeps no room for new settings.
  full_disk.save_in_margin((state, _) => set_limits(edit state, limits))
}

// Refuses limits under which a file could never be migrated or recalled.
fn check_files_fit(state: State, limits: Limits) {
  for row in state.files.all() {
    file = row.value()
    if file.size > limits.staging_bytes {
      fail settings.invalid(
        "STAGING_BYTES",
        "a stored file has {file.size} bytes, and wouldn't fit",
      )
    }

    if file.spot() is none and file.size > limits.tape_bytes {
      fail settings.invalid("TAPE_BYTES", "a stored file has {file.size} bytes, and wouldn't fit")
    }
  }
}

pub fn set_limits(edit state: State, limits: Limits) {
  claim fairness.begins_no_sweep(old state, state)

  if state.staging_used > limits.staging_bytes {
    fail settings.invalid(
      "STAGING_BYTES",
      "{state.staging_used} bytes are staged, and wouldn't fit",
    )
  }

  state.limits = limits

  // A tape whose drive has been taken away waits for another.
  var unloaded = List<Int>()
  while state.drives.size > limits.drives and state.drives.pop() is some(drive) {
    invariant state.drives.is_prefix_of((old state).drives)

    state.reading.leave(drive.tape)
    unloaded.push(drive.tape)
  }

  schedule.line_up(edit state, unloaded)
}
