// The sizes and times that the operator chooses.
import settings

// A petabyte is more than any one disk or tape holds, and leaves room to add sizes up.
const max_bytes = 1 << 50

pub type Bytes = Int where 0 <= it <= max_bytes

pub data Limits {
  disk_bytes: Bytes = 64 << 30,
  tape_bytes: Bytes = 16 << 30,
  idle_after: Duration = 168h,
  hold_for: Duration = 6h,
}

pub fn from_settings() -> Limits {
  usual = Limits {}
  Limits {
    disk_bytes: settings.size("DISK_BYTES", :decimal, 1, max_bytes, unit: 1) else usual.disk_bytes,
    tape_bytes: settings.size("TAPE_BYTES", :decimal, 1, max_bytes, unit: 1) else usual.tape_bytes,
    idle_after: time_setting("IDLE_AFTER") else usual.idle_after,
    hold_for: time_setting("HOLD_FOR") else usual.hold_for,
  }
}

fn time_setting(name: Literal) -> Duration? {
  time = try settings.duration(name)
  if time < 1s or time > 876_000h {
    fail settings.invalid(name, "has to be 1 second to 100 years")
  }

  time
}

// A file is never split, so it has to fit in each place that it goes.
pub fn Limits.largest_file(self) -> Bytes { min(@disk_bytes, @tape_bytes) }
