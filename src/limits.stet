// The sizes and times that the operator chooses.
import settings

// A petabyte is more than any one disk or tape holds, and leaves room to add sizes up.
const max_bytes = 1 << 50

pub type Bytes = Int where 0 <= it <= max_bytes
pub type Share = Int where 1 <= it <= max_bytes
type DriveCount = Int where 1 <= it <= 1000
type PassCount = Int where 0 <= it <= 1_000_000

pub data Limits {
  disk_bytes: Bytes = 64 << 30,
  tape_bytes: Bytes = 16 << 30,
  staging_bytes: Bytes = 4 << 30,
  drives: DriveCount = 2,
  max_passes: PassCount = 3,
  idle_after: Duration = 168h,
  hold_for: Duration = 6h,
  share_bytes: Share? = none,  // For each member who has no share of their own.
}

pub fn from_settings() -> Limits {
  usual = Limits {}
  Limits {
    disk_bytes: size_setting("DISK_BYTES") else usual.disk_bytes,
    tape_bytes: size_setting("TAPE_BYTES") else usual.tape_bytes,
    staging_bytes: size_setting("STAGING_BYTES") else usual.staging_bytes,
    drives: settings.int("DRIVES", 1, 1000) else usual.drives,
    max_passes: settings.int("MAX_PASSES", 0, 1_000_000) else usual.max_passes,
    idle_after: time_setting("IDLE_AFTER") else usual.idle_after,
    hold_for: time_setting("HOLD_FOR") else usual.hold_for,
    share_bytes: size_setting("SHARE_BYTES").map(bytes => Share(bytes)),
  }
}

fn size_setting(name: Literal) -> Bytes? {
  try settings.size(name, :decimal, 1, max_bytes, unit: 1)
}

fn time_setting(name: Literal) -> Duration? {
  time = try settings.duration(name)
  if time < 1s or time > 876_000h {
    fail settings.invalid(name, "has to be 1 second to 100 years")
  }

  time
}

// A file is never split, so it has to fit in each place that it goes.
pub fn Limits.largest_file(self) -> Bytes { min(@disk_bytes, min(@tape_bytes, @staging_bytes)) }
