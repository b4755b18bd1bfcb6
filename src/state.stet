// The stored data, and the rules that every change to it has to pass.
import server/attachments
import server/saved_state { Tx }
import server/store
import ./limits { Bytes, Limits }

// The name of an experiment or a file. It's only ever a key, and never part of a path on disk.
pub type Name = Text
  where 1 <= it.size <= 255
    and it != "."
    and it != ".."
    and it.bytes.all(byte => '!' <= byte <= '~' and byte != '/')

// An experiment, and a file's name in it.
pub type FileKey = (Text, Text)

pub type Location = disk(attachments.File)

pub data ModelFile { size: Bytes, sha256: Text, last_used: Moment, location: Location }

pub fn ModelFile.bytes_on_disk(self) -> Bytes { @size }

pub type State {
  // These are the settings of the latest start. They're saved so that the rules can read them.
  pub limits: Limits = Limits {},
  pub files: store.Table<FileKey, ModelFile> = store.Table(),
  pub disk_used: Int = 0,
}

pub State is store.Tables

pub const database = saved_state.Database<State>.new()

pub State is saved_state.Stored {
  keeps_members = true
  keeps_files = true

  fn rules(before: State, after: State, edit tx: Tx) {
    // A new table won't compile until it's listed here.
    State { limits, files, disk_used } = after

    files_are_kept = files.all_changes(before.files, (_, earlier, later) => {
      was = earlier else return true
      later is some(now) and now.sha256 == was.sha256 and now.size == was.size
    })

    tx.guard_rule("a file is never removed or replaced", files_are_kept)

    disk_adds_up = files.total_change(before.files, file => file.bytes_on_disk())
      == i128(disk_used) - i128(before.disk_used)
    tx.guard_rule("the disk space in use adds up", disk_adds_up)

    // The operator may lower the limit below what's in use, and then nothing can be added.
    disk_has_room = disk_used <= limits.disk_bytes or disk_used <= before.disk_used
    tx.guard_rule("an upload fits on the fast disk", disk_has_room)
  }
}
