// The folders that hold the disk copies and the staged copies, each under a random id.
// loose_copies.stet tells how the catalog keeps track of those that belong to no file.
//
// Reading, writing and deleting are parts of this module, so that a copy's path stays private.
part copy_reading, copy_writing, copy_deleting

import codec
import error
import io
import logging
import settings
import sha256 { Sha256 }
import tasks
import server/rules
import server/store
import ./catalog_disk
import ./full_disk
import ./limits { Bytes }
import ./loose_copies { freed_in }
import ./state { Area, database }
import ./tapes { Fingerprint }
import ./upgrade

// The folders are private, so that no other module can name a copy to read or delete it.
pub type Folders { disk: Path, data: Path }

pub fn Folders.new(disk: Path, data: Path) -> Folders { Folders { disk, data } }

fn folder_of(area: Area) -> Path {
  folders = settings.Given<Folders>.get()
  match area {
    :disk => folders.disk
    :staging => "{folders.data}/staging"
  }
}

fn path_of(area: Area, id: Str) -> Path { "{folder_of(area)}/{id}" }

// Call this before any copy can be begun. Those that a crash cut short are abandoned.
pub fn prepare() {
  io.make_folders(folder_of(:disk))
  for (id, kind) in database.state().loose_copies.all().to_list() {
    if kind.is_unfinished() { abandon(kind.area(), id) }
  }
}
