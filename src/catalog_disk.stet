// Measures the disk that holds DATA, which has the catalog, its reserve and the staged copies. One
// that doesn't say how full it is counts as having room, since a write will then find out.
import io
import settings
import unix { FileInfo }

pub type DataFolder { path: Path }

pub fn DataFolder.new(path: Path) -> DataFolder { DataFolder { path } }

fn data_folder() -> Path { settings.Given<DataFolder>.get().path }

pub fn reserve_path() -> Path { "{data_folder()}/reserve" }
pub fn reserve_size() -> Int { io.stat(reserve_path())?.size else 0 }

pub fn has_less_free_than(bytes: Int) -> Bool {
  free_bytes(data_folder()) is some(free) and free < bytes
}

// The store writes the whole catalog out again from time to time, and after a crash.
pub fn can_rewrite_catalog() -> Bool { can_rewrite_catalog_after_adding(0, data_folder()) }

// The same, once a folder in DATA has this many more bytes.
pub fn can_rewrite_catalog_after_adding(bytes: Int, folder: Path) -> Bool {
  free = free_bytes(folder) else return true
  catalog_size = io.list(data_folder()).sum(entry => entry.stat.size) - reserve_size()
  free - bytes >= catalog_size
}

fn free_bytes(folder: Path) -> Int? {
  :ok(space) = FileInfo.disk_space(folder) else return none
  if space.total > 0 { space.available } else { none }
}
