// What the catalog knows of files, their copies and the tapes that they're on.
part of state

// The name of an experiment or a file. It's only ever a key, and never part of a path on disk.
pub type Name = Text
  where 1 <= it.size <= 255
    and it != "."
    and it != ".."
    and it.bytes.all(byte => '!' <= byte <= '~' and byte != '/')

// An experiment, and a file's name in it.
pub type FileKey = (Text, Text)

// The folders that a file can be downloaded from. A copy in either is known by its id.
pub type Area = disk | staging

pub data StagedCopy { id: Text, sha256: Text }

pub type Location =
  | disk(Text)
  | outbound(Text, Spot)  // It's still on the fast disk, with a spot assigned on tape.
  | tape(VerifiedCopy)
  | in_staging(StagedCopy, VerifiedCopy)      // It's on tape, and has been read into staging space.
  | attached(attachments.File, VerifiedCopy)  // An earlier release staged it. A start drops it.

pub Location is store.Row { attached as "staged" }

pub data ModelFile {
  size: Bytes,
  sha256: Text,
  last_used: Moment,
  location: Location,
  wanted_by: Size = 0,  // The recalls that are waiting for it or holding it.
}

pub fn ModelFile.fingerprint(self) -> Fingerprint { Fingerprint { size: @size, sha256: @sha256 } }
pub fn ModelFile.is_on_disk(self) -> Bool { @location is :disk(_) | :outbound(_, _) }

pub fn ModelFile.disk_copy(self) -> Text? {
  if @location is :disk(id) | :outbound(id, _) { id } else { none }
}

pub fn ModelFile.staged_copy(self) -> Text? {
  if @location is :in_staging(contents, _) { contents.id } else { none }
}

pub fn ModelFile.copy_id(self) -> Text? { @disk_copy() else @staged_copy() }
pub fn ModelFile.is_staged(self) -> Bool { @location is :in_staging(_, _) | :attached(_, _) }
pub fn ModelFile.is_queued(self) -> Bool { @location is :tape(_) and @wanted_by > 0 }

pub fn ModelFile.bytes_on_disk(self) -> Bytes {
  if @is_on_disk() { @size } else { 0 }
}

pub fn ModelFile.bytes_staged(self) -> Bytes {
  if @is_staged() { @size } else { 0 }
}

// Whether it can be downloaded now.
pub fn ModelFile.is_ready(self) -> Bool { @location is not :tape(_) }

pub fn ModelFile.tape_copy(self) -> VerifiedCopy? {
  match @location {
    :disk(_) | :outbound(_, _) => none
    :tape(verified) | :in_staging(_, verified) | :attached(_, verified) => verified
  }
}

pub fn ModelFile.spot(self) -> Spot? {
  if @location is :outbound(_, spot) { spot } else { @tape_copy()?.spot }
}

pub data FileIndexes {
  last_used: store.Index<Moment>,  // Only the files that may be migrated.
  unplaced: store.Index<Text>,  // By experiment, the files with no spot yet, and their total size.
  placed: store.Index<(Text, Int)>,  // By experiment and tape.
  spot: store.Index<(Int, Int)>,
  copy_id: store.Index<Text>,
  queue: store.Index<(Int, Int)>,  // By tape and position, the files that have to be read.
  reserve: store.Index<Int>,       // All under 0, the room that's needed to migrate them.
}

pub FileIndexes is store.Indexes<FileKey, ModelFile> {
  fn add_keys(edit self, key: FileKey, file: ModelFile) {
    if file.is_on_disk() and file.wanted_by == 0 { @last_used.add(file.last_used) }
    if file.is_on_disk() { @reserve.add_amount(0, room_to_migrate(key)) }
    if file.copy_id() is some(id) { @copy_id.add_unique(id) }
    if file.spot() is some(spot) {
      @placed.add((key.0, spot.tape))
      @spot.add_unique((spot.tape, spot.position))
      if file.is_queued() { @queue.add((spot.tape, spot.position)) }
    } else {
      @unplaced.add_amount(key.0, file.size)
    }
  }
}

// A copy that belongs to no file, because it's still being written or is waiting to be deleted.
// loose_copies.stet tells its life.
pub type LooseCopy =
  | uploading         // unfinished, on the fast disk
  | discarded         // freed, on the fast disk
  | reading           // unfinished, in staging
  | unstaged          // freed, in staging
  | damaged(Damaged)  // freed, in staging, and taken from those who held it

pub fn LooseCopy.is_unfinished(self) -> Bool { self is :uploading | :reading }

pub fn LooseCopy.area(self) -> Area {
  if self is :uploading | :discarded { :disk } else { :staging }
}

// `used` and `files` count the spots that are assigned as well as those that are written.
pub data Tape { capacity: Bytes, used: Bytes = 0, files: Int = 0 } where used <= capacity

pub fn State.disk_uploading(self) -> Int { @upload_room.all().values().sum() }

// Whether a file would fit once the freed copies that can be deleted have gone.
pub fn State.has_staging_room(self, size: Bytes) -> Bool {
  @staging_used + @stuck_copies.all().values().sum() <= @limits.staging_bytes - size
}

// The size of all the copies in the staging folder, with the unfinished and the freed ones.
pub fn State.staging_taken(self) -> Int { @staging_used + @loose_room.all().values().sum() }

pub fn State.files_using(self, copy_id: Str) -> Int { @files.count_by(it => it.copy_id, copy_id) }

pub fn State.queued_on(self, tape: Int) -> Int { @files.all_by(it => it.queue).under(tape).count() }

// A copy belongs to at most one file, and to none if it's listed as loose. Only those that are
// listed are ever deleted.
pub spec fn State.copies_are_apart(self) -> Bool {
  every key: FileKey {
    if @files.row(key)?.copy_id() is some(id) {
      @loose_copies.row(id) is none
        and every other: FileKey { other == key or @files.row(other)?.copy_id() != id }
    }
  }
}
