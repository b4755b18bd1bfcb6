// The stored data, and the rules that every change to it has to pass.
import server/attachments
import server/saved_state { Tx }
import server/store
import ./copies { Damaged }
import ./rules/copy_rules
import ./rules/fairness
import ./limits { Bytes, Limits, Share }
import ./line { Line }
import ./rules/permission_rules
import ./rules/share_rules
import ./rules/space_rules
import ./rules/urgency_rules
import ./rules/want_rules
import ./tapes { Fingerprint, Spot, VerifiedCopy }

// The name of an experiment or a file. It's only ever a key, and never part of a path on disk.
pub type Name = Text
  where 1 <= it.size <= 255
    and it != "."
    and it != ".."
    and it.bytes.all(byte => '!' <= byte <= '~' and byte != '/')

// An experiment, and a file's name in it.
pub type FileKey = (Text, Text)

// The folders that a file can be downloaded from. A copy in either is known by its id.
pub type Area = disk | staging

pub data StagedCopy { id: Text, sha256: Text }

pub type Location =
  | disk(Text)
  | outbound(Text, Spot)  // It's still on the fast disk, with a spot reserved on tape.
  | tape(VerifiedCopy)
  | in_staging(StagedCopy, VerifiedCopy)      // It's on tape, and has been read into staging space.
  | attached(attachments.File, VerifiedCopy)  // An earlier release staged it. A start drops it.

pub Location is store.Row { attached as "staged" }

pub data ModelFile {
  size: Bytes,
  sha256: Text,
  last_used: Moment,
  location: Location,
  wanted_by: Size = 0,  // The recalls that are waiting for it or holding it.
}

pub fn ModelFile.fingerprint(self) -> Fingerprint { Fingerprint { size: @size, sha256: @sha256 } }
pub fn ModelFile.is_on_disk(self) -> Bool { @location is :disk(_) | :outbound(_, _) }

pub fn ModelFile.disk_copy(self) -> Text? {
  if @location is :disk(id) | :outbound(id, _) { id } else { none }
}

pub fn ModelFile.staged_copy(self) -> Text? {
  if @location is :in_staging(contents, _) { contents.id } else { none }
}

pub fn ModelFile.copy_id(self) -> Text? { @disk_copy() else @staged_copy() }
pub fn ModelFile.is_staged(self) -> Bool { @location is :in_staging(_, _) | :attached(_, _) }
pub fn ModelFile.is_queued(self) -> Bool { @location is :tape(_) and @wanted_by > 0 }

pub fn ModelFile.bytes_on_disk(self) -> Bytes {
  if @is_on_disk() { @size } else { 0 }
}

pub fn ModelFile.bytes_staged(self) -> Bytes {
  if @is_staged() { @size } else { 0 }
}

// Whether it can be downloaded now.
pub fn ModelFile.is_ready(self) -> Bool { @location is not :tape(_) }

pub fn ModelFile.tape_copy(self) -> VerifiedCopy? {
  match @location {
    :disk(_) | :outbound(_, _) => none
    :tape(verified) | :in_staging(_, verified) | :attached(_, verified) => verified
  }
}

pub fn ModelFile.spot(self) -> Spot? {
  if @location is :outbound(_, spot) { spot } else { @tape_copy()?.spot }
}

// No less than the catalog grows by when it saves or removes this many rows about one file.
// reserve.stet keeps that room for the rows that migration and the end of holds have yet to write.
fn room_for_rows(count: Size, key: FileKey) -> Size { count * (key.0.size + key.1.size + 256) }

// A file's row is saved with its spot, and again without its disk copy, which is then loose.
pub fn room_to_migrate(key: FileKey) -> Size { room_for_rows(3, key) }

// Letting a want in saves it, its file and its demand. So does ending it, which may also leave a
// loose copy. Last, it's removed along with its recall.
pub fn room_to_end(key: FileKey, progress: Progress) -> Size {
  match progress {
    :deferred => room_for_rows(8, key)
    :waiting | :ready => room_for_rows(5, key)
    :released | :expired | :unreadable => room_for_rows(1, key)
  }
}

const room_to_forget_copy = 128

pub data FileIndexes {
  last_used: store.Index<Moment>,  // Only the files that may be migrated.
  unplaced: store.Index<Text>,  // By experiment, the files with no spot yet, and their total size.
  placed: store.Index<(Text, Int)>,  // By experiment and tape.
  spot: store.Index<(Int, Int)>,
  copy_id: store.Index<Text>,
  queue: store.Index<(Int, Int)>,  // By tape and position, the files that have to be read.
  reserve: store.Index<Int>,       // All under 0, the room that's needed to migrate them.
}

pub FileIndexes is store.Indexes<FileKey, ModelFile> {
  fn add_keys(edit self, key: FileKey, file: ModelFile) {
    if file.is_on_disk() and file.wanted_by == 0 { @last_used.add(file.last_used) }
    if file.is_on_disk() { @reserve.add_amount(0, room_to_migrate(key)) }
    if file.copy_id() is some(id) { @copy_id.add_unique(id) }
    if file.spot() is some(spot) {
      @placed.add((key.0, spot.tape))
      @spot.add_unique((spot.tape, spot.position))
      if file.is_queued() { @queue.add((spot.tape, spot.position)) }
    } else {
      @unplaced.add_amount(key.0, file.size)
    }
  }
}

// A copy that belongs to no file, because it's still being written or is waiting to be deleted.
pub type LooseCopy =
  | uploading
  | discarded  // from the fast disk
  | reading    // from tape into staging
  | unstaged
  | damaged(Damaged)  // It was staged, and has been taken from those who held it.

pub fn LooseCopy.is_unfinished(self) -> Bool { self is :uploading | :reading }

pub fn LooseCopy.area(self) -> Area {
  if self is :uploading | :discarded { :disk } else { :staging }
}

// `used` and `files` count the spots that are reserved as well as those that are written.
pub data Tape { capacity: Bytes, used: Bytes = 0, files: Int = 0 } where used <= capacity

pub data Recall { owner: Text, experiment: Text, created: Moment, is_urgent: Bool = false }
pub data RecallIndexes { owner: store.Index<Text> }

pub RecallIndexes is store.Indexes<Text, Recall> {
  fn add_keys(edit self, _id: Text, recall: Recall) { @owner.add(recall.owner) }
}

pub type Progress = waiting | ready | released | expired | unreadable | deferred

// One file of a recall. Its key is the recall's id and the file's name.
pub data Want {
  file: FileKey,
  progress: Progress,
  held_until: Moment? = none,
  member: Text? = none,      // The recall's owner, for as long as this needs staging space.
  urgent_tape: Int? = none,  // The file's tape, for just as long, if the recall is urgent.
}

pub type WantKey = (Text, Text)

pub fn Want.is_active(self) -> Bool { @progress is :deferred | :waiting | :ready }
pub fn Want.is_let_in(self) -> Bool { @progress is :waiting | :ready }
pub fn Want.is_urgent(self) -> Bool { @urgent_tape is not none }

// Whether a read of its file would serve it.
pub fn Want.is_unserved(self) -> Bool { @progress is :deferred | :waiting }

pub fn Want.demand(self) -> DemandKey? { (try @member, @file.0, @file.1) }

pub data WantIndexes {
  progress: store.Index<(Text, Text)>,
  unserved: store.Index<FileKey>,
  holding: store.Index<FileKey>,
  demand: store.Index<DemandKey>,
  urgent_demand: store.Index<DemandKey>,  // Only those that are deferred.
  urgent_tape: store.Index<Int>,          // Only those that are waiting.
  expires: store.Due,
  reserve: store.Index<Int>,  // All under 0, the room that's needed to end them.
}

pub WantIndexes is store.Indexes<WantKey, Want> {
  fn add_keys(edit self, key: WantKey, want: Want) {
    @progress.add((key.0, want.progress.name))
    if want.is_unserved() { @unserved.add(want.file) }
    if want.progress is :ready { @holding.add(want.file) }
    if want.demand() is some(demand) {
      @demand.add(demand)
      if want.progress is :deferred and want.is_urgent() { @urgent_demand.add(demand) }
    }

    if want.progress is :waiting and want.urgent_tape is some(tape) { @urgent_tape.add(tape) }
    @expires.add(want.held_until)
    @reserve.add_amount(0, room_to_end(want.file, want.progress))
  }
}

// A deferred file's place in its member's order. `recall` is the oldest urgent one that wants it,
// or else the oldest that does, and recalls' ids sort by age.
pub data Turn { recall: Text, spot: Spot, is_urgent: Bool = false }
pub type Rank = (Text, Int, Text, Int, Int)

pub fn Turn.rank(self, member: Str) -> Rank {
  (member, if @is_urgent { 0 } else { 1 }, @recall, @spot.tape, @spot.position)
}

// A file that a member needs in staging, however many of their recalls want it. Its key is the
// member, the experiment and the file's name. It has a turn for as long as it's deferred.
pub data Demand { size: Bytes, turn: Turn? = none }
pub type DemandKey = (Text, Text, Text)

pub data DemandIndexes { used: store.Index<Text>, turns: store.Index<Rank> }

pub DemandIndexes is store.Indexes<DemandKey, Demand> {
  fn add_keys(edit self, key: DemandKey, demand: Demand) {
    if demand.turn is some(turn) {
      @turns.add(turn.rank(key.0))
    } else {
      @used.add_amount(key.0, demand.size)
    }
  }
}

// A drive that has a tape in it. `head` is the last position that it read, or 0 at the start.
pub data Drive { tape: Int, head: Int = 0 }

pub const operator_role = 1

pub type State {
  // These are the settings of the latest start. They're saved so that the rules can read them.
  pub limits: Limits = Limits {},
  pub files: store.Table<FileKey, ModelFile, store.InMemory, FileIndexes> = store.Table(),
  pub loose_copies: store.Table<Text, LooseCopy> = store.Table(),
  pub disk_used: Int = 0,
  // The room that each upload under way has taken, by its copy's id. No upload outlasts the
  // process, so this isn't saved, and taking more room needn't wait for a sync.
  pub upload_room: store.Table<Text, Bytes, store.Unsaved> = store.Table(),
  pub staging_used: Int = 0,
  // The room in staging that each loose copy there keeps until it's gone, by its id.
  pub loose_room: store.Table<Text, Bytes> = store.Table(),
  // The loose copies that couldn't be deleted since the start, and the room that each has in
  // staging.
  pub stuck_copies: store.Table<Text, Bytes, store.Unsaved> = store.Table(),
  pub tapes: store.Table<Int, Tape> = store.Table(),
  pub recalls: store.Table<Text, Recall, store.InMemory, RecallIndexes> = store.Table(),
  pub wants: store.Table<WantKey, Want, store.InMemory, WantIndexes> = store.Table(),
  pub demands: store.Table<DemandKey, Demand, store.InMemory, DemandIndexes> = store.Table(),
  pub own_shares: store.Table<Text, Share> = store.Table(),  // by member
  pub drives: List<Drive> = [],  // The rest of `limits.drives` are empty.
  pub waiting: Line = Line(),  // The tapes that are waiting for a drive.
  // The tapes that are in a drive, with files to read ahead of its head.
  pub reading: Line = Line(),
  pub tape_changes: Int = 0,
  // Whether the catalog's disk is nearly full. It's only watched while files are deferred.
  pub is_short_of_room: Bool = false,
}

// A member may have half a million deferred wants, which is more than one change can save. So a
// change lets in no more files once it has done this many wants, and catch_up.stet does the rest.
// On a full disk a hold still has to end, in a change that fits in the store's small reserve.
pub fn State.let_in_batch(self) -> Int {
  if @is_short_of_room { 50 } else { 5000 }
}

// The room that the catalog needs to migrate every file, end every recall and forget their copies.
pub fn State.reserve_needed(self) -> Int {
  @files.sum_by(it => it.reserve, 0)
    + @wants.sum_by(it => it.reserve, 0)
    + @loose_copies.size() * room_to_forget_copy
}

pub fn State.disk_uploading(self) -> Int { @upload_room.all().values().sum() }

// Whether a file would fit once the freed copies that can be deleted have gone.
pub fn State.has_staging_room(self, size: Bytes) -> Bool {
  @staging_used + @stuck_copies.all().values().sum() <= @limits.staging_bytes - size
}

// The size of all the copies in the staging folder, with the unfinished and the freed ones.
pub fn State.staging_taken(self) -> Int { @staging_used + @loose_room.all().values().sum() }

// None means that there's no limit.
pub fn State.share_of(self, member: Str) -> Share? {
  @own_shares.get(member) else @limits.share_bytes
}

pub fn State.used_by(self, member: Str) -> Size { @demands.sum_by(it => it.used, member) }

pub fn State.is_in_use(self, key: DemandKey) -> Bool {
  @demands.get(key) is some(demand) and demand.turn is none
}

pub fn State.deferred_files(self, member: Str) -> Int {
  @demands.all_by(it => it.turns).under(member).count()
}

pub fn State.next_deferred(self, member: Str) -> (DemandKey, Demand)? {
  @demands.all_by(it => it.turns).under(member).limit(1).to_list().first()
}

pub fn State.files_using(self, copy_id: Str) -> Int { @files.count_by(it => it.copy_id, copy_id) }

pub fn State.queued_on(self, tape: Int) -> Int { @files.all_by(it => it.queue).under(tape).count() }
pub fn State.is_in_line(self, tape: Int) -> Bool { @waiting.has(tape) or @reading.has(tape) }

// Whether an urgent recall has a file waiting on it.
pub fn State.is_urgent(self, tape: Int) -> Bool { @wants.count_by(it => it.urgent_tape, tape) > 0 }

pub fn State.has_urgent_tape(self) -> Bool {
  claim result or every tape: Int { not @is_urgent(tape) } by {
    prove result or every key: WantKey {
      @wants.row(key) is not some(want) or want.progress is not :waiting or want.urgent_tape is none
    }
  }

  not @wants.all_by(it => it.urgent_tape).limit(1).keys().is_empty()
}

// A copy belongs to at most one file, and to none if it's listed as loose. Only those that are
// listed are ever deleted.
pub spec fn State.copies_are_apart(self) -> Bool {
  every key: FileKey {
    if @files.row(key)?.copy_id() is some(id) {
      @loose_copies.row(id) is none
        and every other: FileKey { other == key or @files.row(other)?.copy_id() != id }
    }
  }
}

// Nobody waits for a file that's ready, so the read that makes it ready serves everyone.
pub spec fn State.waits_only_for_tape(self) -> Bool {
  every key: WantKey {
    if @wants.row(key) is some(want) and want.is_unserved() {
      @files.row(want.file)?.is_ready() == false
    }
  }
}

pub proof fn new_state_is_valid() {
  claim State {}.copies_are_apart()
  claim State {}.waits_only_for_tape()
}

pub State is store.Tables

pub const database = saved_state.Database<State>.new()

pub State is saved_state.Stored {
  keeps_members = true
  keeps_files = true  // for the copies that are `attached`

  // Each module in rules/ has the rules for one promise. Every rule is checked on every change, and
  // those with a `proved require` are proved as well.
  fn rules(before: State, after: State, edit tx: Tx) {
    // A new table won't compile until it's listed here, so that its rules aren't forgotten.
    State {
      limits: _,
      files: _,
      loose_copies: _,
      disk_used: _,
      upload_room: _,
      staging_used: _,
      loose_room: _,
      stuck_copies: _,
      tapes: _,
      recalls: _,
      wants: _,
      demands: _,
      own_shares: _,
      drives: _,
      waiting: _,
      reading: _,
      tape_changes: _,
      is_short_of_room: _,
    } = after

    copy_rules.check(before, after, edit tx)
    space_rules.check_fast_disk(before, after, edit tx)
    space_rules.check_staging(before, after, edit tx)
    space_rules.check_tapes(before, after, edit tx)
    want_rules.check(before, after, edit tx)
    fairness.check(before, after, edit tx)
    share_rules.check(before, after, edit tx)
    urgency_rules.check(before, after, edit tx)
    permission_rules.check(before, after, edit tx)

    // Each of these is true of a new State, and so of every later one. They never run.
    if not tx.skips_proof {
      proved require if before.copies_are_apart() { after.copies_are_apart() }
      proved require if before.waits_only_for_tape() { after.waits_only_for_tape() }
    }
  }
}
