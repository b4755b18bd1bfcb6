// What the catalog knows of recalls, and of each member's use of staging.
part of state

pub data Recall { owner: Text, experiment: Text, created: Moment, is_urgent: Bool = false }
pub data RecallIndexes { owner: store.Index<Text> }

pub RecallIndexes is store.Indexes<Text, Recall> {
  fn add_keys(edit self, _id: Text, recall: Recall) { @owner.add(recall.owner) }
}

pub type Progress = waiting | ready | released | expired | unreadable | deferred

// One file of a recall. Its key is the recall's id and the file's name.
pub data Want {
  file: FileKey,
  progress: Progress,
  held_until: Moment? = none,
  member: Text? = none,      // The recall's owner, for as long as this needs staging space.
  urgent_tape: Int? = none,  // The file's tape, for just as long, if the recall is urgent.
}

pub type WantKey = (Text, Text)

pub fn Want.is_active(self) -> Bool { @progress is :deferred | :waiting | :ready }
pub fn Want.is_let_in(self) -> Bool { @progress is :waiting | :ready }
pub fn Want.is_urgent(self) -> Bool { @urgent_tape is not none }

// Whether a read of its file would serve it.
pub fn Want.is_unserved(self) -> Bool { @progress is :deferred | :waiting }

pub fn Want.demand(self) -> DemandKey? { (try @member, @file.0, @file.1) }

pub data WantIndexes {
  progress: store.Index<(Text, Text)>,
  unserved: store.Index<FileKey>,
  holding: store.Index<FileKey>,
  demand: store.Index<DemandKey>,
  urgent_demand: store.Index<DemandKey>,  // Only those that are deferred.
  urgent_tape: store.Index<Int>,          // Only those that are waiting.
  expires: store.Due,
  reserve: store.Index<Int>,  // All under 0, the room that's needed to end them.
}

pub WantIndexes is store.Indexes<WantKey, Want> {
  fn add_keys(edit self, key: WantKey, want: Want) {
    @progress.add((key.0, want.progress.name))
    if want.is_unserved() { @unserved.add(want.file) }
    if want.progress is :ready { @holding.add(want.file) }
    if want.demand() is some(demand) {
      @demand.add(demand)
      if want.progress is :deferred and want.is_urgent() { @urgent_demand.add(demand) }
    }

    if want.progress is :waiting and want.urgent_tape is some(tape) { @urgent_tape.add(tape) }
    @expires.add(want.held_until)
    @reserve.add_amount(0, room_to_end(want.file, want.progress))
  }
}

// A deferred file's place in its member's order. `recall` is the oldest urgent one that wants it,
// or else the oldest that does, and recalls' ids sort by age.
pub data Turn { recall: Text, spot: Spot, is_urgent: Bool = false }
pub type Rank = (Text, Int, Text, Int, Int)

pub fn Turn.rank(self, member: Str) -> Rank {
  (member, if @is_urgent { 0 } else { 1 }, @recall, @spot.tape, @spot.position)
}

// A file that a member needs in staging, however many of their recalls want it. Its key is the
// member, the experiment and the file's name. It has a turn for as long as it's deferred.
pub data Demand { size: Bytes, turn: Turn? = none }
pub type DemandKey = (Text, Text, Text)

pub data DemandIndexes { used: store.Index<Text>, turns: store.Index<Rank> }

pub DemandIndexes is store.Indexes<DemandKey, Demand> {
  fn add_keys(edit self, key: DemandKey, demand: Demand) {
    if demand.turn is some(turn) {
      @turns.add(turn.rank(key.0))
    } else {
      @used.add_amount(key.0, demand.size)
    }
  }
}

// A member may have half a million deferred wants, which is more than one change can save. So a
// change lets in no more files once it has done this many wants, and catch_up.stet does the rest.
// On a full disk a hold still has to end, in a change that fits in the store's margin.
pub fn State.let_in_batch(self) -> Int {
  if @is_short_of_room { 50 } else { 5000 }
}

// None means that there's no limit.
pub fn State.share_of(self, member: Str) -> Share? {
  @own_shares.get(member) else @limits.share_bytes
}

pub fn State.used_by(self, member: Str) -> Size { @demands.sum_by(it => it.used, member) }

pub fn State.is_in_use(self, key: DemandKey) -> Bool {
  @demands.get(key) is some(demand) and demand.turn is none
}

pub fn State.deferred_files(self, member: Str) -> Int {
  @demands.all_by(it => it.turns).under(member).count()
}

pub fn State.next_deferred(self, member: Str) -> (DemandKey, Demand)? {
  @demands.all_by(it => it.turns).under(member).limit(1).to_list().first()
}

// Whether an urgent recall has a file waiting on it.
pub fn State.is_urgent(self, tape: Int) -> Bool { @wants.count_by(it => it.urgent_tape, tape) > 0 }

pub fn State.has_urgent_tape(self) -> Bool {
  claim result or every tape: Int { not @is_urgent(tape) } by {
    prove result or every key: WantKey {
      @wants.row(key) is not some(want) or want.progress is not :waiting or want.urgent_tape is none
    }
  }

  not @wants.all_by(it => it.urgent_tape).limit(1).keys().is_empty()
}

// Nobody waits for a file that's ready, so the read that makes it ready serves everyone.
pub spec fn State.waits_only_for_tape(self) -> Bool {
  every key: WantKey {
    if @wants.row(key) is some(want) and want.is_unserved() {
      @files.row(want.file)?.is_ready() == false
    }
  }
}
