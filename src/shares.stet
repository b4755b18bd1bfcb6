// Each member's share of staging space, and the files that are deferred until they fit in it.
//
// A member's wants for one file are all deferred, all waiting or all ready. `state.demands` has one
// row for them, so that the file counts once.
import ./limits { Bytes, Share }
import ./schedule
import ./state { Demand, DemandKey, FileKey, let_in_batch, ModelFile, State, Turn, Want, WantKey }

// Saves a want, and keeps its member's demands in step. Make every edit of a want through this.
pub fn put_want(edit state: State, key: WantKey, want: Want) {
  touched = want.demand() else state.wants.get(key)?.demand()
  state.wants.put(key, want)

  demand = touched else return
  if not want.is_active() and state.wants.count_by(it => it.demand, demand) == 0 {
    return state.demands.remove(demand)
  }

  file = state.files.get(want.file) else panic("files are never removed")
  turn = if want.is_let_in() { none } else { turn_of(state, demand, file) }
  now = Demand { size: file.size, turn }
  if state.demands.get(demand) != now { state.demands.put(demand, now) }
}

fn turn_of(state: State, key: DemandKey, file: ModelFile) -> Turn? {
  ((recall, _), oldest) = state.wants.all_with_key(it => it.demand, key).limit(1).to_list().first()
    else panic("the caller has found a want")
  if oldest.progress is not :deferred { return none }
  Turn { recall, spot: file.spot() else panic("a deferred file is on tape") }
}

// Whether a member's new files have to be let in. Just after a share is removed, some that go first
// may still be deferred.
pub fn is_limited(state: State, member: Str) -> Bool {
  state.share_of(member) is not none or state.next_deferred(member) is not none
}

// Counts one more recall as waiting for a file or holding it.
pub fn add_wanter(edit state: State, key: FileKey) {
  file = state.files.get(key) else panic("files are never removed")
  state.files.put(key, ModelFile { ..file, wanted_by: file.wanted_by + 1 })
}

// The members whose use may fall if these wants end.
pub fn members_of(state: State, keys: [WantKey]) -> List<Text> {
  Set.of(keys.filter_map(key => state.wants.get(key)?.member)).keys()
}

// Lets in what these members have room for, and then lines up those files' tapes along with these
// others. Like `schedule.line_up`, call it once in a change, after the last edit of a want.
pub fn settle(edit state: State, members: [Text], take tapes: List<Int>) {
  var to_line_up = tapes, done = 0
  for member in members {
    while done < let_in_batch and next_to_let_in(state, member) is some(key) {
      done += state.wants.count_by(it => it.demand, key)
      to_line_up.push(let_in(edit state, key))
    }
  }

  schedule.line_up(edit state, to_line_up)
}

// Those whose next deferred file could be let in. This jumps from each member's first to the
// next's.
pub fn members_with_room(state: State) -> List<Text> {
  var members = List<Text>()
  var found = state.demands.all_by(it => it.turns).limit(1).keys()
  while found.pop() is some((member, _, _)) {
    if next_to_let_in(state, member) is not none { members.push(member) }
    found = state.demands.all_by(it => it.turns).after(member).limit(1).keys()
  }

  members
}

pub fn next_to_let_in(state: State, member: Str) -> DemandKey? {
  (key, next) = try state.next_deferred(member)
  if has_room(state.used_by(member), next.size, state.share_of(member)) { key } else { none }
}

// A file that's larger than the share can still be had, by itself.
fn has_room(used: Size, size: Bytes, share: Share?) -> Bool {
  share is not some(limit) or used == 0 or used + size <= limit
}

// Returns the file's tape.
fn let_in(edit state: State, demand: DemandKey) -> Int {
  turn = state.demands.get(demand)?.turn else panic("only a deferred file is let in")
  for key in state.wants.all_with_key(it => it.demand, demand).keys() {
    want = state.wants.get(key) else panic("an indexed want is there")
    if want.progress is not :deferred { panic("a file is deferred in all of a member's recalls") }
    add_wanter(edit state, want.file)
    put_want(edit state, key, Want { ..want, progress: :waiting })
  }

  turn.spot.tape
}

// With none, the member goes back to everyone's share.
pub fn set_own(edit state: State, member: Str, share: Share?) {
  if share is some(bytes) {
    state.own_shares.put(member, bytes)
  } else {
    state.own_shares.remove(member)
  }

  settle(edit state, [member], [])
}
