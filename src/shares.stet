// Each member's share of staging space, and the files that are deferred until they fit in it.
//
// A member's wants for one file are all deferred, all waiting or all ready. `state.demands` has one
// row for them, so that the file counts once.
import ./limits { Bytes, Share }
import ./schedule
import ./state { Demand, DemandKey, FileKey, ModelFile, State, Turn, Want, WantKey }

// Saves a want, and keeps its member's demands in step. Make every edit of a want through this.
pub fn put_want(edit state: State, key: WantKey, want: Want) {
  touched = want.demand() else state.wants.get(key)?.demand()
  state.wants.put(key, want)
  if touched is some(demand) { update_demand(edit state, demand, want) }
}

fn update_demand(edit state: State, demand: DemandKey, want: Want) {
  claim identical(state, State { ..old state, demands: state.demands })

  if not want.is_active() and state.wants.count_by(it => it.demand, demand) == 0 {
    return state.demands.remove(demand)
  }

  file = state.files.get(want.file) else panic("files are never removed")
  turn = if want.is_let_in() { none } else { turn_of(state, demand, file) }
  now = Demand { size: file.size, turn }
  if state.demands.get(demand) != now { state.demands.put(demand, now) }
}

fn turn_of(state: State, key: DemandKey, file: ModelFile) -> Turn? {
  ((recall, _), oldest) = state.wants.all_with_key(it => it.demand, key).limit(1).to_list().first()
    else panic("the caller has found a want")
  if oldest.progress is not :deferred { return none }

  urgent = state.wants.all_with_key(it => it.urgent_demand, key).limit(1).keys().first()
  Turn {
    recall: urgent?.0 else recall,
    spot: file.spot() else panic("a deferred file is on tape"),
    is_urgent: urgent is not none,
  }
}

// Whether a member's new files have to be let in. Just after a share is removed, some that go first
// may still be deferred.
pub fn is_limited(state: State, member: Str) -> Bool {
  state.share_of(member) is not none or state.next_deferred(member) is not none
}

// Counts more or fewer recalls as waiting for a file or holding it.
pub fn count_wanters(edit state: State, key: FileKey, change: Int) {
  file = state.files.get(key) else panic("files are never removed")
  state.files.put(key, ModelFile { ..file, wanted_by: file.wanted_by + change })
}

// The members whose use may fall if these wants end.
pub fn members_of(state: State, keys: [WantKey]) -> List<Text> {
  Set.of(keys.filter_map(key => state.wants.get(key)?.member)).keys()
}

// Lets in what these members have room for, and then lines up those files' tapes along with these
// others. Like `schedule.line_up`, call it once in a change, after the last edit of a want.
pub fn settle(edit state: State, members: [Text], tapes: [Int]) {
  claim if succeeds { only_lets_in(old state, state) }

  var to_line_up = copy tapes, done = 0
  for member in members {
    invariant only_lets_in(old state, state)

    fill_share(edit state, member, edit done, edit to_line_up)
  }

  schedule.line_up(edit state, to_line_up)
}

// Adds to `done` for each want that it lets in, and to `tapes` for each file.
fn fill_share(edit state: State, member: Str, edit done: Int, edit tapes: List<Int>) {
  claim only_lets_in(old state, state)

  // Short of a full batch, the next file is left only if it would go past a share that's in use.
  claim if done < state.let_in_batch() and state.next_deferred(member) is some((_, next)) {
    state.share_of(member) is some(share)
      and state.used_by(member) > 0
      and state.used_by(member) + next.size > share
  }

  while done < state.let_in_batch() and next_to_let_in(state, member) is some(key) {
    invariant only_lets_in(old state, state)

    done += state.wants.count_by(it => it.demand, key)
    tapes.push(let_in(edit state, member, key))
  }
}

pub spec fn is_let_in(earlier: Want?, later: Want?) -> Bool {
  earlier is some(was) and was.progress is :deferred and later == Want { ..was, progress: :waiting }
}

pub spec fn differs_in_count(earlier: ModelFile?, later: ModelFile?) -> Bool {
  (some(was), some(now)) = (earlier, later) else return earlier == later
  now == ModelFile { ..was, wanted_by: now.wanted_by }
}

spec fn is_deferred(state: State, file: FileKey) -> Bool {
  any key: WantKey {
    state.wants.row(key) is some(want) and want.file == file and want.progress is :deferred
  }
}

// Some deferred wants for files on tape begin to wait, and those files count them. No other want or
// file changes.
pub spec fn only_lets_in(before: State, after: State) -> Bool {
  wants_are_kept = every key: WantKey {
    after.wants.row(key) == before.wants.row(key)
      or (is_let_in(before.wants.row(key), after.wants.row(key))
        and before.wants.row(key) is some(was)
        and before.files.row(was.file)?.is_ready() == false)
  }

  files_are_kept = every key: FileKey {
    after.files.row(key) == before.files.row(key)
      or (differs_in_count(before.files.row(key), after.files.row(key))
        and before.files.row(key)?.is_ready() == false
        and is_deferred(before, key))
  }

  wants_are_kept and files_are_kept and identical(after.loose_copies, before.loose_copies)
}

// Those whose next deferred file could be let in. This jumps from each member's first to the
// next's.
pub fn members_with_room(state: State) -> List<Text> {
  var members = List<Text>()
  var found = state.demands.all_by(it => it.turns).limit(1).keys()
  while found.pop() is some((member, _, _)) {
    if next_to_let_in(state, member) is not none { members.push(member) }
    found = state.demands.all_by(it => it.turns).after(member).limit(1).keys()
  }

  members
}

pub fn next_to_let_in(state: State, member: Str) -> DemandKey? {
  (key, next) = try state.next_deferred(member)
  if has_room(state.used_by(member), next.size, state.share_of(member)) { key } else { none }
}

// A file that's larger than the share can still be had, by itself.
fn has_room(used: Size, size: Bytes, share: Share?) -> Bool {
  share is not some(limit) or used == 0 or used + size <= limit
}

// Returns the file's tape.
fn let_in(edit state: State, member: Str, demand: DemandKey) -> Int {
  // It's the member's next file, and they're within their share with it, unless they use nothing.
  proved require state.next_deferred(member) is some((first, next))
    and first == demand
    and (state.share_of(member) is not some(share)
      or state.used_by(member) == 0
      or state.used_by(member) + next.size <= share)

  claim only_lets_in(old state, state)

  turn = state.demands.get(demand)?.turn else panic("only a deferred file is let in")
  for key in state.wants.all_with_key(it => it.demand, demand).keys() {
    invariant only_lets_in(old state, state)

    want = state.wants.get(key) else panic("an indexed want is there")
    if want.progress is not :deferred or state.files.get(want.file)?.is_ready() != false {
      panic("a deferred file is on tape, and deferred in all of its member's recalls")
    }

    prove (old state).wants.row(key) == want and is_deferred(old state, want.file)
    count_wanters(edit state, want.file, 1)
    put_want(edit state, key, Want { ..want, progress: :waiting })
  }

  turn.spot.tape
}

// With none, the member goes back to everyone's share.
pub fn set_own(edit state: State, member: Str, share: Share?) {
  if share is some(bytes) {
    state.own_shares.put(member, bytes)
  } else {
    state.own_shares.remove(member)
  }

  settle(edit state, [member], [])
}
