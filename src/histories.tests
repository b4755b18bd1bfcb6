// Runs generated histories of recalls against a plain model of the spec's promises. The model
// doesn't choose drives. It checks the scheduler's mounts and reads, and keeps its own counts.
import ./copies
import ./fixtures { archive, ask, refusal_between, save_read }
import ./limits { Limits, Share }
import ./line_views
import ./recalls
import ./schedule
import ./shares
import ./staging
import ./state { Progress, State }

const layout: List<List<Int>> = [[1, 4, 2], [3, 1, 1], [1, 1, 1], [2, 0, 4], [4, 4, 1]]

type TapeNumber = Int where 1 <= it <= 5
type Position = Int where 1 <= it <= 3
type Few = Int where 0 <= it <= 2
type SmallShare = Int where 1 <= it <= 6
type Who = ann | bo

type Action =
  | ask(Who, TapeNumber, List<Position>)
  | ask_urgently(Who, TapeNumber, List<Position>)
  | share(Who, SmallShare?)
  | release(u8)
  | cancel(u8)
  | advance
  | bad_read
  | damage(u8)

data Claim { who: Who, recall: Text, tape: Int, position: Int, stage: Progress, is_urgent: Bool }

fn Claim.place(self) -> (Int, Int) { (@tape, @position) }
fn size_at(place: (Int, Int)) -> Int { layout[place.0 - 1][place.1 - 1] }

data Model {
  claims: List<Claim> = [],  // Oldest recall first, and then by position.
  share: Int? = none,
  own_shares: Map<Who, Int> = Map(),
  touched: List<Int> = [],  // The tapes whose waiting files have changed in this action, in order.
  waiting: List<(Int, Int)> = [],  // Each waiting tape and its passes, oldest first.
  sweeps: Map<Int, Int> = Map(),  // The last position read on each tape that's being read.
  turns: List<(Int, Int)> = [],  // Those tapes and their passes, the longest since a read first.
}

fn Model.is_staged(self, tape: Int, position: Int) -> Bool {
  @claims.any(it => it.tape == tape and it.position == position and it.stage is :ready)
}

fn Model.is_wanted_after(self, tape: Int, head: Int) -> Bool {
  @claims.any(it => it.tape == tape and it.position > head and it.stage is :waiting)
}

fn Model.staged_bytes(self) -> Int {
  places_of(@claims.filter(it => it.stage is :ready)).sum(size_at)
}

// Each once, in order.
fn places_of(claims: [Claim]) -> List<(Int, Int)> { Set.of(claims.map(it => it.place())).keys() }

fn Model.used(self, who: Who) -> Int {
  places_of(@claims.filter(it => it.who == who and it.stage is not :deferred)).sum(size_at)
}

fn Model.deferred(self, who: Who) -> List<(Int, Int)> {
  own = @claims.filter(it => it.who == who and it.stage is :deferred)
  places_of(own.filter(it => it.is_urgent) + own)
}

fn Model.is_urgent(self, tape: Int) -> Bool {
  @claims.any(it => it.tape == tape and it.is_urgent and it.stage is :waiting)
}

// The tape that a free drive takes, given those that are still in drives.
fn Model.next_tape(self, loaded: [Int], max_passes: Int) -> Int? {
  var allowed = List<Int>()
  for (tape, passes) in @waiting {
    allowed.push(tape)
    if passes == max_passes { break }
  }

  if allowed.any(tape => @is_urgent(tape)) { allowed.retain(tape => @is_urgent(tape)) }
  if allowed.any(tape => loaded.has(tape)) { allowed.retain(tape => loaded.has(tape)) }
  most = try allowed.map(tape => @files_to_read(tape)).max()
  allowed.first_where(tape => @files_to_read(tape) == most)
}

fn Model.files_to_read(self, tape: Int) -> Int {
  places_of(@claims.filter(it => it.tape == tape and it.stage is :waiting)).size
}

fn Model.let_in(edit self, who: Who) {
  for place in @deferred(who) {
    if (@own_shares.get(who) else @share) is some(share)
        and @used(who) > 0
        and @used(who) + size_at(place) > share {
      return
    }

    @touched.push(place.0)
    for edit it in @claims {
      if it.who == who and it.place() == place { it.stage = :waiting }
    }
  }
}

fn Model.end(edit self, is_ended: fn(Claim) -> Bool) {
  ended = @claims.filter(is_ended)
  @claims.retain(it => not is_ended(it))
  @touched += ended.filter(it => it.stage is :waiting).map(it => it.tape)
  for it in ended { @let_in(it.who) }
}

fn Model.settle(edit self) {
  for who in Who.all { @let_in(who) }

  for tape in replace(edit @touched, []) + List.filled_by(layout.size, i => i + 1) {
    if @sweeps.get(tape) is some(head) and not @is_wanted_after(tape, head) {
      @sweeps.swap_remove(tape)
      @turns.retain(it => it.0 != tape)
    }

    if @sweeps.has(tape) or not @is_wanted_after(tape, 0) {
      @waiting.retain(it => it.0 != tape)
    } else if not @waiting.any(it => it.0 == tape) {
      @waiting.push((tape, 0))
    }
  }
}

fn take_turn(edit line: List<(Int, Int)>, tape: Int) {
  place = line.find_where(it => it.0 == tape) else panic("it was waiting")
  for ahead in 0..place { line[ahead].1 += 1 }
  _ = line.remove(place)
}

// Returns false if the drives can do nothing.
fn step(edit state: State, edit model: Model, is_readable: Bool) -> Bool {
  best = model.next_tape(state.drives.map(drive => drive.tape), state.limits.max_passes)
  if schedule.mount_next(edit state) is some(mount) {
    expect mount.tape == best
    take_turn(edit model.waiting, mount.tape)
    model.turns.push((mount.tape, 0))
    model.sweeps[mount.tape] = 0
    return true
  }

  (key, file) = schedule.next_read(state) else return false
  spot = file.spot() else panic("it's on tape")
  expect not model.is_staged(spot.tape, spot.position)
  head = model.sweeps.get(spot.tape) else panic("its tape was mounted")
  wanted =
    model.claims.filter(it => it.tape == spot.tape and it.position > head and it.stage is :waiting)
  expect wanted.map(it => it.position).min() == spot.position

  model.sweeps[spot.tape] = spot.position
  take_turn(edit model.turns, spot.tape)
  model.turns.push((spot.tape, 0))
  found = if is_readable { some(file.size) } else { none }
  _ = save_read(edit state, key, found)
  if not is_readable { model.end(it => it.place() == (spot.tape, spot.position)) }
  for edit it in model.claims {
    if it.place() == (spot.tape, spot.position) { it.stage = :ready }
  }

  true
}

fn let_go(edit state: State, edit model: Model, at: Int) {
  gone = copy model.claims[at]
  model.end(it => it == gone)
  recalls.end_want(edit state, (gone.recall, "{gone.position}"), :released)
}

// If the file isn't staged, this is a late report about an old copy.
fn find_damage(edit state: State, edit model: Model, tape: Int, position: Int) {
  key = ("t{tape}", "{position}")
  damage = copies.fake_damage(state.files.get(key)?.staged_copy() else "old")
  staging.drop_damaged(edit state, key, damage, Moment.epoch())
  for edit it in model.claims {
    if it.tape == tape and it.position == position and it.stage is :ready { it.stage = :waiting }
  }
}

fn Model.first_stage(self, who: Who, tape: Int, position: Int) -> Progress {
  if @is_staged(tape, position) { return :ready }
  is_waiting =
    @claims.any(it => it.who == who and it.place() == (tape, position) and it.stage is :waiting)
  if is_waiting { :waiting } else { :deferred }
}

fn act(edit state: State, edit model: Model, id: Str, action: Action) {
  match action {
    :ask(who, tape, positions) | :ask_urgently(who, tape, positions) => if state.recalls.size()
        < 100 {
      is_urgent = action is :ask_urgently(_, _, _)
      ask(edit state, id, tape, positions.map(it => Int(it)), who.name, is_urgent)
      for position in Set.of(positions).keys().sorted() {
        stage = model.first_stage(who, tape, position)
        model.claims.push(Claim { who, recall: id, tape, position, stage, is_urgent })
      }
    }
    :share(who, bytes) => {
      shares.set_own(edit state, who.name, bytes.map(it => Share(it)))
      if bytes is some(own) {
        model.own_shares[who] = own
      } else {
        model.own_shares.swap_remove(who)
      }
    }
    :release(n) => if not model.claims.is_empty() {
      let_go(edit state, edit model, Int(n) % model.claims.size)
    }
    :cancel(n) => if not model.claims.is_empty() {
      recall = copy model.claims[Int(n) % model.claims.size].recall
      recalls.close(edit state, recall)
      model.end(it => it.recall == recall)
    }
    :advance => _ = step(edit state, edit model, is_readable: true)
    :bad_read => _ = step(edit state, edit model, is_readable: false)
    :damage(n) => if not model.claims.is_empty() {
      chosen = copy model.claims[Int(n) % model.claims.size]
      find_damage(edit state, edit model, chosen.tape, chosen.position)
    }
  }
}

fn check_promises(before: State, state: State, edit model: Model, caller: Who = :ann) {
  model.settle()
  expect refusal_between(before, state, caller.name) == ""

  expect model.staged_bytes() == state.staging_used
    and state.staging_used <= state.limits.staging_bytes
  expect model.waiting.all(it => it.1 <= state.limits.max_passes)
  expect model.waiting == state.waiting.entries.map(entry => (entry.tape, Int(entry.passes)))
  expect model.turns.all(it => it.1 <= state.limits.max_passes)
  expect model.turns == state.reading.entries.map(entry => (entry.tape, Int(entry.passes)))
  expect model.sweeps.size <= state.limits.drives
  for tape in 1..=layout.size { expect state.is_urgent(tape) == model.is_urgent(tape) }
  for it in model.claims {
    want = state.wants.get((it.recall, "{it.position}")) else panic("its recall is open")
    expect want.progress == it.stage
    if it.stage is :deferred {
      shown = line_views.deferred_view(state, want.demand() else panic("it has a member"))
      expect shown.files_before == model.deferred(it.who).find(it.place())
    }
  }

  for who in Who.all {
    expect state.used_by(who.name) == model.used(who)
    expect state.deferred_files(who.name) == model.deferred(who).size
  }
}

fn run_history(edit state: State, edit model: Model, actions: [Action]) {
  for number, action in actions {
    before = copy state
    act(edit state, edit model, number.zero_pad(9), action)
    caller: Who = if action is :ask(who, _, _) | :ask_urgently(who, _, _) { who } else { :ann }
    check_promises(before, state, edit model, caller)
  }
}

fn without_urgency(actions: [Action]) -> List<Action> {
  actions.filter(action => action is not :ask_urgently(_, _, _))
}

fn serve_everyone(edit state: State, edit model: Model) {
  while not model.claims.is_empty() {
    before = copy state
    if not step(edit state, edit model, is_readable: true) {
      held = model.claims.find_where(it => it.stage is :ready)
        else panic("only a hold can stop the drives")
      let_go(edit state, edit model, held)
    }

    check_promises(before, state, edit model)
  }
}

test "every history keeps the promises, and then everyone who still waits is served" (
  actions: List<Action>,
  more_drives: Few,
  max_passes: Few,
  more_space: Few,
) {
  limits = Limits { drives: 1 + more_drives, max_passes, staging_bytes: 4 + more_space * 3 }
  var state = archive(limits, layout), model = Model {}
  run_history(
    edit state,
    edit model,
    without_urgency(actions).filter(action => action is not :share(_, _)),
  )

  // With no more requests, no tape has to be put in a drive more than once.
  (changes, in_line) = (state.tape_changes, model.waiting.size + model.sweeps.size)
  serve_everyone(edit state, edit model)
  expect state.tape_changes - changes <= in_line and state.staging_used == 0
}

test "every history with shares and urgency keeps the promises, and then every deferred file is served" (
  actions: List<Action>,
  share: SmallShare?,
  more_drives: Few,
  max_passes: Few,
  more_space: Few,
) {
  has_urgency = each(false, true)
  limits = Limits {
    drives: 1 + more_drives,
    max_passes,
    staging_bytes: 4 + more_space * 3,
    share_bytes: share.map(it => Share(it)),
  }

  var state = archive(limits, layout), model = Model { share: share.map(it => Int(it)) }
  run_history(edit state, edit model, if has_urgency { actions } else { without_urgency(actions) })
  serve_everyone(edit state, edit model)
  expect state.staging_used == 0 and state.demands.size() == 0
}
