// Runs generated histories of recalls against a plain model of the spec's promises. The model
// doesn't choose tapes. It watches the scheduler's choices, and keeps its own counts.
import server/saved_state
import ./copies
import ./fixtures { archive, ask, save_read }
import ./limits { Limits }
import ./recalls
import ./schedule
import ./staging
import ./state { operator_role, State }

const layout: List<List<Int>> = [[1, 4, 2], [3, 1, 1], [1, 1, 1], [2, 0, 4], [4, 4, 1]]

type TapeNumber = Int where 1 <= it <= 5
type Position = Int where 1 <= it <= 3
type Few = Int where 0 <= it <= 2

type Action =
  | ask(TapeNumber, List<Position>)
  | release(u8)
  | cancel(u8)
  | advance
  | bad_read
  | damage(u8)

data Claim { recall: Text, tape: Int, position: Int, is_ready: Bool }

data Model {
  claims: List<Claim> = [],
  waiting: List<(Int, Int)> = [],  // Each waiting tape and its passes, oldest first.
  sweeps: Map<Int, Int> = Map(),   // The last position read on each tape that's being read.
  turns: List<(Int, Int)> = [],    // Those tapes and their passes, the longest since a read first.
}

fn Model.is_staged(self, tape: Int, position: Int) -> Bool {
  @claims.any(it => it.tape == tape and it.position == position and it.is_ready)
}

fn Model.is_wanted_after(self, tape: Int, head: Int) -> Bool {
  @claims.any(it => it.tape == tape and it.position > head and not it.is_ready)
}

fn Model.staged_bytes(self) -> Int {
  places = Set.of(@claims.filter(it => it.is_ready).map(it => (it.tape, it.position)))
  places.keys().sum(((tape, position)) => layout[tape - 1][position - 1])
}

// An action touches one tape, so at most one joins the line here.
fn Model.settle(edit self) {
  for tape in 1..=layout.size {
    if @sweeps.get(tape) is some(head) and not @is_wanted_after(tape, head) {
      @sweeps.swap_remove(tape)
      @turns.retain(it => it.0 != tape)
    }

    if @sweeps.has(tape) or not @is_wanted_after(tape, 0) {
      @waiting.retain(it => it.0 != tape)
    } else if not @waiting.any(it => it.0 == tape) {
      @waiting.push((tape, 0))
    }
  }
}

fn take_turn(edit line: List<(Int, Int)>, tape: Int) {
  place = line.find_where(it => it.0 == tape) else panic("it was waiting")
  for ahead in 0..place { line[ahead].1 += 1 }
  _ = line.remove(place)
}

// Returns false if the drives can do nothing.
fn step(edit state: State, edit model: Model, is_readable: Bool) -> Bool {
  if schedule.mount_next(edit state) is some(mount) {
    take_turn(edit model.waiting, mount.tape)
    model.turns.push((mount.tape, 0))
    model.sweeps[mount.tape] = 0
    return true
  }

  (key, file) = schedule.next_read(state) else return false
  spot = file.spot() else panic("it's on tape")
  expect not model.is_staged(spot.tape, spot.position)
  head = model.sweeps.get(spot.tape) else panic("its tape was mounted")
  wanted =
    model.claims.filter(it => it.tape == spot.tape and it.position > head and not it.is_ready)
  expect wanted.map(it => it.position).min() == spot.position

  model.sweeps[spot.tape] = spot.position
  take_turn(edit model.turns, spot.tape)
  model.turns.push((spot.tape, 0))
  found = if is_readable { some(file.size) } else { none }
  _ = save_read(edit state, key, found)
  for edit it in model.claims {
    if it.tape == spot.tape and it.position == spot.position { it.is_ready = true }
  }

  if not is_readable {
    model.claims.retain(it => it.tape != spot.tape or it.position != spot.position)
  }

  true
}

fn let_go(edit state: State, edit model: Model, at: Int) {
  gone = model.claims.remove(at)
  recalls.end_want(edit state, (gone.recall, "{gone.position}"), :released)
}

// If the file isn't staged, this is a late report about an old copy.
fn find_damage(edit state: State, edit model: Model, tape: Int, position: Int) {
  key = ("t{tape}", "{position}")
  damage = copies.fake_damage(state.files.get(key)?.staged_copy() else "old")
  staging.drop_damaged(edit state, key, damage, Moment.epoch())
  for edit it in model.claims {
    if it.tape == tape and it.position == position { it.is_ready = false }
  }
}

fn act(edit state: State, edit model: Model, id: Str, action: Action) {
  match action {
    :ask(tape, positions) => if state.recalls.size() < 100 {
      ask(edit state, id, tape, positions.map(it => Int(it)))
      for position in Set.of(positions) {
        model.claims.push(Claim {
          recall: id,
          tape,
          position,
          is_ready: model.is_staged(tape, position),
        })
      }
    }
    :release(n) => if not model.claims.is_empty() {
      let_go(edit state, edit model, Int(n) % model.claims.size)
    }
    :cancel(n) => if not model.claims.is_empty() {
      recall = copy model.claims[Int(n) % model.claims.size].recall
      recalls.close(edit state, recall)
      model.claims.retain(it => it.recall != recall)
    }
    :advance => _ = step(edit state, edit model, is_readable: true)
    :bad_read => _ = step(edit state, edit model, is_readable: false)
    :damage(n) => if not model.claims.is_empty() {
      chosen = copy model.claims[Int(n) % model.claims.size]
      find_damage(edit state, edit model, chosen.tape, chosen.position)
    }
  }
}

fn check_promises(before: State, state: State, edit model: Model) {
  model.settle()
  var tx = saved_state.fake_tx("ann", Moment.epoch(), operator_role)
  saved_state.run_rules(before, state, edit tx)
  expect tx.broken_rule is none

  expect model.staged_bytes() == state.staging_used
    and state.staging_used <= state.limits.staging_bytes
  expect model.waiting.all(it => it.1 <= state.limits.max_passes)
  expect model.waiting == state.waiting.entries.map(entry => (entry.tape, Int(entry.passes)))
  expect model.turns.all(it => it.1 <= state.limits.max_passes)
  expect model.turns == state.reading.entries.map(entry => (entry.tape, Int(entry.passes)))
  expect model.sweeps.size <= state.limits.drives
  for it in model.claims {
    progress = state.wants.get((it.recall, "{it.position}"))?.progress
    expect progress == if it.is_ready { :ready } else { :waiting }
  }
}

test "every history keeps the promises, and then everyone who still waits is served" (
  actions: List<Action>,
  more_drives: Few,
  max_passes: Few,
  more_space: Few,
) {
  limits = Limits { drives: 1 + more_drives, max_passes, staging_bytes: 4 + more_space * 3 }
  var state = archive(limits, layout), model = Model {}
  for number, action in actions {
    before = copy state
    act(edit state, edit model, "{number}", action)
    check_promises(before, state, edit model)
  }

  // With no more requests, no tape has to be put in a drive more than once.
  (changes, in_line) = (state.tape_changes, model.waiting.size + model.sweeps.size)
  while not model.claims.is_empty() {
    before = copy state
    if not step(edit state, edit model, is_readable: true) {
      held =
        model.claims.find_where(it => it.is_ready) else panic("only a hold can stop the drives")
      let_go(edit state, edit model, held)
    }

    check_promises(before, state, edit model)
  }

  expect state.tape_changes - changes <= in_line and state.staging_used == 0
}
