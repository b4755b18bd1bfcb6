// These break the rule on passes in each way that a new route or job might.
import ../fixtures { archive, ask, edited, refusal_between, save_read }
import ../limits { Limits }
import ../line { Line }
import ../recalls
import ../schedule
import ../startup
import ../state { Drive }

// Tapes 1 and 2 have been passed over once, by 4, which is still in the first drive. They wait for
// a drive with 3 and then 4 behind them, and the second drive is empty. Nobody wants 5.
fn busy_state() -> State {
  var state = archive(Limits { max_passes: 2 }, List.filled(5, [1, 1]))
  for tape in [1, 2] { ask(edit state, "{tape}", tape, [1]) }
  ask(edit state, "earlier", 4, [1, 2])
  _ = schedule.mount_next(edit state)
  recalls.close(edit state, "earlier")
  for tape in [3, 4] { ask(edit state, "{tape}", tape, [1]) }
  state
}

fn refusal_of(make_edit: fn(edit State)) -> Text {
  before = busy_state()
  refusal_between(before, edited(before, make_edit))
}

fn is_unfair(make_edit: fn(edit State)) -> Bool {
  refusal_of(make_edit).contains("each pass is counted")
}

fn State.load(edit self, tape: Int) {
  @drives.push(Drive { tape })
  @reading.join(tape, 2)
}

test "a tape may get a drive out of turn if its passes are counted" {
  expect busy_state().waiting.entries.map(entry => entry.passes) == [1, 1, 0, 0]
  at = each(0..3)
  expect refusal_of(state => {
    state.waiting.serve(at)
    state.load(at + 1)
  }) == ""
}

test "a tape can't get a drive without the passes being counted" {
  expect is_unfair(state => {
    state.waiting.leave(3)
    state.load(3)
  })

  // The passes are counted for one tape, and two get drives.
  expect is_unfair(state => {
    state.waiting.serve(2)
    state.load(3)
    state.reading.join(4, 2)
  })

  expect is_unfair(state => state.load(5))
  expect is_unfair(state => state.drives[0] = Drive { tape: 3 })
  expect is_unfair(state => state.reading.join(4, 2))
}

test "a tape that's wanted can't lose its place or its count" {
  tape = each(1..=3)
  expect refusal_of(state => state.waiting.leave(tape)).contains("is in line")
  expect is_unfair(state => {
    state.waiting.leave(tape)
    state.waiting.join(tape, 2)
  })

  // The same order, with every count back at 0.
  expect is_unfair(state => {
    state.waiting = Line()
    for number in 1..=4 { state.waiting.join(number, 2) }
  })

  // It's taken from the front of the line, and given no drive.
  expect refusal_of(state => state.waiting.serve(0)).contains("is in line")
}

test "a tape joins with the limit that's in force, and leaves when nobody wants it" {
  expect refusal_of(state => ask(edit state, "5", 5, [1])) == ""
  expect refusal_of(state => recalls.close(edit state, "1")) == ""
  expect is_unfair(state => state.waiting.join(5, 3))
}

test "a tape that has a drive keeps it until it's read, or the drive is taken away" {
  var before = busy_state()
  before.waiting.serve(0)
  before.load(1)

  var after = copy before
  after.reading.leave(1)
  after.waiting.join(1, 2)
  expect refusal_between(before, after).contains("keeps its drive")

  after = copy before
  startup.set_limits(edit after, Limits { ..before.limits, drives: 1 })
  expect refusal_between(before, after) == "" and after.waiting.has(1)
}

test "a tape that's in no drive can't be read" {
  (experiment, is_loaded) = each(("t4", true), ("t3", false))
  refusal = refusal_of(state => { _ = save_read(edit state, (experiment, "1"), 1) })

  expect if is_loaded { refusal == "" } else { refusal.contains("in a drive") }
}
