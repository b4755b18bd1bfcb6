import ./fixtures { archive, ask }
import ./limits { Limits }
import ./recalls

fn four_tapes(limits: Limits) -> State { archive(limits, List.filled(4, [1, 1, 1])) }

// Mounts a tape, and then cancels its recall, which is named after it, to free the drive.
fn visit_next(edit state: State) -> Int {
  mount = mount_next(edit state) else panic("a tape is waiting")
  recalls.close(edit state, "{mount.tape}")
  mount.tape
}

test "busier tapes go first, until a small request has been passed over enough" {
  (max_passes, expected) =
    each((0, [1, 2, 3, 4]), (1, [3, 1, 2, 4]), (2, [3, 4, 1, 2]), (3, [3, 4, 2, 1]))
  var state = four_tapes(Limits { drives: 1, max_passes })
  ask(edit state, "1", 1, [1])
  ask(edit state, "2", 2, [1, 2])
  for tape in [3, 4] { ask(edit state, "{tape}", tape, [1, 2, 3]) }
  expect List.filled_by(4, _ => visit_next(edit state)) == expected
  expect mount_next(edit state) is none and state.tape_changes == 4
}

test "a tape that's still in a drive goes before a busier one, and isn't moved" {
  var state = four_tapes(Limits { drives: 2 })
  for tape in [1, 2] { ask(edit state, "{tape}", tape, [1]) }
  for _ in 0..2 { _ = visit_next(edit state) }

  ask(edit state, "3", 3, [1, 2, 3])
  ask(edit state, "1", 1, [1])
  expect mount_next(edit state) == Mount { drive: 0, tape: 1, is_change: false }
  expect mount_next(edit state) == Mount { drive: 1, tape: 3, is_change: true }

  ask(edit state, "4", 4, [1])
  expect mount_next(edit state) is none and state.tape_changes == 3
}

test "a tape leaves the line only when nobody wants it" {
  var state = four_tapes(Limits {})
  for id in ["a", "b"] { ask(edit state, id, 1, [2]) }
  recalls.close(edit state, "a")
  expect state.waiting.has(1)
  recalls.close(edit state, "b")
  expect not state.waiting.has(1)
}

test "a stream of urgent recalls passes a tape over only as often as is allowed" {
  max_passes = each(0..=3)
  var state = four_tapes(Limits { drives: 1, max_passes })
  ask(edit state, "1", 1, [1])
  for _ in 0..max_passes {
    ask(edit state, "2", 2, [1], is_urgent: true)
    expect visit_next(edit state) == 2
  }

  ask(edit state, "2", 2, [1], is_urgent: true)
  expect List.filled_by(2, _ => visit_next(edit state)) == [1, 2]
}

test "only a tape at its limit goes before an urgent one, even if the limits differ" {
  var state = four_tapes(Limits { drives: 1, max_passes: 3 })
  ask(edit state, "1", 1, [1, 2, 3])
  state.limits.max_passes = 0
  ask(edit state, "2", 2, [1])
  ask(edit state, "3", 3, [1], is_urgent: true)
  expect List.filled_by(3, _ => visit_next(edit state)) == [2, 3, 1]
}

test "among urgent tapes, one that's still in a drive goes first, and then the busiest" {
  var state = four_tapes(Limits { drives: 1 })
  ask(edit state, "3", 3, [1])
  _ = visit_next(edit state)

  // A tape's files to read count whether they're urgent or not.
  ask(edit state, "1", 1, [1, 2], is_urgent: true)
  ask(edit state, "more", 2, [2, 3])
  for tape in [2, 3] { ask(edit state, "{tape}", tape, [1], is_urgent: true) }
  expect List.filled_by(2, _ => visit_next(edit state)) == [3, 2]
  recalls.close(edit state, "more")
  expect visit_next(edit state) == 1
}
