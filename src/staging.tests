import ./fixtures { archive, ask, save_read }
import ./limits { Limits }
import ./state { Progress }

// Mounts what it can, and makes up to `count` reads. Returns them as "tape/position".
fn read_some(edit state: State, count: Int) -> List<Text> {
  var reads = List<Text>()
  while reads.size < count {
    while schedule.mount_next(edit state) is not none {}
    (key, file) = schedule.next_read(state) else break
    expect save_read(edit state, key, file.size) == :staged
    reads.push("{key.0}/{key.1}")
  }

  reads
}

test "a tape is read in order of position, and each file once, however many want it" {
  var state = archive(Limits {}, [[1, 1, 1]])
  ask(edit state, "a", 1, [3, 1])
  ask(edit state, "b", 1, [2, 3])
  expect read_some(edit state, 9) == ["t1/1", "t1/2", "t1/3"]

  ask(edit state, "c", 1, [3])
  for id in ["a", "b"] { recalls.close(edit state, id) }
  expect read_some(edit state, 9).is_empty() and state.staging_used == 1
  expect state.wants.get(("c", "3"))?.progress == :ready
}

test "a file ahead of the head joins the sweep, and one behind it waits its turn" {
  var state = archive(Limits { drives: 1, max_passes: 0 }, [[1, 1, 1, 1], [1]])
  ask(edit state, "a", 1, [2, 4])
  ask(edit state, "b", 2, [1])
  expect read_some(edit state, 1) == ["t1/2"]
  ask(edit state, "c", 1, [1, 3])
  expect read_some(edit state, 9) == ["t1/3", "t1/4", "t2/1", "t1/1"]
}

test "small files get past a large one that doesn't fit, but only so often" {
  var state = archive(Limits { staging_bytes: 10, max_passes: 2 }, [[5, 6], [1, 1, 1, 1, 0]])
  ask(edit state, "large", 1, [1, 2])
  ask(edit state, "small", 2, [1, 2, 3, 4, 5])

  // It is t1/2's turn after t2/2, so the last two of these pass it over.
  expect read_some(edit state, 9) == ["t2/1", "t1/1", "t2/2", "t2/3", "t2/4"]

  recalls.end_want(edit state, ("large", "1"), :released)
  expect read_some(edit state, 9) == ["t1/2", "t2/5"] and state.staging_used == 10
}

test "a bad read is reported to everyone who waits, and the drive moves on" {
  var state = archive(Limits {}, [[1, 1]])
  for id in ["a", "b"] { ask(edit state, id, 1, [1, 2]) }
  _ = schedule.mount_next(edit state)
  found = each(none, some(2))
  expect save_read(edit state, ("t1", "1"), found) == :unreadable
  expect ["a", "b"].all(id => state.wants.get((id, "1"))?.progress == :unreadable)
  expect read_some(edit state, 9) == ["t1/2"] and state.staging_used == 1
}

test "a recall that's canceled during a read takes no space, unless another has come" {
  var state = archive(Limits {}, [[1]])
  ask(edit state, "a", 1, [1])
  _ = schedule.mount_next(edit state)
  recalls.close(edit state, "a")
  expect save_read(edit state, ("t1", "1"), 1) == :not_needed
  expect state.staging_used == 0

  ask(edit state, "b", 1, [1])
  expect save_read(edit state, ("t1", "1"), 1) == :staged
  expect not state.is_in_line(1)
}

test "a hold whose time is up isn't begun again by damage" {
  var state = archive(Limits { hold_for: 1h }, [[1]])
  ask(edit state, "a", 1, [1])
  expect read_some(edit state, 9) == ["t1/1"]

  id = state.files.get(("t1", "1"))?.staged_copy() else panic("it's staged")
  (age, progress) = each((1h - 1ms, Progress.waiting), (1h, Progress.expired))
  drop_damaged(edit state, ("t1", "1"), copies.fake_damage(id), Moment.epoch() + age)
  expect state.wants.get(("a", "1"))?.progress == progress and state.staging_used == 0
  expect state.is_in_line(1) == (progress is :waiting)
}
