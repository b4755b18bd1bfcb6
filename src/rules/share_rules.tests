// These break the rules on shares in each way that a new route or job might.
import ../fixtures { archive, ask, edited, refusal_between }
import ../limits { Limits }
import ../recalls
import ../shares
import ../state { Demand, Progress, Turn, Want }

// Ann's share is 5. She waits for a file of 3 bytes, and has files of 6 and then 2 deferred.
fn refusal_of(make_edit: fn(edit State)) -> Text {
  var before = archive(Limits { share_bytes: 5 }, [[3, 6, 2]])
  ask(edit before, "r", 1, [1, 2, 3])
  refusal_between(before, edited(before, make_edit))
}

// Keeps the counts right, so that only the rule under test is broken.
fn State.move(edit self, name: Str, progress: Progress) {
  was = @wants.get(("r", name)) else panic("it's in the fixture")
  var now = Want { ..was, progress }
  if not now.is_active() { now.member = none }
  shares.put_want(edit self, ("r", name), now)
  _ = @files.update(was.file, file => {
    file.wanted_by = if now.is_let_in() { 1 } else { 0 }
  })
}

fn State.set_turn(edit self, name: Str, recall: Str, is_urgent: Bool) {
  _ = @demands.update(("ann", "t1", name), demand => {
    was = demand.turn else panic("it's deferred")
    demand.turn = Turn { recall, spot: was.spot, is_urgent }
  })
}

test "a file is let in past the share only if it's all of the member's use" {
  expect refusal_of(state => state.move("2", :waiting)).contains("past their share")
  expect refusal_of(state => {
    state.move("1", :released)
    state.move("2", :waiting)
  }) == ""

  expect refusal_of(state => {
    state.move("1", :released)
    for name in ["2", "3"] { state.move(name, :waiting) }
  }).contains("past their share")
}

test "a file that could be let in isn't left deferred" {
  name = each("1", "2")
  expect refusal_of(state => state.move(name, :released)).contains("as soon as")
  expect refusal_of(state => recalls.end_want(edit state, ("r", name), :released)) == ""
  expect refusal_of(state => state.own_shares.put("ann", 8)) == ""
  expect refusal_of(state => state.own_shares.put("ann", 9)).contains("as soon as")
}

test "a file isn't deferred again, or counted as let in while it's deferred" {
  expect refusal_of(state => state.move("1", :deferred)).contains("never deferred")
  expect refusal_of(state => state.demands.put(("ann", "t1", "3"), Demand { size: 2 }))
    .contains("demands")
}

test "a deferred file doesn't go first unless an urgent recall wants it, and then it does" {
  expect refusal_of(state => ask(edit state, "s", 1, [3], is_urgent: true)) == ""
  expect refusal_of(state => state.set_turn("2", "r", is_urgent: true)).contains("demands")
  expect refusal_of(state => {
    ask(edit state, "s", 1, [2], is_urgent: true)
    state.set_turn("2", each("r", "s"), is_urgent: false)
  }).contains("demands")
}
