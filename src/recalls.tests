import ./fixtures { add_file }
import ./migration

fn state_with(names: [Text]) -> State {
  var state = State {}
  for name in names { add_file(edit state, ("storm", name), 1) }

  state
}

fn open_as(edit state: State, member: Str, names: [Text]) -> Text {
  id = "recall {state.recalls.size()}"
  open(edit state, id, Recall { owner: member, experiment: "storm", created: Clock.now() }, names)
  id
}

test "a file isn't migrated until every recall has let go of it" {
  var state = state_with(["a", "b"])
  anns = open_as(edit state, "ann", ["a", "a"])
  bos = open_as(edit state, "bo", ["a"])
  much_later = Clock.now() + 1000h

  for _ in 0..2 { end_want(edit state, (anns, "a"), :released) }
  close(edit state, anns)
  expect migration.idle_files(state, much_later) == [("storm", "b")]

  end_want(edit state, (bos, "a"), :expired)
  expect migration.idle_files(state, much_later).size == 2
}

test "a member's recalls are limited, and closed when they leave" {
  var state = state_with(["a"])
  for _ in 0..100 { _ = open_as(edit state, "ann", ["a"]) }
  expect open_as(edit state, "ann", ["a"]) fails e and e.client_code() == "too_many_recalls"
  _ = open_as(edit state, "bo", ["a"])

  while close_one_of(edit state, "ann") {}
  expect state.recalls.size() == 1 and state.wants.size() == 1
  expect state.files.get(("storm", "a"))?.wanted_by == 1
}
