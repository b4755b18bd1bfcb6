// Urgent recalls, as members see them.
import server/scenarios { TestClient, kill, start, stored_rows, wait, write_file }
import ./scenes {
  advance_drives, get_file, operator, put_file, recall, release, share_of, sign_up, staged_paths,
  statuses, steps_of, wait_for_migration, with_server,
}

with scenarios

test "a recall is urgent only if it asks to be, and stays so after a restart" {
  (field, shown) = each(("", "false"), (`,"urgent":false`, "false"), (`,"urgent":true`, "true"))
  with_server(() => {
    ann = sign_up("ann")
    _ = put_file(ann, "storm", "a", "wind")
    made = ann.post("/recalls", `{"experiment":"storm"` + field + "}")
    expect made.status() == 201 and made.json_at("urgent") == shown

    kill()
    start([])
    expect ann.get("/recalls/{made.text_at("id")}").json_at("urgent") == shown
    expect ann.get("/recalls").json_at("items.0.urgent") == shown
  })
}

test "any other value for urgent is refused, and makes nothing" {
  with_server(() => {
    ann = sign_up("ann")
    _ = put_file(ann, "storm", "a", "wind")
    for value in [`"soon"`, `"true"`, "1", "0", "null", "[]"] {
      expect ann.post("/recalls", `{"experiment":"storm","urgent":` + value + "}").status() == 400
    }

    expect ann.get("/recalls").int_at("items.size") == 0
  })
}

test "an urgent recall of a file on disk is ready at once, and no tape waits" {
  with_server(() => {
    ann = sign_up("ann")
    _ = put_file(ann, "storm", "a", "wind")
    expect statuses(ann, recall(ann, "storm", urgent: true)) == ["ready"]
    expect ann.get("/status").json_at("waiting") == "[]"
  })
}

const all_ten = "01 02 03 04 05 06 07 08 09 10"

// Tapes 1, 2 and 3 have the experiments "a", "b" and "c", each with the files "01" to "10" of 10
// bytes. The scene is given Ann, Bo, Cy and the operator.
fn with_three_tapes(
  settings: [Text] = [],
  scene: fn(TestClient, TestClient, TestClient, TestClient),
) {
  limits: List<Text> = ["DRIVES=1", "TAPE_BYTES=100", "STAGING_BYTES=1000"]
  with_server(limits + settings, () => {
    ann = sign_up("ann")
    for experiment in ["a", "b", "c"] {
      for name in all_ten.words() { _ = put_file(ann, experiment, name, "ten bytes!") }
    }

    wait_for_migration()
    scene(ann, sign_up("bo"), sign_up("cy"), operator())
  })
}

fn advance(olga: TestClient, steps: Int = 100) -> Text {
  steps_of(advance_drives(olga, steps)).join(" ")
}

// The waiting tapes, as in "1, 3 urgent".
fn line_of(client: TestClient) -> Text {
  status = client.get("/status")
  tapes = List.filled_by(status.int_at("waiting.size"), i => {
    mark = match status.json_at("waiting.{i}.urgent") {
      "true" => " urgent"
      "false" => ""
      else => panic("it's a Bool")
    }

    "{status.int_at("waiting.{i}.tape")}{mark}"
  })

  tapes.join(", ")
}

test "a tape is urgent again when an urgent recall's staged copy is found damaged" {
  with_three_tapes((ann, bo, cy, olga) => {
    _ = recall(bo, "b", ["01"], urgent: true)
    expect line_of(ann) == "2 urgent"
    expect advance(olga) == "mount 2 01 nothing_to_do"
    _ = recall(ann, "a")
    _ = recall(cy, "b", ["02"])
    expect line_of(ann) == "1, 2"

    write_file(staged_paths()[0], "ten bites!")
    expect get_file(bo, "b", "01").status() == 503
    expect line_of(ann) == "1, 2 urgent"
  })
}

test "a tape is urgent across a restart, until no urgent recall waits for it" {
  with_three_tapes((ann, bo, cy, olga) => {
    _ = recall(ann, "a")
    _ = recall(bo, "b", ["01"])
    cys = recall(cy, "b", ["01"], urgent: true)
    kill()
    start([])
    expect line_of(ann) == "1, 2 urgent"

    release(cy, cys, "01")
    expect line_of(ann) == "1, 2"
    expect advance(olga) == "mount 1 {all_ten} mount 2 01 nothing_to_do"
  })
}

test "an urgent tape goes before one with more files to read" {
  with_three_tapes((ann, bo, _, olga) => {
    (anns, bos) = (recall(ann, "a"), recall(bo, "c", ["01"], urgent: true))
    expect ann.get(anns).json_at("urgent") == "false" and bo.get(bos).json_at("urgent") == "true"
    expect line_of(ann) == "1, 3 urgent"
    expect advance(olga) == "mount 3 01 mount 1 {all_ten} nothing_to_do"
  })
}

test "of two urgent tapes, the one with more files to read goes first" {
  with_three_tapes((ann, bo, cy, olga) => {
    _ = recall(ann, "a")
    _ = recall(bo, "b", ["01"], urgent: true)
    _ = recall(cy, "c", ["01", "02"], urgent: true)
    expect advance(olga) == "mount 3 01 02 mount 2 01 mount 1 {all_ten} nothing_to_do"
  })
}

test "an urgent tape cuts no sweep short" {
  with_three_tapes((ann, bo, cy, olga) => {
    _ = recall(ann, "a")
    expect advance(olga, steps: 3) == "mount 1 01 02 steps_done"
    _ = recall(cy, "c")
    _ = recall(bo, "b", ["01"], urgent: true)
    expect advance(olga) == "03 04 05 06 07 08 09 10 mount 2 01 mount 3 {all_ten} nothing_to_do"
  })
}

test "an urgent tape goes before one that's still in a drive" {
  with_three_tapes((ann, bo, _, olga) => {
    _ = recall(ann, "a", ["01"])
    expect advance(olga) == "mount 1 01 nothing_to_do"
    _ = recall(ann, "a", ["02"])
    _ = recall(bo, "b", ["01"], urgent: true)
    expect advance(olga) == "mount 2 01 mount 1 02 nothing_to_do"
    expect ann.get("/status").int_at("tape_changes") == 3
  })
}

test "an urgent tape doesn't go past one that can't be passed over again" {
  with_three_tapes(["MAX_PASSES=1"], (ann, bo, cy, olga) => {
    anns = recall(ann, "a", ["01"])
    _ = recall(bo, "b", ["01"], urgent: true)
    _ = recall(cy, "c", ["01"], urgent: true)
    expect ann.get("{anns}/files").int_at("items.0.wait.line.max_tapes_before") == 1
    expect advance(olga) == "mount 2 01 mount 1 01 mount 3 01 nothing_to_do"
  })
}

// The `files_before` of a deferred file, by its place in its recall's list.
fn files_before(client: TestClient, path: Str, at: Int = 0) -> Int {
  files = client.get("{path}/files")
  expect files.text_at("items.{at}.status") == "deferred"
  files.int_at("items.{at}.wait.files_before")
}

test "a member's urgent files are let in before their others, and take nothing back" {
  is_restarted = each(false, true)
  with_three_tapes(["SHARE_BYTES=30"], (ann, _, _, olga) => {
    bulk = recall(ann, "a")
    (first, second) =
      (recall(ann, "b", ["01"], urgent: true), recall(ann, "a", ["09"], urgent: true))
    if is_restarted {
      kill()
      start([])
    }

    expect statuses(ann, bulk)[..3].all(status => status == "waiting") and line_of(ann) == "1"
    expect files_before(ann, first) == 0
    expect files_before(ann, second) == 1 and files_before(ann, bulk, at: 8) == 1
    expect files_before(ann, bulk, at: 3) == 2

    _ = advance(olga)
    release(ann, bulk, "01")
    expect statuses(ann, first) == ["waiting"] and line_of(ann) == "2 urgent"
    expect statuses(ann, bulk)[3] == "deferred"

    expect ann.delete(second).status() == 204
    expect files_before(ann, bulk, at: 8) == 5
  })
}

test "a file has its place in the oldest urgent recall that still wants it" {
  with_three_tapes(["SHARE_BYTES=10"], (ann, bo, _, _) => {
    bulk = recall(ann, "a")
    oldest = recall(ann, "a", ["09"], urgent: true)
    _ = recall(ann, "c", ["01"], urgent: true)
    _ = recall(ann, "a", ["09"], urgent: true)
    expect files_before(ann, bulk, at: 8) == 0
    release(ann, oldest, "09")
    expect files_before(ann, bulk, at: 8) == 1

    // Someone else's urgency doesn't move Ann's files.
    _ = recall(bo, "a", ["10"], urgent: true)
    expect files_before(ann, bulk, at: 9) == 9
  })
}

test "an urgent file goes in at once if it fits, and holds up smaller ones if it doesn't" {
  with_three_tapes(["SHARE_BYTES=25"], (ann, _, _, _) => {
    _ = put_file(ann, "d", "small", "sleet")
    wait_for_migration()
    bulk = recall(ann, "a", ["01", "02", "03"])
    small = recall(ann, "d", urgent: true)
    expect statuses(ann, small) == ["waiting"] and line_of(ann) == "1, 4 urgent"
    _ = ann.delete(small)

    large = recall(ann, "b", ["01"], urgent: true)
    behind = recall(ann, "d")
    release(ann, bulk, "03")
    expect files_before(ann, behind) == 1
    expect share_of(ann) == `{"member":"ann","used":20,"limit":25,"deferred":2}`
    release(ann, large, "01")
    expect statuses(ann, behind) == ["waiting"]
  })
}

test "an urgent recall of a file that's let in already makes its tape urgent" {
  with_three_tapes(["SHARE_BYTES=10"], (ann, bo, _, _) => {
    _ = recall(ann, "a")
    _ = recall(bo, "b")

    // Bo waits for this file, but Ann has it deferred.
    _ = recall(ann, "b", ["01"], urgent: true)
    expect statuses(ann, recall(ann, "a", ["01"], urgent: true)) == ["waiting"]
    expect line_of(ann) == "1 urgent, 2"

    expect ann.delete("/me").status() == 204
    wait(5s)
    expect line_of(bo) == "2" and stored_rows("demands").size == 10
  })
}
