// Deferred files, as members see them.
import tasks
import server/scenarios {
  TestClient, kill, power_loss, read_file, set_disk_fault, start, stored_rows, wait, write_file,
}
import ./copies
import ./fixtures { archive, ask, save_read }
import ./limits { Limits }
import ./scenes {
  advance_drives, end_holds, Ending, fill_disk, get_file, operator, put_file, recall, release,
  set_share, share_of, sign_up, staged_paths, statuses, steps_of, tape_path, wait_for_migration,
  with_server,
}
import ./staging

with scenarios

// Tape 1 has the experiment "big", whose files "01" to "20" have 10 bytes each. Tape 2 has "small":
// "x" of 10 bytes, "y" of 50 and "z" of 10. The scene is given Ann and the operator.
fn with_big_and_small(settings: [Text] = ["SHARE_BYTES=30"], scene: fn(TestClient, TestClient)) {
  limits: List<Text> = ["DRIVES=1", "STAGING_BYTES=100", "TAPE_BYTES=200"]
  with_server(limits + settings, () => {
    ann = sign_up("ann")
    for number in 1..=20 {
      _ = put_file(ann, "big", number.zero_pad(2), number.zero_pad(10))
    }

    for (name, size) in [("x", 10), ("y", 50), ("z", 10)] {
      _ = put_file(ann, "small", name, name.repeat(size))
    }

    wait_for_migration()
    scene(ann, operator())
  })
}

// The statuses of a recall's files in order of name, as in "3 waiting, 17 deferred".
fn runs(client: TestClient, path: Str) -> Text {
  all = statuses(client, path)
  all.chunks_by(status => status).map(run => "{run.size} {run[0]}").join(", ")
}

fn used_by(client: TestClient) -> Int { client.get("/shares").int_at("items.0.used") }

test "a large recall keeps to its share, and doesn't hold up another member" {
  with_big_and_small((ann, olga) => {
    path = recall(ann, "big")
    expect runs(ann, path) == "3 waiting, 17 deferred"
    expect ann.get(path).int_at("files.deferred") == 17
    expect ann.get("{path}/files").json_at("items.4.wait")
      == `{"waits_for":"share","tape":1,"position":5,"files_before":1}`

    _ = recall(sign_up("bo"), "small", ["x"])
    expect steps_of(advance_drives(olga))
      == ["mount 1", "01", "02", "03", "mount 2", "x", "nothing_to_do"]
    expect ann.get("/status").int_at("staging.used") == 40
    expect ann.get("/status").json_at("waiting") == "[]"
    expect ann.get("/shares").json_at("items")
      == `[{"member":"ann","used":30,"limit":30,"deferred":17}]`

    release(ann, path, "01")
    expect runs(ann, path) == "1 released, 2 ready, 1 waiting, 16 deferred"
    status = ann.get("/status")
    expect status.int_at("waiting.0.tape") == 1 and status.int_at("waiting.0.files") == 1
  })
}

test "files are let in strictly in order, and one that's larger than the share goes alone" {
  with_big_and_small((ann, olga) => {
    (small, big) = (recall(ann, "small", ["z", "y", "x"]), recall(ann, "big", ["01"]))
    expect runs(ann, small) == "1 waiting, 2 deferred"
    expect ann.get("{big}/files").int_at("items.0.wait.files_before") == 2

    _ = advance_drives(olga)
    release(ann, small, "x")
    expect statuses(ann, small) == ["released", "waiting", "deferred"]
    expect statuses(ann, big) == ["deferred"] and used_by(ann) == 50

    release(ann, small, "y")
    expect runs(ann, small) == "2 released, 1 waiting"
    expect statuses(ann, big) == ["waiting"] and used_by(ann) == 20
  })
}

test "a read for someone else serves a deferred file, even past the share" {
  with_big_and_small((ann, olga) => {
    bo = sign_up("bo")
    (anns, bos) = (recall(ann, "big"), recall(bo, "big", ["20"]))
    expect steps_of(advance_drives(olga)) == ["mount 1", "01", "02", "03", "20", "nothing_to_do"]
    expect runs(ann, anns) == "3 ready, 16 deferred, 1 ready" and statuses(bo, bos) == ["ready"]
    expect used_by(ann) == 40 and used_by(bo) == 10

    release(ann, anns, "01")
    expect statuses(ann, anns)[3] == "deferred"
    release(ann, anns, "02")
    expect statuses(ann, anns)[3] == "waiting"
  })
}

test "a file in two recalls counts once, and is let in for both" {
  with_big_and_small((ann, olga) => {
    paths = [recall(ann, "big"), recall(ann, "big")]
    expect paths.all(path => runs(ann, path) == "3 waiting, 17 deferred")
    expect share_of(ann) == `{"member":"ann","used":30,"limit":30,"deferred":17}`

    _ = advance_drives(olga)
    release(ann, paths[0], "01")
    expect paths.all(path => statuses(ann, path)[3] == "deferred")
    release(ann, paths[1], "01")
    expect paths.all(path => statuses(ann, path)[3] == "waiting")

    _ = put_file(ann, "new", "a", "x".repeat(40))
    expect statuses(ann, recall(ann, "new")) == ["ready"] and used_by(ann) == 30
  })
}

test "raising a share lets files in at once, and lowering it takes nothing back" {
  with_big_and_small((ann, olga) => {
    path = recall(ann, "big")
    expect set_share(olga, "ann", 50).status() == 204
    expect runs(ann, path) == "5 waiting, 15 deferred"
    expect set_share(olga, "ann", 10).status() == 204
    expect steps_of(advance_drives(olga))
      == ["mount 1", "01", "02", "03", "04", "05", "nothing_to_do"]

    kill()
    start([])
    expect share_of(ann) == `{"member":"ann","used":50,"limit":10,"deferred":15}`
    expect olga.delete("/shares/ann").status() == 204
    expect share_of(ann) == `{"member":"ann","used":50,"limit":30,"deferred":15}`
  })
}

test "an unreadable file makes room within its sweep, and a damaged copy makes none" {
  with_big_and_small((ann, olga) => {
    write_file(tape_path(ann, "big", "02"), "bad")
    path = recall(ann, "big")
    expect steps_of(advance_drives(olga)) == ["mount 1", "01", "02", "03", "04", "nothing_to_do"]
    expect runs(ann, path) == "1 ready, 1 unreadable, 2 ready, 16 deferred"

    for staged in staged_paths() {
      if read_file(staged) == 1.zero_pad(10) { write_file(staged, "bad") }
    }

    expect get_file(ann, "big", "01").status() == 503
    expect runs(ann, path) == "1 waiting, 1 unreadable, 2 ready, 16 deferred" and used_by(ann) == 30
  })
}

test "holds that expire make room by themselves, and a deferred file never expires" {
  with_big_and_small(["SHARE_BYTES=30", "HOLD_FOR=2s"], (ann, olga) => {
    path = recall(ann, "big")
    _ = advance_drives(olga)
    wait(5s)
    expect runs(ann, path) == "3 expired, 3 waiting, 14 deferred"
  })
}

test "with no share nothing is deferred, and a start that removes the share lets files in" {
  with_big_and_small([], (ann, olga) => {
    big = recall(ann, "big")
    expect runs(ann, big) == "20 waiting"
    expect share_of(ann) == `{"member":"ann","used":200,"deferred":0}`
    expect steps_of(advance_drives(olga)).last_items(2) == ["10", "staging_full"]

    start(["SHARE_BYTES=30"])
    small = recall(ann, "small", ["x"])
    expect runs(ann, big) == "10 ready, 10 waiting" and statuses(ann, small) == ["deferred"]

    start(["SHARE_BYTES="])
    expect statuses(ann, small) == ["waiting"]
  })
}

test "a start that raises the share lets in every member's files" {
  with_big_and_small((ann, _) => {
    members = [ann, sign_up("bo"), sign_up("cy")]
    paths = members.map(member => recall(member, "big"))
    _ = set_share(operator(), "bo", 30)

    kill()
    start(["SHARE_BYTES=45"])
    expect List.filled_by(3, i => runs(members[i], paths[i]))
      == ["4 waiting, 16 deferred", "3 waiting, 17 deferred", "4 waiting, 16 deferred"]
  })
}

test "a hold ends while the disk is full, though that lets files in" {
  set_time_limit(5m)
  ending = each(Ending.all)
  with_big_and_small(["SHARE_BYTES=50", "HOLD_FOR=2m"], (ann, olga) => {
    (small, big) = (recall(ann, "small", ["y"]), recall(ann, "big"))
    _ = advance_drives(olga)
    fill_disk(olga, "small", "y")

    end_holds(ending, ann, olga, small, hold_for: 2m)
    wait(5s)
    if ending is :owner_left {
      expect stored_rows("demands").all(row => not row.key.contains("big"))
    } else {
      expect runs(ann, big) == "5 waiting, 15 deferred"
    }
  })
}

test "a deferred file can be released, and is unreadable if a read for someone else finds that" {
  with_big_and_small((ann, olga) => {
    _ = recall(ann, "big", ["01"])
    (first, second) = (recall(ann, "small", ["y"]), recall(ann, "small", ["y", "z"]))
    release(ann, first, "y")
    expect statuses(ann, first) == ["released"] and runs(ann, second) == "2 deferred"

    write_file(tape_path(ann, "small", "y"), "bad")
    _ = recall(sign_up("bo"), "small", ["y"])
    expect steps_of(advance_drives(olga)) == ["mount 1", "01", "mount 2", "y", "z", "nothing_to_do"]
    expect statuses(ann, second) == ["unreadable", "ready"]
  })
}

test "a recall's files are let in by tape, but with no share its tapes line up as it names them" {
  (settings, line) = each(("SHARE_BYTES=30", "1 2"), ("SHARE_BYTES=", "3 1 2"))
  with_server([settings], () => {
    ann = sign_up("ann")
    for name in ["a", "b", "c"] { _ = put_file(ann, "storm", name, "fifteen letters") }
    wait_for_migration()

    _ = recall(ann, "storm", ["c", "a", "b"])
    status = ann.get("/status")
    tapes = List.filled_by(status.int_at("waiting.size"), i => status.json_at("waiting.{i}.tape"))
    expect tapes.join(" ") == line
  })
}

test "a hold that had run out when its copy was found damaged makes room" {
  var state = archive(Limits { hold_for: 1h, share_bytes: 1 }, [[1], [1]])
  for tape in [1, 2] { ask(edit state, "{tape}", tape, [1]) }
  _ = schedule.mount_next(edit state)
  _ = save_read(edit state, ("t1", "1"), 1)

  id = state.files.get(("t1", "1"))?.staged_copy() else panic("it's staged")
  staging.drop_damaged(edit state, ("t1", "1"), copies.fake_damage(id), Moment.epoch() + 1h)
  expect state.wants.get(("2", "1"))?.progress == :waiting and state.is_in_line(2)
}

// The scene is given Ann, the operator, and Ann's recall of four files of 5 bytes, of which her
// share takes two.
fn with_four_files(scene: fn(TestClient, TestClient, Text)) {
  with_server(["SHARE_BYTES=10", "IDLE_AFTER=1s", "HOLD_FOR=1000h"], () => {
    ann = sign_up("ann")
    for name in ["a", "b", "c", "d"] { _ = put_file(ann, "storm", name, "sleet") }
    wait(2500ms)
    scene(ann, operator(), recall(ann, "storm"))
  })
}

test "when releases, recalls, reads and a new share come at once, the share is filled and kept" {
  set_time_limit(5m)
  lag = 3ms * each(0..4)
  with_four_files((ann, olga, path) => {
    set_disk_fault(:slow(2ms))
    _ = simulate(only: [], () => tasks.map_index(4, i => {
      wait(lag * i)
      match i {
        0 => expect advance_drives(olga).status() == 200
        1 => release(ann, path, "a")
        2 => _ = recall(ann, "storm", ["d"])
        else => expect set_share(olga, "ann", 14).status() == 204
      }
    }))

    _ = advance_drives(olga)
    expect statuses(ann, path) == ["released", "ready", "ready", "deferred"]
    expect share_of(ann) == `{"member":"ann","used":10,"limit":14,"deferred":1}`
  })
}

test "when urgent recalls, a release and reads come at once, nothing is taken back" {
  set_time_limit(5m)
  lag = 3ms * each(0..4)
  with_four_files((ann, olga, path) => {
    bo = sign_up("bo")
    _ = recall(ann, "storm", ["d"], urgent: true)
    set_disk_fault(:slow(2ms))
    _ = simulate(only: [], () => tasks.map_index(4, i => {
      wait(lag * i)
      match i {
        0 => expect advance_drives(olga).status() == 200
        1 => release(ann, path, "a")
        2 => _ = recall(ann, "storm", ["c"], urgent: true)
        else => _ = recall(bo, "storm", ["b"], urgent: true)
      }
    }))

    _ = advance_drives(olga)
    expect statuses(ann, path) == ["released", "ready", "deferred", "ready"]
    expect used_by(ann) == 10 and used_by(bo) == 5
  })
}

test "whatever fails as an urgent recall is made, its file moves up with it or not at all" {
  set_time_limit(5m)
  with_four_files((ann, _, path) => {
    asked = `{"experiment":"storm","files":["d"],"urgent":true}`
    reply = simulate(() => ann.post("/recalls", asked))
    power_loss()
    start([])

    is_saved = ann.get("/recalls").int_at("items.size") > 1
    expect is_saved or reply.end is not :status(201)
    expect ann.get("{path}/files").int_at("items.3.wait.files_before")
      == if is_saved { 0 } else { 1 }
  })
}

test "whatever fails during a release, the next file is let in with it or not at all" {
  set_time_limit(5m)
  with_four_files((ann, _, path) => {
    reply = simulate(() => ann.delete("{path}/files/a"))
    power_loss()
    start([])

    is_saved = statuses(ann, path)[0] == "released"
    expect is_saved or reply.end is not :status(204)
    expect runs(ann, path)
      == if is_saved { "1 released, 2 waiting, 1 deferred" } else { "2 waiting, 2 deferred" }
  })
}
