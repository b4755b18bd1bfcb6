import server/scenarios { TestClient, kill, start, wait }
import ./fixtures { archive, ask }
import ./limits { Limits }
import ./scenes {
  advance_drives, end_holds, Ending, fill_disk, operator, put_file, recall, set_free_bytes,
  set_share, share_of, sign_up, wait_for_migration, with_server,
}

with scenarios

// Ann's first recall is of a file that takes her whole share. Behind it, 98 recalls of 60 small
// files are deferred, which is more than one change lets in. The scene is given that first recall.
fn with_backlog(scene: fn(TestClient, Text)) {
  with_server(["SHARE_BYTES=100", "STAGING_BYTES=100", "TAPE_BYTES=200"], () => {
    ann = sign_up("ann")
    for name in ["a", "b"] { _ = put_file(ann, "large", name, "x".repeat(100)) }
    for number in 0..60 { _ = put_file(ann, "small", "{number}", "x") }
    wait_for_migration()

    large = recall(ann, "large", ["a"])
    for _ in 0..98 { _ = recall(ann, "small") }
    expect share_of(ann) == `{"member":"ann","used":100,"limit":100,"deferred":60}`
    scene(ann, large)
  })
}

type Room = released | deleted | expired | raised | restarted

test "more files than one change can take are all let in, before the reply if there is one" {
  set_time_limit(5m)
  room = each(Room.all)
  with_backlog((ann, large) => {
    match room {
      :released => expect ann.delete("{large}/files/a").status() == 204
      :deleted => expect ann.delete(large).status() == 204
      :expired => {
        _ = advance_drives(operator())
        wait(5m + 2s)
      }
      :raised => expect set_share(operator(), "ann", 160).status() == 204
      :restarted => start(["SHARE_BYTES=160"])
    }

    expect ann.get("/shares").int_at("items.0.deferred") == 0
    expect ann.get("/recalls").int_at("items.97.files.waiting") == 60
  })
}

test "files that are being let in survive a kill, and nobody's reply waits for them but Ann's" {
  set_time_limit(5m)
  with_backlog((ann, large) => {
    bo = sign_up("bo")
    _ = ann.with_timeout(20ms).delete(large)
    other = "/recalls/{ann.get("/recalls").text_at("items.0.id")}"
    expect bo.with_timeout(20ms).delete(other).status() == 404

    kill()
    start([])
    expect share_of(ann) == `{"member":"ann","used":60,"limit":100,"deferred":0}`
  })
}

test "a change lets in one batch, and a new recall doesn't get ahead of the rest" {
  var state = archive(Limits { share_bytes: 1 }, [List.filled(61, 1), [1]])
  for number in 0..99 {
    ask(edit state, number.zero_pad(2), 1, List.filled_by(61, i => i + 1))
  }

  state.limits.share_bytes = none
  shares.settle(edit state, ["ann"], [])
  expect state.used_by("ann") == 52 and state.deferred_files("ann") == 9

  ask(edit state, "99", 2, [1])
  expect state.deferred_files("ann") == 0
  expect state.waiting.entries.map(entry => entry.tape) == [1, 2]
}

test "on a full disk a hold still ends, and the files that it made room for follow once they can" {
  set_time_limit(5m)
  ending = each(Ending.released, :deleted, :expired)
  with_backlog((ann, large) => {
    olga = operator()
    _ = advance_drives(olga)
    fill_disk(olga, "large", "a")
    wait(2s)

    end_holds(ending, ann, olga, large, hold_for: 5m)
    expect ann.get("/status").int_at("staging.used") == 0
    set_free_bytes(1 << 30)
    wait(2m)
    expect share_of(ann) == `{"member":"ann","used":60,"limit":100,"deferred":0}`
  })
}

test "an urgent recall that takes many files past one that doesn't fit waits for them all" {
  set_time_limit(5m)
  with_server(["SHARE_BYTES=100", "STAGING_BYTES=100", "TAPE_BYTES=200"], () => {
    ann = sign_up("ann")
    _ = put_file(ann, "large", "a", "x")
    _ = put_file(ann, "large", "b", "x".repeat(100))
    for number in 0..60 { _ = put_file(ann, "small", "{number}", "x") }
    wait_for_migration()

    _ = recall(ann, "large")
    for _ in 0..98 { _ = recall(ann, "small") }
    expect share_of(ann) == `{"member":"ann","used":1,"limit":100,"deferred":61}`
    _ = recall(ann, "small", urgent: true)
    expect share_of(ann) == `{"member":"ann","used":61,"limit":100,"deferred":1}`
  })
}
