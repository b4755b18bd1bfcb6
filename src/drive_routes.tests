import server/scenarios {
  Reply, TestClient, checkpoint, count_files_containing, power_loss, remove_file, set_disk_fault,
  start, wait, write_file,
}
import ./scenes {
  advance_drives, get_file, location_of, operator, put_file, recall, set_free_bytes, sign_up,
  staged_paths, statuses, steps_of, tape_path, wait_for_migration, with_server,
}

with scenarios

// Returns Ann, whose files "a" and "b" of the experiment "storm" are on tape 1.
fn ann_with_two_on_tape() -> TestClient {
  ann = sign_up("ann")
  _ = put_file(ann, "storm", "a", "north wind")
  _ = put_file(ann, "storm", "b", "heavy rain")
  wait_for_migration()
  ann
}

test "a recalled file comes back when an operator advances the drives" {
  with_server(() => {
    ann = ann_with_two_on_tape()
    path = recall(ann, "storm", ["b"])
    expect advance_drives(ann).status() == 403
    expect advance_drives(operator()).body
      == [
        `{"events":[{"action":"mount","drive":1,"tape":1,"is_tape_change":true},`,
        `{"action":"read","tape":1,"position":2,"experiment":"storm","name":"b","outcome":"staged"}],`,
        `"stopped":"nothing_to_do"}`,
      ].join("")
    expect statuses(ann, path) == ["ready"] and get_file(ann, "storm", "b").body == "heavy rain"

    _ = ann.delete(path)
    wait(5s)
    expect location_of(ann, "storm", "b") == "tape" and count_files_containing("heavy rain") == 1
  })
}

test "an empty file goes to tape and is recalled like any other, but takes no staging space" {
  with_server(() => {
    ann = sign_up("ann")
    _ = put_file(ann, "storm", "empty", "")
    wait_for_migration()
    refused = get_file(ann, "storm", "empty")
    expect refused.status() == 409 and refused.text_at("error") == "on_tape"

    path = recall(ann, "storm")
    expect steps_of(advance_drives(operator())) == ["mount 1", "empty", "nothing_to_do"]
    expect statuses(ann, path) == ["ready"]
    download = get_file(ann, "storm", "empty")
    expect download.status() == 200 and download.body == ""
    expect ann.get("/status").int_at("staging.used") == 0
  })
}

test "a recall that's larger than staging space goes on as its files are released or expire" {
  with_server(["STAGING_BYTES=19"], () => {
    (ann, olga) = (ann_with_two_on_tape(), operator())
    path = recall(ann, "storm")
    expect advance_drives(olga).text_at("stopped") == "staging_full"
    expect statuses(ann, path) == ["ready", "waiting"]

    if each(true, false) { _ = ann.delete("{path}/files/a") } else { wait(6m) }
    expect advance_drives(olga, steps: 1).text_at("stopped") == "steps_done"
    expect get_file(ann, "storm", "a").status() == 409
      and get_file(ann, "storm", "b").body == "heavy rain"
  })
}

test "a read that would leave the catalog no room is refused, and works once there's some" {
  with_server(() => {
    (ann, olga) = (ann_with_two_on_tape(), operator())
    path = recall(ann, "storm", ["a"])
    set_free_bytes(1 << 20)
    refused = advance_drives(olga)
    expect refused.status() == 507 and refused.text_at("error") == "full"
    expect statuses(ann, path) == ["waiting"]

    set_free_bytes(2 << 20)
    _ = advance_drives(olga)
    expect statuses(ann, path) == ["ready"]
  })
}

test "a damaged tape copy is never served, and can be recalled again once it's mended" {
  with_server(() => {
    (ann, olga) = (ann_with_two_on_tape(), operator())
    on_tape = tape_path(ann, "storm", "a")
    damage: Text? = each(none, "north", "south wind", "north winds")
    if damage is some(text) { write_file(on_tape, text) } else { remove_file(on_tape) }

    path = recall(ann, "storm")
    expect advance_drives(olga).text_at("events.1.outcome") == "unreadable"
    expect statuses(ann, path) == ["unreadable", "ready"]
      and get_file(ann, "storm", "a").status() == 409

    write_file(on_tape, "north wind")
    _ = recall(ann, "storm", ["a"])
    _ = advance_drives(olga)
    expect get_file(ann, "storm", "a").body == "north wind"
    wait(2s)
    expect staged_paths().size == 2  // The bad read left nothing behind.
  })
}

fn reads_in(reply: Reply) -> Int { reply.body.count(`"action":"read"`) }

// A race's scene is kept short, so that it's run in many orders. Each order is tried with several
// lags between the callers, and the disk is slow, so that they arrive at each point of a step.
fn with_race(settings: [Text], names: [Text], scene: fn(TestClient, Duration)) {
  lag = 3ms * each(0..8)
  with_server(settings + ["IDLE_AFTER=1s"], () => {
    olga = operator()
    for name in names { _ = put_file(olga, "storm", name, "fifteen letters") }
    wait(2500ms)
    set_disk_fault(:slow(2ms))
    scene(olga, lag)
  })
}

fn later<T: Owned>(lag: Duration, call: fn() -> T) -> T {
  wait(lag)
  call()
}

test "when people recall and operators advance at the same time, each file is read once" {
  set_time_limit(5m)
  with_race(["TAPE_BYTES=30", "STAGING_BYTES=30"], ["a", "b"], (olga, lag) => {
    (ann, bo) = (sign_up("ann"), sign_up("bo"))
    reads = simulate(only: [], () => tasks.map_index(3, i => {
      _ = later(lag * i, () => recall(if i == 1 { bo } else { ann }, "storm"))
      reads_in(advance_drives(olga))
    }))

    expect reads.sum() + reads_in(advance_drives(olga)) == 2
    expect statuses(bo, "/recalls/{bo.get("/recalls").text_at("items.0.id")}") == ["ready", "ready"]
  })
}

test "operators who advance at the same time read a file once for all who wait" {
  set_time_limit(5m)
  with_race([], ["a"], (olga, lag) => {
    paths = [recall(olga, "storm"), recall(olga, "storm")]
    replies =
      simulate(only: [], () => tasks.map_index(3, i => later(lag * i, () => advance_drives(olga))))
    expect replies.sum(reads_in) == 1 and paths.all(path => statuses(olga, path) == ["ready"])
  })
}

test "operators who advance at the same time can't count on the same staging space" {
  set_time_limit(5m)
  with_race([], ["a", "b"], (olga, lag) => {
    path = recall(olga, "storm")
    replies =
      simulate(only: [], () => tasks.map_index(2, i => later(lag * i, () => advance_drives(olga))))
    expect replies.all(reply => reply.text_at("stopped") == "staging_full")
    expect replies.sum(reads_in) == 1 and statuses(olga, path).sorted() == ["ready", "waiting"]
  })
}

test "a recall that comes as another ends during a read is served" {
  set_time_limit(5m)
  with_race([], ["a"], (olga, lag) => {
    first = recall(olga, "storm")
    (advanced, deleted, second) = simulate(
      only: [],
      () => tasks.all(
        () => advance_drives(olga),
        () => later(lag, () => olga.delete(first)),
        () => later(lag, () => recall(olga, "storm")),
      ),
    )

    expect advanced.status() == 200 and deleted.status() == 204
    _ = advance_drives(olga)
    expect statuses(olga, second) == ["ready"] and olga.get("/status").int_at("staging.used") == 15
    expect get_file(olga, "storm", "a").body == "fifteen letters"
  })
}

test "whatever fails during a read, the recall finishes, unless the tape fails three times" {
  set_time_limit(5m)
  with_server(["HOLD_FOR=1000h"], () => {
    (ann, olga) = (ann_with_two_on_tape(), operator())
    path = recall(ann, "storm", ["a"])
    since = checkpoint()
    _ = simulate(() => advance_drives(olga))
    power_loss()
    start([])
    _ = advance_drives(olga)

    if since.log_lines().count(line => line.contains("couldn't read a tape copy")) < 3 {
      expect statuses(ann, path) == ["ready"]
    } else {
      expect statuses(ann, path) == ["unreadable"]
      _ = recall(ann, "storm", ["a"])
      _ = advance_drives(olga)
    }

    expect get_file(ann, "storm", "a").body == "north wind"
    wait(2s)
    expect staged_paths().size == 1
  })
}
