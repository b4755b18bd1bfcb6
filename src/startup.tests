import server/scenarios { TestClient, anonymous, checkpoint, kill, start }
import ./scenes {
  advance_drives, file_path, operator, put_file, recall, sign_up, statuses, steps_of,
  wait_for_migration, with_server,
}

with scenarios

test "a recall goes on after a restart with fewer drives" {
  with_server(["STAGING_BYTES=30"], () => {
    (ann, olga) = (sign_up("ann"), operator())
    for experiment in ["calm", "storm"] { _ = put_file(ann, experiment, "a", "fifteen letters") }
    wait_for_migration()
    paths = [recall(ann, "calm"), recall(ann, "storm")]
    expect advance_drives(olga, steps: 2).int_at("events.1.drive") == 2

    kill()
    start(["DRIVES=1"])
    expect ann.get("/status").int_at("waiting.0.tape") == 2
    _ = advance_drives(olga)
    expect paths.all(path => statuses(ann, path) == ["ready"])
  })
}

test "the server won't start with too little room for what it has" {
  with_server(() => {
    ann = sign_up("ann")
    for name in ["a", "b"] { _ = put_file(ann, "storm", name, "wind") }
    wait_for_migration()
    _ = recall(ann, "storm")
    _ = advance_drives(operator())
    _ = put_file(ann, "storm", "c", "sleet")

    kill()
    (setting, reason) = each(
      ("STAGING_BYTES=7", "8 bytes are staged"),
      ("STAGING_BYTES=4", "STAGING_BYTES: a stored file has 5 bytes"),
      ("TAPE_BYTES=4", "TAPE_BYTES: a stored file has 5 bytes"),
    )
    since = checkpoint()
    start([setting])
    expect since.exit_codes() == [2] and since.was_logged(reason)

    start(["STAGING_BYTES=8", "TAPE_BYTES=5"])
    expect ann.get("/status").json_at("staging") == `{"used":8,"limit":8}`
  })
}

test "a restart with a new OPERATOR_PASSWORD doesn't change the operator's password" {
  with_server(["OPERATOR_PASSWORD=a long password"], () => {
    start(["OPERATOR_PASSWORD=another long password"])
    expect anonymous().post("/login", "name=olga&password=a+long+password", :form).status() == 200
    expect anonymous().post("/login", "name=olga&password=another+long+password", :form).status()
      == 401
  })
}

// Uploads a file, and returns the tape and the position that it's migrated to.
fn migrated_to(client: TestClient, name: Str, size: Int) -> (Int, Int) {
  _ = put_file(client, "storm", name, "x".repeat(size))
  wait_for_migration()
  file = client.get(file_path("storm", name))
  (file.int_at("tape"), file.int_at("position"))
}

test "a tape keeps its capacity after a restart with larger tapes" {
  with_server(["TAPE_BYTES=20", "STAGING_BYTES=100"], () => {
    ann = sign_up("ann")
    expect migrated_to(ann, "a", size: 15) == (1, 1)

    start(["TAPE_BYTES=100"])
    expect migrated_to(ann, "b", size: 10) == (2, 1)
    expect migrated_to(ann, "c", size: 90) == (2, 2)
  })
}

test "a waiting tape keeps its limit on passes after a restart with a higher one" {
  with_server(["TAPE_BYTES=10", "DRIVES=1", "MAX_PASSES=0"], () => {
    ann = sign_up("ann")
    for experiment in ["calm", "storm"] { _ = put_file(ann, experiment, "a", "north wind") }
    wait_for_migration()
    _ = recall(ann, "calm")

    start(["MAX_PASSES=3"])
    _ = recall(ann, "storm", urgent: true)
    status = ann.get("/status")
    for at, (tape, most) in [(1, 0), (2, 4)] {
      expect status.int_at("waiting.{at}.tape") == tape
      expect status.int_at("waiting.{at}.line.max_tapes_before") == most
    }

    expect steps_of(advance_drives(operator())) == ["mount 1", "a", "mount 2", "a", "nothing_to_do"]
  })
}
