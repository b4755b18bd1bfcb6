import server/scenarios { checkpoint, kill, start }
import ./scenes {
  advance_drives, operator, put_file, recall, sign_up, statuses, wait_for_migration, with_server,
}

with scenarios

test "a recall goes on after a restart with fewer drives" {
  with_server(["STAGING_BYTES=30"], () => {
    (ann, olga) = (sign_up("ann"), operator())
    for experiment in ["calm", "storm"] { _ = put_file(ann, experiment, "a", "fifteen letters") }
    wait_for_migration()
    paths = [recall(ann, "calm"), recall(ann, "storm")]
    expect advance_drives(olga, steps: 2).int_at("events.1.drive") == 2

    kill()
    start(["DRIVES=1"])
    expect ann.get("/status").int_at("waiting.0.tape") == 2
    _ = advance_drives(olga)
    expect paths.all(path => statuses(ann, path) == ["ready"])
  })
}

test "the server won't start with too little room for what it has" {
  with_server(() => {
    ann = sign_up("ann")
    for name in ["a", "b"] { _ = put_file(ann, "storm", name, "wind") }
    wait_for_migration()
    _ = recall(ann, "storm")
    _ = advance_drives(operator())
    _ = put_file(ann, "storm", "c", "sleet")

    kill()
    (setting, reason) = each(
      ("STAGING_BYTES=7", "8 bytes are staged"),
      ("STAGING_BYTES=4", "STAGING_BYTES: a stored file has 5 bytes"),
      ("TAPE_BYTES=4", "TAPE_BYTES: a stored file has 5 bytes"),
    )
    since = checkpoint()
    start([setting])
    expect since.exit_codes() == [2] and since.was_logged(reason)

    start(["STAGING_BYTES=8", "TAPE_BYTES=5"])
    expect ann.get("/status").json_at("staging") == `{"used":8,"limit":8}`
  })
}
