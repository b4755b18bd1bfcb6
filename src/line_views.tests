import server/scenarios
import ./scenes {
  advance_drives, operator, put_file, recall, sign_up, wait_for_migration, with_server,
}

test "a developer sees their place in line change as the drives advance" with scenarios {
  with_server(["DRIVES=1", "MAX_PASSES=1"], () => {
    (ann, olga) = (sign_up("ann"), operator())
    _ = put_file(ann, "calm", "a", "fifteen letters")
    for name in ["a", "b", "c"] { _ = put_file(ann, "storm", name, "wind") }
    wait_for_migration()

    small = "{recall(ann, "calm")}/files"
    large = "{recall(ann, "storm", ["b", "c"])}/files"
    expect ann.get(small).json_at("items.0.wait.line")
      == `{"place":1,"passed_over":0,"max_tapes_before":1}`
    expect ann.get(large).json_at("items.1.wait.line")
      == `{"place":2,"passed_over":0,"max_tapes_before":2}`
    expect ann.get(large).int_at("items.1.wait.files_before") == 1

    _ = advance_drives(olga, steps: 2)
    late = "{recall(ann, "storm", ["a"])}/files"
    expect ann.get(small).json_at("items.0.wait.line")
      == `{"place":1,"passed_over":1,"max_tapes_before":0}`
    expect ann.get(large).json_at("items.1.wait")
      == `{"waits_for":"read","tape":2,"position":3,"files_before":0}`
    expect ann.get(late).text_at("items.0.wait.waits_for") == "next_sweep"
    expect ann.get("/status").json_at("drives")
      == `[{"drive":1,"tape":2,"head":2,"is_reading":true}]`

    // The small request now goes before the tape that's still in the drive, but doesn't fit.
    expect advance_drives(olga).text_at("stopped") == "staging_full"
    shown = ann.get("/status")
    expect shown.int_at("drives.0.tape") == 1 and shown.int_at("waiting.0.tape") == 2
    expect shown.json_at("staging") == `{"used":8,"limit":20}`
    expect shown.json_at("is_waiting_for_staging") == "true" and shown.int_at("tape_changes") == 2
  })
}
