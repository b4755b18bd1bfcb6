// The limit on staging holds for the folder itself, with its unfinished and freed copies.
import server/scenarios { main_host }
import ./scenes {
  advance_drives, get_file, operator, put_file, recall, sign_up, staged_paths, statuses,
  wait_for_migration, with_server,
}

with scenarios

fn folder_bytes() -> Int {
  paths = staged_paths()
  main_host().edit_disk(disk => paths.sum(path => disk.files.get(path)?.size else 0))
}

// These can't be deleted, and all others can.
fn set_stuck(paths: [Text]) {
  main_host().edit_disk(disk => { disk.denied = paths })
}

// test/staging_churn.stet has this with a file of 10 MB.
test "a file that's recalled over and over never overfills the folder, even if a copy is stuck" {
  with_server(["STAGING_BYTES=10"], () => {
    (ann, olga) = (sign_up("ann"), operator())
    _ = put_file(ann, "storm", "a", "north wind")
    wait_for_migration()
    for _ in 0..30 {
      path = recall(ann, "storm")
      _ = advance_drives(olga, steps: 5)
      expect folder_bytes() <= 10 and get_file(ann, "storm", "a").status() == 200
      expect ann.delete(path).status() == 204
    }

    last = recall(ann, "storm")
    _ = advance_drives(olga)
    set_stuck(staged_paths())
    _ = ann.delete(last)
    next = recall(ann, "storm")
    expect advance_drives(olga).text_at("stopped") == "staging_full"
    expect statuses(ann, next) == ["waiting"] and ann.get("/status").int_at("staging.used") == 0

    set_stuck([])
    _ = advance_drives(olga)
    expect statuses(ann, next) == ["ready"] and folder_bytes() == 10
  })
}
