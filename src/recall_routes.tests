import server/scenarios { anonymous, count_files_containing, stored_rows, wait }
import server/two_worlds
import ./scenes {
  advance_drives, end_holds, Ending, fill_disk, location_of, operator, put_file, recall, sign_up,
  statuses, wait_for_migration, with_server,
}

with scenarios

test "a file on tape waits, and one on disk is ready and stays there until its hold ends" {
  with_server(() => {
    ann = sign_up("ann")
    _ = put_file(ann, "storm", "old", "wind")
    wait_for_migration()
    for name in ["new", "newer"] { _ = put_file(ann, "storm", name, "rain") }

    path = recall(ann, "storm")
    expect statuses(ann, path) == ["ready", "ready", "waiting"]
    expect ann.get(path).int_at("files.ready") == 2
    expect ann.get("{path}/files").is_time_near("items.0.held_until", 5m)

    expect ann.delete("{path}/files/newer").status() == 204
    wait(4m)
    expect location_of(ann, "storm", "new") == "disk"
      and location_of(ann, "storm", "newer") == "tape"
    wait(2m)
    expect statuses(ann, path) == ["expired", "released", "waiting"]
    expect location_of(ann, "storm", "new") == "tape"
  })
}

test "a recall has to name files that exist" {
  with_server(() => {
    ann = sign_up("ann")
    _ = put_file(ann, "storm", "a", "wind")
    expect ann.post("/recalls", `{"experiment":"calm"}`).status() == 404
    expect ann.post("/recalls", `{"experiment":"storm","files":[]}`).status() == 400
    expect ann.post("/recalls", `{"experiment":"storm","files":["a","b"]}`).text_at("field")
      == "files[1]"
    expect ann.get("/recalls").int_at("items.size") == 0
  })
}

test "only its owner and the operators can see or end a recall" {
  with_server(() => {
    (ann, bo, olga) = (sign_up("ann"), sign_up("bo"), operator())
    _ = put_file(ann, "storm", "a", "wind")
    path = recall(ann, "storm")
    expect bo.get("/recalls").int_at("items.size") == 0
    for reply in [
      bo.get(path),
      bo.get("{path}/files"),
      bo.delete("{path}/files/a"),
      bo.delete(path),
    ] {
      expect reply.status() == 404
    }

    expect olga.get("/recalls").text_at("items.0.owner") == "ann"
    expect olga.delete(path).status() == 204 and ann.get(path).status() == 404
  })
}

// The drives and the line are shared, so the file here is one that's on disk. A 5xx's id
// counts everyone's requests, so in the other world Ann sends one too, which is refused.
test "a member can't tell that another has a recall" {
  set_time_limit(5m)
  two_worlds.run(
    scene => with_server(["IDLE_AFTER=1000h"], scene),
    worlds => {
      (ann, bo) = (sign_up("ann"), sign_up("bo"))
      _ = put_file(ann, "storm", "a", "wind")
      _ = recall(bo, "storm")
      _ = worlds.secretly_either(
        owner: ann,
        outsiders: [bo, anonymous()],
        () => ann.post("/recalls", `{"experiment":"storm"}`),
        () => ann.post("/recalls", `{"experiment":"calm"}`),
      )
      worlds.also_get(["/recalls?limit=1"])
    },
  )
}

test "a member who leaves takes their recalls along, but not their files" {
  with_server(() => {
    (ann, bo) = (sign_up("ann"), sign_up("bo"))
    _ = put_file(ann, "storm", "a", "wind")
    _ = recall(ann, "storm")
    expect ann.delete("/me").status() == 204
    wait_for_migration()
    expect stored_rows("wants").is_empty() and location_of(bo, "storm", "a") == "tape"
  })
}

test "a hold can be released, or expire, while the disk is full" {
  with_server(() => {
    ann = sign_up("ann")
    for name in ["a", "b"] { _ = put_file(ann, "storm", name, "wind") }
    path = recall(ann, "storm")
    fill_disk(ann, "storm", "b")

    expect ann.delete("{path}/files/a").status() == 204
    wait(6m)
    expect statuses(ann, path) == ["released", "expired"]
  })
}

test "however a file's last hold ends, a full disk gets its space back" {
  set_time_limit(5m)
  (is_staged, ending) = (each(false, true), each(Ending.all))
  with_server(["HOLD_FOR=2m"], () => {
    (ann, olga) = (sign_up("ann"), operator())
    _ = put_file(ann, "storm", "a", "north wind")
    if is_staged { wait_for_migration() }
    path = recall(ann, "storm")
    _ = advance_drives(olga)
    fill_disk(ann, "storm", "a", spare_bytes: 100)

    end_holds(ending, ann, olga, path, hold_for: 2m)
    wait_for_migration()
    expect location_of(olga, "storm", "a") == "tape" and count_files_containing("north wind") == 1
  })
}

test "a recall of too many files is refused" {
  with_server(() => {
    ann = sign_up("ann")
    _ = put_file(ann, "storm", "a", "wind")
    body = json.object().put("experiment", "storm").put("files", List.filled_by(5001, i => "{i}"))
    expect ann.post("/recalls", body.finish()).text_at("error") == "too_many_files"
  })
}
