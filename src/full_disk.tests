// Migration and the ending of holds are what make room, so they go on when the catalog's disk is
// full, however much there is to do.
import tasks
import server/rules
import server/saved_state { Tx }
import server/scenarios { TestClient, becomes_true, main_host, start, wait }
import server/store
import ./fixtures { checksum_of }
import ./main
import ./scenes {
  disk_paths, fill_disk, operator, put_file, recall, sign_up, small_limits, staged_paths,
  with_server,
}
import ./state { Area, FileKey, Location, ModelFile, StagedCopy }
import ./tapes { Fingerprint, Spot }

with scenarios

const roomy: List<Text> = ["DISK_BYTES=100000", "TAPE_BYTES=100000", "STAGING_BYTES=100000"]

fn grib(number: Int) -> Text { "gfs.t00z.pgrb2.0p25.f{number.zero_pad(4)}.grib" }

fn upload_gribs(client: TestClient, count: Int) {
  _ = tasks.map_index(count, max_tasks: 50, number => {
    expect put_file(client, "storm", grib(number), "x").status() == 201
  })
}

test "many idle files go to tape while the catalog's disk is full" {
  set_time_limit(5m)
  count = each(36, 1000)
  with_server(roomy + ["IDLE_AFTER=1h"], () => {
    ann = sign_up("ann")
    upload_gribs(ann, count)
    fill_disk(ann, "storm", grib(0), spare_bytes: count)
    wait(90m)

    expect ann.get("/status").int_at("disk.used") == 0 and disk_paths().is_empty()
    listed = ann.get("/experiments/storm/files?limit=1000").body
    expect listed.count(`"location":"tape","tape":1,`) == count
  })
}

// Uploading and staging 5,000 files takes minutes in a scene, so they're saved directly.
type JustFiles {
  files: store.Table<FileKey, ModelFile> = store.Table(),
  disk_used: Int = 0,
  staging_used: Int = 0,
}

JustFiles is store.Tables

JustFiles is saved_state.Stored {
  fn rules(_before: JustFiles, _after: JustFiles, edit _tx: Tx) {}
}

fn JustFiles.add(edit self, area: Area, number: Int, now: Moment) {
  (id, sha256) = (number.zero_pad(32), checksum_of(1))
  on_tape = tapes.fake_copy(Spot { tape: 1, position: number + 1 }, Fingerprint { size: 1, sha256 })
  location: Location = if area is :disk {
    :disk(id)
  } else {
    :in_staging(StagedCopy { id, sha256 }, on_tape)
  }

  @files.put(("storm", grib(number)), ModelFile { size: 1, sha256, last_used: now, location })
  if area is :disk { @disk_used += 1 } else { @staging_used += 1 }
}

fn save_files(area: Area) {
  catalog = saved_state.Database<JustFiles>.new()
  with saved_state.Store = catalog.open() {
    catalog.change(rules.no_caller(), (state, tx) => {
      for number in 0..5000 { state.add(area, number, tx.now) }
    })
  }
}

fn save_files_or_serve() -> u8 {
  area = Area.from_name(Env.get("SAVE_FILES") else "") else return main.main()
  save_files(area) catch _ { panic("the files should be saved") }
  0
}

// The scene is given Ann, Olga, and Ann's recall of 5,000 files that are ready in this area.
fn with_largest_recall_on_full_disk(area: Area, scene: fn(TestClient, TestClient, Text)) {
  settings = small_limits + roomy + ["IDLE_AFTER=100h", "HOLD_FOR=1h", "SAVE_FILES={area.name}"]
  scenarios.run(save_files_or_serve, settings: settings, () => {
    folder = if area is :disk { "disk" } else { "data/staging" }
    main_host().edit_disk(disk => {
      for number in 0..5000 { disk.files["{folder}/{number.zero_pad(32)}"] = ['x'] }
    })

    start(["SAVE_FILES=no"])
    (ann, olga) = (sign_up("ann"), operator())
    path = recall(ann, "storm")
    expect ann.get(path).int_at("files.ready") == 5000
    fill_disk(ann, "storm", grib(0))
    scene(ann, olga, path)
  })
}

test "all the holds of the largest recall expire while the catalog's disk is full" {
  set_time_limit(10m)
  with_largest_recall_on_full_disk(:disk, (ann, _, path) => {
    wait(70m)
    expect ann.get(path).int_at("files.expired") == 5000
  })
}

type Ending = deleted | deleted_by_operator | owner_left

test "the largest recall can be ended while the catalog's disk is full, which empties staging" {
  set_time_limit(10m)
  ending = each(Ending.all)
  with_largest_recall_on_full_disk(:staging, (ann, olga, path) => {
    match ending {
      :deleted => expect ann.delete(path).status() == 204
      :deleted_by_operator => expect olga.delete(path).status() == 204
      :owner_left => expect ann.delete("/me").status() == 204
    }

    wait(1m)
    expect olga.get(path).status() == 404
    expect olga.get("/status").int_at("staging.used") == 0 and staged_paths().is_empty()
  })
}
