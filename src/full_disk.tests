// Migration and the ending of holds are what make room, so they go on when the catalog's disk is
// full, however much there is to do.
import sim
import tasks
import server/rules
import server/saved_state { Tx }
import server/scenarios { TestClient, kill, main_host, power_loss, start, stored_rows, wait }
import server/store
import ./fixtures { checksum_of }
import ./main
import ./scenes {
  advance_drives, disk_paths, end_holds, Ending, fill_disk, operator, put_file, recall, roomy,
  sign_up, small_limits, staged_paths, with_server,
}
import ./state { Area, FileKey, Location, ModelFile, StagedCopy }
import ./tapes { Fingerprint, Spot }

with scenarios

fn grib(number: Int) -> Text { "gfs.t00z.pgrb2.0p25.f{number.zero_pad(4)}.grib" }

fn upload_all(client: TestClient, experiment: Str, names: [Text]) {
  statuses =
    tasks.map(names, max_tasks: 50, name => put_file(client, experiment, name, "x").status())
  expect statuses.all(status => status == 201)
}

test "many idle files go to tape while the catalog's disk is full" {
  set_time_limit(5m)
  count = each(36, 1000)
  with_server(roomy + ["IDLE_AFTER=1h"], () => {
    ann = sign_up("ann")
    upload_all(ann, "storm", List.filled_by(count, grib))
    fill_disk(ann, "storm", grib(0), spare_bytes: count)
    wait(90m)

    expect ann.get("/status").int_at("disk.used") == 0 and disk_paths().is_empty()
    listed = ann.get("/experiments/storm/files?limit=1000").body
    expect listed.count(`"location":"tape","tape":1,`) == count
  })
}

test "5,000 idle files go to tape within a minute on a full disk" {
  set_time_limit(10m)
  sim.set_max_delay(0ms)  // At the usual 2 ms a call, their syncs alone take two minutes.
  with_server(roomy + ["IDLE_AFTER=2m"], () => {
    ann = sign_up("ann")
    upload_all(ann, "storm", List.filled_by(5000, grib))
    fill_disk(ann, "storm", grib(0), spare_bytes: 5000)
    wait(2m + 1m)
    expect ann.get("/status").int_at("disk.used") == 0 and disk_paths().is_empty()
  })
}

// Uploading and staging 5,000 files takes minutes in a scene, so they're saved directly.
type JustFiles {
  files: store.Table<FileKey, ModelFile> = store.Table(),
  disk_used: Int = 0,
  staging_used: Int = 0,
}

JustFiles is store.Tables

JustFiles is saved_state.Stored {
  fn rules(_before: JustFiles, _after: JustFiles, edit _tx: Tx) {}
}

fn JustFiles.add(edit self, area: Area, number: Int, now: Moment) {
  (id, sha256) = (number.zero_pad(32), checksum_of(1))
  on_tape = tapes.fake_copy(Spot { tape: 1, position: number + 1 }, Fingerprint { size: 1, sha256 })
  location: Location = if area is :disk {
    :disk(id)
  } else {
    :in_staging(StagedCopy { id, sha256 }, on_tape)
  }

  @files.put(("storm", grib(number)), ModelFile { size: 1, sha256, last_used: now, location })
  if area is :disk { @disk_used += 1 } else { @staging_used += 1 }
}

fn save_files(area: Area) {
  catalog = saved_state.Database<JustFiles>.new()
  with saved_state.Store = catalog.open() {
    catalog.change(rules.no_caller(), (state, tx) => {
      for number in 0..5000 { state.add(area, number, tx.now) }
    })
  }
}

fn save_files_or_serve() -> u8 {
  area = Area.from_name(Env.get("SAVE_FILES") else "") else return main.main()
  save_files(area) catch _ { panic("the files should be saved") }
  0
}

// The scene is given Ann, Olga, and Ann's recall of 5,000 files that are ready in this area.
fn with_largest_recall_on_full_disk(area: Area, scene: fn(TestClient, TestClient, Text)) {
  settings = small_limits + roomy + ["IDLE_AFTER=100h", "HOLD_FOR=1h", "SAVE_FILES={area.name}"]
  scenarios.run(save_files_or_serve, settings: settings, () => {
    folder = if area is :disk { "disk" } else { "data/staging" }
    main_host().edit_disk(disk => {
      for number in 0..5000 { disk.files["{folder}/{number.zero_pad(32)}"] = ['x'] }
    })

    start(["SAVE_FILES=no"])
    (ann, olga) = (sign_up("ann"), operator())
    path = recall(ann, "storm")
    expect ann.get(path).int_at("files.ready") == 5000
    fill_disk(ann, "storm", grib(0))
    scene(ann, olga, path)
  })
}

test "all the holds of the largest recall expire while the catalog's disk is full" {
  set_time_limit(10m)
  with_largest_recall_on_full_disk(:disk, (ann, _, path) => {
    wait(70m)
    expect ann.get(path).int_at("files.expired") == 5000
  })
}

test "the largest recall can be ended while the catalog's disk is full, which empties staging" {
  set_time_limit(10m)
  ending = each(Ending.deleted, :deleted_by_operator, :owner_left)
  with_largest_recall_on_full_disk(:staging, (ann, olga, path) => {
    end_holds(ending, ann, olga, path, hold_for: 1h)
    wait(1m)
    expect olga.get(path).status() == 404
    expect olga.get("/status").int_at("staging.used") == 0 and staged_paths().is_empty()
  })
}

test "a delete that draws on the reserve can be repeated with its idempotency key" {
  set_time_limit(10m)
  with_largest_recall_on_full_disk(:disk, (ann, _, path) => {
    keyed = ann.with_header("idempotency-key", "delete the storm")
    for _ in 0..2 { expect keyed.delete(path).status() == 204 }
    expect ann.delete(path).status() == 404
  })
}

type Count = Int where 1 <= it <= 400
type NameSize = Int where 3 <= it <= 255
type Stop = cleanly | killed | power_cut

fn restart(stop: Stop) {
  match stop {
    :cleanly => {}
    :killed => kill()
    :power_cut => power_loss()
  }

  start([])
}

data Holdings { staged: Count, on_disk: Count, name_size: NameSize, defers_half: Bool }

fn expect_room_is_made(holdings: Holdings, stop: Stop?, ending: Ending) {
  Holdings { staged, on_disk, name_size, defers_half } = holdings
  experiment = "e".repeat(name_size)
  names = List.filled_by(staged + on_disk, number => number.zero_pad(name_size))
  share = if defers_half { staged.ceil_div(2) } else { staged }
  with_server(roomy + ["HOLD_FOR=2m", "SHARE_BYTES={share}"], () => {
    (ann, olga) = (sign_up("ann"), operator())
    upload_all(ann, experiment, names[..staged])
    wait(30s)
    upload_all(ann, experiment, names[staged..])
    path = recall(ann, experiment)
    _ = advance_drives(olga, steps: 1000)
    fill_disk(ann, experiment, names[0], spare_bytes: on_disk)
    if stop is some(how) { restart(how) }
    expect ann.get(path).int_at("files.ready") == on_disk + share

    end_holds(ending, ann, olga, path, hold_for: 2m)
    wait(1m)
    status = olga.get("/status")
    expect status.int_at("disk.used") == 0 and status.int_at("staging.used") == 0
    expect disk_paths().is_empty() and staged_paths().is_empty()
    expect stored_rows("loose_copies").is_empty()
    expect operator().delete(path).status()
      == if ending is :released | :expired { 204 } else { 404 }
  })
}

test "whatever is held when the disk fills, and however that ends, all of it is left only on tape" (
  holdings: Holdings,
  stop: Stop?,
  ending: Ending,
) {
  set_time_limit(10m)
  expect_room_is_made(holdings, stop, ending)
}

test "room is made on a full disk for many files with the longest names" {
  set_time_limit(10m)
  holdings = Holdings { staged: 400, on_disk: 200, name_size: 255, defers_half: true }
  expect_room_is_made(holdings, none, each(Ending.all))
}

test "room is made after a restart on a full disk, when the catalog has to be written out again" {
  set_time_limit(10m)
  holdings = Holdings { staged: 249, on_disk: 246, name_size: 7, defers_half: true }
  expect_room_is_made(holdings, each(Stop.all), :owner_left)
}

test "recalls that end at the same time, as files migrate, can all draw on the reserve" {
  set_time_limit(10m)
  experiment = "e".repeat(255)
  names = List.filled_by(480, number => number.zero_pad(255))
  with_server(roomy, () => {
    (ann, olga) = (sign_up("ann"), operator())
    upload_all(ann, experiment, names)
    paths = List.filled_by(8, at => recall(ann, experiment, names[at * 60..]))
    wait(30s)
    fill_disk(ann, experiment, names[0], spare_bytes: names.size)

    _ = tasks.map_index(paths.size, at => {
      end_holds(if at % 2 == 0 { :released } else { :deleted }, ann, olga, paths[at], hold_for: 5m)
    })

    wait(1m)
    expect olga.get("/status").int_at("disk.used") == 0 and disk_paths().is_empty()
  })
}
