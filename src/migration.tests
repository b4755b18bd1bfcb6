import server/scenarios {
  TestClient, becomes_true, checkpoint, count_files_containing, power_loss, read_file, remove_file,
  set_disk_fault, start, wait, write_file,
}
import ./fixtures { add_file }
import ./limits { Limits }
import ./scenes {
  disk_paths, file_path, fill_disk, get_file, location_of, put_file, sign_up, tape_path,
  wait_for_migration, with_server,
}

with scenarios

fn tape_of(client: TestClient, experiment: Str, name: Str) -> Int {
  client.get(file_path(experiment, name)).int_at("tape")
}

test "an idle file moves to tape, which frees the fast disk" {
  with_server(["DISK_BYTES=10"], () => {
    ann = sign_up("ann")
    _ = put_file(ann, "storm", "a", "north wind")
    expect put_file(ann, "storm", "b", "rain").status() == 507

    wait_for_migration()
    expect location_of(ann, "storm", "a") == "tape"
    expect read_file(tape_path(ann, "storm", "a")) == "north wind"
    expect count_files_containing("north wind") == 1
    expect get_file(ann, "storm", "a").text_at("error") == "on_tape"
    expect put_file(ann, "storm", "b", "rain").status() == 201
  })
}

test "an idle file moves to tape while the disk is full, since that's what makes room" {
  with_server(["IDLE_AFTER=2m"], () => {
    ann = sign_up("ann")
    _ = put_file(ann, "storm", "a", "wind")
    fill_disk(ann, "storm", "a", spare_bytes: 100)
    wait(3m)
    expect location_of(ann, "storm", "a") == "tape" and disk_paths().is_empty()
  })
}

test "a file that's in use stays on disk, and keeps its room on its experiment's tape" {
  with_server(() => {
    ann = sign_up("ann")
    for name in ["idle", "busy"] { _ = put_file(ann, "storm", name, "8 bytes.") }
    wait(2s)
    _ = put_file(ann, "calm", "a", "8 bytes.")
    for _ in 0..4 {
      wait(5s)
      expect get_file(ann, "storm", "busy").status() == 200
    }

    expect tape_of(ann, "storm", "idle") == 1 and tape_of(ann, "calm", "a") == 2
    wait_for_migration()
    expect tape_of(ann, "storm", "busy") == 1
  })
}

test "small experiments share a tape, and one that's larger than a tape fills several" {
  with_server(() => {
    ann = sign_up("ann")
    for (experiment, files) in [("a", 1), ("b", 3), ("c", 2), ("d", 4)] {
      for i in 0..files { _ = put_file(ann, experiment, "f{i}", "sleet.") }
      wait_for_migration()
    }

    expect tape_of(ann, "a", "f0") == 1
    expect ["f0", "f1", "f2"].map(name => tape_of(ann, "b", name)) == [2, 2, 2]
    expect ["f0", "f1"].map(name => tape_of(ann, "c", name)) == [1, 1]
    expect ["f0", "f1", "f2", "f3"].map(name => tape_of(ann, "d", name)) == [3, 3, 3, 4]
  })
}

type Experiment = calm | storm | thaw
type FileSize = Int where 0 <= it <= 10
type Sizes = List<FileSize> where it.size <= 8
type Batches = List<(Experiment, Sizes)> where it.size <= 16

fn place_all(edit state: State, experiment: Str) {
  while state.files.count_by(it => it.unplaced, experiment) > 0 {
    assign_spots(edit state, experiment)
  }
}

fn tapes_holding(state: State, experiment: Str) -> Set<Int> {
  Set.of(state.files.all().under(experiment).values().filter_map(file => file.spot()?.tape))
}

fn bytes_on(state: State, tape: Int) -> Int {
  state.files.all().values().filter(file => file.spot()?.tape == tape).sum(file => file.size)
}

test "whatever is uploaded, an experiment takes no more tapes than it has to" (batches: Batches) {
  var state = State { limits: Limits { tape_bytes: 10 } }
  for (experiment, sizes) in batches {
    earlier = tapes_holding(state, experiment.name)
    fits_with_earlier = earlier.any(tape => bytes_on(state, tape) + sizes.sum() <= 10)
    for size in sizes {
      add_file(edit state, (experiment.name, "{state.files.size()}"), size)
    }

    place_all(edit state, experiment.name)

    now = tapes_holding(state, experiment.name)
    if fits_with_earlier { expect now == earlier }
    if sizes.sum() <= 10 { expect now.size <= earlier.size + 1 }
    expect now.all(tape => bytes_on(state, tape) <= 10)
  }
}

test "an experiment stays together when it takes several changes to place" {
  var state = State { limits: Limits { tape_bytes: 2000 } }
  add_file(edit state, ("calm", "a"), 900)
  place_all(edit state, "calm")
  for i in 0..full_disk.max_rows_per_change + 200 { add_file(edit state, ("storm", "{i}"), 1) }
  place_all(edit state, "storm")
  expect tapes_holding(state, "storm").keys() == [2]
}

test "a file whose tape can't be written stays on disk until it can, and others go on" {
  with_server(() => {
    ann = sign_up("ann")
    write_file("tapes/T000001", "a file in the way of the tape's folder")
    since = checkpoint()
    for experiment in ["calm", "storm"] { _ = put_file(ann, experiment, "a", "fifteen letters") }
    wait(6m)
    expect since.was_logged("couldn't migrate")
    expect get_file(ann, "calm", "a").body == "fifteen letters"
    expect location_of(ann, "storm", "a") == "tape"

    remove_file("tapes/T000001")
    wait(6m)
    expect location_of(ann, "calm", "a") == "tape"
  })
}

test "whatever fails during a migration, the file is whole on disk or on tape" {
  set_time_limit(5m)
  with_server(["IDLE_AFTER=2s"], () => {
    ann = sign_up("ann")
    _ = put_file(ann, "storm", "a", "north wind")
    simulate(() => wait(4s))
    power_loss()
    start(["IDLE_AFTER=1000h"])
    if location_of(ann, "storm", "a") == "tape" {
      expect read_file(tape_path(ann, "storm", "a")) == "north wind"
    } else {
      expect get_file(ann, "storm", "a").body == "north wind"
    }
  })
}

test "a disk copy isn't dropped if the tape copy reads back wrong" {
  with_server(() => {
    ann = sign_up("ann")
    checksum = put_file(ann, "storm", "a", "north wind").text_at("sha256")

    // Slow syncs leave time to damage the copy between its write and its verification.
    since = checkpoint()
    set_disk_fault(:slow(2s))
    path = "tapes/T000001/00000001-{checksum}"
    expect becomes_true(1m, () => read_file(path) is not none)
    write_file(path, "south wind")
    set_disk_fault(:ok)

    wait_for_migration()
    expect since.was_logged("wrong contents")
    expect get_file(ann, "storm", "a").body == "north wind"

    wait(6m)
    expect location_of(ann, "storm", "a") == "tape" and read_file(path) == "north wind"
  })
}

test "a damaged disk copy stays on disk, and never replaces a good tape copy" {
  with_server(() => {
    ann = sign_up("ann")
    checksum = put_file(ann, "storm", "a", "north wind").text_at("sha256")

    // As if an earlier migration had been cut short after its write.
    path = "tapes/T000001/00000001-{checksum}"
    write_file(path, "north wind")
    write_file(disk_paths()[0], "south wind")
    wait_for_migration()
    expect location_of(ann, "storm", "a") == "disk" and read_file(path) == "north wind"
  })
}

test "a file that can't be migrated doesn't hold up a later one" {
  with_server(["IDLE_AFTER=1s"], () => {
    ann = sign_up("ann")
    since = checkpoint()
    _ = put_file(ann, "storm", "a", "north wind")
    [path] = disk_paths() else panic("there's one copy")
    write_file(path, "south wind")
    expect becomes_true(5s, () => since.was_logged("couldn't migrate"))

    _ = put_file(ann, "storm", "b", "heavy rain")
    wait(5s)
    expect location_of(ann, "storm", "b") == "tape" and location_of(ann, "storm", "a") == "disk"

    write_file(path, "north wind")
    wait(6m)
    expect location_of(ann, "storm", "a") == "tape"
  })
}

test "whichever files fail to migrate, each waits its own five minutes, and no other waits" {
  set_time_limit(5m)
  files = [("a", each(false, true)), ("b", each(false, true)), ("c", each(false, true))]
  with_server(["IDLE_AFTER=1s"], () => {
    ann = sign_up("ann")
    for (name, fails_at_first) in files {
      earlier = disk_paths()
      _ = put_file(ann, "storm", name, "wind")
      [path] = disk_paths().filter(it => not earlier.has(it)) else panic("there's one new copy")
      if fails_at_first { remove_file(path) }
      wait(5s)
      expect (location_of(ann, "storm", name) == "disk") == fails_at_first
      if fails_at_first { write_file(path, "wind") }
      wait(15s)
    }

    // They were tried 20 s apart. This is just short of five minutes after the first.
    wait(235s)
    for (name, fails_at_first) in files {
      expect (location_of(ann, "storm", name) == "disk") == fails_at_first
      wait(20s)
      expect location_of(ann, "storm", name) == "tape"
    }
  })
}
