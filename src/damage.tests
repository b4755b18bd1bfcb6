// What happens when a download finds that a staged copy has gone bad.
import tasks
import server/scenarios {
  TestClient, checkpoint, close, main_host, power_loss, remove_file, set_disk_fault, start, wait,
  write_file,
}
import ./scenes {
  advance_drives, download_head, fill_disk, get_file, migrate_and_stage, operator, put_file, recall,
  reply_until_closed, roomy, sign_up, staged_paths, stall_download, statuses, tape_path,
  with_server,
}

with scenarios

fn staging_used(client: TestClient) -> Int { client.get("/status").int_at("staging.used") }

// Returns Ann and her recall, which holds the staged file "a" of the experiment "storm".
fn ann_holding(contents: Str) -> (TestClient, Text) {
  ann = sign_up("ann")
  _ = put_file(ann, "storm", "a", contents)
  (ann, migrate_and_stage(ann, "storm"))
}

test "a damaged staged copy is read again, once, for everyone who held it" {
  with_server(() => {
    ((ann, anns), bo) = (ann_holding("north wind"), sign_up("bo"))
    bos = recall(bo, "storm")
    write_file(staged_paths()[0], "north wine")

    expect get_file(ann, "storm", "a").status() == 503
    expect statuses(ann, anns) == ["waiting"] and statuses(bo, bos) == ["waiting"]
    expect staging_used(ann) == 0

    expect advance_drives(operator(), steps: 10).body
      == [
        `{"events":[{"action":"mount","drive":1,"tape":1,"is_tape_change":false},`,
        `{"action":"read","tape":1,"position":1,"experiment":"storm","name":"a","outcome":"staged"}],`,
        `"stopped":"nothing_to_do"}`,
      ].join("")
    expect statuses(ann, anns) == ["ready"] and statuses(bo, bos) == ["ready"]
    expect get_file(ann, "storm", "a").body == "north wind"
  })
}

test "if the tape copy is bad too, those who still held the file are told" {
  with_server(() => {
    ((ann, anns), bo, cy) = (ann_holding("north wind"), sign_up("bo"), sign_up("cy"))
    (bos, cys) = (recall(bo, "storm"), recall(cy, "storm"))
    _ = cy.delete("{cys}/files/a")
    remove_file(staged_paths()[0])
    write_file(tape_path(ann, "storm", "a"), "north wine")

    expect get_file(bo, "storm", "a").status() == 503
    _ = advance_drives(operator())
    expect statuses(ann, anns) == ["unreadable"] and statuses(bo, bos) == ["unreadable"]
    expect statuses(cy, cys) == ["released"] and staging_used(ann) == 0
  })
}

// Long enough that the reply has begun before its end is read.
const long_size = 1_000_000

type Harm = first_byte | last_byte | shorter | longer | emptied | removed

fn do_harm(harm: Harm, path: Str, contents: Str) {
  match harm {
    :first_byte => write_file(path, "?" + contents[1..])
    :last_byte => write_file(path, contents[..contents.size - 1] + "?")
    :shorter => write_file(path, contents[1..])
    :longer => write_file(path, contents + "?")
    :emptied => write_file(path, "")
    :removed => remove_file(path)
  }
}

test "whatever the damage, and whoever finds it, each hold begins again unless it had ended" {
  set_time_limit(5m)
  (harm, size, range) = (each(Harm.all), each(10, long_size), each("", "bytes=0-199999"))
  contents = "x".repeat(size)
  with_server(roomy + ["HOLD_FOR=30s"], () => {
    ((ann, expired), stranger) = (ann_holding(contents), sign_up("bo"))
    wait(20s)
    (released, held) = (recall(ann, "storm"), recall(ann, "storm"))
    _ = ann.delete("{released}/files/a")
    wait(15s)
    do_harm(harm, staged_paths()[0], contents)

    expect get_file(stranger.with_header("range", range), "storm", "a").status() == 503

    // The hold would have run out by now.
    wait(20s)
    expect statuses(ann, held) == ["waiting"] and staging_used(ann) == 0
    expect staged_paths().is_empty()

    expect advance_drives(operator()).int_at("events.size") == 2
    expect ann.get("{held}/files").is_time_near("items.0.held_until", 30s)
    expect statuses(ann, expired) == ["expired"] and statuses(ann, released) == ["released"]
    expect get_file(ann, "storm", "a").body == contents
  })
}

fn begin_download(ann: TestClient) { stall_download(download_head(ann, "a"), staged_paths()[0]) }

test "a client that hangs up or stops reading drops nothing" {
  contents = "x".repeat(long_size)
  with_server(roomy, () => {
    (ann, path) = ann_holding(contents)
    begin_download(ann)
    if each(true, false) { close("download") }
    wait(90s)

    expect statuses(ann, path) == ["ready"]
    expect advance_drives(operator()).body == `{"events":[],"stopped":"nothing_to_do"}`
    expect get_file(ann, "storm", "a").body == contents
  })
}

test "a late report about an old copy doesn't drop a newer one" {
  contents = "x".repeat(long_size)
  with_server(roomy, () => {
    (ann, path) = ann_holding(contents)
    begin_download(ann)
    do_harm(:last_byte, staged_paths()[0], contents)
    expect get_file(ann, "storm", "a").status() == 503
    _ = advance_drives(operator())

    since = checkpoint()
    _ = reply_until_closed("download")
    expect since.was_logged("refused to send a file")
    expect statuses(ann, path) == ["ready"] and get_file(ann, "storm", "a").body == contents
  })
}

test "a copy that's cut short or changed during a download is dropped" {
  contents = "x".repeat(long_size)
  with_server(roomy, () => {
    (ann, path) = ann_holding(contents)
    begin_download(ann)
    do_harm(each(Harm.emptied, :last_byte), staged_paths()[0], contents)
    _ = reply_until_closed("download")
    expect statuses(ann, path) == ["waiting"]
  })
}

test "a file is staged again if the whole staging folder has gone" {
  with_server(() => {
    (ann, _) = ann_holding("north wind")
    [path] = staged_paths() else panic("there's one copy")
    remove_file(path)
    main_host()
      .edit_disk(disk => disk.folders.retain((folder, _) => not folder.ends_with("/staging")))
    expect get_file(ann, "storm", "a").status() == 503
    _ = advance_drives(operator())
    expect get_file(ann, "storm", "a").body == "north wind"
  })
}

test "a damaged copy is dropped while the disk is full" {
  with_server(() => {
    (ann, path) = ann_holding("north wind")
    write_file(staged_paths()[0], "north wine")
    fill_disk(ann, "storm", "a")
    expect get_file(ann, "storm", "a").status() == 503 and statuses(ann, path) == ["waiting"]
  })
}

test "when several find the damage as an operator advances, the file is read once" {
  set_time_limit(5m)
  lag = 3ms * each(0..4)
  with_server(["IDLE_AFTER=1s"], () => {
    ((ann, path), olga) = (ann_holding("north wind"), operator())
    write_file(staged_paths()[0], "north wine")
    set_disk_fault(:slow(2ms))
    rounds = simulate(only: [], () => tasks.map_index(3, i => {
      wait(lag * i)
      (get_file(ann, "storm", "a"), advance_drives(olga))
    }))

    for (download, _) in rounds {
      expect download.status() is 409 | 503 or download.body == "north wind"
    }

    expect rounds.sum(((_, advanced)) => advanced.body.count(`"action":"read"`)) == 1
    expect statuses(ann, path) == ["ready"] and staging_used(ann) == 10
  })
}

test "whatever fails during a download, a sound copy stays and a damaged one costs no recall" {
  set_time_limit(5m)
  is_sound = each(true, false)
  with_server(["IDLE_AFTER=1s", "HOLD_FOR=1000h"], () => {
    (ann, path) = ann_holding("north wind")
    if not is_sound { write_file(staged_paths()[0], "north wine") }
    reply = simulate(() => get_file(ann, "storm", "a"))
    if reply.end is :status(200) { expect reply.body == "north wind" }
    power_loss()
    start([])

    expect (get_file(ann, "storm", "a").status() == 200) == is_sound
    expect advance_drives(operator()).int_at("events.size") == if is_sound { 0 } else { 2 }
    expect statuses(ann, path) == ["ready"] and get_file(ann, "storm", "a").body == "north wind"
  })
}
