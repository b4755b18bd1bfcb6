// What happens when a download finds that a staged copy has gone bad.
import server/scenarios { TestClient, remove_file, wait, write_file }
import ./scenes {
  advance_drives, get_file, migrate_and_stage, operator, put_file, recall, sign_up, staged_paths,
  statuses, tape_path, with_server,
}

with scenarios

fn staging_used(client: TestClient) -> Int { client.get("/status").int_at("staging.used") }

// Returns Ann and her recall, which holds the staged file "a" of the experiment "storm".
fn with_staged(contents: Str) -> (TestClient, Text) {
  ann = sign_up("ann")
  _ = put_file(ann, "storm", "a", contents)
  (ann, migrate_and_stage(ann, "storm"))
}

test "a damaged staged copy is read again, once, for everyone who held it" {
  with_server(() => {
    ((ann, anns), bo) = (with_staged("north wind"), sign_up("bo"))
    bos = recall(bo, "storm")
    write_file(staged_paths()[0], "north wine")

    expect get_file(ann, "storm", "a").status() == 503
    expect statuses(ann, anns) == ["waiting"] and statuses(bo, bos) == ["waiting"]
    expect staging_used(ann) == 0

    expect advance_drives(operator(), steps: 10).body
      == [
        `{"events":[{"action":"mount","drive":1,"tape":1,"is_tape_change":false},`,
        `{"action":"read","tape":1,"position":1,"experiment":"storm","name":"a","outcome":"staged"}],`,
        `"stopped":"nothing_to_do"}`,
      ].join("")
    expect statuses(ann, anns) == ["ready"] and statuses(bo, bos) == ["ready"]
    expect get_file(ann, "storm", "a").body == "north wind"
  })
}

test "if the tape copy is bad too, those who still held the file are told" {
  with_server(() => {
    ((ann, anns), bo, cy) = (with_staged("north wind"), sign_up("bo"), sign_up("cy"))
    (bos, cys) = (recall(bo, "storm"), recall(cy, "storm"))
    _ = cy.delete("{cys}/files/a")
    remove_file(staged_paths()[0])
    write_file(tape_path(ann, "storm", "a"), "north wine")

    expect get_file(bo, "storm", "a").status() == 503
    _ = advance_drives(operator())
    expect statuses(ann, anns) == ["unreadable"] and statuses(bo, bos) == ["unreadable"]
    expect statuses(cy, cys) == ["released"] and staging_used(ann) == 0
  })
}

// Long enough that the reply has begun before its end is read.
const long_size = 320_000
const roomy: List<Text> = ["DISK_BYTES=1MB", "TAPE_BYTES=1MB", "STAGING_BYTES=1MB"]

type Harm = first_byte | last_byte | shorter | longer | emptied | removed

fn do_harm(harm: Harm, path: Str, contents: Str) {
  match harm {
    :first_byte => write_file(path, "?" + contents[1..])
    :last_byte => write_file(path, contents[..contents.size - 1] + "?")
    :shorter => write_file(path, contents[1..])
    :longer => write_file(path, contents + "?")
    :emptied => write_file(path, "")
    :removed => remove_file(path)
  }
}

test "whatever the damage, and whoever finds it, each hold begins again unless it had ended" {
  set_time_limit(5m)
  (harm, size, range) = (each(Harm.all), each(10, long_size), each("", "bytes=0-199999"))
  contents = "x".repeat(size)
  with_server(roomy + ["HOLD_FOR=30s"], () => {
    ((ann, expired), stranger) = (with_staged(contents), sign_up("bo"))
    wait(20s)
    (released, held) = (recall(ann, "storm"), recall(ann, "storm"))
    _ = ann.delete("{released}/files/a")
    wait(15s)
    do_harm(harm, staged_paths()[0], contents)

    reply = get_file(stranger.with_header("range", range), "storm", "a")
    is_found_late = size == long_size and harm is :first_byte | :last_byte
    expect reply.end == if is_found_late { :truncated } else { :status(503) }

    // The hold would have run out by now.
    wait(20s)
    expect statuses(ann, held) == ["waiting"] and staging_used(ann) == 0
    expect staged_paths().is_empty()

    expect advance_drives(operator()).int_at("events.size") == 2
    expect ann.get("{held}/files").is_time_near("items.0.held_until", 30s)
    expect statuses(ann, expired) == ["expired"] and statuses(ann, released) == ["released"]
    expect get_file(ann, "storm", "a").body == contents
  })
}
