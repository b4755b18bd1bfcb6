import server/scenarios { power_loss, start, stored_rows, wait }
import ./scenes { disk_paths, get_file, location_of, put_file, set_stuck, sign_up, with_server }

with scenarios

// For tests of the state, which have no disk.
pub fn fake_damage(id: Str) -> Damaged { Damaged { id } }

fn copies_on_disk() -> Int { disk_paths().size }

test "an upload that loses a race for its name leaves nothing behind" {
  with_server(() => {
    ann = sign_up("ann")
    texts: List<Text> = ["north wind", "south wind"]
    statuses =
      simulate(only: [], () => tasks.map(texts, text => put_file(ann, "storm", "a", text).status()))
    wait(2s)
    expect statuses.sorted() == [201, 409] and copies_on_disk() == 1
    expect get_file(ann, "storm", "a").body == if statuses[0] == 201 { texts[0] } else { texts[1] }
  })
}

test "whatever fails, an acknowledged upload is kept, and no stray copy is" {
  set_time_limit(5m)
  with_server(["IDLE_AFTER=1000h"], () => {
    ann = sign_up("ann")
    reply = simulate(() => put_file(ann, "storm", "a", "north wind"))
    power_loss()
    start([])
    wait(2s)

    download = get_file(ann, "storm", "a")
    if reply.end is :status(201) or download.status() != 404 {
      expect download.body == "north wind" and copies_on_disk() == 1
    } else {
      expect copies_on_disk() == 0
    }

    expect stored_rows("loose_copies").is_empty()
  })
}

test "a copy that can't be deleted doesn't keep the others on the disk" {
  with_server(() => {
    ann = sign_up("ann")
    _ = put_file(ann, "storm", "a", "north wind")
    stuck = disk_paths()
    _ = put_file(ann, "storm", "b", "heavy rain")

    // The copy has to be read for its migration, before it's discarded.
    while location_of(ann, "storm", "a") == "disk" { wait(100ms) }
    set_stuck(stuck)
    wait(5m)
    expect disk_paths() == stuck
  })
}

test "whichever copies are stuck, the rest are deleted at once, and those as soon as they can be" {
  is_stuck = [each(false, true), each(false, true), each(false, true)]
  with_server(() => {
    ann = sign_up("ann")
    for name in ["a", "b", "c"] { _ = put_file(ann, "storm", name, "wind") }
    paths = disk_paths()
    stuck = paths.filter(path => paths.find(path) is some(at) and is_stuck[at])

    while ann.get("/status").int_at("disk.used") > 0 { wait(100ms) }
    set_stuck(stuck)
    wait(2s)
    expect disk_paths() == stuck

    set_stuck([])
    wait(2s)
    expect disk_paths().is_empty() and stored_rows("loose_copies").is_empty()
  })
}
