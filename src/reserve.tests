import server/scenarios { kill, main_host, read_file_bytes, remove_file, start, wait }
import ./scenes {
  disk_paths, fill_disk, put_file, recall, set_free_bytes, sign_up, wait_for_migration, with_server,
}

with scenarios

fn reserved() -> Int { read_file_bytes("data/reserve")?.size else 0 }
fn free_bytes() -> Int { main_host().edit_disk(disk => disk.free_bytes) }

const long_name: Text = "e".repeat(255)

test "the reserve grows with the work that's left, is made again if it's lost, and ends empty" {
  with_server(() => {
    ann = sign_up("ann")
    for number in 0..30 { _ = put_file(ann, long_name, "{number}", "") }
    expect reserved() == piece
    path = recall(ann, long_name)
    expect reserved() > piece

    remove_file("data/reserve")
    wait(2s)
    expect reserved() == 2 * piece

    _ = ann.delete(path)
    wait_for_migration()
    expect reserved() == 0
  })
}

test "new work that the reserve can't cover gets 507, after any other refusal, and takes no room" {
  with_server(() => {
    ann = sign_up("ann")
    _ = put_file(ann, "storm", "a", "wind")
    wait_for_migration()
    set_free_bytes(piece - 1)

    expect put_file(ann, "storm", "a", "rain").status() == 409
    expect ann.post("/recalls", `{"experiment":"storm","files":["b"]}`).status() == 404
    for reply in [
      put_file(ann, "storm", "b", "rain"),
      ann.post("/recalls", `{"experiment":"storm"}`),
    ] {
      expect reply.status() == 507 and reply.text_at("error") == "full"
    }

    expect free_bytes() == piece - 1 and ann.get("/recalls").int_at("items.size") == 0
    set_free_bytes(2 * piece)
    expect put_file(ann, "storm", "b", "rain").status() == 201
  })
}

test "recalls at the same time can't count on the same room in the reserve" {
  set_time_limit(5m)
  with_server(["IDLE_AFTER=1000h"], () => {
    ann = sign_up("ann")
    for number in 0..12 { _ = put_file(ann, long_name, number.zero_pad(255), "") }
    wait(2s)

    // With its files, one recall needs a second piece, and another would need a third.
    set_free_bytes(piece + piece / 2)
    asked = "\{\"experiment\":\"{long_name}\"}"
    statuses =
      simulate(only: [], () => tasks.map_index(3, _ => ann.post("/recalls", asked).status()))
    expect statuses.sorted() == [201, 507, 507]
  })
}

test "idle files go to tape even if the disk was full before there was a reserve" {
  with_server(["IDLE_AFTER=2m", "TAPE_BYTES=100"], () => {
    ann = sign_up("ann")
    for number in 0..60 { _ = put_file(ann, "storm", number.zero_pad(30), "x") }
    fill_disk(ann, "storm", 0.zero_pad(30))
    kill()
    remove_file("data/reserve")
    set_free_bytes(60)
    start([])
    wait(3m)
    expect ann.get("/status").int_at("disk.used") == 0 and disk_paths().is_empty()
  })
}
