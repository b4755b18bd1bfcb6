// How uploads that are under way share the fast disk.
import tasks
import server/scenarios {
  TestClient, becomes_true, close, kill, set_disk_fault, start, wait, write,
}
import ./scenes { disk_folder_bytes, put_file, sign_up, upload_head, with_server }

with scenarios

const mib = 1 << 20

const ten_mib: List<Text> = [
  "DISK_BYTES=10MiB", "TAPE_BYTES=10MiB", "STAGING_BYTES=10MiB", "IDLE_AFTER=1000h",
]

// Each upload has a connection with its file's name. This returns its status, if it has ended.
fn send(name: Str, text: Str) -> Int? {
  reply = try write(name, text, 200ms).first()
  if reply.end is :status(status) { Int(status) } else { none }
}

// Sends only the headers.
fn begin(client: TestClient, name: Str, length: Int?) -> Int? {
  send(name, upload_head(client, name, length))
}

// An empty one ends the body.
fn chunk(size: Int) -> Text { "{size.hex(1)}\r\n{"x".repeat(size)}\r\n" }

fn used_and_uploading(client: TestClient) -> (Int, Int) {
  status = client.get("/status")
  (status.int_at("disk.used"), status.int_at("disk.uploading"))
}

test "an upload with a length takes its room at once, and gives it back if it hangs up" {
  with_server(ten_mib, () => {
    ann = sign_up("ann")
    expect begin(ann, "a", 6 * mib) is none and send("a", "x".repeat(mib)) is none
    expect begin(ann, "b", 6 * mib) == 507
    expect used_and_uploading(ann) == (0, 6_291_456)
    expect put_file(ann, "storm", "c", "x".repeat(4 * mib)).status() == 201

    close("a")
    wait(2s)
    expect used_and_uploading(ann) == (4 * mib, 0)
    expect put_file(ann, "storm", "d", "x".repeat(6 * mib)).status() == 201
  })
}

test "a chunked upload takes its room as it arrives, and a crash gives all room back" {
  with_server(ten_mib, () => {
    ann = sign_up("ann")
    expect begin(ann, "a", 6 * mib) is none and send("a", "x".repeat(mib)) is none
    expect begin(ann, "b", none) is none and send("b", chunk(5 * mib)) == 507
    wait(2s)
    expect begin(ann, "c", none) is none and send("c", chunk(4 * mib) + chunk(0)) == 201

    kill()
    start([])
    expect used_and_uploading(ann) == (4_194_304, 0)
  })
}

const disk_bytes = 10

type Slot = Int where 0 <= it <= 2
type Amount = Int where 0 <= it <= 7

type Action = begin(Slot, length: Amount?) | send(Slot, Amount) | hang_up(Slot) | time_out | crash

type Actions = List<Action> where it.size <= 30

data Upload { name: Text, length: Int?, sent: Int = 0 }
data Model { saved: Int = 0, under_way: Map<Int, Upload> = Map() }

fn Model.uploading(self) -> Int {
  @under_way.values().sum(upload => upload.length else upload.sent)
}

fn Model.has_room(self, more: Int) -> Bool { @saved + @uploading() + more <= disk_bytes }

// Takes one action on the server, and expects the answer that the model gives.
fn Model.act(edit self, client: TestClient, name: Str, action: Action) {
  match action {
    :begin(slot, length) => if not @under_way.has(slot) {
      upload = Upload { name, length: length.map(size => Int(size)) }
      expected: Int? = if not @has_room(length else 0) {
        507
      } else if length == 0 {
        201
      } else {
        none
      }

      expect begin(client, name, upload.length) == expected
      if expected is none { @under_way[slot] = upload }
    }
    :send(slot, amount) => if @under_way.swap_remove(slot) is some(upload) {
      size = if upload.length is some(length) { min(amount, length - upload.sent) } else { amount }
      sent = upload.sent + size
      expected: Int? = match upload.length {
        some(length) => if sent == length { 201 } else { none }
        none if size == 0 => 201
        none if sent > disk_bytes => 413
        none => if @has_room(sent) { none } else { 507 }
      }

      expect send(upload.name, if upload.length is none { chunk(size) } else { "x".repeat(size) })
        == expected
      if expected == 201 { @saved += sent }
      if expected is none { @under_way[slot] = Upload { ..upload, sent } }
    }
    :hang_up(slot) => if @under_way.swap_remove(slot) is some(upload) { close(upload.name) }
    :time_out => if not @under_way.is_empty() {
      wait(61s)
      @under_way.clear()
    }
    :crash => {
      kill()
      start([])
      @under_way.clear()
    }
  }
}

test "however uploads come and go, the folder holds no more than the room that they've taken" (
  actions: Actions,
) {
  set_time_limit(5m)
  with_server(["DISK_BYTES={disk_bytes}", "IDLE_AFTER=1000h"], () => {
    ann = sign_up("ann")
    var model = Model {}
    for number, action in actions {
      model.act(ann, "{number}", action)
      wait(100ms)
      expect disk_folder_bytes()
        == model.saved + model.under_way.values().sum(upload => upload.sent)
      expect disk_folder_bytes() <= disk_bytes
      expect used_and_uploading(ann) == (model.saved, model.uploading())
    }
  })
}

test "the other refusals come first, and an upload that loses its name gives its room back" {
  with_server(["DISK_BYTES=10"], () => {
    ann = sign_up("ann")
    expect begin(ann, "a", 6) is none and put_file(ann, "storm", "a", "wind").status() == 201
    expect put_file(ann, "storm", "b", "x").text_at("error") == "disk_full"
    expect put_file(ann, "storm", "a", "x").status() == 409
    expect put_file(ann, "storm", "b", "x".repeat(11)).status() == 413
    expect send("a", "north ") == 409 and used_and_uploading(ann) == (4, 0)
  })
}

test "of uploads that race for room, as many are saved as fit" {
  set_time_limit(5m)
  with_server(["DISK_BYTES=10"], () => {
    ann = sign_up("ann")
    set_disk_fault(:slow(2ms))
    statuses = simulate(only: [], () => tasks.map_index(4, i => {
      status = put_file(ann.with_slow_body(10ms), "storm", "f{i}", "12345").status()
      expect disk_folder_bytes() <= 10
      status
    }))

    expect statuses.sorted() == [201, 201, 507, 507] and used_and_uploading(ann) == (10, 0)
  })
}

test "if the catalog's disk fails, one upload keeps its room and one that hangs up is cleared away" {
  with_server(() => {
    ann = sign_up("ann")
    for name in ["a", "b"] {
      expect begin(ann, name, 6) is none and send(name, "nor") is none
    }

    set_disk_fault(:error)
    close("b")
    wait(10s)
    set_disk_fault(:ok)

    expect becomes_true(1m, () => used_and_uploading(ann) == (0, 6) and disk_folder_bytes() == 3)
    expect send("a", "th ") == 201
  })
}

test "whatever fails, an upload that has ended keeps no room" {
  set_time_limit(5m)
  is_chunked = each(false, true)
  with_server(["IDLE_AFTER=1000h"], () => {
    ann = sign_up("ann")
    simulate(() => if is_chunked {
      _ = send("a", upload_head(ann, "a", none) + chunk(4))
      close("a")
    } else {
      _ = put_file(ann, "storm", "a", "wind")
    })

    wait(5s)
    (used, uploading) = used_and_uploading(ann)
    expect uploading == 0 and disk_folder_bytes() == used
  })
}
