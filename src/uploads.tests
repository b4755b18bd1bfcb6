// How uploads that are under way share the fast disk.
import server/scenarios { TestClient, close, kill, main_host, start, wait, write }
import ./scenes { file_path, put_file, request_head, sign_up, with_server }

with scenarios

const mib = 1 << 20

const ten_mib: List<Text> = [
  "DISK_BYTES=10MiB", "TAPE_BYTES=10MiB", "STAGING_BYTES=10MiB", "IDLE_AFTER=1000h",
]

// Each upload has a connection with its file's name. This returns its status, if it has ended.
fn send(name: Str, text: Str) -> Int? {
  reply = try write(name, text, 200ms).first()
  if reply.end is :status(status) { Int(status) } else { none }
}

// Sends only the headers. With no length, the body is chunked.
fn begin(client: TestClient, name: Str, length: Int?) -> Int? {
  framing = if length is some(size) {
    "content-length: {size}"
  } else {
    "transfer-encoding: chunked"
  }

  send(name, "{request_head(client, "PUT", file_path("storm", name))}{framing}\r\n\r\n")
}

// An empty one ends the body.
fn chunk(size: Int) -> Text { "{size.hex(1)}\r\n{"x".repeat(size)}\r\n" }

fn used_and_uploading(client: TestClient) -> (Int, Int) {
  status = client.get("/status")
  (status.int_at("disk.used"), status.int_at("disk.uploading"))
}

test "an upload with a length takes its room at once, and gives it back if it hangs up" {
  with_server(ten_mib, () => {
    ann = sign_up("ann")
    expect begin(ann, "a", 6 * mib) is none and send("a", "x".repeat(mib)) is none
    expect begin(ann, "b", 6 * mib) == 507
    expect used_and_uploading(ann) == (0, 6_291_456)
    expect put_file(ann, "storm", "c", "x".repeat(4 * mib)).status() == 201

    close("a")
    wait(2s)
    expect used_and_uploading(ann) == (4 * mib, 0)
    expect put_file(ann, "storm", "d", "x".repeat(6 * mib)).status() == 201
  })
}

test "a chunked upload takes its room as it arrives, and a crash gives all room back" {
  with_server(ten_mib, () => {
    ann = sign_up("ann")
    expect begin(ann, "a", 6 * mib) is none and send("a", "x".repeat(mib)) is none
    expect begin(ann, "b", none) is none and send("b", chunk(5 * mib)) == 507
    wait(2s)
    expect begin(ann, "c", none) is none and send("c", chunk(4 * mib) + chunk(0)) == 201

    kill()
    start([])
    expect used_and_uploading(ann) == (4_194_304, 0)
  })
}
