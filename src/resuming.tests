// What a client is left with when it resumes a download of a copy that was damaged.
import server/scenarios { TestClient, write_bytes_until, write_file }
import ./scenes {
  advance_drives, disk_paths, get_file, migrate_and_stage, operator, put_file, request_head,
  sign_up, staged_paths, statuses, with_server,
}

with scenarios

const roomy: List<Text> = ["DISK_BYTES=1MB", "TAPE_BYTES=1MB", "STAGING_BYTES=1MB"]

fn download_request(client: TestClient, range: Str) -> Text {
  head = request_head(client, "GET", "/experiments/storm/files/day1/content")
  "{head}range: {range}\r\nconnection: close\r\n\r\n"
}

// Sends this, and returns as much of the file as arrives, even if the reply breaks off.
fn receive(request: Str) -> Text {
  reply = write_bytes_until("download", request, 5s, _ => false)
  expect reply.is_closed()
  if reply.body.starts_with("HTTP/1.1 503") { return "" }

  expect reply.body.starts_with("HTTP/1.1 20")
  reply.body.cut_text("\r\n\r\n").1 else panic("the headers have an end")
}

fn resume(client: TestClient, got: Str) -> Text {
  got + get_file(client.with_header("range", "bytes={got.size}-"), "storm", "day1").body
}

fn with_x_at(contents: Str, at: Int) -> Text { contents[..at] + "X" + contents[at + 1..] }

test "a download of a damaged staged copy can be resumed once the file is staged again" {
  (at, range) = each((0, ""), (500_000, ""), (999_999, ""), (0, "bytes=0-899999"))
  contents = "a".repeat(1_000_000)
  with_server(roomy, () => {
    ann = sign_up("ann")
    _ = put_file(ann, "storm", "day1", contents)
    path = migrate_and_stage(ann, "storm")
    write_file(staged_paths()[0], with_x_at(contents, at))

    got = receive(download_request(ann, range))
    expect got.find('X') is none and statuses(ann, path) == ["waiting"]
    _ = advance_drives(operator())
    expect resume(ann, got) == contents
  })
}

test "a download of a damaged disk copy can be resumed once that's restored" {
  contents = "a".repeat(1_000_000)
  with_server(roomy, () => {
    ann = sign_up("ann")
    _ = put_file(ann, "storm", "day1", contents)
    write_file(disk_paths()[0], with_x_at(contents, 0))

    got = receive(download_request(ann, ""))
    expect got.find('X') is none and got.size < contents.size
    write_file(disk_paths()[0], contents)
    expect resume(ann, got) == contents
  })
}
