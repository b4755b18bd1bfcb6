// What a client is left with when it resumes a download of a copy that was damaged.
import server/scenarios { TestClient, write_file }
import ./scenes {
  advance_drives, disk_paths, download_head, get_file, migrate_and_stage, operator, put_file,
  reply_until_closed, roomy, sign_up, staged_paths, stall_download, statuses, with_server,
}

with scenarios

fn download_request(client: TestClient, range: Str) -> Text {
  download_head(client, "day1", ["range: {range}", "connection: close"])
}

// As much of the file as a reply carried, even if it broke off.
fn file_bytes(reply: Str) -> Text {
  if reply.starts_with("HTTP/1.1 503") { return "" }

  expect reply.starts_with("HTTP/1.1 20")
  reply.cut_text("\r\n\r\n").1 else panic("the headers have an end")
}

fn resume(client: TestClient, got: Str) -> Text {
  got + get_file(client.with_header("range", "bytes={got.size}-"), "storm", "day1").body
}

fn with_x_at(contents: Str, at: Int) -> Text { contents[..at] + "X" + contents[at + 1..] }

test "a download of a damaged staged copy can be resumed once the file is staged again" {
  (at, range) = each((0, ""), (500_000, ""), (999_999, ""), (0, "bytes=0-899999"))
  contents = "a".repeat(1_000_000)
  with_server(roomy, () => {
    ann = sign_up("ann")
    _ = put_file(ann, "storm", "day1", contents)
    path = migrate_and_stage(ann, "storm")
    write_file(staged_paths()[0], with_x_at(contents, at))

    got = file_bytes(reply_until_closed("download", download_request(ann, range)))
    expect got.find('X') is none and statuses(ann, path) == ["waiting"]
    _ = advance_drives(operator())
    expect resume(ann, got) == contents
  })
}

test "a download of a damaged disk copy can be resumed once that's restored" {
  contents = "a".repeat(1_000_000)
  with_server(roomy, () => {
    ann = sign_up("ann")
    _ = put_file(ann, "storm", "day1", contents)
    write_file(disk_paths()[0], with_x_at(contents, 0))

    got = file_bytes(reply_until_closed("download", download_request(ann, "")))
    expect got.find('X') is none and got.size < contents.size
    write_file(disk_paths()[0], contents)
    expect resume(ann, got) == contents
  })
}

// Many blocks long, and no part of it is like another.
const varied: Text = List.filled_by(7500, i => i.zero_pad(8).repeat(10)).join("")

type Offset = Int where 0 <= it < 600_000
type Harm = changed | cut_off | dropped | inserted

fn harmed(contents: Str, harm: Harm, at: Int) -> Text {
  match harm {
    :changed => with_x_at(contents, at)
    :cut_off => contents[..at]
    :dropped => contents[..at] + contents[at + 1..]
    :inserted => contents[..at] + "X" + contents[at..]
  }
}

test "whenever and however a copy is harmed, each byte that's sent is the one that was uploaded" (
  harm: Harm,
  from_end: Offset,
  left_out: (Offset, Offset),
) {
  set_time_limit(5m)
  (is_staged, has_begun) = (each(false, true), each(false, true))
  (first, last) = (left_out.0, max(left_out.0, varied.size - 1 - left_out.1))
  range = if left_out == (0, 0) { "" } else { "bytes={first}-{last}" }
  with_server(roomy, () => {
    ann = sign_up("ann")
    _ = put_file(ann, "storm", "day1", varied)
    if is_staged { _ = migrate_and_stage(ann, "storm") }
    [path] = (disk_paths() + staged_paths()) else panic("there's one copy")

    request = download_request(ann, range)
    if has_begun { stall_download(request, path) }
    write_file(path, harmed(varied, harm, varied.size - 1 - from_end))
    got = file_bytes(reply_until_closed("download", if has_begun { "" } else { request }))
    expect varied[first..last + 1].starts_with(got)
    if has_begun { expect not got.is_empty() }
  })
}
