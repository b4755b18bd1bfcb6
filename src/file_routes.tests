import codec
import sha256
import tasks
import server/scenarios {
  TestClient, anonymous, close, kill, remove_file, set_disk_fault, start, stored_rows, wait, write,
  write_file,
}
import ./scenes {
  disk_paths, get_file, location_of, migrate_and_stage, put_file, roomy, sign_up, upload_head,
  with_server,
}

with scenarios

test "an upload is saved with its checksum, and can't be replaced" {
  with_server(() => {
    ann = sign_up("ann")
    reply = put_file(ann, "storm", "day1.grib", "wind")
    expect reply.status() == 201 and reply.int_at("size") == 4
    expect reply.text_at("sha256") == codec.hex(sha256.sha256("wind"))

    kill()
    start([])
    expect put_file(ann, "storm", "day1.grib", "rain").text_at("error") == "exists"
    expect put_file(ann, "calm", "day1.grib", "").status() == 201
  })
}

test "an upload that's repeated with its idempotency key is refused, and saved once" {
  with_server(() => {
    ann = sign_up("ann")
    keyed = ann.with_header("idempotency-key", "upload-of-storm-a")
    expect put_file(keyed, "storm", "a", "north wind").status() == 201

    repeated = put_file(keyed, "storm", "a", "north wind")
    expect repeated.status() == 409 and repeated.text_at("error") == "exists"
    expect ann.get("/status").int_at("disk.used") == 10
  })
}

test "an upload needs a member and good names" {
  with_server(() => {
    expect put_file(anonymous(), "storm", "a", "wind").status() == 401
    ann = sign_up("ann")
    expect put_file(ann, "storm", "a%20b", "wind").text_at("error") == "bad_name"
    expect put_file(ann, "s".repeat(256), "a", "wind").text_at("error") == "bad_name"
    expect put_file(ann, "s".repeat(255), "wrfout_2027-01-07_00:00:00", "wind").status() == 201
  })
}

test "a name may have a backslash or a semicolon, unless that sets off one or two dots" {
  with_server(() => {
    ann = sign_up("ann")
    for name in [`.\day1`, "..;x", "x;.", `x\..`] {
      expect put_file(ann, "storm", name.percent_encode(), "wind").status() == 400
    }

    for name in [`a\day1`, "...;x", ";x"] {
      expect put_file(ann, "storm", name.percent_encode(), "wind").text_at("name") == name
    }
  })
}

test "an upload that's resumed partway is refused, and leaves its name free" {
  with_server(() => {
    ann = sign_up("ann")
    resumed = ann.with_header("content-range", "bytes 6-9/10")  // as `curl -C 6 -T` sends
    expect put_file(resumed, "storm", "a", "wind").status() == 400
    expect put_file(ann, "storm", "a", "north wind").status() == 201
  })
}

// The ways that a request can tell how much of a file it holds.
type Framing = range | range_of_unknown_size | length | chunks

// An upload of bytes `first..upto` of `whole`. Without a range, a client that has only part of the
// file sends that much, and then hangs up.
fn framed(client: TestClient, framing: Framing, whole: Str, first: Int, upto: Int) -> Text {
  sent = whole[first..upto]
  range = "content-range: bytes {first}-{upto - 1}"
  match framing {
    :range => upload_head(client, "a", sent.size, ["{range}/{whole.size}"]) + sent
    :range_of_unknown_size => upload_head(client, "a", sent.size, ["{range}/*"]) + sent
    :length => upload_head(client, "a", whole.size) + sent
    :chunks => upload_head(client, "a", none)
      + "{sent.size}\r\n{sent}\r\n"
      + if sent == whole { "0\r\n\r\n" } else { "" }
  }
}

test "however an upload is sent, it's saved only if it's known to be the whole file" {
  (framing, first, upto) = (each(Framing.all), each(0, 1), each(2, 4))
  with_server(() => {
    ann = sign_up("ann")
    _ = write("upload", framed(ann, framing, "wind", first, upto), 1s)
    close("upload")
    wait(2s)

    download = get_file(ann, "storm", "a")
    if (first, upto) == (0, 4) and framing is not :range_of_unknown_size {
      expect download.body == "wind"
    } else {
      expect download.status() == 404 and disk_paths().is_empty()
    }
  })
}

test "uploads at the same time can't overfill the fast disk" {
  with_server(["DISK_BYTES=10"], () => {
    ann = sign_up("ann")
    expect put_file(ann, "storm", "huge", "x".repeat(11)).status() == 413
    statuses = simulate(only: [], () => {
      tasks.map_index(3, i => put_file(ann, "storm", "f{i}", "12345").status())
    })

    expect statuses.sorted() == [201, 201, 507]
  })
}

test "any member can download a file, even while the disk is full" {
  with_server(() => {
    (ann, bo) = (sign_up("ann"), sign_up("bo"))
    _ = put_file(ann, "storm", "a", "wind")
    expect get_file(bo, "storm", "a").body == "wind"
    expect get_file(bo, "storm", "b").status() == 404
    expect get_file(anonymous(), "storm", "a").status() == 401

    set_disk_fault(:full)
    expect get_file(bo, "storm", "a").body == "wind"
  })
}

test "a damaged disk copy is never served, and is again once it's mended" {
  with_server(() => {
    ann = sign_up("ann")
    _ = put_file(ann, "storm", "a", "hello")
    [path] = disk_paths() else panic("there's one copy")
    damage: Text? = each("jello", "he", "", "hello!", none)
    if damage is some(text) { write_file(path, text) } else { remove_file(path) }

    for client in [ann, ann.with_header("range", "bytes=0-1")] {
      expect get_file(client, "storm", "a").status() == 503
    }

    write_file(path, "hello")
    expect get_file(ann, "storm", "a").body == "hello"
  })
}

test "whatever fails during a download, one that's complete is right" {
  set_time_limit(5m)
  with_server(["IDLE_AFTER=1000h"], () => {
    ann = sign_up("ann")
    _ = put_file(ann, "storm", "a", "hello")
    reply = simulate(() => get_file(ann, "storm", "a"))
    if reply.end is :status(200) { expect reply.body == "hello" }
    expect get_file(ann, "storm", "a").body == "hello"
  })
}

test "a download that meets a migration gets the file, or is told that it's on tape" {
  set_time_limit(5m)
  with_server(["IDLE_AFTER=1s"], () => {
    ann = sign_up("ann")
    _ = put_file(ann, "storm", "a", "hello")
    set_disk_fault(:slow(20ms))
    while stored_rows("tapes").is_empty() { wait(50ms) }  // The migration has now begun.
    lag = 30ms * each(0..10)
    reply = simulate(only: [], () => {
      wait(lag)
      get_file(ann, "storm", "a")
    })

    if reply.status() == 200 {
      expect reply.body == "hello" and location_of(ann, "storm", "a") == "disk"
    } else {
      expect reply.text_at("error") == "on_tape"
    }
  })
}

// Several chunks long, and no part of it is like another.
fn long_contents() -> Text { List.filled_by(40_000, i => i.zero_pad(8)).join("") }

test "a long download doesn't begin if its copy is damaged, even outside its range" {
  with_server(roomy, () => {
    (ann, contents) = (sign_up("ann"), long_contents())
    _ = put_file(ann, "storm", "a", contents)
    var damaged = copy contents.bytes
    damaged[each(0, contents.size - 1)] = 'x'
    write_file(disk_paths()[0], damaged)

    for client in [ann, ann.with_header("range", "bytes=0-199999")] {
      expect get_file(client, "storm", "a").status() == 503
    }
  })
}

test "a range of a disk copy is just those bytes" {
  with_server(roomy, () => {
    (ann, contents) = (sign_up("ann"), long_contents())
    _ = put_file(ann, "storm", "a", contents)
    expect get_file(ann, "storm", "a").body == contents
    for (first, last) in [(0, 0), (3, 65_536), (65_535, 262_144), (300_000, 319_999)] {
      reply = get_file(ann.with_header("range", "bytes={first}-{last}"), "storm", "a")
      expect reply.status() == 206 and reply.body == contents[first..last + 1]
      expect reply.header("content-range") == "bytes {first}-{last}/320000"
    }
  })
}

test "a download can be resumed or made conditional, and can be empty" {
  with_server(() => {
    ann = sign_up("ann")
    _ = put_file(ann, "storm", "a", "hello")
    tag = get_file(ann, "storm", "a").header("etag")
    rest = ann.with_header("range", "bytes=3-")
    expect get_file(rest.with_header("if-range", tag), "storm", "a").body == "lo"
    expect get_file(rest.with_header("if-range", `"other"`), "storm", "a").body == "hello"
    expect get_file(ann.with_header("if-none-match", tag), "storm", "a").status() == 304
    expect get_file(ann.with_header("if-match", `"other"`), "storm", "a").status() == 412
    expect get_file(ann.with_header("range", "bytes=5-"), "storm", "a").status() == 416

    _ = put_file(ann, "storm", "empty", "")
    empty = get_file(ann, "storm", "empty")
    expect empty.status() == 200 and empty.body == ""
  })
}

test "a recalled file's download can be resumed, even if it began on disk" {
  with_server(() => {
    ann = sign_up("ann")
    _ = put_file(ann, "storm", "a", "north wind")
    tag = get_file(ann, "storm", "a").header("etag")
    _ = migrate_and_stage(ann, "storm")

    rest = ann.with_header("range", "bytes=6-")
    for client in [rest, rest.with_header("if-range", tag)] {
      reply = get_file(client, "storm", "a")
      expect reply.status() == 206 and reply.body == "wind"
    }

    whole = get_file(rest.with_header("if-range", `"other"`), "storm", "a")
    expect whole.status() == 200 and whole.body == "north wind"
    expect get_file(ann.with_header("range", "bytes=10-"), "storm", "a").status() == 416
  })
}

// All that a client can see of a download, apart from its date and the library's note that an error
// came after a save. Only a disk copy's download saves when it was used.
fn answer_to(client: TestClient, method: Str) -> (Int, List<Text>, Text) {
  reply = client.call(method, "/experiments/storm/files/a/content", "")
  headers =
    reply.header_text.lines().filter(line => line.cut(':').0 is not "date" | "x-partly-done")
  (reply.status(), headers.map(line => Text(line)), reply.body)
}

test "whatever a download asks for, a staged copy answers just as the disk copy did" {
  (method, contents) = (each("GET", "HEAD"), each("north wind", ""))
  with_server(() => {
    ann = sign_up("ann")
    tag = "\"{put_file(ann, "storm", "a", contents).text_at("sha256")}\""
    var clients = List<TestClient>()
    for range in ["", "bytes=0-0", "bytes=6-", "bytes=-3", "bytes=10-", "bytes=0-1,4-5", "junk"] {
      ranged = ann.with_header("range", range)
      for condition in ["if-range", "if-match", "if-none-match", "if-modified-since"] {
        for value in ["", tag, "W/{tag}", `"other"`, "*", "Mon, 01 Mar 2027 10:00:00 GMT"] {
          clients.push(ranged.with_header(condition, value))
        }
      }
    }

    from_disk = clients.map(client => answer_to(client, method))
    _ = migrate_and_stage(ann, "storm")
    expect location_of(ann, "storm", "a") == "staged"
    for at, client in clients { expect answer_to(client, method) == from_disk[at] }
  })
}

test "experiments and their files are listed in pages" {
  with_server(() => {
    ann = sign_up("ann")
    for (experiment, name) in [("storm", "b"), ("storm", "a"), ("storm2", "a"), ("calm", "a")] {
      _ = put_file(ann, experiment, name, "wind")
    }

    expect ann.get("/experiments?limit=2").body
      == `{"items":[{"name":"calm","files":1},{"name":"storm","files":2}],"next":"storm2"}`
    expect ann.get("/experiments?from=storm2").body
      == `{"items":[{"name":"storm2","files":1}],"next":null}`
    expect ann.get("/experiments?from={"z".repeat(20_000)}").status() == 400

    first = ann.get("/experiments/storm/files?limit=1")
    second = ann.get("/experiments/storm/files?limit=1&from={first.text_at("next")}")
    expect first.text_at("items.0.name") == "a" and second.text_at("items.0.name") == "b"
    expect second.json_at("next") == "null"
    expect ann.get("/experiments/stor/files").status() == 404
  })
}
