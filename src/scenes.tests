// Helpers for the tests that run the real server on a simulated network, disk and clock.
import json
import server/scenarios {
  Reply, TestClient, anonymous, as_user, becomes_true, main_host, set_disk_fault, wait, write,
  write_bytes_until,
}
import ./main

pub const small_limits: List<Text> = [
  "DISK_BYTES=1000",
  "TAPE_BYTES=20",
  "STAGING_BYTES=20",
  "IDLE_AFTER=10s",
  "HOLD_FOR=5m",
  "OPERATOR_NAME=olga",
  "OPERATOR_PASSWORD=olga password",
]

// For a test with long files, or thousands of them.
pub const roomy: List<Text> = ["DISK_BYTES=1MB", "TAPE_BYTES=1MB", "STAGING_BYTES=1MB"]

pub fn with_server(settings: [Text] = [], scene: fn()) {
  scenarios.run(main.main, settings: small_limits + settings, scene)
}

pub fn sign_up(name: Str) -> TestClient { enter("/join", name) }
pub fn log_in(name: Str) -> TestClient { enter("/login", name) }

fn enter(route: Str, name: Str) -> TestClient {
  as_user(name).with_login(anonymous().post(route, "name={name}&password={name}+password", :form))
}

pub fn file_path(experiment: Str, name: Str) -> Text { "/experiments/{experiment}/files/{name}" }

pub fn put_file(client: TestClient, experiment: Str, name: Str, contents: Str) -> Reply {
  client.call_with_bytes("PUT", file_path(experiment, name), contents)
}

pub fn get_file(client: TestClient, experiment: Str, name: Str) -> Reply {
  client.get("{file_path(experiment, name)}/content")
}

// A request up to its body, for a scene's own connection. Each of `more` is a line of its head.
fn request_head(client: TestClient, method: Str, path: Str, more: [Text]) -> Text {
  lines = client.headers.map(((name, value)) => "{name}: {value}") + more
  "{method} {path} HTTP/1.1\r\nhost: 127.0.0.1\r\n{lines.map(line => "{line}\r\n").join("")}\r\n"
}

// These two are for a file of the experiment "storm".
pub fn download_head(client: TestClient, name: Str, more: [Text] = []) -> Text {
  request_head(client, "GET", "{file_path("storm", name)}/content", more)
}

// With no length, the body is chunked.
pub fn upload_head(client: TestClient, name: Str, length: Int?, more: [Text] = []) -> Text {
  framing = if length is some(size) {
    "content-length: {size}"
  } else {
    "transfer-encoding: chunked"
  }

  request_head(client, "PUT", file_path("storm", name), more + [framing])
}

// Sends this, and returns all that arrives before the server closes the connection, as it has to.
pub fn reply_until_closed(connection: Str, request: [u8] = []) -> Text {
  reply = write_bytes_until(connection, request, 5s, _ => false)
  expect reply.is_closed()
  reply.body
}

// Sends a request on the connection "download" and reads nothing, so that the server stops partway.
// A write reads whatever comes, so the file's copy is held up until that has returned.
pub fn stall_download(request: Str, copy_path: Str) {
  set_disk_fault(:stalled(copy_path))
  _ = write("download", request, 100ms)
  set_disk_fault(:ok)
  wait(1s)
}

// Long enough for a file to become idle and be migrated.
pub fn wait_for_migration() { wait(15s) }

pub fn location_of(client: TestClient, experiment: Str, name: Str) -> Text {
  client.get(file_path(experiment, name)).text_at("location")
}

// Where each copy on the fast disk is.
pub fn disk_paths() -> List<Text> { all_paths().filter(path => path.starts_with("disk/")) }

pub fn staged_paths() -> List<Text> { all_paths().filter(path => path.contains("/staging/")) }
fn all_paths() -> List<Text> { main_host().edit_disk(disk => disk.files.keys()) }

pub fn disk_folder_bytes() -> Int { bytes_at(disk_paths()) }
pub fn staging_folder_bytes() -> Int { bytes_at(staged_paths()) }

pub fn bytes_at(paths: [Text]) -> Int {
  main_host().edit_disk(disk => paths.sum(path => disk.files.get(path)?.size else 0))
}

// These can't be deleted, and all others can.
pub fn set_stuck(paths: [Text]) {
  main_host().edit_disk(disk => { disk.denied = paths })
}

pub fn set_free_bytes(bytes: Int) {
  main_host().edit_disk(disk => { disk.free_bytes = bytes })
}

// Leaves the catalog with no room to grow, by recalling a file until that's refused. A few spare
// bytes are enough for tiny tape copies, as if the tapes were on another disk.
pub fn fill_disk(client: TestClient, experiment: Str, name: Str, spare_bytes: Int = 0) {
  set_free_bytes(0)

  // The journal has some room of its own, which these recalls use up.
  asked = json.object().put("experiment", experiment).put("files", [name]).finish()
  expect becomes_true(1m, () => List.filled(20, asked).any(body => {
    reply = client.post("/recalls", body)
    if reply.status() == 201 { _ = client.delete("/recalls/{reply.text_at("id")}") }
    reply.status() == 507
  }))

  set_free_bytes(spare_bytes)
}

// Where the tape copy of a migrated file is.
pub fn tape_path(client: TestClient, experiment: Str, name: Str) -> Text {
  file = client.get(file_path(experiment, name))
  (tape, position) = (file.int_at("tape").zero_pad(6), file.int_at("position").zero_pad(8))
  "tapes/T{tape}/{position}-{file.text_at("sha256")}"
}

pub fn operator() -> TestClient { log_in("olga") }

// Returns the new recall's path. With no names, it's for the whole experiment.
pub fn recall(
  client: TestClient,
  experiment: Str,
  names: [Text] = [],
  urgent: Bool = false,
) -> Text {
  var asked = json.object().put("experiment", experiment)
  if urgent { asked = asked.put("urgent", true) }
  body = if names.is_empty() { asked.finish() } else { asked.put("files", names).finish() }
  "/recalls/{client.post("/recalls", body).text_at("id")}"
}

// The status of each of a recall's files, in order of name.
pub fn statuses(client: TestClient, recall_path: Str) -> List<Text> {
  files = client.get("{recall_path}/files")
  List.filled_by(files.int_at("items.size"), i => files.text_at("items.{i}.status"))
}

pub fn release(client: TestClient, path: Str, name: Str) {
  expect client.delete("{path}/files/{name}").status() == 204
}

pub type Ending = released | deleted | deleted_by_operator | owner_left | expired

// Ends all the holds of Ann's recall, which last for `hold_for`.
pub fn end_holds(ending: Ending, ann: TestClient, olga: TestClient, path: Str, hold_for: Duration) {
  match ending {
    :released => {
      listed = json.parse(ann.get("{path}/files?limit=1000").body)
      for file in listed.at("items").items() { release(ann, path, file.at("name").text()) }
    }
    :deleted => expect ann.delete(path).status() == 204
    :deleted_by_operator => expect olga.delete(path).status() == 204
    :owner_left => expect ann.delete("/me").status() == 204
    :expired => wait(hold_for)
  }
}

pub fn advance_drives(client: TestClient, steps: Int = 100) -> Reply {
  client.post("/drives/advance", json.object().put("steps", steps).finish())
}

// The mounts and reads of an advance, and then why it stopped.
pub fn steps_of(advanced: Reply) -> List<Text> {
  steps = List.filled_by(advanced.int_at("events.size"), i => {
    if advanced.text_at("events.{i}.action") == "read" {
      return advanced.text_at("events.{i}.name")
    }

    "mount {advanced.int_at("events.{i}.tape")}"
  })

  steps + [advanced.text_at("stopped")]
}

// Lets the experiment go to tape, and brings it back. Returns the recall's path.
pub fn migrate_and_stage(client: TestClient, experiment: Str) -> Text {
  wait_for_migration()
  path = recall(client, experiment)
  _ = advance_drives(operator())
  path
}

// The first item in the client's list of shares, which for a member is their own.
pub fn share_of(client: TestClient) -> Text { client.get("/shares").json_at("items.0") }

pub fn set_share(client: TestClient, member: Str, bytes: Int) -> Reply {
  client.put("/shares/{member}", json.object().put("bytes", bytes).finish())
}
