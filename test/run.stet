// Takes the largest recall through the built server, with real sockets and files: 5,000 files with
// the longest names are uploaded, migrated, recalled across a kill, and downloaded.
import exec
import json { Json }
import tasks
import web
import ./built_server { sign_in, start }

const file_count = 5000

data NewRecall is Json { experiment: Text, files: List<Text> }
data Recall is Json { id: Text, files: Map<Text, Int> }
data Event is Json { action: Text }
data Advanced is Json { events: List<Event>, stopped: Text }
data Space is Json { used: Int }
data Status is Json { disk: Space, staging: Space, tapes: Int, tape_changes: Int }

fn main() {
  limits = [
    exec.EnvVar { name: "IDLE_AFTER", value: "1s" },
    exec.EnvVar { name: "TAPE_BYTES", value: "500KB" },
  ]

  var server = start(limits)
  (ann, olga) = (sign_in("/join", "ann"), sign_in("/login", "olga"))

  // Each file holds its own name, so 1,960 fit on a tape.
  experiment = "e".repeat(255)
  names = List.filled_by(file_count, i => i.zero_pad(255))
  _ = tasks.map(names, max_tasks: 16, name => {
    upload = web.Request { method: "PUT", body: :bytes("application/octet-stream", name) }
    _ = ann.request("/experiments/{experiment}/files/{name}", upload)
  })

  deadline = Clock.monotonic() + 5m
  while ann.get_json<Status>("/status").disk.used > 0 {
    if Clock.monotonic() > deadline { panic("the files weren't migrated") }
    _ = tasks.sleep(200ms)
  }

  id = ann.post_json<Recall>("/recalls", json.encode(NewRecall { experiment, files: names })).id
  _ = exec.stop(server, :kill, 0s)
  server = start(limits)

  var reads = 0
  loop {
    advanced = olga.post_json<Advanced>("/drives/advance", `{"steps":1000}`)
    reads += advanced.events.count(event => event.action == "read")
    if advanced.stopped != "steps_done" { break }
  }

  status = ann.get_json<Status>("/status")
  if reads != file_count { panic("a file wasn't read exactly once") }
  if status.tapes != 3 or status.tape_changes != 3 { panic("there were needless tapes or changes") }
  if ann.get_json<Recall>("/recalls/{id}").files.get("ready") != file_count {
    panic("some aren't ready")
  }

  _ = tasks.map(names, max_tasks: 16, name => {
    contents = ann.get("/experiments/{experiment}/files/{name}/content").body
    if contents != name.bytes { panic("a file came back wrong") }
  })

  _ = ann.request("/recalls/{id}", web.Request { method: "DELETE" })
  if ann.get_json<Status>("/status").staging.used != 0 { panic("staging space wasn't freed") }
  if exec.stop(server, :term, 10s) is not :exited(0) { panic("the server didn't stop cleanly") }
}
