// Takes the largest recall through the built server, with real sockets and files: 5,000 files with
// the longest names are uploaded, migrated, recalled across a kill, and downloaded.
import exec
import tasks
import ./built_server {
  advance, count_files, delete, download, recall, sign_in, start, status, stop, upload,
  wait_for_migration,
}

const file_count = 5000

fn main() {
  limits = [
    exec.EnvVar { name: "IDLE_AFTER", value: "1s" },
    exec.EnvVar { name: "TAPE_BYTES", value: "500KB" },
  ]

  var server = start(limits)
  (ann, olga) = (sign_in("/join", "ann"), sign_in("/login", "olga"))

  // Each file holds its own name, so 1,960 fit on a tape.
  experiment = "e".repeat(255)
  names = List.filled_by(file_count, i => i.zero_pad(255))
  _ = tasks.map(names, max_tasks: 16, name => {
    upload(ann, "/experiments/{experiment}/files/{name}", name)
  })

  wait_for_migration(ann)
  id = recall(ann, experiment, names).id
  _ = exec.stop(server, :kill, 0s)
  server = start(limits)

  var reads = 0
  loop {
    advanced = advance(olga, steps: 1000)
    reads += advanced.events.count(event => event.action == "read")
    if advanced.stopped != "steps_done" { break }
  }

  shown = status(ann)
  if reads != file_count { panic("a file wasn't read exactly once") }
  if shown.tapes != 3 or shown.tape_changes != 3 { panic("there were needless tapes or changes") }
  if count_files(ann, id, "ready") != file_count { panic("some aren't ready") }

  _ = tasks.map(names, max_tasks: 16, name => {
    contents = download(ann, "/experiments/{experiment}/files/{name}", name.size)
    if contents != name.bytes { panic("a file came back wrong") }
  })

  delete(ann, "/recalls/{id}")
  if status(ann).staging.used != 0 { panic("staging space wasn't freed") }
  stop(server)
}
