// Recalls a file that fills staging over and over, with no pause, and measures the real folder.
import exec
import io
import ./built_server {
  advance, delete, download, recall, sign_in, start, stop, upload, wait_for_migration,
}

const file_size = 10_000_000
const path: Url = "/experiments/storm/files/large"

fn main() {
  server = start([
    exec.EnvVar { name: "IDLE_AFTER", value: "1s" },
    exec.EnvVar { name: "STAGING_BYTES", value: "10000000" },
  ])

  (ann, olga) = (sign_in("/join", "ann"), sign_in("/login", "olga"))
  contents = "a".repeat(file_size)
  upload(ann, path, contents)
  wait_for_migration(ann)

  for _ in 0..30 {
    id = recall(ann, "storm").id
    _ = advance(olga, steps: 5)
    if io.list("data/staging").sum(entry => entry.stat.size) > file_size {
      panic("the folder was overfilled")
    }

    if download(ann, path, file_size) != contents.bytes { panic("the file came back wrong") }

    delete(ann, "/recalls/{id}")
  }

  stop(server)
}
