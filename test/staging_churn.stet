// Recalls a file that fills staging over and over, with no pause, and measures the real folder.
import exec
import io
import json { Json }
import tasks
import web
import ./built_server { sign_in, start }

const file_size = 10_000_000
const path: Url = "/experiments/storm/files/large"

data Recall is Json { id: Text }
data Advanced is Json { stopped: Text }

fn main() {
  server = start([
    exec.EnvVar { name: "IDLE_AFTER", value: "1s" },
    exec.EnvVar { name: "STAGING_BYTES", value: "10000000" },
  ])

  (ann, olga) = (sign_in("/join", "ann"), sign_in("/login", "olga"))
  contents = "a".repeat(file_size)
  _ = ann.request(path, web.Request { method: "PUT", body: :bytes("text/plain", contents) })

  deadline = Clock.monotonic() + 5m
  while not ann.get(path).body.contains(`"location":"tape"`) {
    if Clock.monotonic() > deadline { panic("the file wasn't migrated") }
    _ = tasks.sleep(200ms)
  }

  for _ in 0..30 {
    id = ann.post_json<Recall>("/recalls", `{"experiment":"storm"}`).id
    _ = olga.post_json<Advanced>("/drives/advance", `{"steps":5}`)
    if io.list("data/staging").sum(entry => entry.stat.size) > file_size {
      panic("the folder was overfilled")
    }

    download = ann.request("{path}/content", web.Request { max_body: file_size })
    if download.status != 200 or download.body != contents.bytes {
      panic("the file came back wrong")
    }

    _ = ann.request("/recalls/{id}", web.Request { method: "DELETE" })
  }

  if exec.stop(server, :term, 10s) is not :exited(0) { panic("the server didn't stop cleanly") }
}
