// Hangs up partway through a staged file of 64 MiB, on a real socket. That mustn't pass for damage.
import exec
import tasks
import web
import ./built_server {
  advance, Advanced, count_files, download, recall, sign_in, start, stop, upload,
  wait_for_migration,
}

const path: Url = "/experiments/storm/files/large"

fn main() {
  server = start([exec.EnvVar { name: "IDLE_AFTER", value: "1s" }])
  olga = sign_in("/login", "olga")
  contents = "north wind, rain".repeat(4 << 20)
  upload(olga, path, contents)
  wait_for_migration(olga)
  id = recall(olga, "storm").id
  _ = advance(olga, steps: 10)

  var reply = olga.open("{path}/content", web.Request { max_body: contents.size })
  var piece = List<u8>()
  if not reply.next(edit piece) { panic("the download didn't begin") }
  _ = take reply
  _ = tasks.sleep(2s)

  if count_files(olga, id, "ready") != 1 { panic("the file isn't ready") }
  if advance(olga, steps: 10) != (Advanced { events: [], stopped: "nothing_to_do" }) {
    panic("the drives had work to do")
  }

  if download(olga, path, contents.size) != contents.bytes { panic("the file came back wrong") }
  stop(server)
}
