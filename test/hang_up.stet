// Hangs up partway through a staged file of 64 MiB, on a real socket. That mustn't pass for damage.
import exec
import tasks
import web
import ./built_server { sign_in, start }

const path: Url = "/experiments/storm/files/large"

fn main() {
  server = start([exec.EnvVar { name: "IDLE_AFTER", value: "1s" }])
  olga = sign_in("/login", "olga")
  contents = "north wind, rain".repeat(4 << 20)
  _ = olga.request(path, web.Request { method: "PUT", body: :bytes("text/plain", contents) })

  deadline = Clock.monotonic() + 5m
  while not olga.get(path).body.contains(`"location":"tape"`) {
    if Clock.monotonic() > deadline { panic("the file wasn't migrated") }
    _ = tasks.sleep(200ms)
  }

  _ = post(olga, "/recalls", `{"experiment":"storm"}`)
  _ = post(olga, "/drives/advance", `{"steps":10}`)

  var download = olga.open("{path}/content", web.Request { max_body: contents.size })
  var piece = List<u8>()
  if not download.next(edit piece) { panic("the download didn't begin") }
  _ = take download
  _ = tasks.sleep(2s)

  if not olga.get("/recalls").body.contains(`"ready":1`) { panic("the file isn't ready") }
  if post(olga, "/drives/advance", `{"steps":10}`) != `{"events":[],"stopped":"nothing_to_do"}` {
    panic("the drives had work to do")
  }

  whole = olga.request("{path}/content", web.Request { max_body: contents.size })
  if whole.body != contents.bytes { panic("the file came back wrong") }
  if exec.stop(server, :term, 10s) is not :exited(0) { panic("the server didn't stop cleanly") }
}

fn post(client: web.Client, route: Url, body: Str) -> Text {
  reply =
    client.request(route, web.Request { method: "POST", body: :bytes("application/json", body) })
  reply.body.utf8_lossy()
}
