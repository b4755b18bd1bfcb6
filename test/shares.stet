// Takes the largest recall through the built server under a share: 5,000 files with the longest
// names are deferred, and then all let in at once, in each way that there can come to be room.
import exec
import json { Json }
import tasks
import web
import ./built_server { sign_in, start }

const file_count = 5000

data NewRecall is Json { experiment: Text, urgent: Bool }
data Recall is Json { id: Text, files: Map<Text, Int> }
data Advanced is Json { stopped: Text }
data Space is Json { used: Int }
data Status is Json { disk: Space }

type Room = released | raised | expired | released_for_urgent

fn upload(api: web.Client, experiment: Str, name: Str, contents: Str) {
  request = web.Request { method: "PUT", body: :bytes("application/octet-stream", contents) }
  _ = api.request("/experiments/{experiment}/files/{name}", request)
}

fn recall(api: web.Client, experiment: Str, urgent: Bool = false) -> Recall {
  api.post_json<Recall>("/recalls", json.encode(NewRecall { experiment, urgent }))
}

fn delete(api: web.Client, path: Url) { _ = api.request(path, web.Request { method: "DELETE" }) }

fn wait_until<E>(is_done: fn() -> Bool fails E) {
  deadline = Clock.monotonic() + 5m
  while not is_done() {
    if Clock.monotonic() > deadline { panic("it didn't happen in time") }
    _ = tasks.sleep(200ms)
  }
}

fn main() {
  server = start([
    exec.EnvVar { name: "IDLE_AFTER", value: "1s" },
    exec.EnvVar { name: "HOLD_FOR", value: "1s" },
    exec.EnvVar { name: "SHARE_BYTES", value: "5000" },
  ])

  (ann, olga) = (sign_in("/join", "ann"), sign_in("/login", "olga"))
  experiment = "e".repeat(255)
  upload(ann, "large", "a", "x".repeat(file_count))
  _ = tasks.map_index(file_count, max_tasks: 16, i => upload(ann, experiment, i.zero_pad(255), "x"))
  wait_until(() => ann.get_json<Status>("/status").disk.used == 0)

  for room in Room.all {
    (large, many) = (recall(ann, "large"), recall(ann, experiment))
    if many.files.get("deferred") != file_count { panic("some weren't deferred") }

    match room {
      :released => delete(ann, "/recalls/{large.id}/files/a")
      :released_for_urgent => {
        urgent = recall(ann, experiment, urgent: true)
        delete(ann, "/recalls/{large.id}/files/a")
        delete(ann, "/recalls/{urgent.id}")
      }
      :raised => {
        body = web.Request { method: "PUT", body: :bytes("application/json", `{"bytes":10000}`) }
        _ = olga.request("/shares/ann", body)
        delete(olga, "/shares/ann")
      }
      :expired => {
        _ = olga.post_json<Advanced>("/drives/advance", `{"steps":2}`)
        wait_until(() => ann.get_json<Recall>("/recalls/{large.id}").files.get("expired") == 1)
      }
    }

    if ann.get_json<Recall>("/recalls/{many.id}").files.get("waiting") != file_count {
      panic("some weren't let in")
    }

    for id in [many.id, large.id] { delete(ann, "/recalls/{id}") }
  }

  if exec.stop(server, :term, 10s) is not :exited(0) { panic("the server didn't stop cleanly") }
}
