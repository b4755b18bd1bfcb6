// Takes the largest recall through the built server under a share: 5,000 files with the longest
// names are deferred, and then all let in at once, in each way that there can come to be room.
import exec
import tasks
import web
import ./built_server {
  advance, count_files, delete, recall, sign_in, start, stop, upload, wait_for_migration,
  wait_until,
}

const file_count = 5000

type Room = released | raised | expired | released_for_urgent

fn main() {
  server = start([
    exec.EnvVar { name: "IDLE_AFTER", value: "1s" },
    exec.EnvVar { name: "HOLD_FOR", value: "1s" },
    exec.EnvVar { name: "SHARE_BYTES", value: "5000" },
  ])

  (ann, olga) = (sign_in("/join", "ann"), sign_in("/login", "olga"))
  experiment = "e".repeat(255)
  upload(ann, "/experiments/large/files/a", "x".repeat(file_count))
  _ = tasks.map_index(file_count, max_tasks: 16, i => {
    upload(ann, "/experiments/{experiment}/files/{i.zero_pad(255)}", "x")
  })

  wait_for_migration(ann)

  for room in Room.all {
    (large, many) = (recall(ann, "large"), recall(ann, experiment))
    if many.files.get("deferred") != file_count { panic("some weren't deferred") }

    match room {
      :released => delete(ann, "/recalls/{large.id}/files/a")
      :released_for_urgent => {
        urgent = recall(ann, experiment, urgent: true)
        delete(ann, "/recalls/{large.id}/files/a")
        delete(ann, "/recalls/{urgent.id}")
      }
      :raised => {
        body = web.Request { method: "PUT", body: :bytes("application/json", `{"bytes":10000}`) }
        _ = olga.request("/shares/ann", body)
        delete(olga, "/shares/ann")
      }
      :expired => {
        _ = advance(olga, steps: 2)
        wait_until(() => count_files(ann, large.id, "expired") == 1)
      }
    }

    if count_files(ann, many.id, "waiting") != file_count { panic("some weren't let in") }

    for id in [many.id, large.id] { delete(ann, "/recalls/{id}") }
  }

  stop(server)
}
