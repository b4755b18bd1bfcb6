// Helpers for the scripts that run the built server.
import exec
import json { Json }
import settings
import tasks
import web

const password: Literal = "a long password"

data Login is Json { name: Text, password: Text }
data Session is Json { token: Text }
data NewRecall is Json { experiment: Text, files: List<Text>?, urgent: Bool }

pub data Recall is Json { id: Text, files: Map<Text, Int> }
pub data Event is Json { action: Text }
pub data Advanced is Json { events: List<Event>, stopped: Text }
pub data Space is Json { used: Int }
pub data Status is Json { disk: Space, staging: Space, tapes: Int, tape_changes: Int }

// Starts the server with Olga as its operator, and waits until it says that it's ready.
pub fn start(chosen: [exec.EnvVar] = []) -> exec.Child {
  program = settings.program("PROGRAM") else panic("PROGRAM isn't set")
  options = exec.Start {
    output: :pipe,
    overrides: exec.any_environment(),
    settings: chosen + [
      exec.EnvVar { name: "OPERATOR_NAME", value: "olga" },
      exec.EnvVar { name: "OPERATOR_PASSWORD", value: "{password}" },
    ],
  }

  :started(server) = exec.start(program, options) else panic("the server didn't start")
  if Exec.stream(server, :output)?.next() is none { panic("the server didn't start") }
  server
}

pub fn stop(take server: exec.Child) {
  if exec.stop(server, :term, 10s) is not :exited(0) { panic("the server didn't stop cleanly") }
}

pub fn sign_in(route: Url, name: Str) -> web.Client {
  url = settings.url("URL") else panic("URL isn't set")
  var api = web.Client { site: web.site(url), timeout: 5m }
  token = api.post_json<Session>(route, json.encode(Login { name, password })).token
  api.auth = web.bearer_from_secret(copy token, url)
  api
}

pub fn status(api: web.Client) -> Status { api.get_json<Status>("/status") }

pub fn upload(api: web.Client, path: Url, contents: Str) {
  request = web.Request { method: "PUT", body: :bytes("application/octet-stream", contents) }
  _ = api.request(path, request)
}

pub fn download(api: web.Client, path: Url, size: Size) -> List<u8> {
  reply = api.request("{path}/content", web.Request { max_body: size })
  if reply.status != 200 { panic("the download wasn't of the whole file") }
  reply.body
}

pub fn delete(api: web.Client, path: Url) {
  _ = api.request(path, web.Request { method: "DELETE" })
}

// With no files, it's for the whole experiment.
pub fn recall(
  api: web.Client,
  experiment: Str,
  files: List<Text>? = none,
  urgent: Bool = false,
) -> Recall {
  api.post_json<Recall>("/recalls", json.encode(NewRecall { experiment, files, urgent }))
}

// How many of a recall's files have this status.
pub fn count_files(api: web.Client, id: Str, stage: Str) -> Int? {
  api.get_json<Recall>("/recalls/{id}").files.get(stage)
}

pub fn advance(operator: web.Client, steps: Int) -> Advanced {
  operator.post_json<Advanced>("/drives/advance", json.object().put("steps", steps).finish())
}

pub fn wait_for_migration(api: web.Client) { wait_until(() => status(api).disk.used == 0) }

pub fn wait_until<E>(is_done: fn() -> Bool fails E) {
  deadline = Clock.monotonic() + 5m
  while not is_done() {
    if Clock.monotonic() > deadline { panic("it didn't happen in time") }
    _ = tasks.sleep(200ms)
  }
}
