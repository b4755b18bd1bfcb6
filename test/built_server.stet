// Helpers for the scripts that run the built server.
import exec
import json { Json }
import settings
import web

const password: Literal = "a long password"

data Login is Json { name: Text, password: Text }
data Session is Json { token: Text }

// Starts the server with Olga as its operator, and waits until it says that it's ready.
pub fn start(chosen: [exec.EnvVar] = []) -> exec.Child {
  program = settings.program("PROGRAM") else panic("PROGRAM isn't set")
  options = exec.Start {
    output: :pipe,
    overrides: exec.any_environment(),
    settings: chosen + [
      exec.EnvVar { name: "OPERATOR_NAME", value: "olga" },
      exec.EnvVar { name: "OPERATOR_PASSWORD", value: "{password}" },
    ],
  }

  :started(server) = exec.start(program, options) else panic("the server didn't start")
  if Exec.stream(server, :output)?.next() is none { panic("the server didn't start") }
  server
}

pub fn sign_in(route: Url, name: Str) -> web.Client {
  url = settings.url("URL") else panic("URL isn't set")
  var api = web.Client { site: web.site(url), timeout: 5m }
  token = api.post_json<Session>(route, json.encode(Login { name, password })).token
  api.auth = web.bearer_from_secret(copy token, url)
  api
}
