// Helpers for the tests that run the real server on a simulated network, disk and clock.
import server/scenarios { Reply, TestClient, anonymous, as_user }
import ./main

const small_limits: List<Text> = ["DISK_BYTES=1000"]

pub fn with_server(settings: [Text] = [], scene: fn()) {
  scenarios.run(main.main, settings: small_limits + settings, scene)
}

pub fn sign_up(name: Str) -> TestClient { enter("/join", name) }
pub fn log_in(name: Str) -> TestClient { enter("/login", name) }

fn enter(route: Str, name: Str) -> TestClient {
  as_user(name).with_login(anonymous().post(route, "name={name}&password={name}+password", :form))
}

pub fn file_path(experiment: Str, name: Str) -> Text { "/experiments/{experiment}/files/{name}" }

pub fn put_file(client: TestClient, experiment: Str, name: Str, contents: Str) -> Reply {
  client.call_with_bytes("PUT", file_path(experiment, name), contents)
}

pub fn get_file(client: TestClient, experiment: Str, name: Str) -> Reply {
  client.get("{file_path(experiment, name)}/content")
}
