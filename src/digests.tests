import server/scenarios { TestClient, wait }
import ./scenes { disk_paths, file_path, put_file, sign_up, with_server }

with scenarios

const of_north_wind = "sha-256=:iMjmUHJgmI0Z10AH7EX2nRLGgrYQvmHrAZc8aftYL0k=:"

fn with_digest(client: TestClient, header: Str) -> TestClient {
  client.with_header("content-digest", header)
}

fn expect_nothing_saved(client: TestClient) {
  wait(100ms)
  status = client.get("/status")
  expect status.int_at("disk.used") == 0 and status.int_at("disk.uploading") == 0
  expect client.get(file_path("storm", "a")).status() == 404 and disk_paths().is_empty()
}

test "an upload with the wrong digest is refused, and leaves its name and its room free" {
  with_server(() => {
    ann = sign_up("ann")
    wrong = put_file(with_digest(ann, of_north_wind), "storm", "a", "south wind")
    expect wrong.status() == 400 and wrong.text_at("error") == "wrong_digest"
    expect_nothing_saved(ann)
    expect put_file(with_digest(ann, of_north_wind), "storm", "a", "north wind").status() == 201

    bad = put_file(with_digest(ann, "sha-256=abc"), "storm", "b", "north wind")
    expect bad.status() == 400 and bad.text_at("error") == "bad_digest"
    only_md5 = with_digest(ann, "md5=:AAAAAAAAAAAAAAAAAAAAAA==:")
    expect put_file(only_md5, "storm", "b", "north wind").status() == 201
  })
}
