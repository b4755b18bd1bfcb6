import codec
import sha256
import server/scenarios { TestClient, wait }
import ./scenes {
  disk_paths, file_path, get_file, put_file, reply_until_closed, sign_up, upload_head, with_server,
}

with scenarios

const of_north_wind = "sha-256=:iMjmUHJgmI0Z10AH7EX2nRLGgrYQvmHrAZc8aftYL0k=:"

fn with_digest(client: TestClient, header: Str) -> TestClient {
  client.with_header("content-digest", header)
}

fn expect_nothing_saved(client: TestClient) {
  wait(100ms)
  status = client.get("/status")
  expect status.int_at("disk.used") == 0 and status.int_at("disk.uploading") == 0
  expect client.get(file_path("storm", "a")).status() == 404 and disk_paths().is_empty()
}

test "an upload with the wrong digest is refused, and leaves its name and its room free" {
  with_server(() => {
    ann = sign_up("ann")
    wrong = put_file(with_digest(ann, of_north_wind), "storm", "a", "south wind")
    expect wrong.status() == 400 and wrong.text_at("error") == "wrong_digest"
    expect_nothing_saved(ann)
    expect put_file(with_digest(ann, of_north_wind), "storm", "a", "north wind").status() == 201

    bad = put_file(with_digest(ann, "sha-256=abc"), "storm", "b", "north wind")
    expect bad.status() == 400 and bad.text_at("error") == "bad_digest"
    only_md5 = with_digest(ann, "md5=:AAAAAAAAAAAAAAAAAAAAAA==:")
    expect put_file(only_md5, "storm", "b", "north wind").status() == 201
  })
}

test "a digest is checked even if its name has capitals and its padding is missing" {
  with_server(() => {
    ann = with_digest(sign_up("ann"), "SHA-256=:iMjmUHJgmI0Z10AH7EX2nRLGgrYQvmHrAZc8aftYL0k:")
    wrong = put_file(ann, "storm", "a", "south wind")
    expect wrong.status() == 400 and wrong.text_at("error") == "wrong_digest"
    expect put_file(ann, "storm", "a", "north wind").status() == 201
  })
}

type Member = right | right_with_parameter | of_another_body | malformed(Flaw) | other_algorithm
type Flaw = no_value | no_colons | one_colon | hex | too_short | too_long | not_base64
type Members = List<Member> where it.size <= 3
type Body = List<u8> where it.size <= 20

fn Member.text(self, body: [u8]) -> Text {
  digest = sha256.sha256(body)
  encoded = codec.base64(digest)
  match self {
    :right => "sha-256=:{encoded}:"
    :right_with_parameter => "sha-256=:{encoded}:;from=model"
    :of_another_body => "sha-256=:{codec.base64(sha256.sha256(concat([body, "!"])))}:"
    :other_algorithm => "sha-512=:{codec.base64(List.filled(64, u8(0)))}:"
    :malformed(:no_value) => "sha-256"
    :malformed(:no_colons) => "sha-256={encoded}"
    :malformed(:one_colon) => "sha-256=:{encoded}"
    :malformed(:hex) => "sha-256=:{codec.hex(digest)}:"
    :malformed(:too_short) => "sha-256=:{codec.base64(digest[..31])}:"
    :malformed(:too_long) => "sha-256=:{codec.base64(concat([digest, "!"]))}:"
    :malformed(:not_base64) => "sha-256=:_{encoded[1..]}:"
  }
}

// Returns the whole reply. Each of `digests` is a line of the header.
fn send_upload(client: TestClient, digests: [Text], body: [u8], has_length: Bool) -> Text {
  more = digests.map(line => "content-digest: {line}") + ["connection: close"]
  request = if has_length {
    concat([upload_head(client, "a", body.size, more), body])
  } else {
    chunks = body.map(byte => concat(["1\r\n", [byte], "\r\n"])).join([])
    concat([upload_head(client, "a", none, more), chunks, "0\r\n\r\n"])
  }

  reply_until_closed("upload", request)
}

test "whatever its digests, an upload is saved exactly when each sha-256 is its body's" (
  members: Members,
  body: Body,
  is_one_line: Bool,
  has_length: Bool,
) {
  with_server(() => {
    ann = sign_up("ann")
    lines = members.map(member => member.text(body))
    reply = send_upload(ann, if is_one_line { [lines.join(", ")] } else { lines }, body, has_length)
    refusal = if members.any(member => member is :malformed(_)) {
      "bad_digest"
    } else if members.has(:of_another_body) {
      "wrong_digest"
    } else {
      expect reply.starts_with("HTTP/1.1 201") and get_file(ann, "storm", "a").bytes() == body
      return
    }

    expect reply.starts_with("HTTP/1.1 400") and reply.contains(refusal)
    expect_nothing_saved(ann)
  })
}

test "an upload's other refusals come before those for its digest" {
  (digest, has_length) = (each(of_north_wind, "sha-256=abc"), each(true, false))
  with_server(["DISK_BYTES=30"], () => {
    ann = sign_up("ann")
    expect send_upload(ann, [digest], "x".repeat(21), has_length).starts_with("HTTP/1.1 413")
    resumed = ann.with_header("content-range", "bytes 6-9/10")
    expect send_upload(resumed, [digest], "wind", has_length).contains("partial_upload")
    expect put_file(with_digest(ann, digest), "storm", "a%20b", "").text_at("error") == "bad_name"

    _ = put_file(ann, "storm", "large", "x".repeat(20))
    expect send_upload(ann, [digest], "x".repeat(11), has_length).contains("disk_full")
    _ = put_file(ann, "storm", "a", "")
    expect send_upload(ann, [digest], "wind", has_length).starts_with("HTTP/1.1 409")
  })
}
