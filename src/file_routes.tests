import codec
import sha256
import tasks
import server/scenarios { anonymous, kill, start }
import ./scenes { put_file, sign_up, with_server }

with scenarios

test "an upload is saved with its checksum, and can't be replaced" {
  with_server(() => {
    ann = sign_up("ann")
    reply = put_file(ann, "storm", "day1.grib", "wind")
    expect reply.status() == 201 and reply.int_at("size") == 4
    expect reply.text_at("sha256") == codec.hex(sha256.sha256("wind"))

    kill()
    start([])
    expect put_file(ann, "storm", "day1.grib", "rain").text_at("error") == "exists"
    expect put_file(ann, "calm", "day1.grib", "").status() == 201
  })
}

test "an upload needs a member and good names" {
  with_server(() => {
    expect put_file(anonymous(), "storm", "a", "wind").status() == 401
    ann = sign_up("ann")
    expect put_file(ann, "storm", "a%20b", "wind").text_at("error") == "bad_name"
    expect put_file(ann, "s".repeat(256), "a", "wind").text_at("error") == "bad_name"
    expect put_file(ann, "s".repeat(255), "wrfout_2027-01-07_00:00:00", "wind").status() == 201
  })
}

test "uploads at the same time can't overfill the fast disk" {
  with_server(["DISK_BYTES=10"], () => {
    ann = sign_up("ann")
    expect put_file(ann, "storm", "huge", "x".repeat(11)).status() == 413
    statuses = simulate(only: [], () => {
      tasks.map_index(3, i => put_file(ann, "storm", "f{i}", "12345").status())
    })

    expect statuses.sorted() == [201, 201, 507]
  })
}
