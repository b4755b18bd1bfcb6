// Tests of every route at once. They find new routes by themselves.
import codec
import sha256
import server/access_test { Customer }
import server/request_search
import server/scenarios { wait }
import ./scenes { advance_drives, log_in, operator, put_file, recall, set_share, sign_up }

with scenarios

fn with_busy_server(scene: fn()) {
  scenes.with_server(
    ["IDLE_AFTER=1s", "TAPE_BYTES=200", "STAGING_BYTES=100", "DISK_BYTES=100000"],
    scene,
  )
}

// The archive is shared, so its names don't have the member's name in them. Recalls are private.
fn set_up_member(name: Str) -> Customer {
  (member, spare, olga) = (sign_up(name), log_in(name), operator())
  experiment = codec.hex(sha256.sha256(name)[..3])
  for file in ["a", "b"] { _ = put_file(member, experiment, file, "wind") }
  wait(3s)

  // The drives are shared too, so leave nothing waiting that another member's set-up would read.
  _ = recall(member, experiment)
  _ = advance_drives(olga)
  path = recall(member, experiment)
  _ = scenes.get_file(member, experiment, "a")
  _ = member.delete("{path}/files/b")
  _ = set_share(olga, name, 4)
  Customer {
    people: [member],
    staff: [olga],
    staff_only: ["/drives/*", "/shares/:name"],
    leavers: [(spare, spare.new_request("POST", "/logout", ""))],
  }
}

test "each route keeps members' recalls apart, and the drives and shares for operators" {
  set_time_limit(5m)
  access_test.run(with_busy_server, set_up_member, [
    :shared("/experiments/*"),
    :shared_input("POST /recalls", "experiment"),
    :shared_reply("GET /status"),
  ])
}

test "no sequence of requests breaks a rule" (seed: request_search.Seed) {
  set_time_limit(5m)
  request_search.run(with_busy_server, seed, set_up_member)
}
