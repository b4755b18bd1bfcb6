// Starts the server on data that has a copy which was staged among the library's uploads.
import server/attachments
import server/http { Staff }
import server/members
import server/saved_state
import server/scenarios { count_files_containing, start, wait }
import server/verbs { Verbs }
import ./main
import ./recalls
import ./scenes {
  advance_drives, get_file, operator, put_file, recall, sign_up, small_limits, statuses,
  wait_for_migration,
}
import ./schedule
import ./state { database, FileKey, ModelFile, operator_role }

with scenarios

fn stage_among_uploads(olga: Staff<Text>) {
  key: FileKey = ("storm", "a")
  attachments.create_many(
    olga,
    "staging",
    database.upload_folder(),
    ["north wind"],
    database,
    (state, tx, contents) => {
      file = state.files.get(key) else panic("it was uploaded")
      verified = file.tape_copy() else panic("it was migrated")
      state.files.put(key, ModelFile { ..file, location: :attached(contents[0], verified) })
      state.staging_used += file.size
      recalls.serve_waiters(edit state, key, tx.now)
      schedule.line_up(edit state, [verified.spot.tape])
    },
  )
}

fn either_build() -> u8 {
  if Env.get("BUILD") != "old" { return main.main() }

  serve_old_build() catch _ { panic("the old build should start") }
  0
}

fn serve_old_build() {
  with saved_state.Store = database.open() {
    http.serve(
      "127.0.0.1",
      scenarios.port,
      http.Config { staff_role: operator_role },
      request => members.identify_caller(request, database.members()),
      http.coded_errors,
      router => router.write("POST /stage", stage_among_uploads),
      store: database.upkeep(),
    )
  }
}

test "a file that an earlier release staged is read again, unless its holds have run out" {
  is_in_time = each(true, false)
  scenarios.run(either_build, settings: small_limits, () => {
    (ann, olga) = (sign_up("ann"), operator())
    _ = put_file(ann, "storm", "a", "north wind")
    wait_for_migration()
    path = recall(ann, "storm")
    _ = advance_drives(olga, steps: 1)

    start(["BUILD=old"])
    expect olga.post("/stage", "").status() == 204
    wait(if is_in_time { 1m } else { 6m })

    start(["BUILD=new"])
    expect statuses(ann, path) == [if is_in_time { "waiting" } else { "expired" }]
    expect ann.get("/status").int_at("staging.used") == 0
    wait(5s)
    expect count_files_containing("north wind") == 1

    _ = advance_drives(olga)
    expect (get_file(ann, "storm", "a").body == "north wind") == is_in_time
  })
}
