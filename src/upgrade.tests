// Starts the server on data like that which earlier releases wrote.
import server/attachments
import server/http { Staff }
import server/members
import server/rules
import server/saved_state { Tx }
import server/scenarios { count_files_containing, start, wait, write_file }
import server/store
import server/verbs { Verbs }
import ./fixtures { add_file, archive, ask, save_read }
import ./limits { Limits }
import ./line { Line }
import ./main
import ./recalls
import ./scenes {
  advance_drives, get_file, operator, put_file, recall, set_stuck, share_of, sign_up, small_limits,
  statuses, wait_for_migration,
}
import ./schedule
import ./state { Drive, ModelFile, operator_role, Progress }

with scenarios

fn stage_among_uploads(olga: Staff<Text>) {
  key: FileKey = ("storm", "a")
  attachments.create_many(
    olga,
    "staging",
    database.upload_folder(),
    ["north wind"],
    database,
    (state, tx, contents) => {
      file = state.files.get(key) else panic("it was uploaded")
      verified = file.tape_copy() else panic("it was migrated")
      state.files.put(key, ModelFile { ..file, location: :attached(contents[0], verified) })
      state.staging_used += file.size
      recalls.serve_waiters(edit state, key, tx.now)
      schedule.line_up(edit state, [verified.spot.tape])
    },
  )
}

fn free_without_room(olga: Staff<Text>) {
  database.change(olga, (state, _) => state.loose_copies.insert("older", :unstaged))
}

data UncountedWant { file: FileKey, progress: Progress, held_until: Moment? }

data OrdinaryRecall { owner: Text, experiment: Text, created: Moment }

// As much of the State from before there were shares as its recalls need.
type BeforeShares {
  files: store.Table<FileKey, ModelFile> = store.Table(),
  staging_used: Int = 0,
  recalls: store.Table<Text, OrdinaryRecall> = store.Table(),
  wants: store.Table<WantKey, UncountedWant> = store.Table(),
  drives: List<Drive> = [],
  reading: Line = Line(),
}

BeforeShares is store.Tables

BeforeShares is saved_state.Stored {
  keeps_members = true

  fn rules(_before: BeforeShares, _after: BeforeShares, edit _tx: Tx) {}
}

// A file of 1 byte is staged, one of 2 is waited for twice, one of 4 is released and one is on
// disk.
fn some_recalls() -> State {
  var state = archive(Limits { hold_for: 876_000h }, [[1, 2, 4]])
  add_file(edit state, ("t1", "4"), 8)
  ask(edit state, "all", 1, [1, 2, 3, 4])
  ask(edit state, "one", 1, [2])
  recalls.end_want(edit state, ("all", "3"), :released)
  _ = schedule.mount_next(edit state)
  _ = save_read(edit state, ("t1", "1"), 1)
  state
}

// Saves those recalls as Olga's.
fn save_before_shares() {
  older = saved_state.Database<BeforeShares>.new()
  made = some_recalls()
  with saved_state.Store = older.open() {
    members.add_admin_from_env("OPERATOR_NAME", "OPERATOR_PASSWORD", older, operator_role)
    older.change(rules.no_caller(), (state, tx) => {
      owner = tx.members.by_name("olga")?.id else panic("she was just added")
      for (key, file) in made.files.all().to_list() { state.files.put(key, file) }
      for (id, it) in made.recalls.all().to_list() {
        state.recalls.put(id, OrdinaryRecall {
          owner,
          experiment: it.experiment,
          created: it.created,
        })
      }

      for (key, Want { file, progress, held_until, .. }) in made.wants.all().to_list() {
        state.wants.put(key, UncountedWant { file, progress, held_until })
      }

      state.staging_used = made.staging_used
      state.drives = made.drives
      state.reading = made.reading
    })
  }
}

fn either_build() -> u8 {
  if Env.get("BUILD") == "before_shares" {
    save_before_shares() catch _ { panic("the older data should be saved") }
    return 0
  }

  if Env.get("BUILD") != "old" { return main.main() }

  serve_old_build() catch _ { panic("the old build should start") }
  0
}

fn serve_old_build() {
  with saved_state.Store = database.open() {
    http.serve(
      "127.0.0.1",
      scenarios.port,
      http.Config { staff_role: operator_role },
      request => members.identify_caller(request, database.members()),
      http.coded_errors,
      router => {
        router.write("POST /stage", stage_among_uploads)
        router.write("POST /free", free_without_room)
      },
      store: database.upkeep(),
    )
  }
}

test "a file that an earlier release staged is read again, unless its holds have run out" {
  is_in_time = each(true, false)
  scenarios.run(either_build, settings: small_limits, () => {
    (ann, olga) = (sign_up("ann"), operator())
    _ = put_file(ann, "storm", "a", "north wind")
    wait_for_migration()
    path = recall(ann, "storm")
    _ = advance_drives(olga, steps: 1)

    start(["BUILD=old"])
    expect olga.post("/stage", "").status() == 204
    wait(if is_in_time { 1m } else { 6m })

    start(["BUILD=new"])
    expect statuses(ann, path) == [if is_in_time { "waiting" } else { "expired" }]
    expect ann.get("/status").int_at("staging.used") == 0
    wait(5s)
    expect count_files_containing("north wind") == 1

    _ = advance_drives(olga)
    expect (get_file(ann, "storm", "a").body == "north wind") == is_in_time
  })
}

test "recalls from before there were shares count toward their owner's use" {
  scenarios.run(either_build, settings: small_limits + ["BUILD=before_shares"], () => {
    start(["BUILD=new"])
    olga = operator()
    expect statuses(olga, "/recalls/all") == ["ready", "waiting", "released", "ready"]
    expect share_of(olga) == `{"member":"olga","used":3,"deferred":0}`
    expect olga.get("/recalls/all").json_at("urgent") == "false"

    _ = olga.delete("/recalls/all")
    expect share_of(olga) == `{"member":"olga","used":2,"deferred":0}`
  })
}

test "a stuck copy that an earlier release freed keeps its room until it's gone" {
  scenarios.run(either_build, settings: small_limits, () => {
    (ann, olga) = (sign_up("ann"), operator())
    _ = put_file(ann, "storm", "a", "north wind")
    wait_for_migration()
    path = recall(ann, "storm")

    start(["BUILD=old"])
    expect olga.post("/free", "").status() == 204
    write_file("data/staging/older", "fifteen letters")
    set_stuck(["data/staging/older"])

    start(["BUILD=new"])
    expect advance_drives(olga).text_at("stopped") == "staging_full"
    set_stuck([])
    _ = advance_drives(olga)
    expect statuses(ann, path) == ["ready"] and count_files_containing("fifteen letters") == 0
  })
}
