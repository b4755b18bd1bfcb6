// The limit on staging holds for the folder itself, with its unfinished and freed copies.
import json
import tasks
import server/scenarios { TestClient, kill, set_disk_fault, start, wait, write_file }
import ./scenes {
  advance_drives, bytes_at, get_file, operator, put_file, recall, set_stuck, sign_up, staged_paths,
  staging_folder_bytes, statuses, wait_for_migration, with_server,
}

with scenarios

// test/staging_churn.stet has this with a file of 10 MB.
test "a file that's recalled over and over never overfills the folder, even if a copy is stuck" {
  with_server(["STAGING_BYTES=10"], () => {
    (ann, olga) = (sign_up("ann"), operator())
    _ = put_file(ann, "storm", "a", "north wind")
    wait_for_migration()
    for _ in 0..30 {
      path = recall(ann, "storm")
      _ = advance_drives(olga, steps: 5)
      expect staging_folder_bytes() <= 10 and get_file(ann, "storm", "a").status() == 200
      expect ann.delete(path).status() == 204
    }

    last = recall(ann, "storm")
    _ = advance_drives(olga)
    set_stuck(staged_paths())
    _ = ann.delete(last)
    next = recall(ann, "storm")
    expect advance_drives(olga).text_at("stopped") == "staging_full"
    expect statuses(ann, next) == ["waiting"] and ann.get("/status").int_at("staging.used") == 0

    set_stuck([])
    _ = advance_drives(olga)
    expect statuses(ann, next) == ["ready"] and staging_folder_bytes() == 10
  })
}

// Each file is named for its size, and staging holds 10 bytes.
type FileSize = Int where 3 <= it <= 6

type Action =
  | recall(FileSize)
  | damage(FileSize)
  | delete_oldest
  | expire_all
  | stick_all
  | unstick_all
  | crash

type Actions = List<Action> where it.size <= 24

// Ann's files are on tape.
fn with_four_sizes(scene: fn(TestClient, TestClient)) {
  with_server(["STAGING_BYTES=10", "HOLD_FOR=5s", "IDLE_AFTER=1s"], () => {
    ann = sign_up("ann")
    for size in 3..=6 { _ = put_file(ann, "storm", "{size}", "x".repeat(size)) }
    wait(3s)
    scene(ann, operator())
  })
}

// Advances a step at a time. The drives stop only for a file that has no room beside the staged and
// the stuck copies.
fn read_all_that_fits(olga: TestClient, stuck: [Text]) {
  var stopped = "steps_done"
  while stopped == "steps_done" {
    stopped = advance_drives(olga, steps: 1).text_at("stopped")
    expect staging_folder_bytes() <= 10
  }

  status = olga.get("/status")
  expect status.json_at("is_waiting_for_staging") == "{stopped == "staging_full"}"
  if stopped != "staging_full" { return }

  expect staging_folder_bytes() + largest_waiting(olga) > 10
  expect staging_folder_bytes() <= status.int_at("staging.used") + bytes_at(stuck)
}

fn largest_waiting(olga: TestClient) -> Int {
  var largest = 0
  for listed in json.parse(olga.get("/recalls").body).at("items").items() {
    files = olga.get("/recalls/{listed.at("id").text()}/files")
    if files.text_at("items.0.status") == "waiting" {
      largest = max(largest, files.int_at("items.0.size"))
    }
  }

  largest
}

test "whatever happens to its copies, no read overfills the folder, or waits for room that's free" (
  actions: Actions,
) {
  set_time_limit(5m)
  with_four_sizes((ann, olga) => {
    var recalls = Deque<Text>(), stuck = List<Text>()
    for action in List.filled_by(4, i => Action.recall(3 + i)) + actions {
      match action {
        :recall(size) => recalls.push_back(recall(ann, "storm", ["{size}"]))
        :damage(size) => {
          for path in staged_paths() {
            if bytes_at([path]) == size { write_file(path, "?".repeat(size)) }
          }

          _ = get_file(ann, "storm", "{size}")
        }
        :delete_oldest => if recalls.pop_front() is some(path) { _ = ann.delete(path) }
        :expire_all => wait(6s)
        :stick_all => stuck = staged_paths()
        :unstick_all => stuck = []
        :crash => {
          kill()
          start([])
        }
      }

      set_stuck(stuck)
      read_all_that_fits(olga, stuck)
    }
  })
}

test "a release during an advance can't overfill the folder, and its room is read into next" {
  set_time_limit(5m)
  lag = 3ms * each(0..6)
  with_four_sizes((ann, olga) => {
    held = recall(ann, "storm", ["5"])
    _ = advance_drives(olga)
    wanted = recall(ann, "storm", ["3", "6"])
    set_disk_fault(:slow(2ms))
    _ = simulate(only: [], () => tasks.map_index(2, i => {
      if i == 1 {
        wait(lag)
        expect ann.delete(held).status() == 204
      }

      expect advance_drives(olga).status() == 200 and staging_folder_bytes() <= 10
    }))

    expect statuses(ann, wanted) == ["ready", "ready"]
  })
}

test "a read goes on beside a stuck copy if it doesn't need that room" {
  with_four_sizes((ann, olga) => {
    freed = recall(ann, "storm", ["6"])
    _ = advance_drives(olga)
    set_stuck(staged_paths())
    _ = ann.delete(freed)

    wanted = recall(ann, "storm", ["4", "5"])
    expect advance_drives(olga).text_at("stopped") == "staging_full"
    expect statuses(ann, wanted) == ["ready", "waiting"]
  })
}
