// The jobs that end holds when they run out, or when their member leaves.
//
// Each of those has two paths. A job of the library's usually does the work. It acts as soon as
// that's due, and retries a row that fails without holding up the others. But it saves its own
// changes, which can use the store's margin and not our reserve. So a fallback looks every second
// for what's left undone, and saves that through full_disk.stet.
import tasks
import server/http
import server/jobs
import server/members
import server/saved_state { Operator, Tx }
import ./full_disk
import ./recalls
import ./state { database, State, WantKey }

const check_interval = 1s

// How long a hold that has run out is left to the library's job, before the fallback takes it. On a
// disk with room, the two then seldom work on the same holds.
const head_start = 1s

pub fn add_jobs(edit router: http.Router<Text>) {
  router.background(
    () => jobs.when_due(database, state => state.wants.times(it => it.expires), expire)
  )

  database.background(edit router, operator => {
    members.clean_up_removed(operator, database, (state, tx, _) => clean_up(edit state, edit tx))
  })

  router.background(() => expire_fallback())
  database.background(edit router, operator => clean_up_fallback(operator))
}

fn expire(edit state: State, edit tx: Tx, key: WantKey) {
  // The clock may have been set back since the job found it. It's then tried again.
  if not has_run_out(state, key, tx.now) { return }

  tx.allow_when_full()
  recalls.end_want(edit state, key, :expired)
}

fn expire_fallback() {
  while tasks.sleep(check_interval) is :woke {
    full_disk.save_in_batches(
      () => not overdue_holds(database.state(), Clock.now(), 1).is_empty(),
      (state, tx, most) => {
        recalls.end_wants(edit state, overdue_holds(state, tx.now, most), :expired)
      },
    )
  }
}

fn overdue_holds(state: State, now: Moment, most: Size) -> List<WantKey> {
  claim every key in result { state.wants.row(key)?.held_until is some(end) and end <= now }

  earliest = state.wants.all_by(it => it.expires.index).limit(most).keys()
  earliest.filter(key => has_run_out(state, key, now - head_start))
}

fn has_run_out(state: State, key: WantKey, time: Moment) -> Bool {
  state.wants.get(key)?.held_until is some(end) and end <= time
}

// Removes some of what's kept for a member who has left, and returns false once it has all gone.
// The files that they uploaded belong to the archive, and stay.
fn clean_up(edit state: State, edit tx: Tx) -> Bool {
  if tx.members.get(tx.user_id) is not none { panic("only a member who has left is cleaned up") }

  tx.allow_when_full()
  if recalls.close_one_of(edit state, tx.user_id) { return true }

  state.own_shares.remove(tx.user_id)
  false
}

// It only closes their recalls. The rest is small enough for the library's job.
fn clean_up_fallback(operator: Operator) {
  while tasks.sleep(check_interval) is :woke {
    for owner in owners(database.state()) {
      if database.members().get(owner) is not none { continue }

      while full_disk.save((state, tx) => {
        tx.act_for(operator, owner)
        recalls.close_one_of(edit state, tx.user_id)
      }) {}
    }
  }
}

// This jumps from each owner's first recall to the next's.
fn owners(state: State) -> List<Text> {
  var found = List<Text>()
  var next = state.recalls.all_by(it => it.owner).limit(1).values()
  while next.pop() is some(recall) {
    found.push(recall.owner)
    next = state.recalls.all_by(it => it.owner).after(recall.owner).limit(1).values()
  }

  found
}
