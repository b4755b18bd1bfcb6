// The library's jobs expire holds, and end the recalls of members who leave. They can't draw on the
// reserve, so this does what a full disk has kept them from doing.
import tasks
import server/saved_state { Operator }
import ./full_disk
import ./recalls
import ./reserve
import ./state { database, State, WantKey }

const check_interval = 1s

pub fn expire_holds() {
  while tasks.sleep(check_interval) is :woke {
    full_disk.save_in_batches(
      () => not overdue_holds(database.state(), Clock.now(), 1).is_empty(),
      (state, tx, most) => recalls.end_wants(
        edit state,
        overdue_holds(state, tx.now, most),
        :expired,
      ),
    )
  }
}

fn overdue_holds(state: State, now: Moment, most: Size) -> List<WantKey> {
  claim every key in result { state.wants.row(key)?.held_until is some(end) and end <= now }

  earliest = state.wants.all_by(it => it.expires.index).limit(most).keys()
  earliest.filter(
    key => state.wants.get(key)?.held_until is some(end) and end + check_interval <= now
  )
}

pub fn close_leavers_recalls(operator: Operator) {
  while tasks.sleep(check_interval) is :woke {
    for owner in owners(database.state()) {
      if database.members().get(owner) is none { close_all(operator, owner) }
    }
  }
}

fn close_all(operator: Operator, leaver: Str) {
  while full_disk.save((state, tx) => {
    tx.act_for(operator, leaver)
    recalls.close_one_of(edit state, tx.user_id)
  }) {}
}

// This jumps from each owner's first recall to the next's.
fn owners(state: State) -> List<Text> {
  var found = List<Text>()
  var next = state.recalls.all_by(it => it.owner).limit(1).values()
  while next.pop() is some(recall) {
    found.push(recall.owner)
    next = state.recalls.all_by(it => it.owner).after(recall.owner).limit(1).values()
  }

  found
}
