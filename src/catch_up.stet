// Lets in the files that have room and are still deferred. There are some when a start raises or
// removes everyone's share, and when a change makes room for more than it can let in.
import logging
import tasks
import server/rules
import ./shares
import ./state { database }

const check_interval = 1s
const poll_interval = 50ms

// The server has to start even if this can't be saved, since ending holds is what makes room.
pub fn at_start() {
  let_in_all() catch e {
    logging.warn("couldn't let deferred files in", [("reason", "{e}")])
  }
}

pub fn run() {
  while tasks.sleep(check_interval) is :woke { let_in_all() }
}

fn let_in_all() {
  while not shares.members_with_room(database.state()).is_empty() {
    database.change(rules.no_caller(), (state, tx) => {
      tx.allow_when_full()
      shares.settle(edit state, shares.members_with_room(state), [])
    })
  }
}

// Holds a reply back until `run` has finished with this member, or the request's time is up.
pub fn wait_for(member: Str) {
  while shares.next_to_let_in(database.state(), member) is not none
    and tasks.sleep(poll_interval) is :woke {}
}
