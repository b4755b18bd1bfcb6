// Lets in the files that have room and are still deferred. There are some when a start raises or
// removes everyone's share, and when a change makes room for more than it can let in.
import logging
import tasks
import server/rules
import ./catalog_disk
import ./full_disk
import ./shares
import ./state { database }

const check_interval = 1s
const poll_interval = 50ms
const largest_change = 64 << 20  // The store's own limit.

// The server has to start even if this can't be saved, since ending holds is what makes room.
pub fn at_start() {
  let_in_all() catch e {
    logging.warn("couldn't let deferred files in", [("reason", "{e}")])
  }
}

pub fn run() {
  while tasks.sleep(check_interval) is :woke { let_in_all() }
}

// A full disk may refuse this, which leaves the margin to the changes that end holds.
fn let_in_all() {
  choose_batch_size()
  while not shares.members_with_room(database.state()).is_empty() {
    database.change(rules.no_caller(), (state, _) => {
      shares.settle(edit state, shares.members_with_room(state), [])
    })
  }
}

// A change can't measure the disk, so this saves the answer for `State.let_in_batch` to read.
fn choose_batch_size() {
  has_deferred = database.state().demands.all_by(it => it.turns).count() > 0
  is_short = has_deferred and catalog_disk.has_less_free_than(largest_change)
  if is_short == database.state().is_short_of_room { return }

  // It's one field, and it has to be saved before a hold can end in a small change.
  full_disk.save_in_margin((state, _) => state.is_short_of_room = is_short)
}

// Holds a reply back until `run` has finished with this member, or the request's time is up. If the
// disk is nearly full, it may not be able to.
pub fn wait_for(member: Str) {
  while not database.state().is_short_of_room
    and shares.next_to_let_in(database.state(), member) is not none
    and tasks.sleep(poll_interval) is :woke {}
}
