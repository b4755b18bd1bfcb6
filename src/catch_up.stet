// Lets in the files that have room and are still deferred, as they are when a start raises or
// removes everyone's share.
import server/rules
import ./shares
import ./state { database }

pub fn let_in_all() {
  while not shares.members_with_room(database.state()).is_empty() {
    database.change(rules.no_caller(), (state, tx) => {
      tx.allow_when_full()
      shares.settle(edit state, shares.members_with_room(state), [])
    })
  }
}
