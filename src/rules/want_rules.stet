// A file is read once for all who want it, and stays ready until they're done. Only damage takes
// it away sooner, and they then wait for it again.
import server/saved_state { Tx }
import ../state { State }

pub fn check(before: State, after: State, edit tx: Tx) {
  stays_ready = after.files.all_changes(before.files, (_, earlier, later) => {
    (some(was), some(now)) = (earlier, later) else return true
    is_damaged = was.staged_copy() is some(id)
      and after.loose_copies.get(id) is some(:damaged(damage))
      and damage.id == id
    now.wanted_by == 0
      or not was.is_ready()
      or now.is_ready()
      or is_damaged
      or was.location is :attached(_, _)
  })

  // `keeps_rule` would ask for a proof from any state, but this needs one that can come about.
  tx.guard_rule(
    "a file that's ready stays ready while anyone wants it, unless it's found damaged",
    stays_ready,
  )
  if not tx.skips_proof {
    proved require if before.waits_only_for_tape() { stays_ready }
  }

  // With the rule above, this leaves no way to stage a file again while it has a sound copy.
  staged_once = tx.keeps_rule(
    "a file is staged only if it's on tape and wanted",
    after.files.all_changes(before.files, (_, earlier, later) => {
      (some(was), some(now)) = (earlier, later) else return true
      not now.is_staged() or was.is_queued() or now.location == was.location
    }),
  )
  proved require staged_once

  progress_is_true = tx.keeps_rule(
    "a recall gets a file exactly when it's ready",
    after.wants.all_changes(before.wants, (_, earlier, later) => {
      want = later else return true
      is_ready = after.files.get(want.file)?.is_ready()
      match want.progress {
        :deferred | :waiting => is_ready == false
        :ready => is_ready == true
        // A read can't end someone's wait in place of serving them.
        else => earlier?.is_unserved() != true
          or is_ready != true
          or before.files.get(want.file)?.is_ready() == true
      }
    }),
  )
  proved require progress_is_true

  tx.guard_rule(
    "one read serves everyone who waits",
    after.files.all_changes(before.files, (key, _, later) => {
      later?.is_ready() != true or after.wants.count_by(it => it.unserved, key) == 0
    }),
  )

  tx.guard_rule(
    "nobody is left holding a file that isn't ready",
    after.files.all_changes(before.files, (key, _, later) => {
      later?.is_ready() != false or after.wants.count_by(it => it.holding, key) == 0
    }),
  )

  ends_are_final = tx.keeps_rule(
    "a hold or a wait that has ended stays ended",
    after.wants.all_changes(before.wants, (_, earlier, later) => {
      earlier?.is_active() != false or later?.is_active() != true
    }),
  )
  proved require ends_are_final

  wants_add_up = tx.keeps_rule(
    "each file counts the recalls that want it",
    after.wants.totals_match(
      before.wants,
      key: want => want.file,
      amount: want => if want.is_let_in() { 1 } else { 0 },
      totals: after.files,
      totals_before: before.files,
      total: file => file.wanted_by,
    ),
  )
  proved require wants_add_up
}
