// A recall is urgent or not for good, and only an urgent one makes a tape urgent.
import server/saved_state { Tx }
import ../state { State }

pub fn check(before: State, after: State, edit tx: Tx) {
  urgency_is_fixed = tx.keeps_rule(
    "a recall's urgency never changes",
    after.recalls.all_changes(before.recalls, (_, earlier, later) => {
      (some(was), some(now)) = (earlier, later) else return true
      now.is_urgent == was.is_urgent
    }),
  )
  proved require urgency_is_fixed

  tx.guard_rule(
    "only an urgent recall marks its files with their tapes",
    after.wants.all_changes(before.wants, ((id, _), _, later) => {
      want = later else return true
      is_urgent = want.member is not none and after.recalls.get(id)?.is_urgent == true
      want.urgent_tape == if is_urgent { after.files.get(want.file)?.spot()?.tape } else { none }
    }),
  )
}
