// A member changes only their own recalls, and only operators set shares and advance the drives.
import server/saved_state { Tx }
import ../state { operator_role, State, Want }
import ./fairness

pub fn check(before: State, after: State, edit tx: Tx) {
  is_operator = tx.role >= operator_role

  owner_ends_recall = tx.keeps_rule(
    "only its owner or an operator ends a recall",
    is_operator or after.recalls.all_old_rows(before.recalls, recall => recall.owner == tx.user_id),
  )
  proved require owner_ends_recall

  in_own_name = tx.keeps_rule(
    "a recall is made in its caller's name",
    after.recalls.all_new_values(
      before.recalls,
      recall => recall.owner,
      owner => owner == tx.user_id,
    ),
  )
  proved require in_own_name

  owner_changes_files = tx.keeps_rule(
    "only its owner or an operator changes a recall's files, until their holds run out or are lost",
    is_operator or after.wants.all_changes(before.wants, ((id, _), earlier, later) => {
      has_run_out =
        earlier?.held_until is some(end) and end <= tx.now and later?.progress == :expired
      waits_again = earlier is some(was)
        and was.progress is :ready
        and later == Want { ..was, progress: :waiting, held_until: none }
      is_only_counted = earlier is some(uncounted)
        and later == Want { ..uncounted, member: before.recalls.get(id)?.owner }
      is_let_in = earlier is some(deferred)
        and deferred.progress is :deferred
        and later == Want { ..deferred, progress: :waiting }
      has_run_out
        or waits_again
        or is_let_in
        or is_only_counted
        or (before.recalls.get(id) else after.recalls.get(id))?.owner == tx.user_id
    }),
  )
  proved require owner_changes_files

  operator_sets_shares = tx.keeps_rule(
    "only an operator changes a member's share, until they leave",
    is_operator or after.own_shares.all_changes(before.own_shares, (member, _, later) => {
      later is none and tx.members.get(member) is none
    }),
  )
  proved require operator_sets_shares

  operator_drives = tx.keeps_rule(
    "only an operator advances the drives",
    is_operator or drives_stand_still(before, after),
  )
  proved require operator_drives
}

// A restart may take drives away.
fn drives_stand_still(before: State, after: State) -> Bool {
  before.drives.starts_with(after.drives)
    and fairness.begins_no_sweep(before, after)
    and after.files.all_changes(before.files, (_, earlier, later) => {
      earlier?.is_ready() != false or later?.is_ready() == false
    })
}
