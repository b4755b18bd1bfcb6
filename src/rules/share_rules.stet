// A member's files are let in as soon as they fit in their share, and no sooner. These rules call
// nothing in shares.stet, which they're there to check.
import server/saved_state { Tx }
import ../state { Demand, DemandKey, State }

pub fn check(before: State, after: State, edit tx: Tx) {
  stays_let_in = tx.keeps_rule(
    "a file that has been let in is never deferred",
    after.wants.all_changes(before.wants, (_, earlier, later) => {
      earlier?.is_let_in() != true or later?.progress != :deferred
    }),
  )
  proved require stays_let_in

  tx.guard_rule(
    "a file that needs staging space counts for its recall's owner",
    names_owners(before, after),
  )
  tx.guard_rule(
    "a member's demands are the files that their recalls need",
    demands_match_wants(before, after),
  )
  tx.guard_rule(
    "no file that's let in takes a member past their share, unless their use was 0",
    lets_in_within_shares(before, after),
  )
  tx.guard_rule(
    "a member's next file is let in as soon as it can be",
    leaves_none_that_fit(before, after),
  )
}

fn names_owners(before: State, after: State) -> Bool {
  after.wants.all_changes(before.wants, ((id, _), _, later) => {
    want = later else return true
    needs_staging = want.is_active() and after.files.get(want.file)?.is_on_disk() == false
    want.member == if needs_staging { after.recalls.get(id)?.owner } else { none }
  })
}

fn demands_match_wants(before: State, after: State) -> Bool {
  follow_wants = after.wants.all_changes(before.wants, (_, earlier, later) => {
    if later is some(want) and want.demand() is some(key) {
      return if want.is_let_in() { after.is_in_use(key) } else { has_its_turn(after, key) }
    }

    ended = earlier?.demand() else return true
    is_demand_right(after, ended, after.demands.get(ended))
  })

  follow_wants
    and after.demands.all_changes(
      before.demands,
      (key, _, later) => is_demand_right(after, key, later),
    )
}

fn is_demand_right(state: State, key: DemandKey, row: Demand?) -> Bool {
  is_wanted = state.wants.count_by(it => it.demand, key) > 0
  demand = row else return not is_wanted
  file = state.files.get((key.1, key.2)) else return false
  is_wanted
    and demand.size == file.size
    and if demand.turn is some(turn) {
      turn.spot == file.spot() and has_its_turn(state, key)
    } else {
      file.wanted_by > 0
    }
}

fn has_its_turn(state: State, key: DemandKey) -> Bool {
  first = state.wants.all_with_key(it => it.urgent_demand, key).limit(1).to_list().first()
    else state.wants.all_with_key(it => it.demand, key).limit(1).to_list().first()
  ((recall, _), want) = first else return false
  turn = state.demands.get(key)?.turn else return false
  want.progress is :deferred and turn.recall == recall and turn.is_urgent == want.is_urgent()
}

// A file that a member begins to wait for leaves them within their share, or is all of their use.
fn lets_in_within_shares(before: State, after: State) -> Bool {
  after.wants.all_changes(before.wants, (_, earlier, later) => {
    if later?.progress != :waiting or earlier?.is_let_in() == true { return true }
    key = later?.demand() else return false
    share = after.share_of(key.0) else return true
    if before.is_in_use(key) { return true }

    (used, size) = (after.used_by(key.0), after.demands.get(key)?.size)
    used <= share or used == size or size == 0
  })
}

// No member is left with room for their next file, unless they had it already or the change has let
// in all that it may.
fn leaves_none_that_fit(before: State, after: State) -> Bool {
  var members = Set<Text>()
  _ = after.demands.all_changes(before.demands, ((member, _, _), _, _) => {
    members.add(member)
    true
  })

  _ = after.own_shares.all_changes(before.own_shares, (member, _, _) => {
    members.add(member)
    true
  })

  members.all(member => not has_room_for_next(after, member) or has_room_for_next(before, member))
    or wants_let_in(before, after) >= after.let_in_batch()
}

fn wants_let_in(before: State, after: State) -> Int {
  var count = 0
  _ = after.wants.all_changes(before.wants, (_, earlier, later) => {
    if later?.progress == :waiting and earlier?.is_let_in() != true { count += 1 }
    true
  })

  count
}

fn has_room_for_next(state: State, member: Str) -> Bool {
  (_, next) = state.next_deferred(member) else return false
  share = state.share_of(member) else return true
  state.used_by(member) == 0 or next.size <= share - state.used_by(member)
}
