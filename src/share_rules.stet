// The rules on shares, as comparisons of the state before a change with the state after it. They
// call nothing in shares.stet, which they're there to check.
import ./state { DemandKey, State }

pub fn names_owners(before: State, after: State) -> Bool {
  after.wants.all_changes(before.wants, ((id, _), _, later) => {
    want = later else return true
    needs_staging = want.is_active() and after.files.get(want.file)?.is_on_disk() == false
    want.member == if needs_staging { after.recalls.get(id)?.owner } else { none }
  })
}

pub fn demands_match_wants(before: State, after: State) -> Bool {
  follow_wants = after.wants.all_changes(before.wants, (_, earlier, later) => {
    (earlier?.demand() is not some(was) or is_demand_right(after, was))
      and (later?.demand() is not some(now) or is_demand_right(after, now))
  })

  follow_wants
    and after.demands.all_changes(before.demands, (key, _, _) => is_demand_right(after, key))
}

fn is_demand_right(state: State, key: DemandKey) -> Bool {
  is_wanted = state.wants.count_by(it => it.demand, key) > 0
  demand = state.demands.get(key) else return not is_wanted
  is_wanted and demand.size == state.files.get((key.1, key.2))?.size
}
