// Each member's share of staging space.
import ./limits { Share }
import ./state { Demand, State, Want, WantKey }

// Saves a want, and keeps its member's demands in step. Make every edit of a want through this.
pub fn put_want(edit state: State, key: WantKey, want: Want) {
  touched = want.demand() else state.wants.get(key)?.demand()
  state.wants.put(key, want)

  demand = touched else return
  if state.wants.count_by(it => it.demand, demand) == 0 { return state.demands.remove(demand) }
  file = state.files.get(want.file) else panic("files are never removed")
  if not state.demands.has(demand) { state.demands.put(demand, Demand { size: file.size }) }
}

// With none, the member goes back to everyone's share.
pub fn set_own(edit state: State, member: Str, share: Share?) {
  if share is some(bytes) {
    state.own_shares.put(member, bytes)
  } else {
    state.own_shares.remove(member)
  }
}
