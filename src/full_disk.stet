// How to save a change that has to work while the catalog's disk is full.
//
// Two kinds of room are set aside for that. The store's own *margin* takes a few small changes. Our
// *reserve*, in reserve.stet, is sized for all the work that makes room: migration, the ending of
// holds, and forgetting the copies that those free. So choose by what a change does:
//
// - If it makes room, use `save`, or `write` in a route. They use the margin and then the reserve.
//   For any number of rows, use `save_in_batches` or `save_each`. Count the rows that it writes in
//   reserve_estimates.stet.
// - If it's small and can't wait, but the reserve has no room for it, use `save_in_margin` or
//   `write_in_margin`, and say why.
// - If it adds a file or a recall, take a `reserve.pledge` first, and save it in the usual way.
// - Otherwise just use `database.change` or `database.write`, and let a full disk refuse it.
import error
import server/http { Request, Response, SignedIn }
import server/rules
import server/saved_state { Edit, EditWith }
import ./reserve
import ./state { database, State }

pub const max_rows_per_change = 1000

pub fn save<T: Copy + Owned>(change: Edit<State, T>) -> T {
  reserve.spend_on(() => save_in_margin(change))
}

pub fn save_in_margin<T: Copy + Owned, E: Copy + Owned>(change: Edit<State, T, E>) -> T {
  database.change(rules.no_caller(), (state, tx) => {
    tx.allow_when_full()
    change(edit state, edit tx)
  })
}

pub fn write(request: Request, caller: SignedIn<Text>, change: Edit<State, Response>) -> Response {
  reserve.spend_on(() => write_in_margin(request, caller, change))
}

pub fn write_in_margin(
  request: Request,
  caller: SignedIn<Text>,
  change: Edit<State, Response>,
) -> Response {
  database.write(request, caller, (state, tx) => {
    tx.allow_when_full()
    change(edit state, edit tx)
  })
}

// Saves `change` for as long as there's more to do, and tells it the most rows that it may take.
pub fn save_in_batches(has_more: fn() -> Bool, change: EditWith<State, Size>) {
  in_shrinking_batches(most => {
    if not has_more() { return true }
    save_in_margin((state, tx) => change(edit state, edit tx, most))
    false
  })
}

// The same, for rows that are known beforehand. `change` is given each batch of them.
pub fn save_each<T: Owned>(rows: [T], change: EditWith<State, [T]>) {
  var done = 0
  in_shrinking_batches(most => {
    batch = rows[done..].first_items(most)
    if not batch.is_empty() {
      save_in_margin((state, tx) => change(edit state, edit tx, batch))
    }

    done += batch.size
    done == rows.size
  })
}

// Calls `save_batch` until it returns that no row is left. If the reserve has run out, or there was
// never room for it, the batches shrink until they fit in the margin.
fn in_shrinking_batches(save_batch: fn(Size) -> Bool fails error.Error) {
  var rows: Size = max_rows_per_change
  loop {
    is_done = reserve.spend_on(() => save_batch(rows)) catch e {
      if rows == 1 or not reserve.found_disk_full(e) { fail e }
      rows = rows.ceil_div(10)
      continue
    }

    if is_done { return }
  }
}
