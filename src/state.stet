// The catalog, which is all the stored data apart from the files' contents. Its parts have the
// rows, each with its indexes and queries.
part file_rows, recall_rows, reserve_estimates

import server/attachments
import server/saved_state { Tx }
import server/store
import ./copies { Damaged }
import ./limits { Bytes, Limits, Share }
import ./line { Line }
import ./rules/copy_rules
import ./rules/fairness
import ./rules/permission_rules
import ./rules/share_rules
import ./rules/space_rules
import ./rules/urgency_rules
import ./rules/want_rules
import ./tapes { Fingerprint, Spot, VerifiedCopy }

// A drive that has a tape in it. `head` is the last position that it read, or 0 at the start.
pub data Drive { tape: Int, head: Int = 0 }

pub const operator_role = 1

pub type State {
  // These are the settings of the latest start. They're saved so that the rules can read them.
  pub limits: Limits = Limits {},
  pub files: store.Table<FileKey, ModelFile, store.InMemory, FileIndexes> = store.Table(),
  pub loose_copies: store.Table<Text, LooseCopy> = store.Table(),
  pub disk_used: Int = 0,
  // The room that each upload under way has taken, by its copy's id. No upload outlasts the
  // process, so this isn't saved, and taking more room needn't wait for a sync.
  pub upload_room: store.Table<Text, Bytes, store.Unsaved> = store.Table(),
  pub staging_used: Int = 0,
  // The room in staging that each loose copy there keeps until it's gone, by its id.
  pub loose_room: store.Table<Text, Bytes> = store.Table(),
  // The loose copies that couldn't be deleted since the start, and the room that each has in
  // staging.
  pub stuck_copies: store.Table<Text, Bytes, store.Unsaved> = store.Table(),
  pub tapes: store.Table<Int, Tape> = store.Table(),
  pub recalls: store.Table<Text, Recall, store.InMemory, RecallIndexes> = store.Table(),
  pub wants: store.Table<WantKey, Want, store.InMemory, WantIndexes> = store.Table(),
  pub demands: store.Table<DemandKey, Demand, store.InMemory, DemandIndexes> = store.Table(),
  pub own_shares: store.Table<Text, Share> = store.Table(),  // by member
  pub drives: List<Drive> = [],  // The rest of `limits.drives` are empty.
  pub waiting: Line = Line(),  // The tapes that are waiting for a drive.
  // The tapes that are in a drive, with files to read ahead of its head.
  pub reading: Line = Line(),
  pub tape_changes: Int = 0,
  // Whether the catalog's disk is nearly full. It's only watched while files are deferred.
  pub is_short_of_room: Bool = false,
}

pub fn State.is_in_line(self, tape: Int) -> Bool { @waiting.has(tape) or @reading.has(tape) }

pub proof fn new_state_is_valid() {
  claim State {}.copies_are_apart()
  claim State {}.waits_only_for_tape()
}

pub State is store.Tables

pub const database = saved_state.Database<State>.new()

pub State is saved_state.Stored {
  keeps_members = true
  keeps_files = true  // for the copies that are `attached`

  // Each module in rules/ has the rules for one promise. Every rule is checked on every change, and
  // those with a `proved require` are proved as well.
  fn rules(before: State, after: State, edit tx: Tx) {
    // A new table won't compile until it's listed here, so that its rules aren't forgotten.
    State {
      limits: _,
      files: _,
      loose_copies: _,
      disk_used: _,
      upload_room: _,
      staging_used: _,
      loose_room: _,
      stuck_copies: _,
      tapes: _,
      recalls: _,
      wants: _,
      demands: _,
      own_shares: _,
      drives: _,
      waiting: _,
      reading: _,
      tape_changes: _,
      is_short_of_room: _,
    } = after

    copy_rules.check(before, after, edit tx)
    space_rules.check_fast_disk(before, after, edit tx)
    space_rules.check_staging(before, after, edit tx)
    space_rules.check_tapes(before, after, edit tx)
    want_rules.check(before, after, edit tx)
    fairness.check(before, after, edit tx)
    share_rules.check(before, after, edit tx)
    urgency_rules.check(before, after, edit tx)
    permission_rules.check(before, after, edit tx)

    // Each of these is true of a new State, and so of every later one. They never run.
    if not tx.skips_proof {
      proved require if before.copies_are_apart() { after.copies_are_apart() }
      proved require if before.waits_only_for_tape() { after.waits_only_for_tape() }
    }
  }
}
