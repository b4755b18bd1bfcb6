// These tests break each rule in `State.rules` on purpose. The routes never do, so nothing else
// would notice if a rule were weakened or removed.
import ./copies
import ./fixtures {
  add_file, archive, ask, checksum_of, contents_of, edited, refusal_between, save_read,
}
import ./recalls
import ./schedule
import ./uploads

const staged_file: FileKey = ("t1", "1")
const queued_file: FileKey = ("t1", "2")
const disk_file: FileKey = ("new", "1")

// Returns the name of the rule that refuses this edit by `member`, or "". Olga is an operator.
fn refusal_of(
  member: Str = "olga",
  now: Moment = Moment.epoch(),
  make_edit: fn(edit State),
) -> Text {
  var before = archive(Limits { staging_bytes: 5 }, [[3, 4]])
  add_file(edit before, disk_file, 2)
  before.drives = [Drive { tape: 1 }]
  before.loose_copies.insert("spare", :uploading)
  ask(edit before, "r", 1, [1, 2])
  _ = save_read(edit before, staged_file, 3)
  before.wants.insert(("r", "ended"), Want { file: queued_file, progress: :released })

  role = if member == "olga" { operator_role } else { 0 }
  refusal_between(before, edited(before, make_edit), member, role, now)
}

// Moves a file, and keeps the totals right, so that only the rule under test is broken.
fn State.move(edit self, key: FileKey, location: Location) {
  was = @files.get(key) else panic("it's in the fixture")
  now = ModelFile { ..was, location }
  @files.put(key, now)
  if was.staged_copy() is some(id) { @loose_room.put(id, was.size) }
  if now.staged_copy() is some(id) { @loose_copies.remove(id) }
  @disk_used += now.bytes_on_disk() - was.bytes_on_disk()
  @staging_used += now.bytes_staged() - was.bytes_staged()
}

fn copy_of(size: Int, position: Int) -> VerifiedCopy {
  tapes.fake_copy(Spot { tape: 1, position }, Fingerprint { size, sha256: checksum_of(size) })
}

test "a disk copy goes only for a verified copy of the same file" {
  expect refusal_of(state => {
    state.tapes.put(1, Tape { capacity: 9, used: 9, files: 3 })
    state.move(disk_file, :tape(copy_of(2, 3)))
  }) == ""

  expect refusal_of(state => state.move(disk_file, :tape(copy_of(1, 3)))).contains("verified")
  expect refusal_of(state => state.files.remove(disk_file)).contains("never removed")
  expect refusal_of(
    state => state.move(staged_file, :in_staging(contents_of(state, 1), copy_of(3, 1)))
  ).contains("checksum")
  expect refusal_of(state => state.loose_copies.put("new 1", :discarded)).contains("isn't freed")
}

test "a file's disk copy is the one that was uploaded for it" {
  expect refusal_of(state => state.move(disk_file, :disk("other"))).contains("was uploaded")
  expect refusal_of(state => state.loose_copies.put("t1 1", :uploading)).contains("was uploaded")

  // "spare" is being uploaded, and "t1 1" has been discarded.
  (id, is_fair) = each(("spare", true), ("t1 1", false), ("unknown", false))
  refusal = refusal_of(state => {
    file = ModelFile { size: 0, sha256: "", last_used: Moment.epoch(), location: :disk(id) }
    state.files.insert(("new", "2"), file)
    state.loose_copies.remove(id)
  })

  expect if is_fair { refusal == "" } else { refusal.contains("was uploaded") }
}

test "a staged copy is one that was just read, and isn't freed while its file has it" {
  expect refusal_of(state => {
    id = state.files.get(staged_file)?.staged_copy() else panic("it's staged")
    state.loose_copies.put(id, :unstaged)
  }).contains("isn't freed")

  // "spare" is being uploaded, and "t1 1" has been discarded.
  found = StagedCopy { id: each("spare", "t1 1", "unknown"), sha256: checksum_of(4) }
  expect refusal_of(state => state.move(queued_file, :in_staging(found, copy_of(4, 2))))
    .contains("just read")
}

test "space is counted, and never overfilled" {
  expect refusal_of(
    state => state.move(queued_file, :in_staging(contents_of(state, 4), copy_of(4, 2)))
  ).contains("overfilled")
  expect refusal_of(state => state.limits.staging_bytes = 2).contains("overfilled")
  expect refusal_of(state => state.staging_used = 0).contains("staging space in use")
  expect refusal_of(state => state.disk_used = 0).contains("disk space in use")
  expect refusal_of(state => {
    fingerprint = Fingerprint { size: 2, sha256: "" }
    _ = uploads.add_file(edit state, ("new", "2"), "spare", fingerprint, Moment.epoch())
    state.limits.disk_bytes = 3
  }).contains("fits on the fast disk")

  room = Limits {}.disk_bytes - 2
  expect refusal_of(state => state.upload_room.put("spare", room)) == ""
  expect refusal_of(state => state.upload_room.put("spare", room + 1)).contains("under way")
}

test "unfinished and freed copies count toward the staging folder's limit" {
  expect refusal_of(state => state.loose_room.put("unfinished", 2)) == ""
  expect refusal_of(state => state.loose_room.put("unfinished", 3)).contains("past its limit")
  expect refusal_of(state => {
    recalls.end_want(edit state, ("r", "1"), :released)
    state.loose_room.clear()
  }).contains("keeps its room")
}

test "a file keeps its spot on tape, which counts toward that tape's space" {
  expect refusal_of(state => state.move(queued_file, :tape(copy_of(4, 3))))
    .contains("keeps its spot")
  expect refusal_of(state => state.move(disk_file, :tape(copy_of(2, 3)))).contains("on each tape")
  expect refusal_of(state => state.tapes.put(1, Tape { capacity: 7 })).contains("on each tape")
}

test "what people want isn't dropped or forgotten" {
  expect refusal_of(state => state.move(staged_file, :tape(copy_of(3, 1)))).contains("stays ready")
  expect refusal_of(state => state.wants.remove(("r", "1"))).contains("counts the recalls")
  expect refusal_of(state => state.waiting.leave(1)).contains("is in line")
}

test "a held file stops being ready only if its own copy is damaged, and then for everyone" {
  (is_own_copy, progress, refusal) = each(
    (true, Progress.waiting, ""),
    (false, Progress.waiting, "stays ready"),
    (true, Progress.ready, "left holding"),
  )

  found = refusal_of("bo", state => {
    id = state.files.get(staged_file)?.staged_copy() else panic("it's staged")
    state.move(staged_file, :tape(copy_of(3, 1)))
    state.loose_copies.put(id, :damaged(copies.fake_damage(if is_own_copy { id } else { "older" })))
    if progress is :waiting {
      state.wants.put(("r", "1"), Want { file: staged_file, progress, member: "ann" })
    }
  })

  expect found.contains(refusal) and found.is_empty() == refusal.is_empty()
}

test "a hold that has ended isn't begun again" {
  expect refusal_of(state => state.wants.put(("r", "ended"), Want {
    file: queued_file,
    progress: :waiting,
  })).contains("stays ended")
}

test "one read serves everyone who waits" {
  (progress, refusal) =
    each((Progress.ready, ""), (:waiting, "serves everyone"), (:unreadable, "exactly when"))
  found = refusal_of(state => {
    state.limits.staging_bytes = 7
    state.move(queued_file, :in_staging(contents_of(state, 4), copy_of(4, 2)))
    state.wants.put(("r", "2"), Want { file: queued_file, progress, member: "ann" })
  })

  expect found.contains(refusal) and found.is_empty() == refusal.is_empty()
}

test "a file isn't staged twice, and a recall is told only what's so" {
  expect refusal_of(state => {
    state.limits.staging_bytes = 6
    state.move(staged_file, :in_staging(contents_of(state, 3), copy_of(3, 1)))
  }).contains("staged only if")

  expect refusal_of(state => state.wants.put(("r", "1"), Want {
    file: staged_file,
    progress: :waiting,
  })).contains("exactly when")

  expect refusal_of(state => state.wants.put(("r", "2"), Want {
    file: queued_file,
    progress: :ready,
  })).contains("exactly when")
}

test "a member ends only their own recalls" {
  expect refusal_of("ann", state => recalls.close(edit state, "r")) == ""
  expect refusal_of("bo", state => recalls.close(edit state, "r")).contains("only its owner")
}

test "a recall can't be made in someone else's name" {
  expect refusal_of("ann", state => ask(edit state, "s", 1, [1])) == ""
  expect refusal_of("bo", state => ask(edit state, "s", 1, [1])).contains("caller's name")
}

test "nobody else releases a member's file, and a hold ends only when it has run out" {
  end = Moment.epoch() + Limits {}.hold_for
  (member, now, outcome, is_fair) = each(
    ("ann", Moment.epoch(), Progress.released, true),
    ("olga", Moment.epoch(), Progress.released, true),
    ("bo", Moment.epoch(), Progress.released, false),
    ("bo", end, Progress.released, false),
    ("", end - 1ms, Progress.expired, false),
    ("", end, Progress.expired, true),
  )

  refusal = refusal_of(member, now, state => recalls.end_want(edit state, ("r", "1"), outcome))
  expect if is_fair { refusal == "" } else { refusal.contains("changes a recall's files") }
}

test "only an operator advances the drives" {
  expect refusal_of("olga", state => _ = schedule.mount_next(edit state)) == ""
  expect refusal_of("ann", state => _ = schedule.mount_next(edit state))
    .contains("only an operator")
  expect refusal_of("ann", state => {
    state.limits.staging_bytes = 7
    _ = save_read(edit state, queued_file, 4)
  }).contains("only an operator")
}

test "a member's use can't be miscounted" {
  expect refusal_of(state => state.demands.remove(("ann", "t1", "2"))).contains("demands")
  expect refusal_of(state => state.demands.put(("ann", "t1", "2"), Demand { size: 3 }))
    .contains("demands")
  expect refusal_of(state => state.demands.put(("bo", "t1", "2"), Demand { size: 4 }))
    .contains("demands")

  member: Text? = each(none, "bo")
  expect refusal_of(state => state.wants.put(("r", "2"), Want {
    file: queued_file,
    progress: :waiting,
    member,
  })).contains("its recall's owner")
}

test "only an operator changes a share" {
  expect refusal_of("olga", state => state.own_shares.put("ann", 5)) == ""
  expect refusal_of("ann", state => state.own_shares.put("ann", 5)).contains("member's share")
}

test "a recall's urgency never changes" {
  expect refusal_of(state => {
    _ = state.recalls.update("r", recall => { recall.is_urgent = true })
  }).contains("urgency never changes")
}

test "an ordinary recall can't make a tape urgent" {
  expect refusal_of(state => {
    _ = state.wants.update(("r", "2"), want => { want.urgent_tape = 1 })
  }).contains("only an urgent recall")
}
