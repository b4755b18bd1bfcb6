// The routes for a developer's recalls.
part recall_privacy

import error
import json { Json }
import server/http { Created, Reply, Request, Response, SignedIn }
import server/members { Members }
import server/saved_state { Tx }
import server/verbs { Verbs }
import ./catch_up
import ./full_disk
import ./line_views { WaitView }
import ./paging { Page, Wanted }
import ./recalls
import ./reserve
import ./shares
import ./state { database, Name, operator_role, Progress, Recall, room_to_end, State, Want }

pub fn add_routes(edit router: http.Router<Text>) {
  // The largest recall begins or ends in one change, which can take over the usual second. A
  // release may let in as many files.
  router.with(http.Options { cpu: 10s }, whole => {
    whole.with(http.Options { max_body: 2 << 20 }, group => group.write("POST /recalls", create))
    whole.write("DELETE /recalls/:id", delete)
    whole.write("DELETE /recalls/:id/files/:name", release)
  })

  router.read("GET /recalls", list)
  router.read("GET /recalls/:id", show)
  router.read("GET /recalls/:id/files", list_files)
}

// Someone else's recall gets 404, as if it didn't exist.
fn find_recall(state: State, id: Str, member: Str, role: Int) -> Recall {
  claim if succeeds { result.owner == member or role >= operator_role }
  claim succeeds
    == (state.recalls.row(id) is some(found) and (found.owner == member or role >= operator_role))

  recall = error.found(state.recalls.get(id))
  if recall.owner != member and role < operator_role { fail error.not_found() }
  recall
}

data RecallView is Json {
  id: Text,
  owner: Text?,  // Their name, unless they've just left.
  experiment: Text,
  created: Moment,
  urgent: Bool,
  files: Map<Text, Int>,  // How many there are at each stage.
}

fn view_of(state: State, people: Members, id: Str, recall: Recall) -> RecallView {
  files = Map.of(
    Progress.all,
    stage => (Text(stage.name), state.wants.count_by(it => it.progress, (id, stage.name))),
  )
  RecallView {
    id,
    owner: people.get(recall.owner)?.name,
    experiment: recall.experiment,
    created: recall.created,
    urgent: recall.is_urgent,
    files,
  }
}

type Names = List<Name> where not it.is_empty(), "can't be empty"

// Without `files`, it's for the whole experiment.
data NewRecall is Json { experiment: Name, files: Names?, urgent: Bool = false }

// It stops at one more than a recall may have.
fn NewRecall.names(self, state: State) -> List<Text> {
  most = recalls.max_files + 1
  if @files is some(named) { return named.first_items(most).map(name => Text(name)) }
  state.files.all().under(@experiment).limit(most).keys().map(key => key.1)
}

fn NewRecall.room_needed(self, state: State, owner: Str) -> Size {
  progress: Progress = if shares.is_limited(state, owner) { :deferred } else { :waiting }
  @names(state).sum(name => room_to_end((@experiment, name), progress))
}

fn create(caller: SignedIn<Text>, request: Request, new: NewRecall) -> Response {
  pledge = reserve.pledge(new.room_needed(database.state(), caller.id))
  reply = database.write(request, caller, (state, tx) => {
    if state.files.count_under(new.experiment) == 0 {
      fail error.not_found("there's no such experiment")
    }

    id = tx.new_id()
    recall = Recall {
      owner: tx.user_id,
      experiment: new.experiment,
      created: tx.now,
      is_urgent: new.urgent,
    }

    recalls.open(edit state, id, recall, new.names(state))
    pledge.check()
    Created(view_of(state, tx.members, id, recall)).respond()
  })

  // Its files may go past one that doesn't fit, and are then let in for every recall of them.
  if new.urgent { catch_up.wait_for(caller.id) }
  reply
}

// Operators see everyone's, so that they can find out who is holding staging space.
fn list(caller: SignedIn<Text>, request: Request, wanted: Wanted) -> Page<RecallView> {
  people = database.members()
  database.read(request, state => list_reply(state, people, caller, wanted))
}

fn list_reply(
  state: State,
  people: Members,
  caller: SignedIn<Text>,
  wanted: Wanted,
) -> Page<RecallView> {
  claim if succeeds and caller.role < operator_role {
    every item in result.items { state.recalls.row(item.id)?.owner == caller.id }
  }

  page = if caller.role >= operator_role {
    state.recalls.all().page(wanted.from, wanted.limit, (id, _) => Text(id))
  } else {
    own = state.recalls.all_with_key(it => it.owner, caller.id)
    own.page(wanted.from, wanted.limit, (id, _) => Text(id))
  }

  Page { items: page.items.map(id => show_reply(state, people, caller, id)), next: page.next }
}

fn show(caller: SignedIn<Text>, request: Request, id: Name) -> RecallView {
  people = database.members()
  database.read(request, state => show_reply(state, people, caller, id))
}

fn show_reply(state: State, people: Members, caller: SignedIn<Text>, id: Str) -> RecallView {
  view_of(state, people, id, find_recall(state, id, caller.id, caller.role))
}

fn delete(caller: SignedIn<Text>, request: Request, id: Name) -> Response {
  owner = database.state().recalls.get(id)?.owner
  reply = full_disk.write(request, caller, (state, tx) => delete_reply(edit state, tx, id))
  if owner is some(member) { catch_up.wait_for(member) }
  reply
}

fn delete_reply(edit state: State, tx: Tx, id: Str) -> Response {
  _ = find_recall(state, id, tx.user_id, tx.role)
  recalls.close(edit state, id)
  http.empty(204)
}

data WantView is Json {
  name: Text,
  size: Int,
  sha256: Text,
  status: Progress,
  held_until: Moment?,
  wait: WaitView?,
}

fn want_view(state: State, name: Str, want: Want) -> WantView {
  file = state.files.get(want.file) else panic("files are never removed")
  wait = if want.progress is :waiting {
    some(line_views.wait_view(state, file.spot() else panic("a file that's waited for is on tape")))
  } else if want.progress is :deferred {
    some(line_views.deferred_view(state, want.demand() else panic("a deferred want has a member")))
  } else {
    none
  }

  WantView {
    name,
    size: file.size,
    sha256: file.sha256,
    status: want.progress,
    held_until: want.held_until,
    wait,
  }
}

fn list_files(
  caller: SignedIn<Text>,
  request: Request,
  id: Name,
  wanted: Wanted,
) -> Page<WantView> {
  database.read(request, state => files_reply(state, caller, id, wanted))
}

fn files_reply(state: State, caller: SignedIn<Text>, id: Str, wanted: Wanted) -> Page<WantView> {
  _ = find_recall(state, id, caller.id, caller.role)
  page = state.wants.all()
    .under(id)
    .page(wanted.from, wanted.limit, ((_, name), want) => want_view(state, name, want))

  Page { items: page.items, next: page.next }
}

// A download doesn't do this by itself, since only the client knows that it has all arrived.
fn release(caller: SignedIn<Text>, request: Request, id: Name, name: Name) -> Response {
  // Releasing a file again may save an idempotency key, which mustn't use the reserve up.
  reply = if database.state().wants.get((id, name))?.is_active() == true {
    full_disk.write(request, caller, (state, tx) => release_reply(edit state, tx, id, name))
  } else {
    full_disk.write_in_margin(
      request,
      caller,
      (state, tx) => release_reply(edit state, tx, id, name),
    )
  }

  if database.state().recalls.get(id) is some(recall) { catch_up.wait_for(recall.owner) }
  reply
}

fn release_reply(edit state: State, tx: Tx, id: Str, name: Str) -> Response {
  _ = find_recall(state, id, tx.user_id, tx.role)
  recalls.end_want(edit state, (id, name), :released)
  http.empty(204)
}
