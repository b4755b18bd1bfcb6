// The routes for members' shares of staging space.
import error
import json { Json }
import server/http { Request, Response, SignedIn, Staff }
import server/members { Member, Members }
import server/verbs { Verbs }
import ./catch_up
import ./limits { Share }
import ./paging { Page, Wanted }
import ./shares
import ./state { database, operator_role, State }

pub fn add_routes(edit router: http.Router<Text>) {
  router.read("GET /shares", list)

  // A larger share may let in a whole recall, which can take over the usual second.
  router.with(http.Options { cpu: 10s }, group => {
    group.write("PUT /shares/:name", set)
    group.write("DELETE /shares/:name", remove)
  })
}

data ShareView is Json { member: Text, used: Int, limit: Share?, deferred: Int }

fn view_of(state: State, member: Member) -> ShareView {
  ShareView {
    member: member.name,
    used: state.used_by(member.id),
    limit: state.share_of(member.id),
    deferred: state.deferred_files(member.id),
  }
}

fn list(caller: SignedIn<Text>, request: Request, wanted: Wanted) -> Page<ShareView> {
  people = database.members()
  database.read(request, state => list_reply(state, people, caller, wanted))
}

fn list_reply(
  state: State,
  people: Members,
  caller: SignedIn<Text>,
  wanted: Wanted,
) -> Page<ShareView> {
  claim if caller.role < operator_role {
    every item in result.items {
      people.get(caller.id) is some(own) and item == view_of(state, own)
    }
  }

  if caller.role < operator_role {
    // They may have just left.
    own = people.get(caller.id) else return Page { items: [], next: none }
    return Page { items: [view_of(state, own)], next: none }
  }

  page = people.list(wanted.from, wanted.limit)
  Page { items: page.items.map(member => view_of(state, member)), next: page.next }
}

data NewShare is Json { bytes: Share }

fn set(operator: Staff<Text>, request: Request, name: Str, new: NewShare) -> Response {
  change_share(operator, request, name, new.bytes)
}

fn remove(operator: Staff<Text>, request: Request, name: Str) -> Response {
  change_share(operator, request, name, none)
}

fn change_share(operator: Staff<Text>, request: Request, name: Str, share: Share?) -> Response {
  reply = database.write(request, operator, (state, tx) => {
    // A name here is only a name, even if it looks like an address that nobody has confirmed.
    member = tx.members.any_by_name(name) else fail error.not_found("there's no such member")
    shares.set_own(edit state, member.id, share)
    http.empty(204)
  })

  if database.members().any_by_name(name) is some(member) { catch_up.wait_for(member.id) }
  reply
}
