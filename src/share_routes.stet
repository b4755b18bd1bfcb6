// The routes for members' shares of staging space.
import json { Json }
import server/http { Request, SignedIn }
import server/members { Member, Members }
import server/verbs { Verbs }
import ./paging { Page, Wanted }
import ./state { database, operator_role, State }

pub fn add_routes(edit router: http.Router<Text>) { router.read("GET /shares", list) }

data ShareView is Json { member: Text, used: Int }

fn view_of(state: State, member: Member) -> ShareView {
  ShareView { member: member.name, used: state.used_by(member.id) }
}

fn list(caller: SignedIn<Text>, request: Request, wanted: Wanted) -> Page<ShareView> {
  people = database.members()
  database.read(request, state => list_reply(state, people, caller, wanted))
}

fn list_reply(
  state: State,
  people: Members,
  caller: SignedIn<Text>,
  wanted: Wanted,
) -> Page<ShareView> {
  if caller.role < operator_role {
    // They may have just left.
    own = people.get(caller.id) else return Page { items: [], next: none }
    return Page { items: [view_of(state, own)], next: none }
  }

  page = people.list(wanted.from, wanted.limit)
  Page { items: page.items.map(member => view_of(state, member)), next: page.next }
}
