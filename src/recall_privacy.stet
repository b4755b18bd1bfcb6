// Proves that asking about someone else's recall tells a member nothing. Nothing calls this code.
part of recall_routes

// Each route that names a recall. Add a case for each new one.
pub type Ask = show | files(Wanted) | delete | release(name: Text)

type Outcome = shown(RecallView) | listed(Page<WantView>) | done(Response) | refused(error.Error)

fn outcome_of(
  edit state: State,
  people: Members,
  caller: SignedIn<Text>,
  tx: Tx,
  id: Str,
  ask: Ask,
) -> Outcome {
  match ask {
    :show => Outcome.shown(show_reply(state, people, caller, id))
    :files(wanted) => Outcome.listed(files_reply(state, caller, id, wanted))
    :delete => Outcome.done(delete_reply(edit state, tx, id))
    :release(name) => Outcome.done(release_reply(edit state, tx, id, name))
  } catch refusal {
    :refused(refusal)
  }
}

// Whatever the recall holds, a member who doesn't own it gets the very refusal that they would if
// nothing were stored at all.
pub fn another_members_recall_is_hidden(
  edit state: State,
  people: Members,
  caller: SignedIn<Text>,
  tx: Tx,
  id: Str,
  ask: Ask,
) -> ProofOnly<Bool> fails nothing {
  claim result

  is_member = caller.role < operator_role and tx.role == caller.role and tx.user_id == caller.id
  if not is_member or state.recalls.get(id)?.owner == caller.id { return proof_only(true) }

  found = outcome_of(edit state, people, caller, tx, id, ask)
  var empty = State {}

  // allow(lost-edit): only the reply is compared.
  if_missing = outcome_of(edit empty, people, caller, tx, id, ask)
  proof_only(found is :refused(_) and identical(found, if_missing))
}
