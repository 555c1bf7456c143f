// The rules about accounts. Both are checked at every change.
part of state

fn only_leads_name_people(before: State, after: State, edit tx: saved_state.Tx) {
  same_names = after.names.all_changes(before.names, (_, _, _) => false)
  tx.guard_rule("only a lead names people", same_names or is_lead(tx))
}

fn invitations_are_from_leads(after: State, edit tx: saved_state.Tx) {
  are_from_leads = after.inviters.all().to_list().all(((id, sender)) => {
    tx.members.get(id)?.invited != true or is_acting_lead(tx.members.get(sender))
  })

  tx.guard_rule("no invitation outlasts its sender's time as a lead", are_from_leads)
}

fn is_acting_lead(member: members.Member?) -> Bool {
  member is some(found) and roles.with_rank(found.role) == :lead and not found.disabled
}
