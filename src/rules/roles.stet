// Which roles may write in each table. All of these are proved for every mutation.
part of state

fn only_operators_log_loads(before: State, after: State, edit tx: saved_state.Tx) {
  is_allowed = has_same_loads(before, after) or role_of(tx) is :operator | :lead
  is_obeyed = tx.keeps_rule("only operators and leads log loads", is_allowed)
  proved require is_obeyed
}

fn only_engineers_log_faults(before: State, after: State, edit tx: saved_state.Tx) {
  is_allowed = has_same_faults(before, after) or role_of(tx) is :engineer | :lead
  is_obeyed = tx.keeps_rule("only engineers and leads log faults", is_allowed)
  proved require is_obeyed
}

fn only_leads_decide(before: State, after: State, edit tx: saved_state.Tx) {
  same_decisions = after.decisions.all_changes(before.decisions, (_, _, _) => false)
  is_allowed = same_decisions or is_lead(tx)
  is_obeyed = tx.keeps_rule("only a lead releases a load or orders a rewash", is_allowed)
  proved require is_obeyed
}

fn only_operators_deliver(before: State, after: State, edit tx: saved_state.Tx) {
  same_deliveries = after.deliveries.all_changes(before.deliveries, (_, _, _) => false)
    and after.sendings.all_changes(before.sendings, (_, _, _) => false)
  is_allowed = same_deliveries or role_of(tx) is :operator | :lead
  is_obeyed = tx.keeps_rule("only operators and leads send loads or mark them returned", is_allowed)
  proved require is_obeyed
}

fn role_of(tx: saved_state.Tx) -> Role { roles.with_rank(tx.role) }
fn is_lead(tx: saved_state.Tx) -> Bool { role_of(tx) == :lead }

fn has_same_loads(before: State, after: State) -> Bool {
  after.loads.all_changes(before.loads, (_, _, _) => false)
}

fn has_same_faults(before: State, after: State) -> Bool {
  after.faults.all_changes(before.faults, (_, _, _) => false)
}
