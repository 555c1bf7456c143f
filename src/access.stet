// Who may do what. Everyone who is signed in may read the whole log, so this is all about writing.
import calls
import server/backend { Tx }
import ../share/roles { Role }
import ./records { Stamp }

pub table Duty  | refusal: Str {
  log_loads     | "Only an operator or the shift lead can record or correct a load."
  deliver       | "Only an operator or the shift lead can send a load or mark one returned."
  log_faults    | "Only an engineer or the shift lead can record or correct a fault."
  decide        | "Only the shift lead can release a load or order a rewash."
  hand_over     | "Only the shift lead can hand over a shift."
  correct_shift | "Only the shift lead can correct a shift's start."
  load_sample   | "Only the shift lead can load the sample."
  manage_people | "Only the shift lead can manage people."
}

table may(role: Role, duty: Duty) -> Bool {
  :lead     | _           => true
  :operator | :log_loads  => true
  :operator | :deliver    => true
  :engineer | :log_faults => true
  _         | _           => false
}

// The page offers just these, so it never has to test a role itself.
pub fn duties(rank: Int) -> List<Duty> { Duty.all.filter(duty => may(roles.with_rank(rank), duty)) }

// Refuses a caller whose duty this isn't. Otherwise it returns the stamp to put on what they write.
pub fn permit(tx: Tx, duty: Duty) -> Stamp {
  if not may(roles.with_rank(tx.role), duty) { fail calls.forbidden(duty.refusal) }
  Stamp { by: tx.user_id, at: tx.now }
}
