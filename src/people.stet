// What a shift lead does to other people's accounts. Leads can demote or disable each other, but
// nobody can change their own account, so a lead is always left.
//
// Nothing here sets a password or an address, since whoever can do that can sign in as anyone, and
// read what's private to them. People choose their own passwords, by a link that's mailed to them.
import settings
import server/backend { After, Staff, Tx }
import server/config
import server/members
import server/password_reset
import ../share/roles { Role }
import ./account
import ./account_mail
import ./state { database, State, UserName }

// If the role went to whoever came first, a stranger could take over a new server. If no lead can
// sign in, a new ADMIN_EMAIL adds another, who can then disable the old ones.
pub fn add_first_lead() {
  name = UserName.of("{settings.text("ADMIN_NAME") else "Shift lead"}")
    else fail config.invalid("ADMIN_NAME", "set it to a name of up to 100 characters")

  members.add_admin_from_env_with(
    "ADMIN_EMAIL",
    "ADMIN_PASSWORD",
    database,
    Role.lead.rank,
    (draft, lead) => { draft.state.names.insert(lead.id, name) },
  )
}

pub data Person {
  key id: Text,
  name: Text,
  email: Text,
  role: Role,
  is_invited: Bool,
  is_disabled: Bool,
  may_change: Bool,
}

export query list(staff: Staff) -> List<Person> {
  database.members().list().items.map(member => Person {
    id: member.id,
    name: account.name_of(database.state(), member.id),
    email: member.name,
    role: roles.with_rank(member.role),
    is_invited: member.invited,
    is_disabled: member.disabled,
    may_change: member.id != staff.id,
  })
}

// Adds a member, and mails them a link. Until they've used it, inviting them again sends a new one.
// Checking the mail settings needs a port, which a transaction can't use. So this returns `After`,
// and Invitation's `save` is the transaction.
export mutation invite(_: Staff, name: UserName, email: Text, role: Role) -> After<Invitation, ()> {
  account_mail.check_can_send()
  After(Invitation { name, email, role })
}

data Invitation { name: UserName, email: Text, role: Role }

Invitation is backend.Change {
  fn save(self, staff: Staff, edit db: State, edit tx: Tx) {
    member = password_reset.invite(edit tx, @email, members.as_staff(staff), database)
    members.set_role(edit tx, member.id, @role.rank, members.as_staff(staff), database)
    db.names.put(member.id, @name)
    db.inviters.put(member.id, staff.id)
  }
}

// Removes someone who hasn't accepted, which ends their link and frees their address.
export mutation withdraw(staff: Staff, edit db: State, edit tx: Tx, id: Text) {
  members.withdraw_invitation(edit tx, id, members.as_staff(staff), database)
  db.names.remove(id)
  db.inviters.remove(id)
}

// If this demotes a lead, it returns how many invitations were withdrawn.
export mutation set_role(staff: Staff, edit db: State, edit tx: Tx, id: Text, role: Role) -> Int? {
  is_demoted = has_joined_as_lead(tx, id) and role != :lead
  members.set_role(edit tx, id, role.rank, members.as_staff(staff), database)
  if is_demoted { withdraw_sent_by(staff, edit db, edit tx, id) } else { none }
}

// For someone who has left. They're signed out and can't sign in, and their rows stay. If this
// disables a lead, it returns how many invitations were withdrawn.
export mutation set_disabled(
  staff: Staff,
  edit db: State,
  edit tx: Tx,
  id: Text,
  is_disabled: Bool,
) -> Int? {
  if not is_disabled {
    members.enable(edit tx, id, members.as_staff(staff), database)
    return none
  }

  members.disable(edit tx, id, members.as_staff(staff), database)
  if has_joined_as_lead(tx, id) { withdraw_sent_by(staff, edit db, edit tx, id) } else { none }
}

fn has_joined_as_lead(tx: Tx, id: Str) -> Bool {
  tx.members.get(id) is some(member)
    and roles.with_rank(member.role) == :lead
    and not member.invited
}

// Returns how many there were. An invitation with no known sender may be theirs, so it goes too.
fn withdraw_sent_by(staff: Staff, edit db: State, edit tx: Tx, lead: Text) -> Int {
  theirs = tx.members.list().items.filter(member => {
    member.invited and (db.inviters.get(member.id) else lead) == lead
  })

  for member in theirs { withdraw(staff, edit db, edit tx, member.id) }
  theirs.size
}
