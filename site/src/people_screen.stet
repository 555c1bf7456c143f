// The lead's list of accounts. For anyone else the query is refused, and they get the error page.
import avatar { Avatar }
import widgets/menus { Menu, MenuItem }
import widgets/toasts
import ../../share/roles { Role }
import ../../src/people { Person }
import ./layout { Field, Shell }

view PeopleScreen() at "/people" in Shell {
  live everyone = await Server.people.list()

  <title>"People"</title>
  <main class="flow">
    <hgroup>
      <h1>"People"</h1>
      <p>
        "Operators log loads, and engineers log faults. A shift lead does both, and decides on holds."
      </p>
    </hgroup>
    <div class="columns">
      <section class="wide">
        <h2>"The crew"</h2>
        <ul class="list">
          for person in @everyone { <PersonRow person={person}/> }
        </ul>
      </section>
      <section><h2>"Invite someone"</h2><InvitationForm/></section>
    </div>
  </main>
}

view InvitationForm() {
  <form
    on.submit={
      await Server.people.invite(form)
      form.reset()
    }
  >
    <Field label="Their name" name="name" required autocomplete="off"/>
    <Field label="Their email" name="email" type="email" required autocomplete="off"/>
    <label>
      "Their role"
      <select name="role" aria-label="Their role">
        for role in Role.all { <option value={role}>{role.label}</option> }
      </select>
      <small>"A shift lead can demote or disable any other, including you."</small>
    </label>
    <button class="primary">"Invite"</button>
  </form>
}

view PersonRow(person: Person) {
  <li tabindex="-1">
    <Avatar name={person.name}/>
    <div>{person.name} <small>"{person.role.label} · {person.email}"</small></div>
    if person.is_invited { <span class="badge">"Invited"</span> }
    if person.is_disabled { <span class="badge danger">"Disabled"</span> }
    if person.may_change { <PersonMenu person={person}/> }
  </li>
}

view PersonMenu(person: Person) {
  <Menu class="small" aria-label="Change {person.email}">
    view label() { "Change" }
    for role in Role.all if role != person.role {
      <MenuItem on.click={say_withdrawn(await Server.people.set_role(person.id, role))}>
        "Make {role.label.lower_ascii()}"
      </MenuItem>
    }
    <MenuItem
      on.click={say_withdrawn(await Server.people.set_disabled(person.id, not person.is_disabled))}
    >
      if person.is_disabled { "Enable" } else { "Disable" }
    </MenuItem>
    if person.is_invited {
      <MenuItem on.click={await Server.people.withdraw(person.id)}>"Withdraw invitation"</MenuItem>
    }
  </Menu>
}

fn say_withdrawn(invitations: Int?) {
  count = invitations else return
  toasts.show("{count.with_noun("invitation was", "invitations were")} withdrawn.")
}
