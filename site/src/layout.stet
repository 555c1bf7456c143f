// What the screens share.
import avatar { Avatar }
import icons { Icon }
import router
import widgets/dialog
import widgets/toasts
import ../../src/account
import ../../src/holds
import ./sign_in { SignInAgain }

// Left to itself, a data table would draw its rows as cards on an upright tablet too.
pub var needs_cards = is_narrower_than_a_tablet()

fn is_narrower_than_a_tablet() -> Bool { Window.size().0 < 768 }

// Goes around every screen.
pub view Layout(children: view()) {
  <title>"Tunnel log"</title>
  if Server.session_ended { <SignInAgain/> }

  // An invisible screen keeps its typing and its scroll position.
  <div class.signed-out={Server.session_ended}>children()</div>

  // The last title wins, and the screen's may be private.
  if Server.session_ended { <title>"Sign in again"</title> }
}

// Goes around the screens that need an account.
pub view Shell(children: view()) in Layout {
  live me = await Server.account.me()
  live held = await Server.holds.held()

  task live { await Server.follow_changes() }
  task width {
    loop {
      @needs_cards = is_narrower_than_a_tablet()
      await Window.wait_for(["resize"])
    }
  }

  <div class="shell">
    <header>
      <a class="brand" href="/"><Icon name={icons.washing_machine}/>"Tunnel log"</a>
      <nav>
        <NavLink section="" href="/"><Icon name={icons.waves}/>"Tunnel"</NavLink>
        <NavLink section="holds" href="/holds">
          <Icon name={icons.hand}/>
          "Held"
          if not @held.is_empty() { <span class="badge danger count">"{@held.size}"</span> }
        </NavLink>
        <NavLink section="faults" href="/faults"><Icon name={icons.wrench}/>"Faults"</NavLink>
        <NavLink section="deliveries" href="/deliveries">
          <Icon name={icons.truck}/>"Deliveries"
        </NavLink>
        <NavLink section="shifts" href="/shifts">
          <Icon name={icons.clipboard_list}/>"Shifts"
        </NavLink>
        if @me.duties.has(:manage_people) {
          <NavLink section="people" href="/people"><Icon name={icons.users}/>"People"</NavLink>
        }
      </nav>
      <div class="row">
        <a class="account" href="/account" aria-label="Your account">
          <Avatar name={@me.name}/>
          <span class="wide-only">{@me.name} <small>{@me.role.label}</small></span>
        </a>
        <button class="ghost small" on.click={Server.sign_out("/")}>"Sign out"</button>
      </div>
    </header>
    children()
  </div>
  <dialog.ConfirmDialog/>
  <toasts.ToastList/>
}

view NavLink(section: Str, children: view(), ...a) {
  live is_current = (router.segments().first() else "") == section

  <a aria-current={if @is_current { "page" }} ...>
    children()
  </a>
}

// An input and its label. If what's typed is refused, Stet puts the reason after the label, inside
// the div.
pub view Field(label: Str, ...input) {<div><label>{label} <input .../></label></div>}
