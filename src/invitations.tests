// Nobody joins by an invitation whose sender has since been disabled or demoted.
import test_tabs { css }
import server/rules
import server/saved_state
import server/scenarios { TestClient, anonymous, checkpoint, kill, start, wait }
import ../share/roles { Role }
import ./account
import ./helpers/crew { id_of, invited, lead, mailed_code, signed_in }
import ./helpers/races { race }
import ./main { play }
import ./people
import ./reset
import ./state { database }

with scenarios

// Returns the code in their link.
fn invite(sender: TestClient, name: Str, role: Role) -> Text {
  since = checkpoint()
  sender.send(Server.people.invite("Crew {name}", "{name}@example.com", role))
  mailed_code(name, since)
}

fn joins_by(code: Str) -> Bool {
  anonymous().send(Server.reset.set_password(code, "a-password")) catch e {
    expect e.code == "bad-link"
    return false
  }

  true
}

// Everyone on the People screen, by the first part of their address.
fn listed(viewer: TestClient) -> List<Text> {
  viewer.send(Server.people.list()).map(person => Text(person.email.cut('@').0)).sorted()
}

fn is_sent_a_reset_link(name: Str) -> Bool {
  wait(11m)  // Nobody is sent two links in ten minutes.
  since = checkpoint()
  anonymous().send(Server.reset.send_link("{name}@example.com"))
  wait(20s)
  not since.outgoing_calls("MAIL {name}@example.com").is_empty()
}

test "a lead who is disabled or demoted loses their open invitations, for good" with test_tabs {
  (removal, restoring) = each(("Disable", "Enable"), ("Make engineer", "Make shift lead"))
  play(() => {
    (lena, (bo, _)) = (lead(), invited("bo", :lead))
    (a, b) = (invite(bo, "a", :lead), invite(bo, "b", :operator))
    expect joins_by(invite(bo, "c", :operator))
    _ = invite(bo, "d", :operator)
    newer = invite(lena, "d", :operator)
    kill()
    start([])

    for choice in [removal, restoring] {
      office = lena.open_tab("/people")
      office.click("Change bo@example.com")
      office.click(choice)
      expect not joins_by(a) and not joins_by(b)
      expect office.is_visible("2 invitations were withdrawn.") == (choice == removal)
      expect office.count(css(".list li")) == 4 and listed(lena) == ["bo", "c", "d", "lena"]
      office.close()
      expect not is_sent_a_reset_link("a") and not is_sent_a_reset_link("b")
    }

    expect signed_in("c").send(Server.account.me()).name == "Crew c"
    expect joins_by(newer) and joins_by(invite(lena, "a", :operator))
  })
}

test "an invitation that's withdrawn by hand isn't counted when its sender is disabled"
    with test_tabs {
  play(() => {
    (lena, (bo, _)) = (lead(), invited("bo", :lead))
    (a, b) = (invite(bo, "a", :operator), invite(bo, "b", :operator))
    kill()
    start([])
    office = lena.open_tab("/people")
    for (name, choice) in [("a", "Withdraw invitation"), ("bo", "Disable")] {
      office.click("Change {name}@example.com")
      office.click(choice)
    }

    expect office.is_visible("1 invitation was withdrawn.")
    expect office.count(css(".list li")) == 2 and listed(lena) == ["bo", "lena"]
    expect not joins_by(a) and not joins_by(b)
  })
}

test "the count is of a lead's open invitations, whatever has been done to those invited" {
  play(() => {
    (lena, (bo, bo_id), (_, ann_id)) = (lead(), invited("bo", :lead), invited("ann", :operator))
    for name in ["a", "b", "c"] { _ = invite(bo, name, :lead) }
    expect lena.send(Server.people.set_disabled(id_of(lena, "a"), true)) is none
    lena.send(Server.people.withdraw(id_of(lena, "b")))
    expect is_sent_a_reset_link("c")
    expect lena.send(Server.people.set_disabled(ann_id, true)) is none
    expect lena.send(Server.people.set_role(bo_id, :lead)) is none
    expect lena.send(Server.people.set_disabled(bo_id, true)) == 2
    expect lena.send(Server.people.set_role(bo_id, :operator)) == 0
    expect listed(lena) == ["ann", "bo", "lena"]
  })
}

// Leaves the open invitations as an earlier build saved them.
fn forget_senders() {
  kill()
  with saved_state.Store = database.open_in("data", state.store_options) {
    database.change(rules.no_caller(), (db, _) => {
      for id in db.inviters.all().keys() { db.inviters.remove(id) }
    })

    database.close()
  }

  start([])
}

test "an earlier build's invitations work until any lead is disabled or demoted" {
  is_demoted = each(false, true)
  play(() => {
    (lena, (_, bo_id), (_, ann_id)) = (lead(), invited("bo", :lead), invited("ann", :engineer))
    codes = ["a", "b", "c", "d"].map(name => invite(lena, name, :lead))
    forget_senders()

    // Ann, and those who have only been invited, can't have sent any.
    _ = lena.send(Server.people.set_role(ann_id, :operator))
    _ = lena.send(Server.people.set_disabled(ann_id, true))
    _ = lena.send(Server.people.set_role(id_of(lena, "b"), :operator))
    newer = invite(lena, "d", :operator)
    expect joins_by(codes[0])

    count = if is_demoted {
      lena.send(Server.people.set_role(bo_id, :engineer))
    } else {
      lena.send(Server.people.set_disabled(bo_id, true))
    }

    expect count == 2 and not joins_by(codes[1]) and not joins_by(codes[2]) and joins_by(newer)
    expect listed(lena) == ["a", "ann", "bo", "d", "lena"]
  })
}

// ## Any order of invitations, and of changes to their senders

// Lena makes the changes, so she's a lead throughout.
type Deputy = bo | cy
type Guest = a | b | c

type Step =
  | invite(Deputy?, Guest, Role)  // by Lena, if there's no deputy
  | accept(Guest)
  | set_role(Deputy, Role)
  | set_disabled(Deputy, Bool)
  | restart

type Steps = List<Step> where 4 <= it.size <= 10

// The latest link that someone was sent.
data Link { code: Text, sender: Deputy?, is_open: Bool = true }

data Account { role: Role = :lead, is_disabled: Bool = false }

fn Account.is_in_office(self) -> Bool { @role == :lead and not @is_disabled }

test "a link works just if its last sender has been a lead ever since" (steps: Steps) {
  set_time_limit(5m)
  play(() => {
    lena = lead()
    ids = Map.of(Deputy.all, deputy => (deputy, invited(deputy.name, :lead).1))
    var accounts = Map.of(Deputy.all, deputy => (deputy, Account {}))
    var links = Map<Guest, Link>(), joined = List<Guest>()
    opening: List<Step> = [:invite(:bo, :a, :lead), :invite(:cy, :b, :operator)]
    for step in opening + steps + Guest.all.map(guest => Step.accept(guest)) {
      match step {
        :invite(sender, guest, role) => {
          if joined.has(guest) { continue }
          if sender is some(deputy) and not accounts[deputy].is_in_office() { continue }
          code = invite(signed_in(sender?.name else "lena"), guest.name, role)
          links[guest] = Link { code, sender }
        }
        :accept(guest) => {
          link = links.swap_remove(guest) else continue
          expect joins_by(link.code) == link.is_open
          if link.is_open { joined.push(guest) }
        }
        :set_role(deputy, role) => {
          _ = lena.send(Server.people.set_role(ids[deputy], role))
          accounts[deputy].role = role
        }
        :set_disabled(deputy, is_disabled) => {
          _ = lena.send(Server.people.set_disabled(ids[deputy], is_disabled))
          accounts[deputy].is_disabled = is_disabled
        }
        :restart => {
          kill()
          start([])
        }
      }

      for _, edit link in links {
        if link.sender is some(deputy) and not accounts[deputy].is_in_office() {
          link.is_open = false
        }
      }

      guests = Guest.all.filter(guest => joined.has(guest) or links.get(guest)?.is_open == true)
      expect listed(lena) == (guests.map(guest => Text(guest.name)) + ["bo", "cy", "lena"]).sorted()
    }
  })
}

test "an invitation that's sent as its sender loses their place doesn't outlast that" {
  is_demoted = each(false, true)
  play(() => {
    (lena, (bo, bo_id)) = (lead(), invited("bo", :lead))
    replies = race(2, i => match i {
      0 => bo.post_call(Server.people.invite("Al", "a@example.com", :lead))
      _ if is_demoted => lena.post_call(Server.people.set_role(bo_id, :operator))
      else => lena.post_call(Server.people.set_disabled(bo_id, true))
    })

    expect replies[0].status() is 200 | 401 | 403 and replies[1].status() == 200
    expect listed(lena) == ["bo", "lena"]
  })
}
