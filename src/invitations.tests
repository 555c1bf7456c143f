// Nobody joins by an invitation whose sender has since been disabled or demoted.
import test_tabs { css }
import server/scenarios { TestClient, anonymous, checkpoint, kill, start, wait }
import ../share/roles { Role }
import ./account { mailed_code, signed_in }
import ./main { play }
import ./people { invited, lead }
import ./reset

with scenarios

// Returns the code in their link.
fn invite(sender: TestClient, name: Str, role: Role) -> Text {
  since = checkpoint()
  sender.send(Server.people.invite("Crew {name}", "{name}@example.com", role))
  mailed_code(name, since)
}

fn joins_by(code: Str) -> Bool {
  anonymous().send(Server.reset.set_password(code, "a-password")) catch e {
    expect e.code == "bad-link"
    return false
  }

  true
}

// Everyone on the People screen, by the first part of their address.
fn listed(viewer: TestClient) -> List<Text> {
  viewer.send(Server.people.list()).map(person => Text(person.email.cut('@').0)).sorted()
}

fn is_sent_a_reset_link(name: Str) -> Bool {
  wait(11m)  // Nobody is sent two links in ten minutes.
  since = checkpoint()
  anonymous().send(Server.reset.send_link("{name}@example.com"))
  wait(20s)
  not since.outgoing_calls("MAIL {name}@example.com").is_empty()
}

test "a lead who is disabled or demoted loses their open invitations, for good" with test_tabs {
  (removal, restoring) = each(("Disable", "Enable"), ("Make engineer", "Make shift lead"))
  play(() => {
    (lena, (bo, _)) = (lead(), invited("bo", :lead))
    (a, b) = (invite(bo, "a", :lead), invite(bo, "b", :operator))
    expect joins_by(invite(bo, "c", :operator))
    _ = invite(bo, "d", :operator)
    newer = invite(lena, "d", :operator)
    kill()
    start([])

    for choice in [removal, restoring] {
      office = lena.open_tab("/people")
      office.click("Change bo@example.com")
      office.click(choice)
      expect not joins_by(a) and not joins_by(b)
      expect office.is_visible("2 invitations were withdrawn.") == (choice == removal)
      expect office.count(css(".list li")) == 4 and listed(lena) == ["bo", "c", "d", "lena"]
      office.close()
      expect not is_sent_a_reset_link("a") and not is_sent_a_reset_link("b")
    }

    expect signed_in("c").send(Server.account.me()).name == "Crew c"
    expect joins_by(newer) and joins_by(invite(lena, "a", :operator))
  })
}
