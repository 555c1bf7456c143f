import test_tabs { css }
import server/scenarios { anonymous, kill, start }
import ../share/linen { Customer, Weight }
import ./main { play }
import ./people { engineer, operator }

with scenarios

pub fn towels(customer: Customer, weight: Weight = 50.0) -> Linen {
  Linen { customer, kind: :towels, weight }
}

test "a load is recorded once, even if it's sent again after the server is killed" {
  play(() => {
    ann = operator("ann")
    same_call = ann.with_header("idempotency-key", "k1")
    expect same_call.send(Server.loads.record(towels("Harbor Hotel"))) == 1
    kill()
    start([])
    expect same_call.send(Server.loads.record(towels("Harbor Hotel"))) == 1
    expect ann.send(Server.loads.list()).size == 1
    expect anonymous().send(Server.loads.list()) fails e and e.kind is :signed_out
  })
}

test "an operator records a load, and sees it listed" with test_tabs {
  play(() => {
    tab = operator("ann").open_tab("/")
    tab.type("Customer", "Harbor Hotel")
    tab.type("Weight (kg)", "48.5")
    tab.click("Record load")
    expect tab.texts(css("li")) == ["1. Harbor Hotel, Sheets, 48.5 kg"]
  })
}

test "an engineer can't record a load" {
  play(() => {
    expect engineer("ed").send(Server.loads.record(towels("Harbor Hotel"))) fails e
      and e.message == "Only an operator or the shift lead can record or correct a load."
  })
}
