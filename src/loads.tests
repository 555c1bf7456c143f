import test_tabs { css }
import server/scenarios { anonymous, becomes_true, kill, start }
import ./board
import ./helpers/crew { engineer, operator }
import ./helpers/facts { towels }
import ./helpers/logs { send_first_three }
import ./helpers/queries { numbers_inside }
import ./helpers/races { race }
import ./main { play }

with scenarios

test "loads that are entered at the same time get one order, which everybody sees" {
  play(() => {
    names = ["ann", "bo", "cy", "di"]
    crew = names.map(name => operator(name))
    replies = race(4, i => crew[i].post_call(Server.loads.record(towels(names[i]))))
    for i, member in crew {
      expect numbers_inside(member) == [4, 3, 2, 1]
      inside = member.send(Server.board.compartments())
      expect inside[4 - replies[i].int_at("")]?.linen == towels(names[i])
    }
  })
}

test "a customer keeps one spelling, however it's typed" {
  play(() => {
    ann = operator("ann")
    for name in ["Café Élan", "Harbor Hotel", " CAFÉ élan "] {
      _ = ann.send(Server.loads.record(towels(name)))
    }

    expect ann.send(Server.loads.customers()) == ["Café Élan", "Harbor Hotel"]
  })
}

test "a load is recorded once, even if it's sent again after the server is killed" {
  play(() => {
    ann = operator("ann")
    same_call = ann.with_header("idempotency-key", "k1")
    expect same_call.send(Server.loads.record(towels("Harbor Hotel"))) == 1
    kill()
    start([])
    expect same_call.send(Server.loads.record(towels("Harbor Hotel"))) == 1
    expect numbers_inside(ann) == [1]
    expect anonymous().send(Server.board.compartments()) fails e and e.kind is :signed_out
  })
}

test "a load pushes the tunnel once, even if the server crashes or its disk fails" {
  play(() => {
    ann = operator("ann")
    same_call = ann.with_header("idempotency-key", "k1")
    _ = simulate(() => same_call.post_call(Server.loads.record(towels("Harbor Hotel"))))
    expect same_call.send(Server.loads.record(towels("Harbor Hotel"))) == 1
    expect numbers_inside(ann) == [1]
  })
}

test "each load pushes the others along, on everyone's strip" with test_tabs {
  play(() => {
    (tab, watcher) = (operator("ann").open_tab("/"), engineer("ed").open_tab("/"))
    expect watcher.texts(css(".pocket")) == ["Nothing yet"; 12]
    expect not watcher.is_visible("Record load")
    tab.type("Customer", "Harbor Hotel")
    tab.type("Linen", "Towels")
    tab.type("Weight (kg)", "48.5")
    tab.click("Record load")
    tab.click("Empty pocket")
    expect tab.value("Weight (kg)") == ""
    tab.type("Weight (kg)", "50")
    tab.click("Record load")
    expect becomes_true(2s, () => watcher.count(css("a.pocket")) == 3)
    expect watcher.texts(css(".pocket"))[..4] == [
      "#3 Harbor Hotel Towels 50.0 kg",
      "#2 Empty",
      "#1 Harbor Hotel Towels 48.5 kg",
      "Nothing yet",
    ]
  })
}

test "a weight that can't be right is explained, and isn't saved" with test_tabs {
  play(() => {
    ann = operator("ann")
    tab = ann.open_tab("/")
    tab.type("Customer", "Harbor Hotel")
    tab.type("Weight (kg)", each("0", "-4", "485"))
    tab.click("Record load")
    expect tab.is_visible("Enter a weight from 0.1 to 100 kg.")
    expect numbers_inside(ann).is_empty()
  })
}

test "a load is saved at the limits of its name and weight, and is refused just past them"
    with test_tabs {
  (letters, weight, refusal) = each<(Int, Text, Text?)>(
    (60, "0.1", none),
    (60, "100.0", none),
    (61, "50.0", some("Enter a customer, in up to 60 characters.")),
    (60, "100.1", some("Enter a weight from 0.1 to 100 kg.")),
  )
  play(() => {
    (_, ann) = send_first_three()
    (tab, customer) = (ann.open_tab("/"), "a".repeat(letters))
    tab.type("Customer", customer)
    tab.type("Weight (kg)", weight)
    tab.click("Record load")
    if refusal is some(message) {
      expect tab.is_visible(message) and numbers_inside(ann)[0] == 20
    } else {
      expect tab.texts(css(".pocket"))[0] == "#21 {customer} Sheets {weight} kg"
    }
  })
}

test "an engineer can't record a load" {
  play(() => {
    expect engineer("ed").send(Server.loads.record(towels("Harbor Hotel"))) fails e
      and e.message == "Only an operator or the shift lead can record or correct a load."
  })
}
