import server/access_test { Customer }
import server/scenarios { anonymous }
import server/two_worlds
import ./main { play }
import ./people { engineer, invited, lead, operator }

// This finds each export by itself, and fails if one works for a role that it isn't listed for.
// The whole crew works on one log, so everything is shared.
test "each role can use only its own routes" with scenarios {
  set_time_limit(5m)
  access_test.run(play, set_up_crew, [:shared("/*")])
}

// This plays a scene twice, changing only an address, and fails if any route then sends an outsider
// something different.
test "only a lead can tell what someone's email address is" with scenarios {
  set_time_limit(5m)
  two_worlds.run(play, worlds => {
    lena = lead()
    _ = worlds.secretly_either(
      owner: lena,
      outsiders: [operator("bo"), engineer("ed"), anonymous()],
      () => lena.post_call(Server.people.invite("Ann", "ann@example.com", :operator)),
      () => lena.post_call(Server.people.invite("Ann", "amy@example.com", :operator)),
    )
  })
}

// Each role is refused all but these and its own, so a route that's added later is tested too.
const for_visitors = "/_calls/account/sign_in /_calls/reset/* /_calls/session /_calls/sign_out"

const for_everyone = """
  {for_visitors} /_calls/account/* /_calls/board/* /_calls/tracing/* /_calls/holds/held
  /_calls/loads/customers /_calls/rewashing/waiting
  """

fn set_up_crew(name: Str) -> Customer {
  (lena, ann, ed) = (lead(), operator(name), engineer("engineer-{name}"))
  signed_out = operator("old-{name}")
  expect signed_out.post("/_calls/sign_out", "").status() == 204
  (leaver, leaver_id) = invited("left-{name}", :lead)
  lena.send(Server.people.set_disabled(leaver_id, true))
  Customer {
    people: [copy ann, copy ed],
    staff: [lena],
    staff_only: ["/_calls/people/*", "/_calls/holds/decide"],
    refused: [
      (signed_out, "/_calls/* except {for_visitors}"),
      (leaver, "/_calls/* except {for_visitors}"),
      (ann, "/_calls/* except {for_everyone} /_calls/loads/* /_calls/rewashing/feed"),
      (ed, "/_calls/* except {for_everyone} /_calls/faults/*"),
    ],
  }
}
