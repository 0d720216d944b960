import server/access_test { Customer }
import server/scenarios
import ./account { joined }
import ./circles { Details }
import ./invitations { address_of, brought_in }
import ./main { play }

// This fails if someone in one circle can see or change anything in another. It finds each export
// by itself.
test "each route keeps circles apart" with scenarios {
  set_time_limit(5m)
  access_test.run(play, set_up_circle, [
    :shared("/_calls/account/join"), :shared("/_calls/reset/*"),
  ])
}

// This is called for each of two circles, on one server. Every text has `name` in it, which is how
// a leak is recognized.
fn set_up_circle(name: Str) -> Customer {
  (host, signed_out) = (joined(name), joined("old-{name}"))
  expect signed_out.post("/_calls/sign_out", "").status() == 204
  host.send(Server.circles.start(Details { name: "{name} circle", paper: "{name} paper" }))
  friend = brought_in(host, "pal-{name}")
  invitee = joined("new-{name}")
  host.send(Server.invitations.invite("new-{name}", address_of("new-{name}")))
  neighbor = joined("next-{name}")
  neighbor.send(Server.circles.start(Details { name: "{name} annex", paper: "{name} paper" }))
  neighbor.send(Server.invitations.invite(name, address_of(name)))
  _ = host.send(Server.invitations.received())
  Customer { people: [host, friend, invitee], refused: [(signed_out, "/_calls/account/profile")] }
}
