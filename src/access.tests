import server/access_test { Customer }
import server/scenarios
import ./account { joined }
import ./clients { client_of }
import ./colorists { colorist }
import ./main { play }

// This fails if a user can see or change what's another's. It finds each export by itself.
test "each route keeps users apart" with scenarios {
  set_time_limit(5m)
  access_test.run(play, set_up_salon, [
    :shared("/_calls/account/join"),
    :shared("/_calls/reset/*"),
    :shared_reply("/_calls/colorists/search"),
    :shared_input("/_calls/clients/choose", "colorist_id"),
  ])
}

// This is called for each of two salons, on one server.
fn set_up_salon(name: Str) -> Customer {
  (owner, signed_out) = (colorist(name), joined("old-{name}"))
  expect signed_out.post("/_calls/sign_out", "").status() == 204
  Customer {
    people: [copy owner, client_of(owner, "client-{name}")],
    refused: [(signed_out, "/_calls/account/me")],
  }
}
