import calls { Edit, Seen }
import server/access_test { Customer }
import server/scenarios { TestClient, anonymous }
import server/two_worlds
import ./account { joined, signed_in }
import ./main { play }
import ./people { invited }
import ./plan { forward, papers, phone }
import ./helpers
import ./listing
import ./dates
import ./calendar
import ./linking

// This fails if a user can see or change what's another's, or use what's only for staff. It finds
// each export by itself.
test "each route keeps users apart" with scenarios {
  set_time_limit(5m)
  access_test.run(play, set_up_users, [
    :shared("/_calls/account/join"),
    :shared("/_calls/reset/*"),
  ])
}

// The test above lets a `:shared` route send anything. This one plays a scene twice, changing only
// a secret, and fails if any route then sends an outsider something different.
test "only staff can tell what a member's email address is" with scenarios {
  set_time_limit(5m)
  two_worlds.run(play, worlds => {
    (admin, (bo, _)) = (signed_in("admin"), invited("bo"))
    _ = worlds.secretly_either(
      owner: admin,
      outsiders: [bo, anonymous()],
      () => admin.post_call(Server.people.invite("Ann", "ann@example.com", :customer)),
      () => admin.post_call(Server.people.invite("Ann", "amy@example.com", :customer)),
    )
  })
}

// List what a lower role may use after `except`, so that a route that's added later is refused too.
const only_for_admins = """
  /_calls/people/* except /_calls/people/list /_calls/people/invite /_calls/people/withdraw
  /_calls/people/set_disabled
  """

// This is called for each of two users, on one server. If the test can't make an export work, it
// prints a line to add here, and a release waits for that.
fn set_up_users(name: Str) -> Customer {
  user = helpers.customer(name, "{name} Dental", List.filled_by(8, n => "{name} line {n}"))
  (signed_out, admin) = (joined("old-{name}"), signed_in("admin"))
  expect signed_out.post("/_calls/sign_out", "").status() == 204
  ((clerk, _), (leaver, leaver_id)) =
    (invited("clerk-{name}", :coordinator), invited("left-{name}", :coordinator))
  use_every_feature(user, admin)
  Customer {
    people: [user.client],
    staff: [copy admin, copy clerk],  // They may see every user's data.
    staff_only: [
      "/_calls/people/*",
      "/_calls/reviews/*",
      "/_calls/moves/*",
      "/_calls/customers/*",
      "/_calls/calendar/* except /_calls/calendar/today",
    ],
    refused: [
      (signed_out, "/_calls/account/me"),
      (copy clerk, only_for_admins),
      (clerk, "/_calls/calendar/* except /_calls/calendar/today"),
    ],
    leavers: [(leaver, admin.new_call(Server.people.set_disabled(leaver_id, true)))],
  }
}

// Sends a request that works to each route whose arguments the test can't make up.
fn use_every_feature(user: helpers.Customer, admin: TestClient) {
  _ = user.client.send(Server.listing.rename(phone(0), Edit.of(user.number(0).label, "Main")))
  user.client.send(Server.listing.remove(Seen.of(user.number(1))))
  helpers.reject(admin, user, [2], "Wrong name")
  user.client.send(Server.listing.resend(Seen.of([user.number(2)]), papers))
  helpers.accept(admin, user, [2, 3, 4, 5])
  for n in 2..=5 { user.schedule(n, 1) }
  user.client.send(Server.dates.cancel(user.outline(2)))
  helpers.record_move(admin, user, 3, 1)
  user.link(6, 7)
  user.link(7, 6)
  user.client.send(Server.linking.remove(forward(7, 6)))
  admin.send(Server.calendar.set_time_zone("Europe/London"))
}
