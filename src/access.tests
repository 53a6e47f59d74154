import calls { Edit, Seen }
import server/access_test { Customer }
import server/scenarios { TestClient, anonymous }
import server/two_worlds
import ../share/calendars { Calendar, always_open }
import ../share/links { LinkKind }
import ../share/numbers { Timing }
import ../share/samples { forward, march, papers, phone }
import ../share/switchover { Number, Outline }
import ./account { joined, signed_in }
import ./businesses
import ./calendar
import ./dates
import ./helpers
import ./history
import ./linking
import ./listing
import ./main { play }
import ./moves
import ./people { invited }
import ./reset
import ./reviews { Submission }

// This fails if a user can see or change what's another's, or use what's only for staff. It finds
// each export by itself.
test "each route keeps users apart" with scenarios {
  set_time_limit(5m)
  access_test.run(play, set_up_users, [
    :shared("/_calls/account/join"),
    :shared("/_calls/reset/*"),
  ])
}

// The first test lets a `:shared` route send anything. This one plays a scene twice, changing only
// a secret, and fails if any route then sends an outsider something different.
test "only staff can tell what a member's email address is" with scenarios {
  set_time_limit(5m)
  two_worlds.run(play, worlds => {
    (admin, (bo, _)) = (signed_in("admin"), invited("bo"))
    _ = worlds.secretly_either(
      owner: admin,
      outsiders: [bo, anonymous()],
      () => admin.post_call(Server.people.invite("Ann", "ann@example.com", :customer)),
      () => admin.post_call(Server.people.invite("Ann", "amy@example.com", :customer)),
    )
    for outsider in [bo, anonymous()] { guess_at(outsider, "nobody") }
  })
}

// Mal lists the same numbers as Ann does, which is where a leak would be likeliest.
test "a customer can't tell what another has listed, linked or scheduled" with scenarios {
  set_time_limit(5m)
  two_worlds.run(play, worlds => {
    (admin, ann) = (signed_in("admin"), helpers.customer("ann", "Harbor Dental"))
    mal = helpers.customer("mal", "Mal's Motors")
    _ = worlds.secretly(owner: ann.client, outsiders: [mal.client, anonymous()], () => {
      ann.list("415 555 0100\n415 555 0101")
      ann.link(0, 1)
      helpers.accept(admin, ann, [0, 1])
      ann.client.post_call(Server.dates.pick(ann.outline(0), march(1)))
    })

    mal.list("415 555 0100\n415 555 0101")
    for outsider in [mal.client, anonymous()] { guess_at(outsider, ann.id) }
    _ = mal.client.send(Server.businesses.rename(Edit.of("Mal's Motors", "Harbor Dental")))
    mal.resend([0])
    mal.remove(0)
    mal.correct(1, "415 555 0100")
  })
}

test "a customer is told the same whichever business's numbers fill a day" with scenarios {
  play(() => {
    admin = signed_in("admin")
    helpers.set_calendar(admin)
    ann = helpers.batches_of("ann", admin, [1, 2, 1])
    bob = helpers.batches_of("bob", admin, [3], first: 10)
    cy = helpers.batches_of("cy", admin, [1, 2, 1], first: 20)
    ann.schedule(3, 9)
    with_room = replies_about_march_9(ann, [])

    bob.schedule(10, 9)
    beside_bob = replies_about_march_9(ann, [0, 1])
    expect beside_bob[0] != with_room[0] and beside_bob[1] != with_room[1]
    expect beside_bob[3].contains("That day is full.")
    bob.cancel(10)
    for n in [20, 21] { cy.schedule(n, 9) }
    expect replies_about_march_9(ann, [0, 1]) == beside_bob

    // Nor does it show how full the day is.
    cy.schedule(23, 9)
    expect replies_about_march_9(ann, [0, 1]) == beside_bob
  })
}

fn replies_about_march_9(ann: helpers.Customer, picked: [Int]) -> List<Text> {
  outlines = Seen.of(picked.map(n => ann.batch(n).outline()))
  [
    ann.client.post_call(Server.dates.choices([phone(0), phone(1)])),
    ann.client.post_call(Server.linking.effect(forward(1, 3))),
    ann.client.post_call(Server.businesses.get(ann.id)),
    ann.client.post_call(Server.dates.pick(outlines, march(9))),
    ann.client.post_call(Server.linking.add(forward(1, 3), Seen.of(linking.Effect.harmless))),
    ann.client.post_call(Server.history.list(ann.id, none)),
  ].map(reply => "{reply.status()} {reply.body}")
}

// Makes the calls whose arguments `two_worlds` can't make up, with good guesses at the secret.
fn guess_at(outsider: TestClient, business_id: Text) {
  timing = Timing.scheduled(march(1))
  number = Number {
    phone: phone(0),
    label: "",
    paperwork: papers,
    sent_at: Moment.epoch(),
    review: :accepted(""),
    timing,
  }

  submissions = Seen.of(List.filled(1, Submission { business_id, number }))
  batches = Seen.of(List.filled(1, Outline { phones: [phone(0), phone(1)], timing }))
  _ = outsider.post_call(Server.businesses.get(business_id))
  _ = outsider.post_call(Server.history.list(business_id, none))
  _ = outsider.post_call(Server.calendar.set_time_zone(Edit.of(some("UTC"), "Asia/Tokyo")))
  _ = outsider.post_call(Server.calendar.set(Edit.of(always_open, helpers.office_days())))
  _ = outsider.post_call(Server.reset.set_password("a-guess", "a-password"))
  _ = outsider.post_call(Server.reviews.accept(submissions, ""))
  _ = outsider.post_call(Server.reviews.reject(submissions, "No"))
  _ = outsider.post_call(Server.moves.record(business_id, batches, march(1)))
  _ = outsider.post_call(Server.moves.call_off(business_id, batches, "No"))
  _ = outsider.post_call(Server.dates.pick(batches, march(2)))
  _ = outsider.post_call(Server.dates.choices([phone(0)]))
  _ = outsider.post_call(Server.dates.cancel(batches))
  _ = outsider.post_call(Server.linking.effect(forward(0, 1)))
  _ = outsider.post_call(Server.linking.add(forward(0, 1), Seen.of(linking.Effect.harmless)))
  _ = outsider.post_call(Server.linking.remove(forward(0, 1)))
  _ = outsider.post_call(Server.listing.rename(phone(0), Edit.of("", "Main")))
  _ = outsider.post_call(Server.listing.resend(Seen.of([copy number]), papers))
  _ = outsider.post_call(Server.listing.correct(Seen.of(number), "415 555 0109"))
  _ = outsider.post_call(Server.listing.remove(Seen.of(number)))
}

// List what a lower role may use after `except`, so that a route that's added later is refused too.
const only_for_admins = """
  /_calls/people/* except /_calls/people/list /_calls/people/invite /_calls/people/withdraw
  /_calls/people/set_disabled
  """

// This is called for each of two users, on one server. If the test can't make an export work, it
// prints a line to add here, and a release waits for that.
fn set_up_users(name: Str) -> Customer {
  first = if name == access_test.names[0] { 0 } else { 8 }  // A number is only accepted for one.
  user = helpers.customer(name, "{name} Dental", List.filled_by(8, n => "{name} line {n}"), first)
  (signed_out, admin) = (joined("old-{name}"), signed_in("admin"))
  expect signed_out.post("/_calls/sign_out", "").status() == 204
  ((clerk, _), (leaver, leaver_id)) =
    (invited("clerk-{name}", :coordinator), invited("left-{name}", :coordinator))
  use_every_feature(user, admin, List.filled_by(8, i => first + i))
  Customer {
    people: [user.client],
    staff: [copy admin, copy clerk],  // They may see every user's data.
    staff_only: [
      "/_calls/people/*",
      "/_calls/reviews/*",
      "/_calls/moves/*",
      "/_calls/customers/*",
      "/_calls/calendar/* except /_calls/calendar/today",
    ],
    refused: [
      (signed_out, "/_calls/account/me"),
      (copy clerk, only_for_admins),
      (clerk, "/_calls/calendar/* except /_calls/calendar/today"),
    ],
    leavers: [(leaver, admin.new_call(Server.people.set_disabled(leaver_id, true)))],
  }
}

// Sends a request that works to each route whose arguments the test can't make up. `n` has the
// user's eight numbers.
fn use_every_feature(user: helpers.Customer, admin: TestClient, n: [Int]) {
  user.rename(n[0], "Main")
  user.correct(n[1], "{phone(100 + n[1])}")
  user.remove(100 + n[1])
  helpers.reject(admin, user, [n[2]], "Wrong name")
  user.resend([n[2]])
  helpers.accept(admin, user, n[2..6])
  for due in n[3..6] { user.schedule(due, 1) }
  _ = user.client.send(Server.dates.choices([phone(n[2])]))
  user.schedule(n[2], 2)
  user.cancel(n[2])
  helpers.record_move(admin, user, n[3], 1)
  helpers.call_off(admin, user, n[4], "Closed that day")
  user.link(n[6], n[7])
  for kind in LinkKind.all {
    user.link(n[7], n[6], kind)
    user.unlink(n[7], n[6], kind)
  }

  zone = admin.send(Server.calendar.time_zones()).chosen
  _ = admin.send(Server.calendar.set_time_zone(Edit.of(some(zone), "Europe/London")))
  _ = admin.send(Server.reviews.contested([phone(n[0]), phone(n[2])]))
  helpers.accept(admin, user, [n[6]])
  helpers.reject(admin, user, [n[7]], "Wrong account")
  helpers.set_calendar(admin, Calendar { ..always_open, limit: calendars.Limit.of(100 + n[0]) })
}
