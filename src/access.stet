// Who may see and do what. Queries and mutations get their rows from these functions, and don't
// test the user themselves.
import calls
import server/backend { Staff, User }
import server/private_rows { Private, Reader }
import server/store
import ../share/phones { Phone }
import ./plan { Plan }
import ./roles { Role }
import ./state { Business, Event, State }

// Someone who may look at one business. Only this module can make one.
pub check Viewer { reader: Reader, pub readonly is_customer: Bool }

pub fn Viewer.business_id(self) -> Str { @reader.owner }

// A stranger gets the same answer as they would if there were no such business.
pub fn viewer(user: User, business_id: Str) -> Viewer {
  claim succeeds == (user.id == business_id or user.role >= Role.coordinator.rank())
  claim if succeeds { result.reader.owner == business_id }
  claim if succeeds { result.is_customer == (user.id == business_id) }

  is_customer = user.id == business_id
  if not is_customer and user.role < Role.coordinator.rank() { fail calls.not_found() }
  Viewer { reader: private_rows.read_as(business_id), is_customer }
}

// The user, as the customer of their own business.
pub fn customer(db: State, user: User) -> Viewer {
  if not db.businesses.has(user.id) {
    fail calls.forbidden("Only a business's own customer can do that.")
  }

  viewer(user, user.id)
}

// A customer who has been made a coordinator still can't decide about their own numbers.
pub fn coordinator(staff: Staff, business_id: Str) -> Viewer {
  found = viewer(User.of_staff(staff), business_id)
  if found.is_customer {
    fail calls.forbidden("Another coordinator has to do that for your own business.")
  }

  found
}

pub fn every_business(db: State, staff: Staff) -> List<Viewer> {
  as_coordinator(staff, db.businesses.all().keys())
}

pub fn with_paperwork_waiting(db: State, staff: Staff) -> List<Viewer> {
  as_coordinator(staff, db.ids_by_longest_wait(staff))
}

pub fn with_dates(db: State, staff: Staff) -> List<Viewer> {
  as_coordinator(staff, db.ids_by_next_move(staff))
}

// The first few of the businesses that have listed this number, in the order that they joined.
pub fn who_lists(db: State, staff: Staff, phone: Phone, most: Size) -> List<Viewer> {
  db.ids_that_list(staff, phone, most).map(id => viewer(User.of_staff(staff), id))
}

// This includes the coordinator's own business.
pub fn who_has_accepted(db: State, staff: Staff, phone: Phone) -> List<Viewer> {
  db.ids_that_have_accepted(staff, phone).map(id => viewer(User.of_staff(staff), id))
}

fn as_coordinator(staff: Staff, business_ids: [Text]) -> List<Viewer> {
  business_ids.filter(id => id != staff.id).map(id => coordinator(staff, id))
}

pub fn Viewer.business(self, db: State) -> Business {
  claim succeeds == (db.business(@business_id()) is not none)
  claim if succeeds { identical(some(result), db.business(@business_id())) }

  stored = db.businesses.get(@business_id()) else fail calls.not_found()
  stored.read(@reader) else fail calls.not_found()
}

pub fn Viewer.plan(self, db: State) -> Plan { @business(db).plan }

pub fn Viewer.put_plan(self, edit db: State, plan: Plan) {
  claim if succeeds {
    identical(db, State { ..old db, businesses: db.businesses })
      and db.businesses.differs_only_at(old db.businesses, @business_id())
      and (old db).business(@business_id()) is some(was)
      and identical(db.business(@business_id()), some(Business { ..was, plan }))
  }

  db.businesses.put(@business_id(), Private(@business_id(), Business { ..@business(db), plan }))
}

// Returns a page of the history, newest first, with each event's serial number.
pub fn Viewer.events(self, db: State, cursor: Str) -> store.Page<(Int, Event)> {
  newest_first = db.history.all().under(@business_id()).reversed()
  newest_first.page(
    cursor,
    50,
    ((_, serial), stored) => stored.read(@reader).map(event => (serial, copy event)),
  )
}

// How many numbers the customer's own events have named since then, counting each every time.
pub fn Viewer.named_by_customer(self, db: State, since: Moment) -> Int {
  var count = 0
  for row in db.history.all().under(@business_id()).reversed() {
    stored = row.value()
    event = stored.read(@reader) else panic("an event belongs to its business")
    if event.at <= since { break }
    if event.user_id == @business_id() { count += event.phones.size }
  }

  count
}

// Each business counts its own events, since a shared count would show how busy the others are.
pub fn Viewer.add_event(self, edit db: State, event: Event) {
  claim identical(db, State { ..old db, history: db.history })
  claim db.only_adds_events(old db, @business_id(), event.user_id, event.at)
  claim any serial: Int {
    (old db).event(@business_id(), serial) is none and db.event(@business_id(), serial) == event
  }

  latest = db.history.all().under(@business_id()).reversed().limit(1).keys().first()?.1 else 0
  db.history.insert((@business_id(), latest + 1), Private(@business_id(), event))
}

pub fn check_may_set_up(user: User) {
  if user.role >= Role.coordinator.rank() {
    fail calls.forbidden("Coordinators can't set up a business. Use a customer's account for that.")
  }
}
