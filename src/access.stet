// Who may see and do what. Queries and mutations get their rows from these functions, and don't
// test the user themselves.
import calls
import server/backend { User }
import server/private_rows { Private, Reader }
import ./plan { Plan }
import ./roles { Role }
import ./state { Business, State }

// Someone who may look at one business. Only this module can make one.
pub check Viewer { reader: Reader, pub readonly is_customer: Bool }

pub fn Viewer.business_id(self) -> Str { @reader.owner }

// A stranger gets the same answer as they would if there were no such business.
pub fn viewer(user: User, business_id: Str) -> Viewer {
  claim succeeds == (user.id == business_id or user.role >= Role.coordinator.rank())
  claim if succeeds { result.reader.owner == business_id }
  claim if succeeds { result.is_customer == (user.id == business_id) }

  is_customer = user.id == business_id
  if not is_customer and user.role < Role.coordinator.rank() { fail calls.not_found() }
  Viewer { reader: private_rows.read_as(business_id), is_customer }
}

// The user, as the customer of their own business.
pub fn customer(db: State, user: User) -> Viewer {
  if not db.businesses.has(user.id) {
    fail calls.forbidden("Only a business's own customer can do that.")
  }

  viewer(user, user.id)
}

pub fn Viewer.business(self, db: State) -> Business {
  stored = db.businesses.get(@business_id()) else fail calls.not_found()
  stored.read(@reader) else fail calls.not_found()
}

pub fn Viewer.plan(self, db: State) -> Plan { @business(db).plan }

pub fn Viewer.save(self, edit db: State, plan: Plan) {
  db.businesses.put(@business_id(), Private(@business_id(), Business { ..@business(db), plan }))
}

pub fn check_may_set_up(user: User) {
  if user.role >= Role.coordinator.rank() {
    fail calls.forbidden("Coordinators can't set up a business. Use a customer's account for that.")
  }
}
