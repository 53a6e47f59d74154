// Setting up a business, and looking at one.
import calls
import server/backend { User }
import server/private_rows { Private }
import ./access
import ./state { Business, State }

pub type BusinessName = state.BusinessName

// A business as its screens show it. `is_mine` is false for a coordinator.
pub data Switchover { id: Text, name: BusinessName, is_mine: Bool }

export query switchover(user: User, db: State, id: Text) -> Switchover {
  viewer = access.viewer(user, id)
  Switchover { id, name: viewer.business(db).name, is_mine: viewer.is_customer }
}

export mutation set_up(user: User, edit db: State, name: BusinessName) {
  access.check_may_set_up(user)
  if db.businesses.has(user.id) { fail calls.invalid("You've already set up your business.") }
  db.businesses.insert(user.id, Private(user.id, Business { name }))
}
