// Setting up a business, renaming it, and looking at one.
import calls { Edit }
import server/backend { User }
import server/private_rows { Private }
import ../share/required_text { Name, check_new_name }
import ../share/switchover { Switchover }
import ./access
import ./roles { Role }
import ./showing
import ./state { Business, State }

export query get(user: User, db: State, id: Text) -> Switchover {
  claim succeeds
    == (db.business(id) is not none and (user.id == id or user.role >= Role.coordinator.rank()))
  claim if succeeds {
    db.business(id) is some(saved) and showing.shows_plan(result.batches, saved.plan)
  }

  viewer = access.viewer(user, id)
  Business { name, plan } = viewer.business(db)
  Switchover { id, name, is_mine: viewer.is_customer, batches: showing.batches(plan) }
}

export mutation set_up(user: User, edit db: State, name: Name) {
  access.check_may_set_up(user)
  if db.businesses.has(user.id) { fail calls.invalid("You've already set up your business.") }
  check_new_name(name)
  db.businesses.insert(user.id, Private(user.id, Business { name }))
}

export mutation rename(user: User, edit db: State, change: Edit<Name>) -> Name {
  business = access.customer(db, user).business(db)
  name = change.over(business.name)

  // This takes an Edit, and has no parameter or named field for a refusal to point to.
  check_new_name(name, field: none)
  db.businesses.put(user.id, Private(user.id, Business { ..business, name }))
  name
}
