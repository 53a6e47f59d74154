// The coordinators' list of every business, with how far along each is.
import time { Date }
import server/backend { Staff }
import ./access
import ./account
import ./state { Business, State }

// Each count is of numbers.
pub data Progress {
  id: Text,
  business: Text,
  contact: Text,
  listed: Int,
  waiting: Int,
  rejected: Int,
  moved: Int,
  next_move: Date?,
}

export query list(staff: Staff, db: State) -> List<Progress> {
  access.every_business(db, staff).map(viewer => {
    Business { name, plan } = viewer.business(db)
    lines = plan.lines.values()
    Progress {
      id: viewer.business_id(),
      business: name,
      contact: account.name_of(db, viewer.business_id()),
      listed: lines.size,
      waiting: lines.count(line => line.review is :waiting),
      rejected: lines.count(line => line.review is :rejected(_)),
      moved: lines.count(line => line.timing.has_moved()),
      next_move: plan.next_move(),
    }
  })
}
