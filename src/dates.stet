// A customer picks and cancels the dates of their batches.
import calls { Seen }
import time { Date }
import server/backend { Tx, User }
import ../share/switchover { Outline }
import ./access
import ./changes
import ./showing
import ./state { State }

export mutation pick(
  user: User,
  edit db: State,
  edit tx: Tx,
  seen: Seen<List<Outline>>,
  day: Date,
) {
  customer = access.customer(db, user)
  plan = customer.plan(db)
  chosen = showing.unchanged_batches(plan, seen)
  changes.save(edit db, edit tx, customer, plan.with_date(chosen, day, db.today(tx.now)))
}

export mutation cancel(user: User, edit db: State, edit tx: Tx, seen: Seen<List<Outline>>) {
  customer = access.customer(db, user)
  plan = customer.plan(db)
  changes.save(edit db, edit tx, customer, plan.without_date(showing.unchanged_batches(plan, seen)))
}
