// A customer picks and cancels the dates of their batches.
import calls { Seen }
import time { Date }
import server/backend { Tx, User }
import ../share/switchover { Outline }
import ./access
import ./changes
import ./grouping
import ./plan_rules
import ./showing
import ./state { State }

export mutation pick(
  user: User,
  edit db: State,
  edit tx: Tx,
  seen: Seen<List<Outline>>,
  day: Date,
) {
  customer = access.customer(db, user)
  plan = customer.plan(db)
  chosen = showing.unchanged_batches(plan, seen)
  today = db.today(tx.now)
  after = plan.with_date(chosen, day, today, db.calendar, db.load_on(day))
  proof plan_rules.lock_is_kept(plan, grouping.with_linked(chosen, plan.links), today, after)
  changes.save(edit db, edit tx, customer, after)
}

export mutation cancel(user: User, edit db: State, edit tx: Tx, seen: Seen<List<Outline>>) {
  customer = access.customer(db, user)
  plan = customer.plan(db)
  chosen = showing.unchanged_batches(plan, seen)
  today = db.today(tx.now)
  plan.check_open(chosen, today)  // A coordinator can still call off a locked batch.
  after = plan.without_date(chosen)
  proof plan_rules.lock_is_kept(plan, grouping.with_linked(chosen, plan.links), today, after)
  changes.save(edit db, edit tx, customer, after)
}
