// Every mutation saves a plan through here, so that what it did is recorded and its customer told.
import calls
import server/backend { Tx }
import ../share/numbers { Note }
import ../share/required_text { shows_something }
import ./access { Viewer }
import ./differences { Difference }
import ./notices
import ./plan { Plan }
import ./plan_rules
import ./state { Business, Event, State }

// `note` says why any date was canceled.
pub fn save(edit db: State, edit tx: Tx, viewer: Viewer, plan: Plan, note: Note = "") {
  spec id = viewer.business_id()

  // The server gives an export the user of its transaction, but a proof doesn't know that of staff.
  require viewer.is_customer == (viewer.business_id() == tx.user_id)

  // A move that's called off has its reason only in the history and the mail.
  proved require note == "" or shows_something(note)

  // Each mutation shows here that its plan keeps `State.rules`.
  proved require db.business(id) is some(was)
    and plan_rules.allow(was.plan, plan, viewer.is_customer)
  proved require db.business(id) is some(was)
    and if db.day_at(tx.now) is some(today) {
      plan_rules.allow_on(was.plan, plan, today, db.calendar, viewer.is_customer)
    }

  claim (tx.user_id, tx.role, tx.now) == old (tx.user_id, tx.role, tx.now)
  claim if succeeds {
    identical(db, State { ..old db, businesses: db.businesses, history: db.history })
      and db.businesses.differs_only_at(old db.businesses, id)
      and (old db).business(id) is some(was)
      and identical(db.business(id), some(Business { ..was, plan }))
  }

  claim if succeeds { db.only_adds_events(old db, id, tx.user_id, tx.now) }

  done = differences.between(viewer.plan(db), plan, note)
  if viewer.is_customer { check_history_cap(db, viewer, done, tx.now) }
  for difference in done {
    invariant db.only_adds_events(old db, id, tx.user_id, tx.now)

    Difference { deed, phones } = difference
    viewer.add_event(edit db, Event { at: tx.now, user_id: tx.user_id, deed, phones })
  }

  if not viewer.is_customer { notices.add(edit tx, viewer.business_id(), plan, done) }
  viewer.put_plan(edit db, plan)
}

// How many numbers a customer's events may name in 24 hours, since the history is kept in memory
// for good, and anyone can join. The largest business needs about 6,000 to list, link and schedule
// everything.
const history_cap = 50_000

// This never stops a cancellation. That adds little, since each date had to be picked first.
fn check_history_cap(db: State, customer: Viewer, done: [Difference], now: Moment) {
  if done.all(difference => difference.deed is :canceled(_, _)) { return }
  adding = done.sum(difference => difference.phones.size)
  if customer.named_by_customer(db, now - 24h) + adding > history_cap {
    fail calls.invalid("You've made too many changes in the last 24 hours. Try again tomorrow.")
  }
}
