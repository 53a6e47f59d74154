// A customer notes which numbers forward to which, or ring together.
import calls { Seen }
import time { Date }
import server/backend { Now, Tx, User }
import ../share/links { Link }
import ../share/switchover { Number }
import ./access
import ./changes
import ./plan { Plan }
import ./showing
import ./state { State }

// What a new link would do to the dates, so that the customer can be asked first. `joining` are the
// numbers that would be given the other batch's date.
pub type Effect =
  | harmless
  | joins_date(day: Date, joining: List<Number>)
  | cancels_dates(days: List<Date>, holdups: List<Number>)

export query effect(user: User, db: State, now: Now, link: Link) -> Effect {
  before = access.customer(db, user).plan(db)
  effect_of(link, before, before.with_link(link, db.today(now)))
}

export mutation add(user: User, edit db: State, edit tx: Tx, link: Link, agreed: Seen<Effect>) {
  customer = access.customer(db, user)
  before = customer.plan(db)
  after = before.with_link(link, db.today(tx.now))
  agreed.check_unchanged(
    effect_of(link, before, after),
    "Your dates have just changed, so the link wasn't added. Try again.",
  )
  changes.save(edit db, edit tx, customer, after)
}

export mutation remove(user: User, edit db: State, edit tx: Tx, link: Link) {
  customer = access.customer(db, user)
  changes.save(edit db, edit tx, customer, customer.plan(db).without_link(link))
}

fn effect_of(link: Link, before: Plan, after: Plan) -> Effect {
  batch = after.batch_of(link.from)
  changed = showing.numbers(before, batch.phones).filter(number => number.timing != batch.timing)
  if changed.is_empty() { return :harmless }
  if batch.timing is :scheduled(day) { return :joins_date(day, changed) }

  var days = List<Date>()
  for day in changed.filter_map(number => number.timing.day()).sorted() {
    if not days.has(day) { days.push(day) }
  }

  :cancels_dates(days, showing.numbers(after, batch.holdups))
}
