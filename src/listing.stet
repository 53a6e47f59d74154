// A customer lists their numbers. These take no business's id, since it's always the caller's own.
import calls { Edit, Seen }
import server/backend { Tx, User }
import ../share/number_list
import ../share/numbers { Label, Paperwork }
import ../share/phones { Phone }
import ../share/switchover { Number }
import ./access
import ./changes
import ./grouping
import ./plan_rules
import ./showing
import ./state { State }

// This is room for 1,000 numbers with the longest names. Others' changes wait while it's read.
pub type NumberList = Text where it.size <= 500_000, "That list is too long."

// One number, with no name. It's read as a list's cell is, so it has the same limit and refusal.
pub type TypedNumber = NumberList

// Adds every number in the list or none, and returns how many.
export mutation add(
  user: User,
  edit db: State,
  edit tx: Tx,
  list: NumberList,
  paperwork: Paperwork,
) -> Int {
  customer = access.customer(db, user)
  paperwork.check_filled_in()
  entries = number_list.parse(list)
  changes.save(
    edit db,
    edit tx,
    customer,
    customer.plan(db).with_numbers(entries, paperwork, tx.now),
  )
  entries.size
}

export mutation rename(
  user: User,
  edit db: State,
  edit tx: Tx,
  phone: Phone,
  change: Edit<Label>,
) -> Label {
  customer = access.customer(db, user)
  plan = customer.plan(db)
  label = change.over(plan.line(phone).label)
  changes.save(edit db, edit tx, customer, plan.with_label(phone, label))
  label
}

// Puts the number that was typed in this one's place, and returns it.
export mutation correct(
  user: User,
  edit db: State,
  edit tx: Tx,
  seen: Seen<Number>,
  number: TypedNumber,
) -> Phone {
  customer = access.customer(db, user)
  plan = customer.plan(db)
  seen.check_unchanged(showing.number(plan, seen.value.phone), showing.has_changed)
  right = number_list.parse_one(number) else fail calls.invalid(
    "Enter one whole number. Write it as “415 555 0100”, or start it with + and its country's code.",
    field: "number",
  )
  today = db.today(tx.now)
  after = plan.with_correction(seen.value.phone, right, tx.now, today)
  proof plan_rules.correcting_is_allowed(plan, seen.value.phone, right, tx.now, today, after)
  changes.save(edit db, edit tx, customer, after)
  right
}

export mutation remove(user: User, edit db: State, edit tx: Tx, seen: Seen<Number>) {
  customer = access.customer(db, user)
  plan = customer.plan(db)
  seen.check_unchanged(showing.number(plan, seen.value.phone))
  today = db.today(tx.now)
  after = plan.without_number(seen.value.phone, today)
  proof plan_rules.removing_is_allowed(plan, seen.value.phone, today, after)
  changes.save(edit db, edit tx, customer, after)
}

// Sends these numbers for review again. What was rejected may be resent as it is, as when the
// current provider has corrected its own records.
export mutation resend(
  user: User,
  edit db: State,
  edit tx: Tx,
  seen: Seen<List<Number>>,
  paperwork: Paperwork,
) {
  customer = access.customer(db, user)
  paperwork.check_filled_in()
  plan = customer.plan(db)
  chosen = showing.unchanged_numbers(plan, seen)

  // Saving the form as it was mustn't cost a number its date, or its place in the queue.
  changed = chosen.filter(phone => {
    line = plan.line(phone)
    line.paperwork != paperwork or line.review is :rejected(_)
  })

  today = db.today(tx.now)
  after = plan.with_paperwork(changed, paperwork, tx.now, today)
  proof plan_rules.lock_is_kept(plan, grouping.with_linked(changed, plan.links), today, after)
  changes.save(edit db, edit tx, customer, after)
}
