// Coordinators see what's scheduled, and record what has moved.
import calls { Seen }
import time { Date }
import server/backend { Staff, Tx }
import ../share/required_text { Reason, check_new_reason }
import ../share/switchover { Batch, Outline }
import ./access { Viewer }
import ./changes
import ./showing
import ./state { Business, State }

// One customer's batches on one day.
pub data Booking { day: Date, business_id: Text, business: Text, batches: List<Batch> }

// `load` has every business's numbers, including those that have moved or aren't on this page.
pub data DayLoad { key day: Date, load: Int, limit: Int?, is_closed: Bool, is_over_limit: Bool }

// `numbers_by_day` counts all that's scheduled, and not just this page. `next` is what to pass as
// `skip` for the following one.
pub data Agenda {
  days: List<DayLoad>,
  bookings: List<Booking>,
  numbers_by_day: List<(Date, Int)>,
  next: Size?,
}

// What's scheduled, earliest first. A page has as many whole bookings as fit.
export query agenda(staff: Staff, db: State, skip: Size) -> Agenda {
  customers = access.with_dates(db, staff)
  slots = all_slots(db, customers)
  var on_page = List<Slot>(), numbers: Size = 0, next: Size? = none
  for position in skip..slots.size {
    slot = slots[position]
    if not showing.fits_on_page(numbers, slot.numbers) {
      next = position
      break
    }

    numbers += slot.numbers
    on_page.push(slot)
  }

  var totals = Map<Date, Int>()
  for slot in slots { totals.get_or_insert(slot.day, 0) += slot.numbers }
  Agenda {
    days: Set.of(on_page.map(slot => slot.day)).keys().map(day => day_load(db, staff, day)),
    bookings: bookings_for(db, customers, on_page),
    numbers_by_day: totals.map((day, count) => (day, count)),
    next,
  }
}

fn day_load(db: State, _: Staff, day: Date) -> DayLoad {
  (calendar, load) = (db.calendar, db.load_on(day))
  DayLoad {
    day,
    load,
    limit: calendar.limit,
    is_closed: not calendar.is_open(day),
    is_over_limit: calendar.is_over_limit(load),
  }
}

// A booking without its batches, which are most of its size. `customer` is a position in a list.
data Slot { day: Date, business: Text, customer: Size, numbers: Size }

fn all_slots(db: State, customers: [Viewer]) -> List<Slot> {
  var slots = List<Slot>()
  for customer, viewer in customers {
    Business { name, plan } = viewer.business(db)
    var by_day = Map<Date, Size>()
    for _, line in plan.lines {
      if line.timing is :scheduled(day) { by_day.get_or_insert(day, 0) += 1 }
    }

    for day, numbers in by_day { slots.push(Slot { day, business: name, customer, numbers }) }
  }

  slots.sorted_by(slot => (slot.day.day_number(), slot.business[..]))
}

fn bookings_for(db: State, customers: [Viewer], slots: [Slot]) -> List<Booking> {
  var bookings = slots.map(slot => Booking {
    day: slot.day,
    business_id: customers[slot.customer].business_id(),
    business: slot.business,
    batches: [],
  })

  // A customer may have many days on the page, and their batches are only worked out once.
  for customer in Set.of(slots.map(slot => slot.customer)) {
    plan = customers[customer].plan(db)
    for batch in plan.batches() {
      :scheduled(day) = batch.timing else continue
      position =
        slots.find_where(slot => slot.customer == customer and slot.day == day) else continue
      bookings[position].batches.push(showing.batch(plan, batch))
    }
  }

  bookings
}

export mutation record(
  staff: Staff,
  edit db: State,
  edit tx: Tx,
  business_id: Text,
  seen: Seen<List<Outline>>,
  day: Date,
) {
  coordinator = access.coordinator(staff, business_id)
  plan = coordinator.plan(db)
  chosen = showing.unchanged_batches(plan, seen)
  changes.save(edit db, edit tx, coordinator, plan.with_move(chosen, day, db.today(tx.now)))
}

// For when the move can't happen on its day. The batch stays ready, for its customer to pick
// another.
export mutation call_off(
  staff: Staff,
  edit db: State,
  edit tx: Tx,
  business_id: Text,
  seen: Seen<List<Outline>>,
  reason: Reason,
) {
  check_new_reason(reason)
  coordinator = access.coordinator(staff, business_id)
  plan = coordinator.plan(db)
  chosen = showing.unchanged_batches(plan, seen)
  changes.save(edit db, edit tx, coordinator, plan.without_date(chosen), note: reason)
}
