// Coordinators see what's scheduled, and record what has moved.
import calls { Seen }
import time { Date }
import server/backend { Staff, Tx }
import ../share/numbers { Reason }
import ../share/switchover { Batch, Outline }
import ./access
import ./changes
import ./showing
import ./state { Business, State }

// One customer's batches on one day.
pub data Booking { day: Date, business_id: Text, business: Text, batches: List<Batch> }

// Everything that's scheduled, earliest first.
export query agenda(staff: Staff, db: State) -> List<Booking> {
  var bookings = List<Booking>()
  for viewer in access.with_dates(db, staff) {
    Business { name, plan } = viewer.business(db)
    var by_day = Map<Date, List<Batch>>()
    for batch in plan.batches() {
      if batch.timing is :scheduled(day) {
        by_day.get_or_insert(day, []).push(showing.batch(plan, batch))
      }
    }

    for day, batches in by_day {
      bookings.push(Booking { day, business_id: viewer.business_id(), business: name, batches })
    }
  }

  bookings.sorted_by(booking => (booking.day.day_number(), booking.business[..]))
}

export mutation record(
  staff: Staff,
  edit db: State,
  edit tx: Tx,
  business_id: Text,
  seen: Seen<List<Outline>>,
  day: Date,
) {
  coordinator = access.coordinator(staff, business_id)
  plan = coordinator.plan(db)
  chosen = showing.unchanged_batches(plan, seen)
  changes.save(edit db, edit tx, coordinator, plan.with_move(chosen, day, db.today(tx.now)))
}

// For when the move can't happen on its day. The batch stays ready, for its customer to pick
// another.
export mutation call_off(
  staff: Staff,
  edit db: State,
  edit tx: Tx,
  business_id: Text,
  seen: Seen<List<Outline>>,
  reason: Reason,
) {
  coordinator = access.coordinator(staff, business_id)
  plan = coordinator.plan(db)
  chosen = showing.unchanged_batches(plan, seen)
  changes.save(edit db, edit tx, coordinator, plan.without_date(chosen), note: reason)
}
