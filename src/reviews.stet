// Coordinators accept and reject paperwork.
import calls { Seen }
import server/backend { Staff, Tx }
import ../share/direction { isolated }
import ../share/numbers { Note, Review }
import ../share/phones { Phone }
import ../share/required_text { Reason, check_new_reason }
import ../share/switchover { Number }
import ./access
import ./changes
import ./plan_rules
import ./showing
import ./state { State }

// One number of one business, which is what a coordinator decides on.
pub data Submission { business_id: Text, number: Number }

// `holds_up` counts the other numbers in its batch.
pub data QueueItem { submission: Submission, business: Text, holds_up: Int, is_contested: Bool }

// A number that other businesses have listed too. `unnamed` counts those that `rivals` leaves out.
pub data Contest { key phone: Phone, rivals: List<Rival>, unnamed: Int }

pub data Rival { key business_id: Text, business: Text }

// `behind` counts the customers after this page, and `next` is what to pass as `skip` for them.
pub data Queue { items: List<QueueItem>, behind: Size, next: Size? }

// The numbers that wait for a review, from the customer who has waited longest. Anyone can join, so
// a page has only as many whole customers as fit.
export query queue(staff: Staff, db: State, skip: Size) -> Queue {
  customers = access.with_paperwork_waiting(db, staff)
  var items = List<QueueItem>()
  for position in skip..customers.size {
    theirs = waiting_items(staff, db, customers[position])
    if not showing.fits_on_page(items.size, theirs.size) {
      return Queue { items, behind: customers.size - position, next: position }
    }

    items.append(theirs)
  }

  Queue { items, behind: 0, next: none }
}

fn waiting_items(staff: Staff, db: State, viewer: access.Viewer) -> List<QueueItem> {
  state.Business { name, plan } = viewer.business(db)
  var items = List<QueueItem>()
  for batch in plan.batches() {
    for number in showing.numbers(plan, batch.holdups) {
      if number.review is not :waiting { continue }
      items.push(QueueItem {
        is_contested: db.count_that_list(staff, number.phone) > 1,
        submission: Submission { business_id: viewer.business_id(), number },
        business: name,
        holds_up: batch.phones.size - 1,
      })
    }
  }

  items
}

// Those of these numbers that more than one business has listed, each once.
export query contested(staff: Staff, db: State, phones: List<Phone>) -> List<Phone> {
  var found = Set<Phone>()
  for phone in phones {
    if db.count_that_list(staff, phone) > 1 { found.add(phone) }
  }

  found.keys()
}

const most_named = 3

export query rivals(staff: Staff, db: State, business_id: Text) -> List<Contest> {
  // Reading a name copies its whole business, so each is read once.
  var names = Map<Text, Text>(), found = List<Contest>()
  for phone, _ in access.coordinator(staff, business_id).plan(db).lines {
    var named = List<Rival>()
    for other in access.who_lists(db, staff, phone, most_named + 1) {
      id = other.business_id()
      if id == business_id or named.size == most_named { continue }
      if not names.has(id) { names[id] = other.business(db).name }
      named.push(Rival { business_id: id, business: names[id] })
    }

    if named.is_empty() { continue }
    unnamed = db.count_that_list(staff, phone) - 1 - named.size
    found.push(Contest { phone, rivals: named, unnamed })
  }

  found
}

export mutation accept(
  staff: Staff,
  edit db: State,
  edit tx: Tx,
  seen: Seen<List<Submission>>,
  note: Note,
) {
  decide(edit db, edit tx, staff, seen, :accepted(note))

  // Looking afterward also finds a clash within the decision. Failing undoes all of it, and its
  // mail.
  for submission in seen.value {
    if db.count_that_have_accepted(staff, submission.number.phone) > 1 {
      fail calls.invalid(
        "{describe_clash(db, staff, submission, seen.value)}, so nothing was saved."
      )
    }
  }
}

fn describe_clash(db: State, staff: Staff, refused: Submission, decision: [Submission]) -> Text {
  phone = refused.number.phone
  other = access.who_has_accepted(db, staff, phone)
      .first_where(viewer => viewer.business_id() != refused.business_id)
    else panic("a clash has two businesses")
  is_in_decision = decision.any(submission => {
    (submission.business_id, submission.number.phone) == (other.business_id(), phone)
  })

  rival = isolated(other.business(db).name)
  if not is_in_decision {
    return "{phones.show(phone)} is already accepted for {rival}"
  }

  name = isolated(access.coordinator(staff, refused.business_id).business(db).name)
  "{phones.show(phone)} can't be accepted for both {name} and {rival}"
}

export mutation reject(
  staff: Staff,
  edit db: State,
  edit tx: Tx,
  seen: Seen<List<Submission>>,
  reason: Reason,
) {
  decide(edit db, edit tx, staff, seen, :rejected(reason))

  // Failing undoes the decision. With this line first, the proofs of `State.rules` aren't found.
  check_new_reason(reason)
}

fn decide(edit db: State, edit tx: Tx, staff: Staff, seen: Seen<List<Submission>>, review: Review) {
  var by_business = Map<Text, List<Number>>()
  for submission in seen.value {
    invariant every _, shown in by_business {
      every number in shown { is_about(seen.value, number.phone) }
    }

    by_business.get_or_insert(submission.business_id, []).push(submission.number)
  }

  for business_id, shown in by_business {
    // Each business is saved once, so the rules needn't allow for two steps.
    invariant every id: Text {
      identical(db.businesses.row(id), (old db).businesses.row(id))
        or (not _rest.has(id)
          and (old db).business(id) is some(was)
          and db.business(id) is some(business)
          and plan_rules.allow(was.plan, business.plan, false))
    }

    invariant every id: Text {
      every phone: Phone {
        if db.has_accepted(id, phone) and not (old db).has_accepted(id, phone) {
          review is :accepted(_) and is_about(seen.value, phone)
        }
      }
    }

    coordinator = access.coordinator(staff, business_id)
    plan = coordinator.plan(db)
    chosen = showing.unchanged_numbers(plan, Seen.of(shown))
    after = plan.with_review(chosen, review)
    proof plan_rules.reviewing_is_allowed(plan, chosen, review, after)
    changes.save(edit db, edit tx, coordinator, after)
  }
}

spec fn is_about(decision: [Submission], phone: Phone) -> Bool {
  any submission in decision { submission.number.phone == phone }
}
