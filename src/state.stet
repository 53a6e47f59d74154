// What the server saves, and the rules that it follows. Each change is synced to disk before the
// reply is sent.
import time { Date }
import tzdata
import server/members
import server/private_rows { Private }
import server/saved_state
import server/store
import ../share/deeds { Deed }
import ../share/phones { Phone }
import ./plan { Plan }
import ./plan_rules
import ./roles { Role }

// A form shows the message that follows each `where`.
pub type UserName = Text
  where not it.is_blank() and it.char_count() <= 100, "Enter a name of up to 100 characters."

pub type BusinessName = Text
  where not it.is_blank() and it.char_count() <= 100, "Enter a name of up to 100 characters."

pub data Business { name: BusinessName, plan: Plan = Plan {} }

// `waiting` is when the oldest paperwork that awaits a review was sent, and `next_move` is the
// earliest date of a batch that hasn't moved.
pub data BusinessIndexes {
  phone: store.Index<Int>,
  waiting: store.Index<Moment>,
  next_move: store.Index<Date>,
}

pub BusinessIndexes is store.Indexes<Text, Private<Business>> {
  fn add_keys(edit self, _id: Text, stored: Private<Business>) {
    saved = stored.read_for_index(@phone).plan
    for phone, _ in saved.lines { @phone.add(phone) }
    unreviewed = saved.lines.values().filter(line => line.review is :waiting)
    if unreviewed.map(line => line.sent_at).min() is some(oldest) { @waiting.add(oldest) }
    if saved.next_move() is some(day) { @next_move.add(day) }
  }
}

pub data Event { at: Moment, user_id: Text, deed: Deed, phones: List<Phone> }

// A business's id is its customer's user id, which is also the owner of its private rows.
pub type State {
  // By user id. Show these to others, and not email addresses.
  pub names: store.Table<Text, UserName> = store.Table(),
  pub businesses: store.Table<Text, Private<Business>, store.InMemory, BusinessIndexes> =
    store.Table(),
  // By business and serial number.
  pub history: store.Table<(Text, Int), Private<Event>> = store.Table(),
  pub time_zone: Text = "UTC",  // The provider's, which says what day it is.
}

pub fn State.today(self, now: Moment) -> Date {
  tzdata.load(@time_zone)?.to_local(now).date else panic("only a known time zone is saved")
}

// A business's saved plan, for claims to speak of. Code gets one from a Viewer.
pub spec fn State.plan_of(self, id: Str) -> Plan? {
  @businesses.row(id)?.read(private_rows.read_as(id))?.plan
}

pub State is store.Tables

pub const database = saved_state.Database<State>.new()

// Users sign in with an email address that they've shown is theirs. Their session is in a cookie.
pub const store_options: saved_state.Options = saved_state.Options {
  members: members.Options {
    token_transport: :cookie,
    names: :confirmed_emails,
    // So that an admin who leaves can be removed by another.
    top_role: Role.admin.rank(),
  },
}

pub State is saved_state.Stored {
  keeps_members = true
  keeps_jobs = true
  staff_role = Role.coordinator.rank()  // The lowest rank for an export that takes `Staff`.

  // This runs after every change, whichever mutation, job or sign-up made it. If a rule is broken,
  // nothing is saved.
  fn rules(before: State, after: State, edit tx: saved_state.Tx) {
    State { names, businesses, history, time_zone } = after

    only_own_name = names.all_changes(before.names, (member_id, _, _) => member_id == tx.user_id)
    tx.guard_rule(
      "only staff can set someone else's name",
      only_own_name or tx.role >= Role.coordinator.rank(),
    )

    stays_with_its_customer = businesses.all_changes(before.businesses, (id, old_row, new_row) => {
      new_row?.owner == id and (old_row is not none or id == tx.user_id)
    })

    tx.guard_rule("a business is set up by its customer, and stays theirs", stays_with_its_customer)

    tx.guard_rule(
      "the history is never rewritten",
      history.all_old_rows(before.history, _ => false),
    )

    is_signed = history.all_changes(before.history, ((id, _), _, new_row) => {
      stored = new_row else return true
      stored.read(private_rows.read_as(id)) is some(event)
        and event.user_id == tx.user_id
        and event.at == tx.now
        and (tx.user_id == id or tx.role >= Role.coordinator.rank())
    })

    tx.guard_rule(
      "only its customer or a coordinator adds to a history, under their own name",
      is_signed,
    )

    may_set_zone = tx.role >= Role.admin.rank() or time_zone == before.time_zone
    tx.guard_rule("only an admin sets the time zone", may_set_zone)

    for id in changed_businesses(before, after) {
      reader = private_rows.read_as(id)
      business = businesses.get(id)?.read(reader) else continue
      was = before.businesses.get(id)?.read(reader) else Business { name: business.name }
      guard_who(was, business, id, edit tx)
      guard_how(was.plan, business.plan, before.today(tx.now), edit tx)
    }
  }
}

fn changed_businesses(before: State, after: State) -> List<Text> {
  var ids = List<Text>()
  _ = after.businesses.all_changes(before.businesses, (id, _, _) => {
    ids.push(id)
    true
  })

  ids
}

fn guard_who(before: Business, after: Business, id: Str, edit tx: saved_state.Tx) {
  is_customer = tx.user_id == id
  is_coordinator = not is_customer and tx.role >= Role.coordinator.rank()
  tx.guard_rule("a stranger can't change a business", is_customer or is_coordinator)
  tx.guard_rule(
    "only the customer changes their name, numbers, links and paperwork, or picks a date",
    is_customer
      or (after.name == before.name
        and plan_rules.leaves_customers_choices(before.plan, after.plan)),
  )
  tx.guard_rule(
    "only a coordinator reviews paperwork or records a move, and never their own",
    is_coordinator or plan_rules.leaves_coordinators_decisions(before.plan, after.plan),
  )
}

fn guard_how(before: Plan, after: Plan, today: Date, edit tx: saved_state.Tx) {
  tx.guard_rule("new paperwork waits for a review", plan_rules.new_paperwork_waits(before, after))
  tx.guard_rule(
    "nobody picks a date that has passed",
    plan_rules.picks_no_past_date(before, after, today),
  )
  tx.guard_rule(
    "a move is only recorded when it's due",
    plan_rules.moves_only_when_due(before, after, today),
  )
  tx.guard_rule(
    "no link is added or lost, and no number lost, as a side effect",
    plan_rules.links_change_by_themselves(before, after),
  )
  tx.guard_rule("what has moved never changes", plan_rules.keeps_what_has_moved(before, after))
}
