// What the server saves, and the rules that it follows. Each change is synced to disk before the
// reply is sent.
import time { Date }
import tzdata
import server/backend { Staff }
import server/members
import server/private_rows { Private }
import server/saved_state
import server/store
import ../share/calendars { Calendar }
import ../share/deeds { Deed }
import ../share/phones { Phone }
import ../share/required_text { Name, shows_something }
import ./plan { Plan }
import ./plan_rules
import ./roles { Role }

pub data Business { name: Name, plan: Plan = Plan {} }

// `waiting` is when the oldest paperwork that awaits a review was sent, and `next_move` is the
// earliest date of a batch that hasn't moved. An index isn't locked as a Private row is, so these
// are private to this module, and each function that reads one takes a `Staff`, or is a rule. The
// one exception is `load_on`.
pub type BusinessIndexes {
  phone: store.Index<Int>,
  accepted: store.Index<Int>,  // This isn't unique, since older data may have a number twice.
  waiting: store.Index<Moment>,
  next_move: store.Index<Date>,
  load: store.Index<Date>,
}

pub BusinessIndexes is store.Indexes<Text, Private<Business>> {
  fn add_keys(edit self, _id: Text, stored: Private<Business>) {
    saved = stored.read_for_index(@phone).plan
    var by_day = Map<Date, Size>()
    for phone, line in saved.lines {
      @phone.add(phone)
      if line.is_accepted() { @accepted.add(phone) }
      if line.timing.day() is some(day) { by_day.get_or_insert(day, 0) += 1 }
    }

    for day, numbers in by_day { @load.add_amount(day, numbers) }
    unreviewed = saved.lines.values().filter(line => line.review is :waiting)
    if unreviewed.map(line => line.sent_at).min() is some(oldest) { @waiting.add(oldest) }
    if saved.next_move() is some(day) { @next_move.add(day) }
  }
}

pub data Event { at: Moment, user_id: Text, deed: Deed, phones: List<Phone> }

// A business's id is its customer's user id, which is also the owner of its private rows.
pub type State {
  // By user id. Show these to others, and not email addresses.
  pub names: store.Table<Text, Name> = store.Table(),
  pub businesses: store.Table<Text, Private<Business>, store.InMemory, BusinessIndexes> =
    store.Table(),
  // By business and serial number.
  pub history: store.Table<(Text, Int), Private<Event>> = store.Table(),
  pub time_zone: Text = "UTC",  // The provider's, which says what day it is.
  pub calendar: Calendar = calendars.always_open,
}

pub fn State.today(self, now: Moment) -> Date {
  @day_at(now) else panic("only a known time zone is saved")
}

pub fn State.day_at(self, now: Moment) -> Date? { tzdata.load(@time_zone)?.to_local(now).date }

// How many numbers, of all businesses, are scheduled for the day or have moved on it. This mustn't
// be sent to a customer, so src/main.stet lists what may call it.
pub fn State.load_on(self, day: Date) -> Size { @businesses.sum_by(it => it.load, day) }

pub fn State.loads_on(self, days: [Date]) -> List<(Date, Size)> {
  days.map(day => (day, @load_on(day)))
}

pub fn State.ids_that_list(self, _: Staff, phone: Phone, most: Size) -> List<Text> {
  @businesses.all_with_key(it => it.phone, phone).limit(most).keys()
}

pub fn State.count_that_list(self, _: Staff, phone: Phone) -> Int {
  @businesses.count_by(it => it.phone, phone)
}

pub fn State.ids_that_have_accepted(self, _: Staff, phone: Phone) -> List<Text> {
  @businesses.all_with_key(it => it.accepted, phone).keys()
}

pub fn State.count_that_have_accepted(self, _: Staff, phone: Phone) -> Int {
  @businesses.count_by(it => it.accepted, phone)
}

pub fn State.ids_by_longest_wait(self, _: Staff) -> List<Text> {
  @businesses.all_by(it => it.waiting).keys()
}

pub fn State.ids_by_next_move(self, _: Staff) -> List<Text> {
  @businesses.all_by(it => it.next_move).keys()
}

// A saved business, for claims to speak of. Code gets one from a Viewer.
pub spec fn State.business(self, id: Str) -> Business? {
  @businesses.row(id)?.read(private_rows.read_as(id))
}

pub spec fn State.has_accepted(self, id: Str, phone: Phone) -> Bool {
  @business(id) is some(business) and business.plan.is_accepted(phone)
}

pub spec fn State.event(self, id: Str, serial: Int) -> Event? {
  @history.row((id, serial))?.read(private_rows.read_as(id))
}

// The history is as it was, apart from new events that this user has just added to this business's.
pub spec fn State.only_adds_events(
  self,
  before: State,
  id: Str,
  user_id: Str,
  now: Moment,
) -> Bool {
  every key: (Text, Int) {
    identical(@history.row(key), before.history.row(key))
      or (before.history.row(key) is none
        and key.0 == id
        and @history.row(key)?.read(private_rows.read_as(id)) is some(event)
        and event.user_id == user_id
        and event.at == now)
  }
}

pub State is store.Tables

pub const database = saved_state.Database<State>.new()

// Users sign in with an email address that they've shown is theirs. Their session is in a cookie.
pub const store_options: saved_state.Options = saved_state.Options {
  members: members.Options {
    token_transport: :cookie,
    names: :confirmed_emails,
    // So that an admin who leaves can be removed by another.
    top_role: Role.admin.rank(),
  },
}

pub State is saved_state.Stored {
  keeps_members = true
  keeps_jobs = true
  staff_role = Role.coordinator.rank()  // The lowest rank for an export that takes `Staff`.

  // This runs after every change, whichever mutation, job or sign-up made it. If a rule is broken,
  // nothing is saved. Each `proved require` also shows that no mutation can break its rule.
  fn rules(before: State, after: State, edit tx: saved_state.Tx) {
    State { names, businesses, history, time_zone, calendar } = after

    only_own_name = names.all_changes(before.names, (member_id, _, _) => member_id == tx.user_id)
    kept_only_own_name = tx.keeps_rule(
      "only staff can set someone else's name",
      only_own_name or tx.role >= Role.coordinator.rank(),
    )
    proved require kept_only_own_name

    guard_names(before, after, edit tx)

    stays_with_its_customer = businesses.all_changes(before.businesses, (id, old_row, new_row) => {
      new_row?.owner == id and (old_row is not none or id == tx.user_id)
    })

    kept_stays_with_its_customer = tx.keeps_rule(
      "a business is set up by its customer, and stays theirs",
      stays_with_its_customer,
    )
    proved require kept_stays_with_its_customer

    is_fixed = history.all_old_rows(before.history, _ => false)
    kept_is_fixed = tx.keeps_rule("the history is never rewritten", is_fixed)
    proved require kept_is_fixed

    is_signed = history.all_changes(before.history, ((id, _), _, new_row) => {
      stored = new_row else return true
      stored.read(private_rows.read_as(id)) is some(event)
        and event.user_id == tx.user_id
        and event.at == tx.now
        and (tx.user_id == id or tx.role >= Role.coordinator.rank())
    })

    kept_is_signed = tx.keeps_rule(
      "only its customer or a coordinator adds to a history, under their own name",
      is_signed,
    )
    proved require kept_is_signed

    may_set_zone = tx.role >= Role.admin.rank() or time_zone == before.time_zone
    kept_may_set_zone = tx.keeps_rule("only an admin sets the time zone", may_set_zone)
    proved require kept_may_set_zone

    may_set_calendar = tx.role >= Role.admin.rank() or calendar == before.calendar
    kept_may_set_calendar = tx.keeps_rule("only an admin sets the calendar", may_set_calendar)
    proved require kept_may_set_calendar

    guard_who(before, after, edit tx)
    guard_how(before, after, edit tx)
    guard_calendar(before, after, edit tx)
  }
}

// Whether each business that changed passes, given its id, what it was and what it is. A new one
// starts from an empty plan.
inline fn all_businesses(
  before: State,
  after: State,
  rule: fn(Str, Business, Business) -> Bool,
) -> Bool {
  after.businesses.all_changes(before.businesses, (id, old_row, new_row) => {
    reader = private_rows.read_as(id)
    business = new_row?.read(reader) else return true
    if old_row?.read(reader) is some(was) {
      rule(id, was, business)
    } else {
      rule(id, Business { name: business.name }, business)
    }
  })
}

inline fn all_plans(before: State, after: State, rule: fn(Plan, Plan) -> Bool) -> Bool {
  all_businesses(before, after, (_, was, business) => rule(was.plan, business.plan))
}

// Older data may have a name that shows nothing, so their types can't say this.
inline fn guard_names(before: State, after: State, edit tx: saved_state.Tx) {
  of_people = after.names.all_changes(before.names, (_, old_name, new_name) => {
    name = new_name else return true
    old_name == name or shows_something(name)
  })

  of_businesses = after.businesses.all_changes(before.businesses, (id, old_row, new_row) => {
    reader = private_rows.read_as(id)
    business = new_row?.read(reader) else return true
    old_row?.read(reader)?.name == business.name or shows_something(business.name)
  })

  tx.guard_rule("a new name of a person or a business shows something", of_people and of_businesses)
}

inline fn guard_who(before: State, after: State, edit tx: saved_state.Tx) {
  is_staff = tx.role >= Role.coordinator.rank()
  no_stranger = all_businesses(before, after, (id, _, _) => id == tx.user_id or is_staff)
  kept_no_stranger = tx.keeps_rule("a stranger can't change a business", no_stranger)
  proved require kept_no_stranger

  customer_chooses = all_businesses(before, after, (id, was, business) => {
    id == tx.user_id
      or (business.name == was.name
        and plan_rules.leaves_customers_choices(was.plan, business.plan))
  })

  kept_customer_chooses = tx.keeps_rule(
    "only the customer changes their name, numbers, links and paperwork, or picks a date",
    customer_chooses,
  )
  proved require kept_customer_chooses

  coordinator_decides = all_businesses(before, after, (id, was, business) => {
    (is_staff and id != tx.user_id)
      or plan_rules.leaves_coordinators_decisions(was.plan, business.plan)
  })

  kept_coordinator_decides = tx.keeps_rule(
    "only a coordinator reviews paperwork or records a move, and never their own",
    coordinator_decides,
  )
  proved require kept_coordinator_decides

  locked_on_its_day = all_businesses(before, after, (id, was, business) => {
    id != tx.user_id
      or plan_rules.only_renames_what_is_locked(was.plan, business.plan, before.today(tx.now))
  })

  kept_locked_on_its_day = tx.keeps_rule(
    "from the start of a batch's day, its customer changes nothing in it but names",
    locked_on_its_day,
  )
  proved require kept_locked_on_its_day
}

inline fn guard_how(before: State, after: State, edit tx: saved_state.Tx) {
  paperwork_waits = all_plans(before, after, plan_rules.new_paperwork_waits)
  kept_paperwork_waits = tx.keeps_rule("new paperwork waits for a review", paperwork_waits)
  proved require kept_paperwork_waits

  text_is_visible = all_plans(before, after, plan_rules.new_text_is_visible)
  tx.guard_rule("a new reason or paperwork field shows something", text_is_visible)

  no_past_date = all_plans(
    before,
    after,
    (was, plan) => plan_rules.picks_no_past_date(was, plan, before.today(tx.now)),
  )
  kept_no_past_date = tx.keeps_rule("nobody picks a date that has passed", no_past_date)
  proved require kept_no_past_date

  moves_are_due = all_plans(
    before,
    after,
    (was, plan) => plan_rules.moves_only_when_due(was, plan, before.today(tx.now)),
  )
  kept_moves_are_due = tx.keeps_rule("a move is only recorded when it's due", moves_are_due)
  proved require kept_moves_are_due

  no_side_effects = all_plans(before, after, plan_rules.links_change_by_themselves)
  kept_no_side_effects =
    tx.keeps_rule("no link is added or lost, and no number lost, as a side effect", no_side_effects)
  proved require kept_no_side_effects

  moves_are_final = all_plans(before, after, plan_rules.keeps_what_has_moved)
  kept_moves_are_final = tx.keeps_rule("what has moved never changes", moves_are_final)
  proved require kept_moves_are_final

  accepted_once = all_plans(before, after, (was, plan) => plan.lines.all((phone, line) => {
    not line.is_accepted()
      or was.is_accepted(phone)
      or after.businesses.count_by(it => it.accepted, phone) <= 1
  }))

  kept_accepted_once =
    tx.keeps_rule("no number is newly accepted for two businesses", accepted_once)
  proved require kept_accepted_once
}

inline fn guard_calendar(before: State, after: State, edit tx: saved_state.Tx) {
  days_are_open = all_plans(
    before,
    after,
    (was, plan) => plan_rules.follows_calendar(was, plan, before.today(tx.now), before.calendar),
  )
  kept_days_are_open =
    tx.keeps_rule("no number is newly given a date that's closed or too soon", days_are_open)
  proved require kept_days_are_open

  // Only a customer gives a number a date, and they have no other way to raise a load.
  days_have_room = all_plans(before, after, (was, plan) => {
    plan_rules.newly_picked(was, plan).all((day, batch_size) => {
      load = after.load_on(day)
      load <= before.load_on(day) or not before.calendar.is_over_limit(load) or load == batch_size
    })
  })

  tx.guard_rule(
    "a customer raises no day's load past the limit, but with one batch",
    days_have_room,
  )
}
