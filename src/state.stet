// What the server saves. Each change is synced to disk before the reply is sent, and has to keep
// the rules in state_rules.stet.
part state_rules

import time { Date }
import tzdata
import server/backend { Staff }
import server/members
import server/private_rows { Private }
import server/saved_state
import server/store
import ../share/calendars { Calendar }
import ../share/deeds { Deed }
import ../share/phones { Phone }
import ../share/required_text { Name, shows_something }
import ./plan { Plan }
import ./plan_rules
import ./roles { Role }

pub data Business { name: Name, plan: Plan = Plan {} }

// `waiting` is when the oldest paperwork that awaits a review was sent, and `next_move` is the
// earliest date of a batch that hasn't moved. An index isn't locked as a Private row is, so these
// are private to this module, and each function that reads one takes a `Staff`, or is a rule. The
// one exception is `load_on`.
pub type BusinessIndexes {
  phone: store.Index<Int>,
  accepted: store.Index<Int>,  // This isn't unique, since older data may have a number twice.
  waiting: store.Index<Moment>,
  next_move: store.Index<Date>,
  load: store.Index<Date>,
}

pub BusinessIndexes is store.Indexes<Text, Private<Business>> {
  fn add_keys(edit self, _id: Text, stored: Private<Business>) {
    saved = stored.read_for_index(@phone).plan
    var by_day = Map<Date, Size>()
    for phone, line in saved.lines {
      @phone.add(phone)
      if line.is_accepted() { @accepted.add(phone) }
      if line.timing.day() is some(day) { by_day.get_or_insert(day, 0) += 1 }
    }

    for day, numbers in by_day { @load.add_amount(day, numbers) }
    unreviewed = saved.lines.values().filter(line => line.review is :waiting)
    if unreviewed.map(line => line.sent_at).min() is some(oldest) { @waiting.add(oldest) }
    if saved.next_move() is some(day) { @next_move.add(day) }
  }
}

pub data Event { at: Moment, user_id: Text, deed: Deed, phones: List<Phone> }

// A business's id is its customer's user id, which is also the owner of its private rows.
pub type State {
  // By user id. Show these to others, and not email addresses.
  pub names: store.Table<Text, Name> = store.Table(),
  pub businesses: store.Table<Text, Private<Business>, store.InMemory, BusinessIndexes> =
    store.Table(),
  // By business and serial number.
  pub history: store.Table<(Text, Int), Private<Event>> = store.Table(),
  pub time_zone: Text = "UTC",  // The provider's, which says what day it is.
  pub calendar: Calendar = calendars.always_open,
}

pub fn State.today(self, now: Moment) -> Date {
  @day_at(now) else panic("only a known time zone is saved")
}

pub fn State.day_at(self, now: Moment) -> Date? { tzdata.load(@time_zone)?.to_local(now).date }

// How many numbers, of all businesses, are scheduled for the day or have moved on it. This mustn't
// be sent to a customer, so src/main.stet lists what may call it.
pub fn State.load_on(self, day: Date) -> Size { @businesses.sum_by(it => it.load, day) }

pub fn State.loads_on(self, days: [Date]) -> List<(Date, Size)> {
  days.map(day => (day, @load_on(day)))
}

pub fn State.ids_that_list(self, _: Staff, phone: Phone, most: Size) -> List<Text> {
  @businesses.all_with_key(it => it.phone, phone).limit(most).keys()
}

pub fn State.count_that_list(self, _: Staff, phone: Phone) -> Int {
  @businesses.count_by(it => it.phone, phone)
}

pub fn State.ids_that_have_accepted(self, _: Staff, phone: Phone) -> List<Text> {
  @businesses.all_with_key(it => it.accepted, phone).keys()
}

pub fn State.count_that_have_accepted(self, _: Staff, phone: Phone) -> Int {
  @businesses.count_by(it => it.accepted, phone)
}

pub fn State.ids_by_longest_wait(self, _: Staff) -> List<Text> {
  @businesses.all_by(it => it.waiting).keys()
}

pub fn State.ids_by_next_move(self, _: Staff) -> List<Text> {
  @businesses.all_by(it => it.next_move).keys()
}

// A saved business, for claims to speak of. Code gets one from a Viewer.
pub spec fn State.business(self, id: Str) -> Business? {
  @businesses.row(id)?.read(private_rows.read_as(id))
}

pub spec fn State.has_accepted(self, id: Str, phone: Phone) -> Bool {
  @business(id) is some(business) and business.plan.is_accepted(phone)
}

pub spec fn State.event(self, id: Str, serial: Int) -> Event? {
  @history.row((id, serial))?.read(private_rows.read_as(id))
}

// The history is as it was, apart from new events that this user has just added to this business's.
pub spec fn State.only_adds_events(
  self,
  before: State,
  id: Str,
  user_id: Str,
  now: Moment,
) -> Bool {
  every key: (Text, Int) {
    identical(@history.row(key), before.history.row(key))
      or (before.history.row(key) is none
        and key.0 == id
        and @history.row(key)?.read(private_rows.read_as(id)) is some(event)
        and event.user_id == user_id
        and event.at == now)
  }
}

pub State is store.Tables

pub const database = saved_state.Database<State>.new()

// Users sign in with an email address that they've shown is theirs. Their session is in a cookie.
pub const store_options: saved_state.Options = saved_state.Options {
  members: members.Options {
    token_transport: :cookie,
    names: :confirmed_emails,
    // So that an admin who leaves can be removed by another.
    top_role: Role.admin.rank(),
  },
}

pub State is saved_state.Stored {
  keeps_members = true
  keeps_jobs = true
  staff_role = Role.coordinator.rank()  // The lowest rank for an export that takes `Staff`.

  // This runs after every change, whichever mutation, job or sign-up made it.
  fn rules(before: State, after: State, edit tx: saved_state.Tx) {
    // A new field won't compile until it's listed here, so give it its rules then.
    State { names: _, businesses: _, history: _, time_zone: _, calendar: _ } = after

    // A function passes its helpers' `proved require` lines on to its callers, which here are the
    // mutations, only if it has such a line of its own.
    proved require true

    proved_access_rules(before, after, edit tx)
    proved_history_rules(before, after, edit tx)
    proved_paperwork_rules(before, after, edit tx)
    proved_link_rules(before, after, edit tx)
    proved_date_rules(before, after, edit tx)

    unproved_daily_limit_rule(before, after, edit tx)
    unproved_text_rules(before, after, edit tx)
  }
}
