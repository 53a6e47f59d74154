// The rules that every change has to keep, by subject. They're all checked on every save, and if
// one is broken, nothing is saved.
//
// In a `proved_` function, each `proved require` also shows that no mutation can break its rule.
// The three rules in the `unproved_` functions have only the check.
part of state

// ## Who may change what

inline fn proved_access_rules(before: State, after: State, edit tx: saved_state.Tx) {
  (is_staff, is_admin) = (tx.role >= Role.coordinator.rank(), tx.role >= Role.admin.rank())

  only_own_name = after.names.all_changes(before.names, (id, _, _) => id == tx.user_id)
  kept_only_own_name =
    tx.keeps_rule("only staff can set someone else's name", only_own_name or is_staff)
  proved require kept_only_own_name

  may_set_zone = is_admin or after.time_zone == before.time_zone
  kept_may_set_zone = tx.keeps_rule("only an admin sets the time zone", may_set_zone)
  proved require kept_may_set_zone

  may_set_calendar = is_admin or after.calendar == before.calendar
  kept_may_set_calendar = tx.keeps_rule("only an admin sets the calendar", may_set_calendar)
  proved require kept_may_set_calendar

  stays_with_its_customer = after.businesses.all_changes(
    before.businesses,
    (id, old_row, new_row) => {
      new_row?.owner == id and (old_row is not none or id == tx.user_id)
    },
  )

  kept_stays_with_its_customer =
    tx.keeps_rule("a business is set up by its customer, and stays theirs", stays_with_its_customer)
  proved require kept_stays_with_its_customer

  no_stranger = all_businesses(before, after, (id, _, _) => id == tx.user_id or is_staff)
  kept_no_stranger = tx.keeps_rule("a stranger can't change a business", no_stranger)
  proved require kept_no_stranger

  customer_chooses = all_businesses(before, after, (id, was, business) => {
    id == tx.user_id
      or (business.name == was.name
        and plan_rules.leaves_customers_choices(was.plan, business.plan))
  })

  kept_customer_chooses = tx.keeps_rule(
    "only the customer changes their name, numbers, links and paperwork, or picks a date",
    customer_chooses,
  )
  proved require kept_customer_chooses

  coordinator_decides = all_businesses(before, after, (id, was, business) => {
    (is_staff and id != tx.user_id)
      or plan_rules.leaves_coordinators_decisions(was.plan, business.plan)
  })

  kept_coordinator_decides = tx.keeps_rule(
    "only a coordinator reviews paperwork or records a move, and never their own",
    coordinator_decides,
  )
  proved require kept_coordinator_decides
}

// ## The history

inline fn proved_history_rules(before: State, after: State, edit tx: saved_state.Tx) {
  is_fixed = after.history.all_old_rows(before.history, _ => false)
  kept_is_fixed = tx.keeps_rule("the history is never rewritten", is_fixed)
  proved require kept_is_fixed

  is_signed = after.history.all_changes(before.history, ((id, _), _, new_row) => {
    stored = new_row else return true
    stored.read(private_rows.read_as(id)) is some(event)
      and event.user_id == tx.user_id
      and event.at == tx.now
      and (tx.user_id == id or tx.role >= Role.coordinator.rank())
  })

  kept_is_signed = tx.keeps_rule(
    "only its customer or a coordinator adds to a history, under their own name",
    is_signed,
  )
  proved require kept_is_signed
}

// ## Paperwork

inline fn proved_paperwork_rules(before: State, after: State, edit tx: saved_state.Tx) {
  paperwork_waits = all_plans(before, after, plan_rules.new_paperwork_waits)
  kept_paperwork_waits = tx.keeps_rule("new paperwork waits for a review", paperwork_waits)
  proved require kept_paperwork_waits

  accepted_once = all_plans(before, after, (was, plan) => plan.lines.all((phone, line) => {
    not line.is_accepted()
      or was.is_accepted(phone)
      or after.businesses.count_by(it => it.accepted, phone) <= 1
  }))

  kept_accepted_once =
    tx.keeps_rule("no number is newly accepted for two businesses", accepted_once)
  proved require kept_accepted_once
}

// ## Links

inline fn proved_link_rules(before: State, after: State, edit tx: saved_state.Tx) {
  no_side_effects = all_plans(before, after, plan_rules.links_change_by_themselves)
  kept_no_side_effects =
    tx.keeps_rule("no link is added or lost, and no number lost, as a side effect", no_side_effects)
  proved require kept_no_side_effects
}

// ## Dates and moves

inline fn proved_date_rules(before: State, after: State, edit tx: saved_state.Tx) {
  no_past_date = all_plans(
    before,
    after,
    (was, plan) => plan_rules.picks_no_past_date(was, plan, before.today(tx.now)),
  )
  kept_no_past_date = tx.keeps_rule("nobody picks a date that has passed", no_past_date)
  proved require kept_no_past_date

  days_are_open = all_plans(
    before,
    after,
    (was, plan) => plan_rules.follows_calendar(was, plan, before.today(tx.now), before.calendar),
  )
  kept_days_are_open =
    tx.keeps_rule("no number is newly given a date that's closed or too soon", days_are_open)
  proved require kept_days_are_open

  locked_on_its_day = all_businesses(before, after, (id, was, business) => {
    id != tx.user_id
      or plan_rules.only_renames_what_is_locked(was.plan, business.plan, before.today(tx.now))
  })

  kept_locked_on_its_day = tx.keeps_rule(
    "from the start of a batch's day, its customer changes nothing in it but names",
    locked_on_its_day,
  )
  proved require kept_locked_on_its_day

  moves_are_due = all_plans(
    before,
    after,
    (was, plan) => plan_rules.moves_only_when_due(was, plan, before.today(tx.now)),
  )
  kept_moves_are_due = tx.keeps_rule("a move is only recorded when it's due", moves_are_due)
  proved require kept_moves_are_due

  moves_are_final = all_plans(before, after, plan_rules.keeps_what_has_moved)
  kept_moves_are_final = tx.keeps_rule("what has moved never changes", moves_are_final)
  proved require kept_moves_are_final
}

inline fn unproved_daily_limit_rule(before: State, after: State, edit tx: saved_state.Tx) {
  // Only a customer gives a number a date, and they have no other way to raise a load.
  days_have_room = all_plans(before, after, (was, plan) => {
    plan_rules.newly_picked(was, plan).all((day, batch_size) => {
      load = after.load_on(day)
      load <= before.load_on(day) or not before.calendar.is_over_limit(load) or load == batch_size
    })
  })

  tx.guard_rule(
    "a customer raises no day's load past the limit, but with one batch",
    days_have_room,
  )
}

// ## Visible text

// share/required_text.stet says why the types can't ask for this.
inline fn unproved_text_rules(before: State, after: State, edit tx: saved_state.Tx) {
  of_people = after.names.all_changes(before.names, (_, old_name, new_name) => {
    name = new_name else return true
    old_name == name or shows_something(name)
  })

  of_businesses = after.businesses.all_changes(before.businesses, (id, old_row, new_row) => {
    reader = private_rows.read_as(id)
    business = new_row?.read(reader) else return true
    old_row?.read(reader)?.name == business.name or shows_something(business.name)
  })

  tx.guard_rule("a new name of a person or a business shows something", of_people and of_businesses)

  text_is_visible = all_plans(before, after, plan_rules.new_text_is_visible)
  tx.guard_rule("a new reason or paperwork field shows something", text_is_visible)
}

// ## What the rules share

// Whether each business that changed passes, given its id, what it was and what it is. A new one
// starts from an empty plan.
inline fn all_businesses(
  before: State,
  after: State,
  rule: fn(Str, Business, Business) -> Bool,
) -> Bool {
  after.businesses.all_changes(before.businesses, (id, old_row, new_row) => {
    reader = private_rows.read_as(id)
    business = new_row?.read(reader) else return true
    if old_row?.read(reader) is some(was) {
      rule(id, was, business)
    } else {
      rule(id, Business { name: business.name }, business)
    }
  })
}

inline fn all_plans(before: State, after: State, rule: fn(Plan, Plan) -> Bool) -> Bool {
  all_businesses(before, after, (_, was, business) => rule(was.plan, business.plan))
}
