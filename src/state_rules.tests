// These tests break each rule in `State.rules` on purpose. The mutations never do, so nothing else
// would notice if a rule were weakened or removed.
import ../share/links { Link }
import ../share/numbers { Paperwork }
import ../share/samples { forward, march, papers, phone }
import ./plan { Line, accepted, line_in, plan_of }

// Returns whether the rules let someone turn one State into the other.
fn rules_allow(before: State, after: State, user_id: Str, role: Role, now: Moment) -> Bool {
  var tx = saved_state.fake_tx(user_id, now, role.rank())
  saved_state.run_rules(before, after, edit tx)
  tx.broken_rule is none
}

// Returns whether `user_id` may make this edit, in a State where Ann has a business. Cora is a
// coordinator, and everyone else is a customer.
fn is_allowed(user_id: Str, make_edit: fn(edit State)) -> Bool {
  var before = State {}
  before.businesses.insert("ann", business_of("ann"))
  before.history.insert(("ann", 1), event(:listed))
  role = if user_id == "cora" { Role.coordinator } else { Role.customer }
  var after = copy before
  make_edit(edit after)
  rules_allow(before, after, user_id, role, Moment.epoch())
}

fn business_of(owner: Str, plan: Plan = Plan {}) -> Private<Business> {
  Private(owner, Business { name: "Dental", plan })
}

fn event(
  deed: Deed,
  user_id: Str = "ann",
  owner: Str = "ann",
  at: Moment = Moment.epoch(),
) -> Private<Event> {
  Private(owner, Event { at, user_id, deed, phones: [] })
}

// Returns who may turn Ann's plan from one into the other on March 5. Ann is also tried as a
// coordinator, which mustn't let her do any more.
fn who_may(old_plan: Plan, new_plan: Plan) -> List<Text> {
  var before = State {}, after = State {}, allowed = List<Text>()
  before.businesses.put("ann", business_of("ann", old_plan))
  after.businesses.put("ann", business_of("ann", new_plan))
  for user_id in ["ann", "bo", "cora"] {
    role = match user_id {
      "ann" => each(Role.customer, Role.coordinator)
      "bo" => Role.customer
      else => Role.coordinator
    }

    if rules_allow(before, after, user_id, role, march(5).start_of_day()) { allowed.push(user_id) }
  }

  allowed
}

fn who_may_change(old_line: Line, new_line: Line) -> List<Text> {
  who_may(plan_of([old_line]), plan_of([new_line]))
}

// Four accepted numbers, of which the first has this line.
fn four(links: List<Link>, first: Line = accepted()) -> Plan {
  plan_of([first] + List.filled(3, accepted()), links)
}

// ## Who may change what

test "only staff can set someone else's name" {
  expect is_allowed(each("ann", "cora"), current => current.names.put("ann", "Ann"))
  expect not is_allowed("bo", current => current.names.put("ann", "Ann"))
}

test "only an admin sets the time zone" {
  expect not is_allowed(each("ann", "cora"), current => current.time_zone = "Asia/Tokyo")
}

test "only an admin sets the calendar" {
  limited = Calendar { ..calendars.always_open, limit: 5 }
  expect not is_allowed(each("ann", "cora"), current => current.calendar = limited)
}

test "a business is set up by its customer, and stays theirs" {
  expect is_allowed("bo", current => current.businesses.put("bo", business_of("bo")))
  expect not is_allowed("cora", current => current.businesses.put("bo", business_of("bo")))
  expect not is_allowed("ann", current => current.businesses.put("ann", business_of("bo")))
  expect not is_allowed("ann", current => current.businesses.remove("ann"))
}

test "only the customer renames a business" {
  renamed = Private("ann", Business { name: "Braces" })
  expect is_allowed("ann", current => current.businesses.put("ann", renamed))
  expect not is_allowed(each("bo", "cora"), current => current.businesses.put("ann", renamed))
}

test "only the customer lists, renames, links and removes numbers, or picks a date" {
  pair = [accepted(), accepted()]
  expect who_may(Plan {}, plan_of([line_in(:waiting)])) == ["ann"]
  expect who_may(plan_of(pair), Plan {}) == ["ann"]
  expect who_may(plan_of(pair), plan_of(pair, [forward(0, 1)])) == ["ann"]
  expect who_may_change(accepted(), Line { ..accepted(), label: "Fax" }) == ["ann"]
  expect who_may_change(accepted(), accepted(:scheduled(march(5)))) == ["ann"]
  expect who_may_change(accepted(:scheduled(march(6))), accepted(:scheduled(march(7)))) == ["ann"]
  expect who_may_change(accepted(:scheduled(march(6))), accepted()) == ["ann", "cora"]
}

test "only a coordinator reviews paperwork or records a move" {
  expect who_may_change(line_in(:waiting), line_in(each(:accepted(""), :rejected("No"))))
    == ["cora"]
  expect who_may_change(accepted(:scheduled(march(4))), accepted(:moved(march(each(4, 5)))))
    == ["cora"]
  expect who_may_change(line_in(:rejected("No")), line_in(each(:accepted(""), :rejected("Yes"))))
    == ["cora"]
  expect who_may(Plan {}, plan_of([accepted()])) == []
}

// ## The history

test "the history is never rewritten" {
  user_id = each("ann", "cora")
  expect is_allowed(user_id, current => current.history.put(("ann", 2), event(:removed, user_id)))
  expect not is_allowed(
    user_id,
    current => current.history.put(("ann", 1), event(:removed, user_id)),
  )
  expect not is_allowed(user_id, current => current.history.remove(("ann", 1)))
}

test "an event can't be forged, dated otherwise, or given to another business" {
  for (user_id, forged) in [
    ("bo", event(:removed, user_id: "bo")),
    ("cora", event(:removed, user_id: "ann")),
    ("ann", event(:removed, at: march(1).start_of_day())),
    ("ann", event(:removed, owner: "bo")),
  ] {
    expect not is_allowed(user_id, current => current.history.put(("ann", 2), forged))
  }
}

// ## Paperwork

test "new paperwork waits for a review" {
  changed = Line { ..accepted(), paperwork: Paperwork { ..papers, holder: "Someone else" } }
  expect who_may_change(accepted(), changed) == []
  expect who_may_change(accepted(), Line { ..changed, review: :waiting }) == ["ann"]
}

// Ann and Bo list the same number, and each pair has Ann's line first.
fn coordinator_may(old_lines: (Line, Line), new_lines: (Line, Line)) -> Bool {
  (before, after) = (listed_by_both(old_lines), listed_by_both(new_lines))
  rules_allow(before, after, "cora", :coordinator, march(5).start_of_day())
}

fn listed_by_both(lines: (Line, Line)) -> State {
  var db = State {}
  for (id, line) in [("ann", lines.0), ("bo", lines.1)] {
    db.businesses.put(id, business_of(id, plan_of([line])))
  }

  db
}

test "no number is newly accepted for two businesses" {
  (waiting, rejected) = (line_in(:waiting), line_in(:rejected("No")))
  taken = accepted(each(:unscheduled, :scheduled(march(4)), :moved(march(4))))
  expect coordinator_may((waiting, waiting), (waiting, accepted()))
  expect coordinator_may((accepted(), waiting), (rejected, accepted()))
  expect not coordinator_may((waiting, waiting), (accepted(), accepted()))
  expect not coordinator_may((taken, each(waiting, rejected)), (taken, accepted()))
}

test "a number that two businesses already have accepted can still move, or be rejected" {
  due = accepted(:scheduled(march(5)))
  next = each(accepted(), accepted(:moved(march(5))), line_in(:rejected("No")))
  expect coordinator_may((due, due), (due, next))
}

// ## Links

test "a link is added or removed by itself, and never as a side effect" {
  (a, b, c) = (forward(1, 2), forward(2, 3), forward(3, 1))
  expect who_may(four([a, b]), four(each([a], [b], [a, b, c]))) == ["ann"]
  expect who_may(four([a, b]), four(each([], [a, c], [b, a, c], [a, b, c, forward(0, 1)]))) == []
  expect who_may(four([a]), four([Link { ..a, kind: :rings }])) == []

  changed = each(Line { ..accepted(), label: "Fax" }, line_in(:waiting))
  expect who_may(four([a, b]), four([a, b], changed)) != []
  expect who_may(four([a, b]), four(each([a], [a, b, c]), changed)) == []
  expect who_may(four([a, b]), four([a], accepted(:scheduled(march(5))))) == []
}

test "a new link may change the date of its own batch, and of no other" {
  (dated, undated) = (accepted(:scheduled(march(6))), accepted())
  (was, now) = each((copy dated, copy undated), (undated, dated))
  expect who_may(four([], was), four([forward(1, 2)], now)) == []
  expect who_may(four([], accepted(:scheduled(march(6)))), four([forward(1, 0)])) == ["ann"]
}

test "removing a number takes its own links, and changes nothing else" {
  (before, three) = (four([forward(0, 1), forward(2, 3)]), List.filled(3, accepted()))
  expect who_may(before, plan_of(three, [forward(0, 1)])) == ["ann"]
  expect who_may(before, plan_of(three, each([], [forward(0, 1), forward(1, 2)]))) == []
  expect who_may(four([]), plan_of([accepted(), accepted(), line_in(:waiting)])) == []
}

// Ann's plan with 9 where 0 was, before the numbers 1 to 3.
fn with_nine(line: Line, links: List<Link>, rest: [Line] = List.filled(3, accepted())) -> Plan {
  var lines = Map<Phone, Line>()
  lines[phone(9)] = line
  for at, other in rest { lines[phone(at + 1)] = other }
  Plan { lines, links }
}

test "a corrected number has just the name, paperwork and links that the wrong one had" {
  (before, waiting) = (four([forward(0, 1), forward(2, 0)]), line_in(:waiting))
  (a, b) = (forward(9, 1), forward(2, 9))
  expect who_may(before, with_nine(waiting, [a, b])) == ["ann"]
  expect who_may(
    before,
    each(
      with_nine(waiting, each([], [a], [a, forward(9, 2)], [a, b, forward(9, 3)])),
      with_nine(waiting, [a, Link { ..b, kind: :rings }]),
      with_nine(Line { ..waiting, label: "Fax" }, [a, b]),
      with_nine(Line { ..waiting, paperwork: Paperwork { ..papers, note: "New" } }, [a, b]),
      with_nine(accepted(), [a, b]),
    ),
  ) == []
}

test "a correction loses, adds or changes no other number" {
  (two, waiting) = (List.filled(2, accepted()), line_in(:waiting))
  rest = two + each(List<Line>(), [accepted(), copy waiting], [copy waiting])
  expect who_may(four([]), with_nine(waiting, [], rest)) == []
}

test "a correction cancels only its own batch's date, and none that's locked or has moved" {
  (dated, locked_or_moved) =
    (accepted(:scheduled(march(6))), accepted(each(:scheduled(march(5)), :moved(march(5)))))
  (before, waiting) = (plan_of(List.filled(3, dated), [forward(0, 1)]), line_in(:waiting))
  expect who_may(before, with_nine(waiting, [forward(9, 1)], [accepted(), dated])) == ["ann"]
  expect who_may(before, with_nine(waiting, [forward(9, 1)], [accepted(), accepted()])) == []
  expect who_may(plan_of([locked_or_moved]), with_nine(waiting, [], [])) == []
}

// ## Dates and moves

test "nobody picks a date that has passed, but one that passes may stay" {
  overdue = accepted(:scheduled(march(4)))
  expect who_may_change(accepted(each(:unscheduled, :scheduled(march(9)))), overdue) == []
  expect who_may_change(overdue, Line { ..overdue, label: "Fax" }) == ["ann"]
}

// Returns whether Ann may change her plan on Monday, March 1. Numbers move on weekdays but March 4,
// with a notice of 3 and a limit of 3. Bo has a number scheduled for March 9, and one moved on it.
fn calendar_allows(old_plan: Plan, new_plan: Plan) -> Bool {
  var before = State {
    calendar: Calendar { weekdays: [1, 2, 3, 4, 5], closed: [march(4)], notice: 3, limit: 3 },
  }

  bos = plan_of([accepted(:scheduled(march(9))), accepted(:moved(march(9)))])
  before.businesses.put("bo", business_of("bo", bos))
  before.businesses.put("ann", business_of("ann", old_plan))
  var after = copy before
  after.businesses.put("ann", business_of("ann", new_plan))
  rules_allow(before, after, "ann", :customer, march(1).start_of_day())
}

// A number for each of these days of March, where 0 is no date.
fn dated(days: [Int], links: List<Link> = []) -> Plan {
  plan_of(
    days.map(day => accepted(if day == 0 { :unscheduled } else { :scheduled(march(day)) })),
    links,
  )
}

test "no number is newly given a date that's closed or too soon, but one may keep it" {
  day = each(3, 4, 6)
  expect calendar_allows(dated([0]), dated([5]))
  expect not calendar_allows(dated([each(0, 5)]), dated([day]))
  expect not calendar_allows(dated([day, 0]), dated([day, day], [forward(0, 1)]))
  expect calendar_allows(dated([day, day]), dated([day, day], [forward(0, 1)]))
}

test "from the start of a batch's day, its customer changes nothing in it but names" {
  locked = accepted(:scheduled(march(each(4, 5))))
  (pair, links) = ([copy locked, copy locked], [forward(0, 1)])
  expect who_may_change(locked, Line { ..locked, label: "Fax" }) == ["ann"]
  expect who_may_change(locked, each(accepted(), line_in(:waiting))) == ["cora"]
  expect who_may_change(locked, accepted(:scheduled(march(6)))) == []
  expect who_may(plan_of(pair), each(plan_of([copy locked]), plan_of(pair, links))) == []
  expect who_may(plan_of(pair, links), plan_of(pair)) == []
  expect who_may(four([], locked), four([forward(1, 2)], locked)) == ["ann"]
}

test "a move is only recorded when it's due" {
  expect who_may_change(accepted(), accepted(:moved(march(5)))) == []
  expect who_may_change(accepted(:scheduled(march(4))), accepted(:moved(march(each(3, 6))))) == []
}

test "what has moved never changes" {
  moved = accepted(:moved(march(4)))
  (pair, links) = ([copy moved, copy moved], [forward(0, 1)])
  expect who_may_change(moved, each(accepted(), Line { ..moved, label: "Fax" })) == []
  expect who_may(plan_of(pair), each(Plan {}, plan_of(pair, links))) == []
  expect who_may(plan_of(pair, links), plan_of(pair)) == []
}

test "a customer raises no day's load past the limit, but with one batch" {
  chain = [forward(0, 1), forward(1, 2), forward(2, 3)]
  expect calendar_allows(dated([0, 0]), dated([9, 0]))
  expect not calendar_allows(dated([each(0, 9), 0]), dated([9, 9]))
  expect not calendar_allows(dated([9, 0]), dated([9, 9], [forward(0, 1)]))

  expect calendar_allows(dated([0, 0, 0, 0], chain), dated([10, 10, 10, 10], chain))
  expect not calendar_allows(dated([0, 0, 0, 0], chain), dated([9, 9, 9, 9], chain))
  expect not calendar_allows(dated([0, 0, 0, 0], chain[..2]), dated([10, 10, 10, 10], chain[..2]))

  // A day that's over the limit may stay so, or lose numbers.
  expect calendar_allows(dated([9, 9, 9, 0]), dated([9, 9, each(0, 9), 10]))
}

// ## Visible text

test "a new name shows something, but one that's saved may stay" {
  blank: Name = "\u{3164}"
  for id in ["ann", "bo"] {
    expect not is_allowed(id, current => current.names.put(id, blank))
    expect not is_allowed(id, current => current.businesses.put(id, Private(id, Business {
      name: blank,
    })))
  }

  var before = State {}
  before.businesses.put("ann", Private("ann", Business { name: blank }))
  var after = copy before
  changed = each(
    Business { name: blank, plan: plan_of([line_in(:waiting)]) },
    Business { name: "Harbor Dental" },
  )
  after.businesses.put("ann", Private("ann", changed))
  expect rules_allow(before, after, "ann", :customer, Moment.epoch())
}

test "a new reason or paperwork field shows something, but one that's saved may stay" {
  blank = "\u{200b}"
  paperwork = each(
    Paperwork { ..papers, provider: blank },
    Paperwork { ..papers, holder: blank },
    Paperwork { ..papers, account: blank },
  )
  (waiting, rejected) = (Line { ..line_in(:waiting), paperwork }, line_in(:rejected(blank)))
  expect who_may(Plan {}, plan_of([copy waiting])) == []
  expect who_may_change(line_in(:waiting), each(waiting, rejected)) == []
  expect who_may_change(waiting, Line { ..waiting, review: :accepted("") }) == ["cora"]
  expect who_may_change(rejected, Line { ..rejected, label: "Fax" }) == ["ann"]
}

test "a number whose older paperwork has a blank can be corrected" {
  blank = Line { ..line_in(:waiting), paperwork: Paperwork { ..papers, holder: "\u{200b}" } }
  expect who_may(four([], blank), with_nine(blank, [])) == ["ann"]
}
