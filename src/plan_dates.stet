// Giving batches a date, canceling it, and recording the move. Each of these takes any numbers, and
// acts on their whole batches.
part of plan

pub const max_days_ahead = 365

pub fn Plan.with_date(
  self,
  chosen: [Phone],
  day: Date,
  today: Date,
  calendar: Calendar,
  load: Size,
) -> Plan {
  spec moving = grouping.with_linked(chosen, @links)
  spec is_one_batch = grouping.groups(chosen, @links).size == 1
  spec is_ready = every phone in moving {
    @lines.get(phone) is some(line) and line.review is :accepted(_) and @is_changeable(phone, today)
  }

  claim never panics
  claim succeeds
    == (is_ready
      and 0 <= time.days_between(today, day) <= 365
      and @may_have(moving, is_one_batch, day, today, calendar, load))
  claim if succeeds {
    every phone in moving { result.timing_of(phone) == :scheduled(day) }
  }

  claim if succeeds {
    result.keeps_all_but(moving, self) and result.keeps_all_but_dates(self)
  }

  claim if succeeds { result.links == @links }

  party = @ready_party(chosen, today)
  days_ahead = time.days_between(today, day)
  if days_ahead < 0 { fail calls.invalid("That date has passed.", field: "day") }
  if days_ahead > max_days_ahead {
    fail calls.invalid("Pick a date within a year.", field: "day")
  }

  if @obstacle(party, day, today, calendar, load) is some(obstacle) {
    fail calls.invalid("That day is {obstacle.words}. Pick another.", field: "day")
  }

  Plan { lines: retimed(@lines, party.phones, :scheduled(day)), links: @links }
}

// Fails unless each of these numbers' batches is accepted, and may still be changed.
pub fn Plan.ready_party(self, chosen: [Phone], today: Date) -> Party {
  affected = grouping.with_linked(chosen, @links)
  @check_changeable(affected, today)
  if affected.first_where(phone => not @is_accepted(phone)) is some(holdup) {
    fail calls.invalid("That batch is held up by {phones.show(holdup)}, which isn't accepted.")
  }

  Party { phones: affected, is_one_batch: grouping.groups(chosen, @links).size == 1 }
}

pub fn Plan.without_date(self, chosen: [Phone]) -> Plan {
  spec staying = grouping.with_linked(chosen, @links)
  claim never panics
  claim succeeds == every phone in staying { @is_unmoved(phone) }
  claim if succeeds {
    every phone in staying { result.timing_of(phone) == :unscheduled }
  }

  claim if succeeds {
    result.keeps_all_but(staying, self) and result.keeps_all_but_dates(self)
  }

  claim if succeeds { result.links == @links }

  affected = grouping.with_linked(chosen, @links)
  @check_unmoved(affected)
  Plan { lines: retimed(@lines, affected, :unscheduled), links: @links }
}

// `day` is when the numbers really moved, which may be later than was planned.
pub fn Plan.with_move(self, chosen: [Phone], day: Date, today: Date) -> Plan {
  spec moving = grouping.with_linked(chosen, @links)
  spec is_due = every phone in moving {
    @timing_of(phone) is some(:scheduled(planned)) and planned <= day <= today
  }

  claim never panics
  claim succeeds == is_due
  claim if succeeds {
    every phone in moving { result.timing_of(phone) == :moved(day) }
  }

  claim if succeeds {
    result.keeps_all_but(moving, self) and result.keeps_all_but_dates(self)
  }

  claim if succeeds { result.links == @links }

  affected = grouping.with_linked(chosen, @links)
  for phone in affected { check_due(@unmoved_line(phone), day, today) }
  Plan { lines: retimed(@lines, affected, :moved(day)), links: @links }
}

// The earliest date of a batch that hasn't moved yet.
pub fn Plan.next_move(self) -> Date? {
  scheduled = @lines.values().filter(line => line.timing is :scheduled(_))
  scheduled.filter_map(line => line.timing.day()).min()
}

fn check_due(line: Line, day: Date, today: Date) {
  :scheduled(planned) = line.timing else fail calls.invalid("That batch has no date.")
  if today < planned {
    fail calls.invalid("That batch isn't due to move until {planned}.")
  }

  if day < planned {
    fail calls.invalid("That's before the batch's date.", field: "day")
  }

  if today < day {
    fail calls.invalid("That day hasn't come yet.", field: "day")
  }
}

fn Plan.check_unmoved(self, chosen: [Phone]) {
  claim succeeds == every phone in chosen { @is_unmoved(phone) }

  for phone in chosen { _ = @unmoved_line(phone) }
}

pub spec fn Plan.is_unmoved(self, phone: Phone) -> Bool {
  @timing_of(phone) is some(:unscheduled | :scheduled(_))
}

// Fails unless their customer may still change these numbers' batches.
pub fn Plan.check_changeable(self, chosen: [Phone], today: Date) {
  claim succeeds == every phone in chosen { @is_changeable(phone, today) }
  claim if succeeds {
    every phone in grouping.with_linked(chosen, @links) { @is_changeable(phone, today) }
  }

  for phone in chosen {
    if @unmoved_line(phone).timing.is_locked(today) {
      fail calls.invalid(
        "The batch with {phones.show(phone)} is locked, because its day has come. To change it, contact a coordinator."
      )
    }
  }

  // Linked numbers share a day, so the rest of each batch is changeable too.
  spec changeable = @lines.keys().filter(phone => @is_changeable(phone, today))
  prove grouping.is_self_contained(changeable, @links)
    and chosen.all(phone => changeable.has(phone))
}

// It's listed, and is neither locked nor moved.
pub spec fn Plan.is_changeable(self, phone: Phone, today: Date) -> Bool {
  @timing_of(phone) is some(:unscheduled)
    or (@timing_of(phone) is some(:scheduled(day)) and today < day)
}

pub spec fn Plan.timing_of(self, phone: Phone) -> Timing? { @lines.get(phone)?.timing }

// Every number outside `changed` is just as it was.
pub spec fn Plan.keeps_all_but(self, changed: [Phone], before: Plan) -> Bool {
  every phone: Phone {
    changed.has(phone) or @lines.get(phone) == before.lines.get(phone)
  }
}

// The same numbers are listed, and each has the name, paperwork and review that it had.
pub spec fn Plan.keeps_all_but_dates(self, before: Plan) -> Bool {
  every phone: Phone {
    @lines.get(phone).map(undated) == before.lines.get(phone).map(undated)
  }
}

pub spec fn undated(line: Line) -> Line {
  Line { ..line, timing: :unscheduled, canceled_day: none }
}

fn retimed(lines: Map<Phone, Line>, affected: [Phone], timing: Timing) -> Map<Phone, Line> {
  edited(lines, affected, line => line.with_timing(timing))
}

fn Line.with_timing(self, timing: Timing) -> Line {
  lost_day = if @timing is :scheduled(day) { some(day) } else { @canceled_day }
  Line { ..self, timing, canceled_day: if timing is :unscheduled { lost_day } else { none } }
}
