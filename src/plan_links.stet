// Adding and removing links, which joins and splits batches.
part of plan

// `load` is that of the `day_to_join`, if there is one.
pub fn Plan.with_link(self, link: Link, today: Date, calendar: Calendar, load: Size) -> Plan {
  spec joined = grouping.group_of(link.from, @links + [link])
  claim never panics
  claim succeeds
    == (@is_changeable(link.from, today)
      and @is_changeable(link.to, today)
      and link.from != link.to
      and @links.size < 2_000
      and not @links.any(other => other.means_same_as(link)))
  claim if succeeds {
    result.links == @links + [link] and result.keeps_all_but(joined, self)
  }

  claim if succeeds { result.keeps_all_but_dates(self) }
  claim if succeeds {
    every phone in joined { @is_changeable(phone, today) }
  }

  // A link to an unready number cancels the date.
  claim if succeeds and not joined.all(phone => @is_accepted(phone)) {
    every phone in joined { result.timing_of(phone) == :unscheduled }
  }

  // Two ready batches keep a date that they share, or the only one if the calendar lets both have
  // it.
  claim if succeeds and joined.all(phone => @is_accepted(phone)) {
    every phone in joined {
      result.timing_of(phone) == match (@timing_of(link.from), @timing_of(link.to)) {
        (a, b) if a == b => a
        (some(:scheduled(day)), some(:unscheduled)) | (some(:unscheduled), some(:scheduled(day)))
          if @may_have(joined, true, day, today, calendar, load) => some(:scheduled(day))
        else => some(:unscheduled)
      }
    }
  }

  // A link never gives a number a day that has come, is closed or is too soon, or swaps one day for
  // another.
  claim if succeeds {
    every phone, line in @lines {
      if result.timing_of(phone) is some(timing)
          and timing != line.timing
          and timing is not :unscheduled {
        line.timing is :unscheduled
          and timing is :scheduled(day)
          and day > today
          and calendar.is_open(day)
          and not calendar.is_too_soon(day, today)
      }
    }
  }

  @check_changeable([link.from, link.to], today)
  (from, to) = (@line(link.from), @line(link.to))
  @check_is_new(link)
  links = @links + [link]
  batch = grouping.group_of(link.from, links)
  may_share = batch.all(phone => @is_accepted(phone))
    and @obstacle_to_link(link, today, calendar, load) is none
  timing = if may_share { shared_timing(from.timing, to.timing) } else { :unscheduled }
  proof joins_two_timings(self, link, batch)
  lines = retimed(@lines, batch, timing)
  prove only_accepted_numbers_have_a_day(lines)
  prove linked_numbers_share_a_day(lines, links)
  Plan { lines, links }
}

// Each number in the joined batch comes from the batch at one end of the link or the other.
proof fn joins_two_timings(plan: Plan, link: Link, batch: [Phone]) {
  require batch.size > 0
    and batch[0] == link.from
    and grouping.is_connected(batch, plan.links + [link])
  claim every phone in batch { plan.has_timing_of_an_end(phone, link) }

  prove every other in plan.links + [link] {
    plan.has_timing_of_an_end(other.from, link) == plan.has_timing_of_an_end(other.to, link)
  }

  // That then carries from each number to the next, since each is linked to an earlier one.
  prove every i in 0..batch.size { plan.has_timing_of_an_end(batch[i], link) }
}

spec fn Plan.has_timing_of_an_end(self, phone: Phone, link: Link) -> Bool {
  @timing_of(phone) == @timing_of(link.from) or @timing_of(phone) == @timing_of(link.to)
}

// What becomes of the dates when two ready batches are joined. If they have different ones, only
// the customer can say which to keep.
fn shared_timing(a: Timing, b: Timing) -> Timing {
  match (a, b) {
    _ if a == b => a
    (:scheduled(day), :unscheduled) | (:unscheduled, :scheduled(day)) => :scheduled(day)
    else => :unscheduled
  }
}

fn Plan.check_is_new(self, link: Link) {
  if link.from == link.to { fail calls.invalid("Choose two different numbers.") }
  if @links.any(other => other.means_same_as(link)) {
    fail calls.invalid("You've already noted that link.")
  }

  if @links.size >= max_links {
    fail calls.invalid("A business can note up to {max_links.with_commas()} links.")
  }
}

// If this splits the batch, both parts keep its date.
pub fn Plan.without_link(self, link: Link, today: Date) -> Plan {
  claim never panics
  claim succeeds
    == (@links.has(link) and @is_changeable(link.from, today) and @is_changeable(link.to, today))
  claim if succeeds { identical(result.lines, @lines) }
  claim if succeeds { result.links == @links.filter(other => other != link) }

  if not @links.has(link) { fail calls.not_found("That link has already been removed.") }
  @check_changeable([link.from], today)
  Plan { lines: @lines, links: @links.filter(other => other != link) }
}
