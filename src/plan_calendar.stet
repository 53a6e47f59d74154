// Whether the provider's calendar lets numbers have a day. A day's `load` counts the numbers of all
// businesses, this one included, that are scheduled for it or have moved on it.
part of plan

// The numbers of one or more whole batches, which are to have the same date.
pub data Party { phones: List<Phone>, is_one_batch: Bool }

// Returns none if they can have the day.
pub fn Plan.obstacle(
  self,
  party: Party,
  day: Date,
  today: Date,
  calendar: Calendar,
  load: Size,
) -> Obstacle? {
  claim never panics
  claim (result is none) == @may_have(party.phones, party.is_one_batch, day, today, calendar, load)
  claim match result {
    none => true
    some(:closed) => not calendar.is_open(day)
    some(:too_soon) => calendar.is_open(day) and calendar.is_too_soon(day, today)
    some(:full) => calendar.is_open(day) and not calendar.is_too_soon(day, today)
  }

  arriving = party.phones.count(phone => @lines.get(phone)?.timing != :scheduled(day))
  if arriving == 0 { return none }
  if not calendar.is_open(day) { return :closed }
  if calendar.is_too_soon(day, today) { return :too_soon }
  has_day_to_itself = party.is_one_batch and load + arriving == party.phones.size
  if calendar.is_over_limit(load + arriving) and not has_day_to_itself { :full } else { none }
}

// Either they all have the day already, or it's open, isn't too soon, and has room for the rest.
pub spec fn Plan.may_have(
  self,
  moving: [Phone],
  is_one_batch: Bool,
  day: Date,
  today: Date,
  calendar: Calendar,
  load: Int,
) -> Bool {
  others = load - moving.count(phone => @timing_of(phone) == :scheduled(day))
  has_room = (is_one_batch and others == 0)
    or if calendar.limit is some(limit) { others + moving.size <= limit }
  (every phone in moving { @timing_of(phone) == :scheduled(day) })
    or (calendar.is_open(day) and not calendar.is_too_soon(day, today) and has_room)
}

// The date that one end of a new link has, if the other has none.
pub fn Plan.day_to_join(self, link: Link) -> Date? {
  match (@lines.get(link.from)?.timing, @lines.get(link.to)?.timing) {
    (some(:scheduled(day)), some(:unscheduled)) | (some(:unscheduled), some(:scheduled(day))) => day
    else => none
  }
}

// Why the numbers with no date can't join that one. `load` is that day's.
pub fn Plan.obstacle_to_link(
  self,
  link: Link,
  today: Date,
  calendar: Calendar,
  load: Size,
) -> Obstacle? {
  spec joining = grouping.group_of(link.from, @links + [link])
  claim (result is none)
    == if @day_to_join(link) is some(day) { @may_have(joining, true, day, today, calendar, load) }

  day = try @day_to_join(link)
  joined = Party { phones: grouping.group_of(link.from, @links + [link]), is_one_batch: true }
  @obstacle(joined, day, today, calendar, load)
}
