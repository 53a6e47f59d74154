// A plain model of one business, written from NOTES.md. It shares no code with the server, which
// model_comparison.tests compares it with. Numbers go by their last digit, and days by their place
// in March.
import ../share/links { LinkKind }
import ../share/numbers { Review }

pub const count = 4

pub type Which = Int where 0 <= it < count
pub type OrSpare = Int where 0 <= it <= count  // Only a correction lists the last.
pub type Offset = Int where -1 <= it <= 2      // from today
pub type Account = usual | corrected

// One number if they're the same, and otherwise two. Any that isn't listed is left out.
pub type Pair = (Which, Which)

pub type Step =
  | list(Pair)
  | rename(Which)
  | correct(wrong: OrSpare, right: OrSpare)
  | remove(Which)
  | resend(Pair, Account)
  | link(Which, LinkKind, Which)
  | unlink(Which, LinkKind, Which)
  | accept(Pair)
  | reject(Pair)
  | pick(Pair, Offset)
  | cancel(Pair)
  | call_off(Pair)
  | record(Pair, Offset)

pub data ModelNumber {
  label: Text = "Desk",
  account: Account = :usual,
  review: Review = :waiting,
  day: Int? = none,
  has_moved: Bool = false,
  lost_day: Int? = none,
}

// The numbers are in the order that they were listed.
pub data Model { numbers: Map<Int, ModelNumber> = Map(), links: List<(Int, LinkKind, Int)> = [] }

pub type Few = Int where 1 <= it <= 3
pub type Soon = Int where 2 <= it <= 8

pub data ModelCalendar {
  has_weekends: Bool = true,
  closed: Soon? = none,
  notice: Few? = none,
  limit: Few? = none,
}

// March 6 and 7 are a Saturday and a Sunday.
pub fn ModelCalendar.is_open(self, day: Int) -> Bool {
  (@has_weekends or day % 7 is 1..=5) and @closed != day
}

fn ModelCalendar.earliest(self, today: Int) -> Int {
  open = List.filled_by(14, n => today + n).filter(day => @is_open(day))
  if @notice is some(notice) { open.filter(day => day > today)[notice - 1] } else { open[0] }
}

// All that lies outside the business, including the only other one.
pub data World { today: Int, calendar: ModelCalendar, other: Model }

pub fn members(pair: Pair) -> List<Int> {
  if pair.0 == pair.1 { [pair.0] } else { [pair.0, pair.1] }
}

pub fn Model.listed(self, pair: Pair) -> List<Int> { members(pair).filter(n => @numbers.has(n)) }

// Returns the numbers in the order that they were listed.
pub fn Model.batch(self, first: Int) -> List<Int> {
  var found = Set.of([first])
  for _ in 0..count {
    for (a, _, b) in @links {
      if found.has(a) { found.add(b) }
      if found.has(b) { found.add(a) }
    }
  }

  @numbers.keys().filter(n => found.has(n))
}

pub fn Model.batches(self) -> List<List<Int>> {
  @numbers.keys().filter(n => @batch(n)[0] == n).map(n => @batch(n))
}

pub fn Model.holdups(self, n: Int) -> List<Int> {
  @batch(n).filter(member => @numbers[member].review is not :accepted(_))
}

// Returns none if the step should be refused.
pub fn Model.after(self, step: Step, world: World) -> Model? {
  next = try @after_any_day(step, world.today)
  if @obstacle(step, world) is none { return next }
  :link(a, kind, b) = step else return none
  var canceled = copy self
  canceled.links.push((a, kind, b))
  canceled.set_day(a, none)
  canceled
}

pub fn Model.load(self, day: Int) -> Int { @numbers.count((_, number) => number.day == day) }

// Returns the word for why the calendar doesn't let a customer's step give a date.
pub fn Model.obstacle(self, step: Step, world: World) -> Text? {
  if step is not (:pick(_, _) | :link(_, _, _)) { return none }
  next = try @after_any_day(step, world.today)
  n = try next.numbers.keys()
    .first_where(n => next.numbers[n].day is some(day) and @numbers[n].day != day)
  day = try next.numbers[n].day
  load = next.load(day) + world.other.load(day)
  if not world.calendar.is_open(day) { return "closed" }
  if day < world.calendar.earliest(world.today) { return "too soon" }
  if world.calendar.limit is some(limit) and load > limit and load > next.batch(n).size {
    return "full"
  }

  none
}

// What the step would do if there were no calendar.
fn Model.after_any_day(self, step: Step, today: Int) -> Model? {
  if @changed_by_customer(step).any(n => @is_locked(n, today)) { return none }
  var next = copy self
  if next.apply(step, today) { next } else { none }
}

// The numbers whose batches the customer would change, apart from their names.
fn Model.changed_by_customer(self, step: Step) -> List<Int> {
  match step {
    :correct(wrong, right) => if wrong == right { [] } else { [wrong] }
    :remove(n) => [n]
    :resend(pair, account) => @listed(pair).filter(n => @numbers[n].account != account)
    :link(a, _, b) | :unlink(a, _, b) => [a, b]
    :pick(pair, _) | :cancel(pair) => @listed(pair)
    :list(_) | :rename(_) | :accept(_) | :reject(_) | :call_off(_) | :record(_, _) => []
  }
}

fn Model.is_locked(self, n: Int, today: Int) -> Bool {
  @is_unmoved(n) and @numbers[n].day is some(day) and day <= today
}

fn Model.apply(edit self, step: Step, today: Int) -> Bool {
  match step {
    :list(pair) => for n in members(pair) {
      if @numbers.has(n) { return false }
      @numbers[n] = ModelNumber {}
    }
    :rename(n) if @is_unmoved(n) => @numbers[n].label.add("!")
    :correct(wrong, right) if @numbers.has(wrong) => return wrong == right or @correct(wrong, right)
    :remove(n) if @is_unmoved(n) => {
      @numbers.retain((other, _) => other != n)
      @links.retain(((a, _, b)) => a != n and b != n)
    }
    :resend(pair, account) => for n in @listed(pair) {
      if @numbers[n].account == account and @numbers[n].review is not :rejected(_) { continue }
      if not @review(n, :waiting) { return false }
      @numbers[n].account = account
    }
    :link(a, kind, b) if @is_unmoved(a) and @is_unmoved(b) => return @link(a, kind, b)
    :unlink(a, kind, b) if @is_unmoved(a) =>
      _ = @links.remove(@links.find((a, kind, b)) else return false)
    :accept(pair) => for n in @listed(pair) {
      if not @review(n, :accepted("")) { return false }
    }
    :reject(pair) => for n in @listed(pair) {
      if not @review(n, :rejected("Wrong name")) { return false }
    }
    :pick(pair, offset) if offset >= 0 => for n in @listed(pair) {
      if not @is_unmoved(n) or not @holdups(n).is_empty() { return false }
      @set_day(n, today + offset)
    }
    :cancel(pair) | :call_off(pair) => for n in @listed(pair) {
      if not @is_unmoved(n) { return false }
      @set_day(n, none)
    }
    :record(pair, offset) => return @record(@listed(pair), today + offset, today)
    else => return false
  }

  true
}

fn Model.is_unmoved(self, n: Int) -> Bool { @numbers.get(n)?.has_moved == false }

fn Model.set_day(edit self, n: Int, day: Int?) {
  for member in @batch(n) {
    edit number = @numbers[member]
    if day is not none {
      number.lost_day = none
    } else if number.day is not none {
      number.lost_day = number.day
    }

    number.day = day
  }
}

fn Model.review(edit self, n: Int, review: Review) -> Bool {
  if not @is_unmoved(n) { return false }
  @numbers[n].review = review
  if not @holdups(n).is_empty() { @set_day(n, none) }
  true
}

fn Model.correct(edit self, wrong: Int, right: Int) -> Bool {
  if @numbers.has(right) or not @review(wrong, :waiting) { return false }
  @numbers = Map.of(@numbers.keys(), n => (if n == wrong { right } else { n }, copy @numbers[n]))
  for edit link in @links {
    if link.0 == wrong { link.0 = right }
    if link.2 == wrong { link.2 = right }
  }

  true
}

fn Model.link(edit self, a: Int, kind: LinkKind, b: Int) -> Bool {
  if a == b or @links.has((a, kind, b)) or (kind is :rings and @links.has((b, kind, a))) {
    return false
  }

  @links.push((a, kind, b))
  if @numbers[a].day == @numbers[b].day { return true }
  days = [@numbers[a].day, @numbers[b].day].filter_map(day => day)
  is_kept = days.size == 1 and @holdups(a).is_empty()
  @set_day(a, if is_kept { some(days[0]) } else { none })
  true
}

fn Model.record(edit self, chosen: [Int], day: Int, today: Int) -> Bool {
  are_due =
    chosen.all(n => @is_unmoved(n) and @numbers[n].day is some(planned) and planned <= day <= today)
  if not are_due { return false }
  for n in chosen {
    @set_day(n, day)
    for member in @batch(n) { @numbers[member].has_moved = true }
  }

  true
}
