// What the scenes share. As in share/samples.tests, they name a number by its last digits, and a
// day by its place in March. Scenes start on Monday, March 1.
import calls { Edit, Seen }
import test_tabs { BrowserTab, css }
import server/scenarios { TestClient }
import ../share/calendars { Calendar }
import ../share/links { Link, LinkKind }
import ../share/numbers { Label, Paperwork }
import ../share/required_text { Reason }
import ../share/samples { march, papers, phone }
import ../share/switchover { Batch, Number, Outline, Switchover }
import ./account { joined }
import ./businesses
import ./calendar
import ./dates
import ./history { HistoryPage }
import ./linking
import ./listing
import ./moves
import ./people { invited }
import ./reviews { Submission }

// ## People

pub type Customer { pub client: TestClient, pub id: Text }

// Someone who has joined, and listed a number for each label, counting up from `first`.
pub fn customer(name: Str, business: Str, labels: List<Text> = [], first: Int = 0) -> Customer {
  client = joined(name)
  client.send(Server.businesses.set_up(business))
  var list = ""
  for n, label in labels { list.add("{phone(first + n)}, {label}\n") }
  if not labels.is_empty() { _ = client.send(Server.listing.add(list, papers)) }
  Customer { id: client.send(Server.account.me()).id, client }
}

// A customer whose numbers are all accepted, and are linked into chains of these sizes. They count
// up from `first`, and are named A, B, C and so on.
pub fn batches_of(name: Str, staff: TestClient, sizes: [Int], first: Int = 0) -> Customer {
  labels = List.filled_by(sizes.sum(), n => "{Char(u8(65 + n))}")
  who = customer(name, "{name}'s", labels, first)
  var lead = first
  for size in sizes {
    for n in lead + 1..lead + size { who.link(n - 1, n) }
    lead += size
  }

  accept(staff, who, List.filled_by(labels.size, n => first + n))
  who
}

pub fn coordinator(name: Str) -> TestClient { invited(name, :coordinator).0 }

// ## What a customer has

pub fn Customer.switchover(self) -> Switchover { @client.send(Server.businesses.get(@id)) }

pub fn Customer.number(self, n: Int) -> Number {
  @switchover().numbers().first_where(number => number.phone == phone(n)) else panic("not listed")
}

pub fn Customer.batch(self, n: Int) -> Batch {
  @switchover().batches.first_where(batch => batch.numbers.any(number => number.phone == phone(n)))
    else panic("not listed")
}

pub fn Customer.outline(self, n: Int) -> Seen<List<Outline>> { Seen.of([@batch(n).outline()]) }

pub fn Customer.submissions(self, chosen: [Int]) -> Seen<List<Submission>> {
  Seen.of(chosen.map(n => Submission { business_id: @id, number: @number(n) }))
}

pub fn Customer.history(self, before: Text? = none) -> HistoryPage {
  @client.send(Server.history.list(@id, before))
}

// ## What a customer does, from a screen that's up to date

pub fn Customer.list(self, typed: Str, paperwork: Paperwork = papers) {
  _ = @client.send(Server.listing.add(typed, paperwork))
}

pub fn Customer.rename(self, n: Int, label: Label) {
  _ = @client.send(Server.listing.rename(phone(n), Edit.of(@number(n).label, label)))
}

pub fn Customer.correct(self, n: Int, typed: Str) {
  _ = @client.send(Server.listing.correct(Seen.of(@number(n)), typed))
}

pub fn Customer.resend(self, chosen: [Int], paperwork: Paperwork = papers) {
  @client.send(Server.listing.resend(Seen.of(chosen.map(n => @number(n))), paperwork))
}

pub fn Customer.remove(self, n: Int) { @client.send(Server.listing.remove(Seen.of(@number(n)))) }

pub fn Customer.link(self, from: Int, to: Int, kind: LinkKind = :forwards) {
  link = Link { from: phone(from), kind, to: phone(to) }
  @client.send(Server.linking.add(link, Seen.of(@client.send(Server.linking.effect(link)))))
}

pub fn Customer.unlink(self, from: Int, to: Int, kind: LinkKind = :forwards) {
  @client.send(Server.linking.remove(Link { from: phone(from), kind, to: phone(to) }))
}

pub fn Customer.schedule(self, n: Int, day: Int) {
  @client.send(Server.dates.pick(@outline(n), march(day)))
}

pub fn Customer.cancel(self, n: Int) { @client.send(Server.dates.cancel(@outline(n))) }

// Those same changes as values, for a scene that tries several kinds in turn.
pub type Change =
  | list(Int)
  | correct(wrong: Int, right: Int)
  | resend(Int, Paperwork)
  | remove(Int)
  | link(from: Int, to: Int)
  | unlink(from: Int, to: Int)
  | schedule(n: Int, day: Int)
  | cancel(Int)

pub fn Customer.make(self, change: Change) {
  match change {
    :list(n) => @list("{phone(n)}")
    :correct(wrong, right) => @correct(wrong, "{phone(right)}")
    :resend(n, paperwork) => @resend([n], paperwork)
    :remove(n) => @remove(n)
    :link(from, to) => @link(from, to)
    :unlink(from, to) => @unlink(from, to)
    :schedule(n, day) => @schedule(n, day)
    :cancel(n) => @cancel(n)
  }
}

// ## What coordinators and admins do

pub fn accept(coordinator: TestClient, customer: Customer, chosen: [Int]) {
  coordinator.send(Server.reviews.accept(customer.submissions(chosen), ""))
}

pub fn reject(coordinator: TestClient, customer: Customer, chosen: [Int], reason: Reason) {
  coordinator.send(Server.reviews.reject(customer.submissions(chosen), reason))
}

pub fn record_move(coordinator: TestClient, customer: Customer, n: Int, day: Int) {
  coordinator.send(Server.moves.record(customer.id, customer.outline(n), march(day)))
}

pub fn call_off(coordinator: TestClient, customer: Customer, n: Int, reason: Reason) {
  coordinator.send(Server.moves.call_off(customer.id, customer.outline(n), reason))
}

// Numbers move from Monday to Friday, apart from March 4. So on March 1 the earliest date is
// March 5.
pub fn office_days() -> Calendar {
  Calendar { weekdays: [1, 2, 3, 4, 5], closed: [march(4)], notice: 3, limit: 5 }
}

pub fn set_calendar(admin: TestClient, chosen: Calendar = office_days()) {
  _ = admin.send(Server.calendar.set(Edit.of(admin.send(Server.calendar.get()), chosen)))
}

// ## Screens

pub fn Customer.open(self, screen: Str = "") -> BrowserTab {
  @client.open_tab("/businesses/{@id}{screen}")
}

// Returns what's in one column of the table on the screen. The first is 1, even if it has
// checkboxes.
pub fn column(tab: BrowserTab, position: Int) -> List<Text> {
  tab.texts(css("tbody tr > :nth-child({position})"))
}

// Returns the titles of the cards under one of the batches screen's headings.
pub fn cards(tab: BrowserTab, stage: Str) -> List<Text> {
  tab.texts(css("section.stage-{stage} h3"))
}
