// Plays generated steps against the real server and against a plain model of NOTES.md, which shares
// no code with it. They have to agree on what's refused, and on every batch after every step.
import calls { Seen }
import server/scenarios { TestClient, kill, start, wait }
import ./dates
import ./helpers { Customer, accept, coordinator, customer, record_move, reject }
import ./linking
import ./main { play }
import ./plan { forward, march, phone }

const count = 4

type Which = Int where 0 <= it < count
type Offset = Int where -1 <= it <= 1

type Step =
  | link(Which, Which)
  | unlink(Which, Which)
  | accept(Which)
  | reject(Which)
  | pick(Which, Offset)
  | cancel(Which)
  | record(Which)
  | next_day
  | restart

// Days are days of March.
data ModelNumber { is_accepted: Bool = true, day: Int? = none, has_moved: Bool = false }

data Model {
  numbers: List<ModelNumber> = List.filled(count, ModelNumber {}),
  links: List<(Int, Int)> = [],
  today: Int = 2,
}

fn Model.batch(self, first: Int) -> List<Int> {
  var found = Set.of([first])
  for _ in 0..count {
    for (a, b) in @links {
      if found.has(a) { found.add(b) }
      if found.has(b) { found.add(a) }
    }
  }

  List.filled_by(count, n => n).filter(n => found.has(n))
}

fn Model.is_ready(self, n: Int) -> Bool { @batch(n).all(member => @numbers[member].is_accepted) }

fn Model.set_day(edit self, n: Int, day: Int?) {
  for member in @batch(n) { @numbers[member].day = day }
}

// Returns false if the step should be refused.
fn Model.apply(edit self, step: Step) -> Bool {
  if step is :link(n, _)
        | :unlink(n, _)
        | :accept(n)
        | :reject(n)
        | :pick(n, _)
        | :cancel(n)
        | :record(n)
      and @numbers[n].has_moved {
    return false
  }

  match step {
    :link(a, b) => return @link(a, b)
    :unlink(a, b) => _ = @links.remove(@links.find((a, b)) else return false)
    :accept(n) => @numbers[n].is_accepted = true
    :reject(n) => {
      @numbers[n].is_accepted = false
      @set_day(n, none)
    }
    :pick(n, offset) if offset >= 0 and @is_ready(n) => @set_day(n, @today + offset)
    :cancel(n) => @set_day(n, none)
    :record(n) if @numbers[n].day is some(day) and day <= @today => {
      @set_day(n, @today)
      for member in @batch(n) { @numbers[member].has_moved = true }
    }
    :pick(_, _) | :record(_) => return false
    :next_day => @today += 1
    :restart => {}
  }

  true
}

fn Model.link(edit self, a: Int, b: Int) -> Bool {
  if a == b or @links.has((a, b)) or @numbers[b].has_moved { return false }
  @links.push((a, b))
  if @numbers[a].day == @numbers[b].day { return true }
  days = [@numbers[a].day, @numbers[b].day].filter_map(day => day)
  @set_day(
    a,
    if days.size == 1 and days[0] >= @today and @is_ready(a) { some(days[0]) } else { none },
  )
  true
}

fn send(step: Step, ann: Customer, cora: TestClient, today: Int) {
  match step {
    :link(a, b) => ann.link(a, b)
    :unlink(a, b) => ann.client.send(Server.linking.remove(forward(a, b)))
    :accept(n) => accept(cora, ann, [n])
    :reject(n) => reject(cora, ann, [n], "Wrong name")
    :pick(n, offset) => ann.schedule(n, today + offset)
    :cancel(n) => ann.client.send(Server.dates.cancel(ann.outline(n)))
    :record(n) => record_move(cora, ann, n, today)
    :next_day => wait(24h)
    :restart => {
      kill()
      start([])
    }
  }
}

fn check_agrees(model: Model, ann: Customer) {
  batches = ann.switchover().batches
  for n, expected in model.numbers {
    [batch] = batches.filter(it => it.number(phone(n)) is not none) else panic("not in one batch")
    expect batch.outline().phones == model.batch(n).map(member => phone(member))
    expect batch.holdups.map(number => number.phone).sorted()
      == model.batch(n)
        .filter(member => not model.numbers[member].is_accepted)
        .map(member => phone(member))
    expect batch.timing.day() == expected.day.map(day => march(day))
    expect batch.timing.has_moved() == expected.has_moved
  }
}

// Random steps would seldom get a number as far as a date, so `first_dates` starts some there.
test "the server agrees with a plain model" (first_dates: [Offset; count], steps: [Step; 14])
    with scenarios {
  set_time_limit(5m)
  play(() => {
    (ann, cora) =
      (customer("ann", "Harbor Dental", List.filled(count, Text("Desk"))), coordinator("cora"))
    accept(cora, ann, [0, 1, 2, 3])
    wait(24h)
    var model = Model {}
    for step in List.filled_by(count, n => Step.pick(n, first_dates[n])) + steps[..] {
      var is_saved = true
      send(step, ann, cora, model.today) catch error {
        expect error.kind is :invalid | :not_found
        is_saved = false
      }

      expect is_saved == model.apply(step)
      check_agrees(model, ann)
    }
  })
}
