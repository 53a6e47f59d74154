// Plays steps against the real server and against the model in model.tests, for two customers who
// list the same numbers. They have to agree on what's refused, and on what everyone is then shown.
import calls { Edit, Seen }
import tasks
import server/scenarios { TestClient, kill, start, wait }
import ../share/calendars { Calendar }
import ../share/links { Link, LinkKind }
import ../share/numbers { Paperwork, Timing }
import ../share/samples { march, papers, phone }
import ../share/switchover { Number, Outline }
import ./account { signed_in }
import ./dates
import ./helpers { Customer, accept, coordinator, customer, reject, set_calendar }
import ./linking
import ./listing
import ./main { play }
import ./model {
  Account, Model, ModelCalendar, ModelNumber, Offset, OrSpare, Pair, Step, Which, World, count,
  members,
}
import ./moves
import ./reviews

with scenarios

// `accept_for_both` is one decision about a number of Ann's and a number of Bo's.
type Turn =
  | ann(Step)
  | bo(Step)
  | accept_for_both([Which; 2])
  | set_calendar(ModelCalendar)
  | next_day
  | restart

// `models` and `customers` have Ann's first, and then Bo's.
type Game {
  customers: List<Customer>,
  models: List<Model>,
  cora: TestClient,
  today: Int = 2,
  calendar: ModelCalendar = ModelCalendar {},
}

fn Game.world_of(self, i: Int) -> World {
  World { today: @today, calendar: @calendar, other: @models[1 - i] }
}

fn new_game() -> Game {
  wait(24h)
  Game {
    customers: [customer("ann", "Ann's"), customer("bo", "Bo's")],
    models: [Model {}, Model {}],
    cora: coordinator("cora"),
  }
}

// Returns whether the turn was allowed.
fn Game.play(edit self, turn: Turn) -> Bool {
  expected = @models_after(turn)
  var is_saved = true
  @send(turn) catch error {
    expect error.kind is :invalid | :not_found
    is_saved = false
  }

  expect is_saved == (expected is not none)
  if expected is some(models) { @models = models }
  if turn is :next_day { @today += 1 }
  if turn is :set_calendar(chosen) { @calendar = chosen }
  for i, model in @models { check_batches(model, @customers[i]) }
  @check_coordinators_lists()
  is_saved
}

fn Game.models_after(self, turn: Turn) -> List<Model>? {
  var models = copy @models
  match turn {
    :ann(step) => models[0] = try models[0].after(step, @world_of(0))
    :bo(step) => models[1] = try models[1].after(step, @world_of(1))
    :accept_for_both(chosen) => for i, n in chosen {
      models[i] = try models[i].after(:accept((n, n)), @world_of(i))
    }
    :set_calendar(_) | :next_day | :restart => {}
  }

  is_accepted_twice = models[0].numbers.keys()
    .any(n => models.all(model => model.numbers.get(n)?.review is some(:accepted(_))))
  if is_accepted_twice { none } else { models }
}

fn Game.send(self, turn: Turn) {
  match turn {
    :ann(step) => @send_step(step, @customers[0], @models[0])
    :bo(step) => @send_step(step, @customers[1], @models[1])
    :accept_for_both(chosen) => {
      both = [0, 1].flat_map(
        i => @customers[i].submissions(@models[i].listed((chosen[i], chosen[i]))).value
      )
      @cora.send(Server.reviews.accept(Seen.of(both), ""))
    }
    :set_calendar(chosen) => set_calendar(signed_in("admin"), Calendar {
      weekdays: if chosen.has_weekends { [1, 2, 3, 4, 5, 6, 7] } else { [1, 2, 3, 4, 5] },
      closed: if chosen.closed is some(day) { [march(day)] } else { [] },
      notice: chosen.notice else 0,
      limit: chosen.limit.map(limit => calendars.Limit(limit)),
    })
    :next_day => wait(24h)
    :restart => {
      kill()
      start([])
    }
  }
}

fn Game.send_step(self, step: Step, who: Customer, model: Model) {
  match step {
    :list(pair) => {
      list = members(pair).map(n => "{phone(n)}, Desk").join("\n")
      added = who.client.send(Server.listing.add(list, papers))
      expect added == members(pair).size
    }
    :rename(n) => {
      label = model.numbers.get(n)?.label else ""
      _ = who.client.send(Server.listing.rename(phone(n), Edit.of(label, "{label}!")))
    }
    :correct(wrong, right) => {
      seen = Seen.of(as_seen(who, model, wrong))
      saved = who.client.send(Server.listing.correct(seen, "{phone(right)}"))
      expect saved == phone(right)
    }
    :remove(n) => who.client.send(Server.listing.remove(Seen.of(as_seen(who, model, n))))
    :resend(pair, account) => who.resend(model.listed(pair), paperwork(account))
    :link(a, kind, b) => who.link(a, b, kind)
    :unlink(a, kind, b) => who.unlink(a, b, kind)
    :accept(pair) => accept(@cora, who, model.listed(pair))
    :reject(pair) => reject(@cora, who, model.listed(pair), "Wrong name")
    :pick(pair, offset) =>
      who.client.send(Server.dates.pick(outlines(who, model, pair), march(@today + offset)))
    :cancel(pair) => who.client.send(Server.dates.cancel(outlines(who, model, pair)))
    :call_off(pair) =>
      @cora.send(Server.moves.call_off(who.id, outlines(who, model, pair), "Closed"))
    :record(pair, offset) =>
      @cora.send(Server.moves.record(who.id, outlines(who, model, pair), march(@today + offset)))
  }
}

// A number that isn't listed is made up, as if the screen were out of date.
fn as_seen(who: Customer, model: Model, n: Int) -> Number {
  if model.numbers.has(n) { return who.number(n) }
  Number {
    phone: phone(n),
    label: "",
    paperwork: papers,
    sent_at: Moment.epoch(),
    review: :waiting,
    timing: :unscheduled,
  }
}

fn outlines(who: Customer, model: Model, pair: Pair) -> Seen<List<Outline>> {
  Seen.of(model.listed(pair).map(n => who.batch(n).outline()))
}

fn paperwork(account: Account) -> Paperwork {
  if account is :usual { papers } else { Paperwork { ..papers, account: "99-1" } }
}

fn link_of(link: (Int, LinkKind, Int)) -> Link {
  Link { from: phone(link.0), kind: link.1, to: phone(link.2) }
}

fn timing_of(number: ModelNumber) -> Timing {
  day = number.day else return :unscheduled
  if number.has_moved { :moved(march(day)) } else { :scheduled(march(day)) }
}

fn digits(numbers: [Number]) -> List<Int> {
  numbers.map(number => number.phone - phone(0)).sorted()
}

fn check_batches(model: Model, who: Customer) {
  batches = who.switchover().batches
  expect batches.map(batch => digits(batch.numbers)) == model.batches().map(batch => batch.sorted())
  for i, expected in model.batches() {
    (batch, lead) = (batches[i], expected[0])
    expect batch.lead.phone == phone(lead) and batch.timing == timing_of(model.numbers[lead])
    expect digits(batch.holdups) == model.holdups(lead).sorted()
    expect batch.links == model.links.filter(link => expected.has(link.0)).map(link_of)
    expect batch.canceled_day
      == expected.filter_map(n => model.numbers[n].lost_day).max().map(march)
    for number in batch.numbers {
      it = model.numbers[number.phone - phone(0)]
      expect (number.label, number.paperwork, number.review, number.timing)
        == (it.label, paperwork(it.account), it.review, timing_of(it))
    }
  }
}

// These lists come from the store's indexes, which have to follow every kind of change.
fn Game.check_coordinators_lists(self) {
  queue = @cora.send(Server.reviews.queue(0)).items
  moves.Agenda { bookings: agenda, days, .. } = @cora.send(Server.moves.agenda(0))
  expect days.map(listed => listed.day) == Set.of(agenda.map(booking => booking.day)).keys()
  for listed in days {
    load = @models.sum(model => model.load(listed.day.day))
    expect (listed.load, listed.is_closed, listed.is_over_limit)
      == (load, not @calendar.is_open(listed.day.day), load > (@calendar.limit else load))
  }

  expect agenda.map(booking => booking.day) == agenda.map(booking => booking.day).sorted()
  for i, model in @models {
    (id, rival) = (@customers[i].id, @models[1 - i])
    waiting = model.numbers.keys().filter(n => model.numbers[n].review is :waiting).sorted()
    items = queue
      .filter(item => item.submission.business_id == id)
      .sorted_by(item => item.submission.number.phone)
    expect items.map(item => (item.submission.number.phone, item.holds_up, item.is_contested))
      == waiting.map(n => (phone(n), model.batch(n).size - 1, rival.numbers.has(n)))

    booked = agenda
      .filter(booking => booking.business_id == id)
      .flat_map(
        booking => booking.batches.map(batch => (Int(booking.day.day), digits(batch.numbers)))
      )
    scheduled = model.batches().filter(batch => timing_of(model.numbers[batch[0]]) is :scheduled(_))
    expect booked.sorted()
      == scheduled.map(batch => (model.numbers[batch[0]].day else 0, batch.sorted())).sorted()
  }
}

// Random steps would seldom get a number as far as a date, so `first_dates` starts some there, and
// `first_links` gives them links to lose. Each round is a step of Ann's, and then any turn.
test "the server agrees with a plain model" (
  first_links: [(Which, LinkKind, Which); 2],
  first_dates: [Offset; count],
  is_late: Bool,
  rounds: [(Step, Turn); 14],
) {
  set_time_limit(5m)
  play(() => {
    var game = new_game()
    var opening: List<Step> = [:list((0, 1)), :list((2, 3)), :accept((0, 1)), :accept((2, 3))]
    for (a, kind, b) in first_links { opening.push(:link(a, kind, b)) }
    for n in 0..count { opening.push(:pick((n, n), first_dates[n])) }
    for step in opening { _ = game.play(:ann(step)) }
    for step in opening[..3] { _ = game.play(:bo(step)) }
    if is_late { _ = game.play(:next_day) }
    for (step, turn) in rounds {
      _ = game.play(:ann(step))
      _ = game.play(turn)
    }
  })
}

type Ahead = Int where 0 <= it <= 2
type Anns = Int where 0 <= it < 3

// The turns that the calendar has a say in, or that change what it says.
type DatedTurn =
  | pick(Anns, Anns, Ahead)
  | link(Anns, Anns)
  | unlink(Anns, Anns)
  | bo_picks(Ahead)
  | bo_moves
  | set_calendar(ModelCalendar)
  | next_day

// Ann has three numbers accepted and Bo has one, so these reach the limit far more often.
test "the server agrees with a plain model about the calendar" (
  first_days: [Ahead; 2],
  first: ModelCalendar,
  turns: [DatedTurn; 10],
) {
  set_time_limit(5m)
  play(() => {
    var game = new_game()
    opening: List<Turn> = [
      :ann(:list((0, 1))), :ann(:list((2, 2))), :ann(:accept((0, 1))), :ann(:accept((2, 2))),
      :bo(:list((3, 3))), :bo(:accept((3, 3))),
      :ann(:pick((0, 0), first_days[0])), :bo(:pick((3, 3), first_days[1])), :set_calendar(first),
    ]
    for turn in opening { expect game.play(turn) }
    for turn in turns {
      game.check_what_ann_is_told(turn)
      _ = game.play(match turn {
        :pick(a, b, ahead) => :ann(:pick((a, b), ahead))
        :link(a, b) => :ann(:link(a, :rings, b))
        :unlink(a, b) => :ann(:unlink(a, :rings, b))
        :bo_picks(ahead) => :bo(:pick((3, 3), ahead))
        :bo_moves => :bo(:record((3, 3), 0))
        :set_calendar(chosen) => :set_calendar(chosen)
        :next_day => :next_day
      })
    }
  })
}

// The month of days, and the warning about a link, give the model's reasons.
fn Game.check_what_ann_is_told(self, turn: DatedTurn) {
  (ann, model) = (@customers[0].client, @models[0])
  if turn is :pick(a, b, _) {
    choices = ann.send(Server.dates.choices([phone(a), phone(b)])) catch error {
      expect error.message.contains("is locked")
      return
    }

    for ahead in 0..=2 {
      expect choices[ahead].day == march(@today + ahead)
      expect choices[ahead].obstacle.map(it => Text(it.words))
        == model.obstacle(:pick((a, b), ahead), @world_of(0))
    }
  }

  if turn is :link(a, b) and model.after(:link(a, :rings, b), @world_of(0)) is not none {
    effect = ann.send(Server.linking.effect(link_of((a, :rings, b))))
    reason = if effect is :cannot_join(_, _, obstacle) { some(Text(obstacle.words)) } else { none }
    expect reason == model.obstacle(:link(a, :rings, b), @world_of(0))
  }
}

// A server and a model that both refused everything would agree too.
test "every kind of step is allowed when it should be" {
  play(() => {
    var game = new_game()
    turns: List<Turn> = [
      :ann(:list((3, 1))),
      :ann(:list((0, 2))),
      :bo(:list((3, 1))),
      :ann(:link(0, :rings, 1)),
      :ann(:link(1, :forwards, 0)),
      :accept_for_both([0, 1]),
      :bo(:reject((1, 1))),
      :ann(:reject((1, 2))),
      :ann(:resend((1, 2), :usual)),
      :ann(:accept((1, 2))),
      :ann(:accept((3, 3))),
      :ann(:pick((0, 2), 1)),
      :ann(:link(3, :forwards, 2)),
      :ann(:rename(3)),
      :ann(:call_off((1, 3))),
      :ann(:pick((1, 3), 1)),
      :ann(:resend((0, 0), :corrected)),
      :ann(:accept((0, 0))),
      :ann(:cancel((2, 2))),
      :ann(:pick((0, 3), 1)),
      :ann(:unlink(0, :rings, 1)),
      :ann(:remove(3)),
      :bo(:accept((3, 3))),
      :bo(:pick((3, 3), 1)),
      :ann(:pick((0, 2), 0)),
      :ann(:rename(0)),
      :next_day,
      :restart,
      :ann(:record((1, 2), -1)),
      :bo(:record((3, 3), 0)),
      :ann(:list((3, 3))),
      :ann(:correct(3, 4)),
    ]

    for turn in turns { expect game.play(turn) }
    expect game.customers[0].switchover().batches
        .map(batch => (digits(batch.numbers), batch.timing))
      == [([0, 1], :moved(march(2))), ([2], :moved(march(2))), ([4], :unscheduled)]
  })
}

// Random steps seldom correct a number that has both a date and links, so here every round tries.
test "the server agrees with a plain model about corrections" (
  first_links: [(Which, LinkKind, Which); 3],
  first_dates: [Offset; 2],
  rounds: [(OrSpare, Turn); 4],
) {
  set_time_limit(5m)
  play(() => {
    var game = new_game()
    var opening: List<Step> = [:list((0, 1)), :list((2, 3)), :accept((0, 1)), :accept((2, 3))]
    for (a, kind, b) in first_links { opening.push(:link(a, kind, b)) }
    for n, offset in first_dates { opening.push(:pick((n, n + 2), offset)) }
    for step in opening { _ = game.play(:ann(step)) }
    for (wrong, turn) in rounds {
      unlisted = [0, 1, 2, 3, 4].first_where(n => not game.models[0].numbers.has(n)) else 0
      _ = game.play(:ann(:correct(wrong, OrSpare(unlisted))))
      _ = game.play(turn)
    }
  })
}

test "a step about several numbers or businesses is saved for all of them or for none" {
  play(() => {
    var game = new_game()
    opening: List<Step> = [:list((0, 1)), :accept((0, 1)), :pick((0, 1), 0), :record((1, 1), 0)]
    for step in opening { expect game.play(:bo(step)) }
    expect game.play(:ann(:list((1, 2))))
    for anns in [1, 2] { expect not game.play(:accept_for_both([anns, 1])) }

    refused: List<Step> = [
      :list((2, 1)), :resend((0, 1), :corrected), :reject((0, 1)), :pick((0, 1), 1),
      :cancel((0, 1)), :call_off((0, 1)), :record((0, 1), 0),
    ]
    for step in refused { expect not game.play(:bo(step)) }
  })
}

// ## Races

// Number 0 moves tomorrow, 1 is ready, 2 waits and 3 is locked, since it moves today. Each of these
// is allowed by itself, but for the last two, which need 3 to be called off first.
const rivals: List<Step> = [
  :link(0, :forwards, 1),
  :link(1, :rings, 2),
  :link(2, :forwards, 0),
  :pick((0, 1), 1),
  :cancel((0, 0)),
  :resend((0, 0), :corrected),
  :accept((2, 2)),
  :reject((1, 1)),
  :pick((0, 0), 0),
  :record((3, 3), 0),
  :call_off((3, 3)),
  :link(3, :forwards, 2),
  :pick((3, 3), 1),
]

type Rival = Int where 0 <= it < 13

// Returns what the steps could lead to, in any order that allows them all.
fn outcomes(model: Model, steps: [Step], world: World) -> List<Model> {
  if steps.is_empty() { return [model] }
  var found = List<Model>()
  for i, step in steps {
    next = model.after(step, world) else continue
    found.append(outcomes(next, steps[..i] + steps[i + 1..], world))
  }

  found
}

test "steps that are taken at the same time act as if they took turns" (chosen: [Rival; 3]) {
  set_time_limit(5m)
  play(() => {
    var game = new_game()
    opening: List<Step> = [
      :list((0, 1)), :list((2, 3)), :accept((0, 1)), :accept((3, 3)), :pick((0, 0), 1),
      :pick((3, 3), 0),
    ]
    for step in opening { expect game.play(:ann(step)) }

    replies = tasks.map(chosen, i => {
      game.send(:ann(rivals[i])) catch error {
        expect error.kind is :invalid or error.code == "changed_elsewhere"
        return none
      }

      some(rivals[i])
    })

    saved = replies.filter_map(step => step)
    shown = game.customers[0].switchover().batches
      .map(batch => (digits(batch.numbers), digits(batch.holdups), batch.timing, batch.links.size))
    expect saved.is_empty()
      == chosen.all(i => game.models[0].after(rivals[i], game.world_of(0)) is none)
    expect outcomes(game.models[0], saved, game.world_of(0)).any(model => {
      shown == model.batches().map(
        batch => (
          batch.sorted(),
          model.holdups(batch[0]).sorted(),
          timing_of(model.numbers[batch[0]]),
          model.links.count(link => batch.has(link.0)),
        )
      )
    })
  })
}
