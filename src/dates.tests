import calls { Edit }
import tasks
import test_tabs { BrowserTab, becomes_true, css }
import unicode
import server/scenarios { move_clock, wait }
import ../share/calendars { Calendar }
import ../share/samples { march, phone }
import ./account { signed_in }
import ./calendar
import ./helpers {
  Customer, accept, batches_of, cards, coordinator, customer, office_days, record_move, reject,
  set_calendar,
}
import ./main { play }

with scenarios

test "a date can't be picked from a screen that missed a rejection" {
  play(() => {
    (ann, cora) = (customer("ann", "Harbor Dental", ["Main"]), coordinator("cora"))
    accept(cora, ann, [0])
    picking = Server.dates.pick(ann.outline(0), march(5))
    reject(cora, ann, [0], "Wrong name")
    expect ann.client.send(picking) fails e
      and e.message == "That batch is held up by (415) 555-0100, which isn't accepted."
  })
}

test "a coordinator can't pick a customer's date" {
  play(() => {
    (ann, cora) = (customer("ann", "Harbor Dental", ["Main"]), coordinator("cora"))
    accept(cora, ann, [0])
    expect cora.send(Server.dates.pick(ann.outline(0), march(5))) fails e and e.kind is :forbidden
  })
}

test "a late cancellation doesn't take away a newer date" {
  play(() => {
    ann = customer("ann", "Harbor Dental", ["Main"])
    accept(coordinator("cora"), ann, [0])
    ann.schedule(0, 5)
    late = Server.dates.cancel(ann.outline(0))
    ann.schedule(0, 9)
    expect ann.client.send(late) fails e and e.code == "changed_elsewhere"
    ann.cancel(0)
    expect ann.batch(0).timing is :unscheduled and ann.batch(0).canceled_day == march(9)
  })
}

test "a day has passed when it has in the provider's time zone, which only an admin sets" {
  play(() => {
    (ann, cora, admin) =
      (customer("ann", "Harbor Dental", ["Main"]), coordinator("cora"), signed_in("admin"))
    accept(cora, ann, [0])
    wait(16h)
    expect ann.schedule(0, 1) fails e and e.message == "That date has passed."

    setting = Server.calendar.set_time_zone(Edit.of(some("UTC"), "America/Los_Angeles"))
    expect cora.send(setting) fails e and e.kind is :forbidden
    expect admin.send(Server.calendar.set_time_zone(Edit.of(some("UTC"), "Mars"))) fails e
      and e.kind is :invalid
    _ = admin.send(setting)
    expect ann.client.send(Server.calendar.today()) == march(1)
    ann.schedule(0, 1)
  })
}

// ## The provider's calendar

// Returns why these numbers' batches are refused that day of March, or "" if they get it.
fn try_day(who: Customer, chosen: [Int], day: Int) -> Text {
  seen = Seen.of(chosen.map(n => who.batch(n).outline()))
  who.client.send(Server.dates.pick(seen, march(day))) catch error {
    expect error.kind is :invalid
    expect seen.value == chosen.map(n => who.batch(n).outline())
    return error.message.replace("That day is ", "").replace(". Pick another.", "")
  }

  expect chosen.all(n => who.batch(n).timing == :scheduled(march(day)))
  ""
}

test "a day that's closed or too soon is refused, and closed comes first" {
  play(() => {
    admin = signed_in("admin")
    set_calendar(admin)
    ann = batches_of("ann", admin, [1, 1])
    expect [1, 3, 4, 6, 5].map(day => try_day(ann, [0], day))
      == ["too soon", "too soon", "closed", "closed", ""]

    wait(24h * 5)
    expect [5, 6, 9, 10].map(day => try_day(ann, [1], day))
      == ["That date has passed.", "closed", "too soon", ""]
  })
}

test "a batch that's refused a full day keeps its date, and its own numbers count once" {
  play(() => {
    admin = signed_in("admin")
    set_calendar(admin)
    (ann, bob) = (batches_of("ann", admin, [3, 2]), batches_of("bob", admin, [3], first: 10))
    bob.schedule(10, 9)
    ann.schedule(0, 10)
    expect try_day(ann, [0], 9) == "full" and ann.batch(0).timing == :scheduled(march(10))
    expect try_day(ann, [3], 9) == "" and try_day(ann, [3], 9) == ""
    bob.cancel(10)
    expect try_day(ann, [0, 3], 9) == ""
  })
}

test "batches that are picked together all get the date, or none does" {
  play(() => {
    admin = signed_in("admin")
    set_calendar(admin)
    (ann, bob) = (batches_of("ann", admin, [1, 2, 3]), batches_of("bob", admin, [3], first: 10))
    bob.schedule(10, 9)
    expect try_day(ann, [0, 1], 9) == "full"

    // Only one batch may go over the limit, even on a day that's empty.
    expect try_day(ann, [0, 1, 3], 10) == "full"
    expect try_day(ann, [1, 3], 10) == ""
  })
}

test "when two customers pick the last places at once, exactly one gets them" {
  play(() => {
    admin = signed_in("admin")
    set_calendar(admin)
    batches_of("bob", admin, [3], first: 10).schedule(10, 9)
    rivals = [batches_of("ann", admin, [2]), batches_of("cy", admin, [2], first: 2)]
    picks = [0, 1].map(i => Server.dates.pick(rivals[i].outline(2 * i), march(9)))
    simulate(only: [], () => {
      statuses = tasks.map_index(2, i => rivals[i].client.post_call(picks[i]).status())
      expect statuses.sorted() == [200, 400]
      for i, rival in rivals {
        expect (rival.batch(2 * i).timing == :scheduled(march(9))) == (statuses[i] == 200)
      }
    })
  })
}

test "a batch that's larger than the limit needs a day to itself, and keeps it if it splits" {
  play(() => {
    admin = signed_in("admin")
    set_calendar(admin)
    (ann, bob) = (batches_of("ann", admin, [7]), batches_of("bob", admin, [1], first: 10))
    bob.schedule(10, 9)
    expect try_day(ann, [0], 9) == "full" and try_day(ann, [0], 10) == ""
    expect try_day(bob, [10], 10) == "full"
    ann.unlink(3, 4)
    expect ann.switchover().batches.map(batch => (batch.numbers.size, batch.timing.day()))
      == [(4, march(10)), (3, march(10))]
    expect try_day(ann, [0, 4], 10) == ""
  })
}

test "a date outlasts a change to the calendar, which stops only new ones" {
  play(() => {
    admin = signed_in("admin")
    set_calendar(admin)
    ann = batches_of("ann", admin, [4, 1])
    ann.schedule(0, 9)
    set_calendar(admin, Calendar { ..office_days(), closed: [march(9)], limit: 2 })
    expect ann.batch(0).timing == :scheduled(march(9))
    expect try_day(ann, [0], 9) == "" and try_day(ann, [0, 4], 9) == "closed"
    wait(24h * 8)
    record_move(admin, ann, 0, 9)
    expect ann.batch(0).timing == :moved(march(9))
  })
}

test "numbers that have moved still count toward their day's load" {
  play(() => {
    admin = signed_in("admin")
    set_calendar(admin, Calendar { ..office_days(), notice: 0 })
    (ann, bob) = (batches_of("ann", admin, [2, 1]), batches_of("bob", admin, [4], first: 10))
    bob.schedule(10, 1)
    record_move(admin, bob, 10, 1)
    expect try_day(ann, [0], 1) == "full" and try_day(ann, [2], 1) == ""
  })
}

// ## Through the page

test "a customer picks a date for a ready batch, changes it and cancels it" with test_tabs {
  play(() => {
    ann = customer("ann", "Harbor Dental", ["Main", "Desk", "Fax"])
    ann.link(0, 1)
    accept(coordinator("cora"), ann, [0, 1])
    tab = ann.open()
    expect not tab.is_visible("Pick a date for Fax")
    tab.click("Pick a date for Main + 1 more")
    expect tab.texts(css(".moving strong")) == ["Main", "Desk"]
    expect tab.is_disabled("Schedule")
    tab.click("Friday, March 5, 2027")
    tab.click("Schedule")
    expect tab.texts(css(".batch-date p")) == ["Fri, Mar 5, 2027 in 4 days"]

    tab.click("Change date for Main + 1 more")
    tab.click("Tuesday, March 2, 2027")
    tab.click("Schedule")
    expect tab.texts(css(".batch-date p")) == ["Tue, Mar 2, 2027 tomorrow"]

    tab.click("Change date for Main + 1 more")
    tab.click("Cancel the move")
    expect cards(tab, "ready") == ["Main + 1 more"]
      and tab.is_visible("The move on Mar 2 was canceled")
  })
}

test "one date can be picked for all the ready batches, and no others" with test_tabs {
  play(() => {
    ann = customer("ann", "Harbor Dental", ["Main", "Desk", "Fax", "Alarm"])
    accept(coordinator("cora"), ann, [0, 1, 3])
    ann.schedule(3, 9)
    tab = ann.open()
    tab.click("Pick one date for all")
    tab.click("Friday, March 5, 2027")
    tab.click("Schedule")
    expect ann.switchover().batches.map(batch => batch.timing.day())
      == [march(5), march(5), none, march(9)]
    expect cards(tab, "scheduled") == ["Main", "Desk", "Alarm"]
  })
}

test "a date isn't given to a batch that grew while the form was open" with test_tabs {
  play(() => {
    ann = customer("ann", "Harbor Dental", ["Main", "Desk"])
    accept(coordinator("cora"), ann, [0, 1])
    tab = ann.open()
    tab.click("Pick a date for Desk")
    tab.click("Friday, March 5, 2027")
    ann.link(0, 1)
    wait(2s)
    tab.click("Schedule")
    expect tab.screen().contains("This has changed since you opened it")
    expect ann.batch(0).timing is :unscheduled
  })
}

test "an admin sets the time zone, and an open screen's date becomes overdue" with test_tabs {
  play(() => {
    (ann, admin) = (customer("ann", "Harbor Dental", ["Main"]), signed_in("admin"))
    accept(admin, ann, [0])
    ann.schedule(0, 1)
    wait(3h)
    (tab, office) = (ann.open(), admin.open_tab("/settings"))
    expect tab.is_visible("Today")
    office.type("Time zone", "auckland")
    office.press("enter")
    office.click("Save")
    expect office.screen().contains("Today is Tue, Mar 2, 2027.")
    expect becomes_true(5s, () => tab.is_visible("Overdue"))
  })
}

// ## The month of days

// Returns what each day in the month that's shown is marked with, or "" if it can be picked.
fn marks(tab: BrowserTab) -> List<Text> {
  tab.texts(css("[role=grid] button"))
    .map(text => Text(unicode.trim_where(text, c => c.is_digit() or c.is_space())))
}

fn focused_day(tab: BrowserTab) -> Text { tab.attribute(css("[role=grid] :focus"), "id") else "" }

test "the month starts at the first day on offer, and says why others aren't" with test_tabs {
  play(() => {
    admin = signed_in("admin")
    set_calendar(admin)
    (ann, bob) = (batches_of("ann", admin, [3, 2]), batches_of("bob", admin, [3], first: 10))
    bob.schedule(10, 9)
    tab = ann.open()
    tab.click("Pick a date for A + 2 more")
    expect focused_day(tab) == "day-2027-03-05" and marks(tab).size == 31
    expect marks(tab)[..10]
      == ["too soon", "too soon", "too soon", "closed", "", "closed", "closed", "", "full", ""]
    expect tab.texts(css("[role=columnheader]"))[2] == "Tue"
    expect tab.attribute(css("[role=row]:nth-child(3) > :nth-child(3) button"), "aria-label")
      == "Tuesday, March 9, 2027, full"
    tab.click("Friday, March 5, 2027")
    tab.click("Schedule")
    expect ann.batch(0).timing == :scheduled(march(5))

    move_clock(24h * 5)
    tab.reload()
    tab.click("Pick a date for D + 1 more")
    expect focused_day(tab) == "day-2027-03-10"
    expect marks(tab)[4..10] == ["past", "closed", "closed", "too soon", "too soon", ""]
  })
}

test "a date is picked by keyboard, in a later month if that has the first day" with test_tabs {
  play(() => {
    admin = signed_in("admin")
    set_calendar(admin, Calendar { ..office_days(), notice: 30 })
    ann = batches_of("ann", admin, [1])
    tab = ann.open()
    tab.press_in("Pick a date for A", "enter")
    expect tab.is_visible("April 2027") and focused_day(tab) == "day-2027-04-13"
    for (key, day) in [
      ("up", "04-06"), ("up", "03-30"), ("pageup", "03-01"), ("left", "03-01"),
      ("pagedown", "04-01"), ("down", "04-08"), ("home", "04-04"), ("down", "04-11"),
      ("end", "04-17"),
    ] {
      tab.press(key)
      expect focused_day(tab) == "day-2027-{day}"
    }

    tab.press("enter")  // It's a Saturday.
    expect tab.is_disabled("Schedule")
    for key in ["right", "right", "enter", "tab", "tab", "enter"] { tab.press(key) }
    expect ann.batch(0).timing.day() == Date.of(2027, 4, 19)
  })
}

test "the months end a year ahead, and fit on a phone" with test_tabs {
  set_time_limit(5m)
  play(() => {
    admin = signed_in("admin")
    set_calendar(admin)
    ann = batches_of("ann", admin, [1])
    move_clock(24h * 3)
    tab = ann.open()
    tab.resize(360, 740)
    tab.click("Pick a date for A")
    expect not tab.overflows_horizontally(css("dialog[open]"))
    expect tab.bounding_boxes(css("[role=grid] button"))
      .all(box => box.width >= 36.0 and box.height >= 44.0)
    expect tab.is_disabled("Previous month")
    for _ in 0..12 { tab.click("Next month") }
    expect tab.is_disabled("Next month") and marks(tab)[1..4] == ["", "", "too far"]
    tab.click("Friday, March 3, 2028")
    tab.click("Schedule")
    expect ann.batch(0).timing.day() == Date.of(2028, 3, 3)
  })
}

test "on a phone, there's a clear gap between neighboring days' marks" with test_tabs {
  set_time_limit(5m)
  play(() => {
    admin = signed_in("admin")
    set_calendar(admin)
    tab = batches_of("ann", admin, [1]).open()
    tab.click("Pick a date for A")
    expect marks(tab)[..4] == ["too soon", "too soon", "too soon", "closed"]
    for width in [360, 375, 390, 430] {
      tab.resize(width, 800)
      boxes = tab.bounding_boxes(css("[role=grid] small"))
      for i in 1..4 {
        expect boxes[i].x - (boxes[i - 1].x + boxes[i - 1].width) >= 8.0
      }
    }
  })
}

test "with no day on offer, a customer is told to contact a coordinator" with test_tabs {
  play(() => {
    admin = signed_in("admin")
    ann = batches_of("ann", admin, [1, 1])
    ann.schedule(1, 9)
    mondays = List.filled_by(53, week => march(1).plus_days(7 * week) else never)
    set_calendar(admin, Calendar { weekdays: [1], closed: mondays, notice: 0, limit: none })
    tab = ann.open()
    tab.click("Pick a date for A")
    expect tab.screen().contains("contact a coordinator") and tab.is_disabled("Schedule")
    tab.click("Close")

    // A batch can always have the date that it has.
    tab.click("Change date for B")
    expect focused_day(tab) == "day-2027-03-09" and marks(tab).count(mark => mark == "") == 1
  })
}

test "batches with no day in common are told to pick their dates separately" with test_tabs {
  play(() => {
    admin = signed_in("admin")
    set_calendar(admin)
    tab = batches_of("bo", admin, [3, 3]).open()
    tab.click("Pick one date for all")
    expect tab.texts(css("dialog .alert"))
      == ["These batches have no day in common within a year. Please pick their dates separately."]
    expect marks(tab).is_empty() and tab.is_disabled("Schedule")
    for batch in ["A + 2 more", "D + 2 more"] {
      tab.click("Close")
      tab.click("Pick a date for {batch}")
      expect focused_day(tab) == "day-2027-03-05"
    }
  })
}

test "a day that fills while the month is open is marked, and refused" with test_tabs {
  play(() => {
    admin = signed_in("admin")
    set_calendar(admin)
    (ann, bob) = (batches_of("ann", admin, [1, 2]), batches_of("bob", admin, [3], first: 10))
    tab = ann.open()
    tab.click("Pick one date for all")
    tab.click("Tuesday, March 9, 2027")
    bob.schedule(10, 9)
    expect becomes_true(10s, () => marks(tab)[8] == "full")
    tab.click("Schedule")
    expect tab.is_visible("That day is full. Pick another.")
    tab.click("Wednesday, March 10, 2027")
    expect not tab.is_visible("That day is full. Pick another.")
    tab.click("Schedule")
    expect cards(tab, "scheduled").size == 2
  })
}

test "only batches that could be scheduled are told which days have room" {
  play(() => {
    (ann, cora) = (customer("ann", "Harbor Dental", ["Main", "Desk"]), coordinator("cora"))
    _ = batches_of("bob", cora, [1], first: 10)
    accept(cora, ann, [0])
    expect ann.client.send(Server.dates.choices([phone(0)])).size == 366
    for n in [1, 10] {
      expect ann.client.send(Server.dates.choices([phone(0), phone(n)])) fails _
    }

    expect ann.client.send(
      Server.dates.pick(ann.outline(0), Date.of(2029, 3, 5) else never)
    ) fails e and e.message == "Pick a date within a year."
  })
}
