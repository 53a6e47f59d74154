import test_tabs { css }
import server/scenarios { wait }
import ../share/calendars { Calendar }
import ../share/samples { march }
import ./account { signed_in }
import ./helpers {
  accept, batches_of, call_off, coordinator, customer, office_days, record_move, reject,
  set_calendar,
}
import ./main { play }
import ./people
import ./dates
import ./reviews { Submission }

with scenarios

test "only a coordinator records a move, once, and not before its day" {
  play(() => {
    (ann, cora) = (customer("ann", "Harbor Dental", ["Main"]), coordinator("cora"))
    accept(cora, ann, [0])
    ann.schedule(0, 2)
    expect record_move(cora, ann, 0, 2) fails e and e.message.contains("isn't due")
    wait(24h)
    expect record_move(ann.client, ann, 0, 2) fails e and e.kind is :forbidden
    record_move(cora, ann, 0, 2)
    expect ann.number(0).timing == :moved(march(2))
      and cora.send(Server.moves.agenda(0)).bookings.is_empty()
    expect record_move(cora, ann, 0, 2) fails e and e.message.contains("already moved")
  })
}

test "a customer who is made a coordinator can't record or call off their own move" {
  play(() => {
    (ann, admin) = (customer("ann", "Harbor Dental", ["Main"]), signed_in("admin"))
    accept(admin, ann, [0])
    ann.schedule(0, 1)
    admin.send(Server.people.set_role(ann.id, :coordinator))
    expect record_move(ann.client, ann, 0, 1) fails e and e.kind is :forbidden
    expect call_off(ann.client, ann, 0, "No") fails e and e.kind is :forbidden
    record_move(admin, ann, 0, 1)
  })
}

test "a move isn't recorded or called off if the customer has just put it off" {
  play(() => {
    (ann, cora) = (customer("ann", "Harbor Dental", ["Main"]), coordinator("cora"))
    accept(cora, ann, [0])
    ann.schedule(0, 2)
    recording = Server.moves.record(ann.id, ann.outline(0), march(2))
    calling_off = Server.moves.call_off(ann.id, ann.outline(0), "Closed today")
    ann.schedule(0, 8)
    wait(24h)
    expect cora.send(recording) fails e and e.code == "changed_elsewhere"
    expect cora.send(calling_off) fails e and e.code == "changed_elsewhere"
  })
}

// ## Through the page

test "the agenda has each day's batches in order, and offers only those that are due"
    with test_tabs {
  play(() => {
    ann = customer("ann", "Harbor Dental", ["Main", "Desk", "Fax", "Alarm", "Spare"])
    (bo, cora) = (customer("bo", "Bo's Bikes", ["Shop"], first: 5), coordinator("cora"))
    ann.link(0, 1)
    accept(cora, ann, [0, 1, 2, 3, 4])
    accept(cora, bo, [5])
    for (n, day) in [(0, 2), (2, 9), (3, 2)] { ann.schedule(n, day) }
    bo.schedule(5, 1)
    wait(24h)

    office = cora.open_tab("/moves")
    expect office.is_visible("4 numbers are due, and 1 more to come.")
    expect office.texts(css("section h2"))
      == ["Mon, Mar 1, 2027 Overdue", "Tue, Mar 2, 2027 Today", "Tue, Mar 9, 2027 in 7 days"]
    expect office.texts(css(".booking li a")) == ["Shop", "Main + 1 more", "Alarm", "Fax"]
    expect office.is_visible("(415) 555-0100 · (415) 555-0101")
    expect not office.is_visible("Record move for Fax")

    office.click("Record all for Harbor Dental")
    office.click("Record the move")
    expect ann.switchover().batches.map(batch => batch.timing)
      == [:moved(march(2)), :scheduled(march(9)), :moved(march(2)), :unscheduled]

    office.click("Record move for Shop")
    expect office.value("Moved on") == "2027-03-01"
    office.type("Moved on", "2027-03-02")
    office.click("Record the move")
    expect bo.open().is_visible("Moved on Tue, Mar 2, 2027")
    expect office.is_visible("0 numbers are due, and 1 more to come.")
  })
}

test "the agenda wraps a batch's numbers, and breaks none across two lines" with test_tabs {
  set_time_limit(5m)
  play(() => {
    cora = coordinator("cora")
    batches_of("ann", cora, [12]).schedule(0, 1)
    office = cora.open_tab("/moves")
    for width in [360, 390, 700, 1200] {
      office.resize(width, 800)
      boxes = office.bounding_boxes(css(".booking .digits"))
      expect boxes.size == 12 and boxes[11].y > boxes[0].y
      expect boxes.all(box => box.height == boxes[0].height)
      expect not office.overflows_horizontally(css(".booking"))
    }
  })
}

test "the agenda's heading doesn't speak of more to come when there's none" with test_tabs {
  play(() => {
    (ann, cora) = (customer("ann", "Harbor Dental", ["Main"]), coordinator("cora"))
    accept(cora, ann, [0])
    expect cora.open_tab("/moves").texts(css("hgroup p")) == ["0 numbers are due."]
    ann.schedule(0, 1)
    expect cora.open_tab("/moves").texts(css("hgroup p")) == ["1 number is due."]
  })
}

test "each day shows its whole load against the limit, and is marked if it's over" with test_tabs {
  play(() => {
    admin = signed_in("admin")
    set_calendar(admin, Calendar { ..office_days(), notice: 0 })
    (ann, bob) = (batches_of("ann", admin, [7, 1]), batches_of("bob", admin, [4, 1], first: 10))
    bob.schedule(10, 1)
    record_move(admin, bob, 10, 1)
    ann.schedule(7, 1)
    bob.schedule(14, 9)
    ann.schedule(0, 10)
    ann.unlink(3, 4)
    expect coordinator("cora").open_tab("/moves").texts(css(".day-load > span")) == [
      "5 numbers, against a limit of 5",
      "1 number, against a limit of 5",
      "Over the limit",
      "7 numbers, against a limit of 5",
    ]
  })
}

test "a day that's closed afterward is marked, and the calendar stops nothing from leaving it"
    with test_tabs {
  play(() => {
    admin = signed_in("admin")
    set_calendar(admin)
    ann = batches_of("ann", admin, [1, 1, 1, 1])
    for n in 0..4 { ann.schedule(n, 9) }
    office = admin.open_tab("/moves")
    set_calendar(admin, Calendar { ..office_days(), closed: [march(9)], limit: 2 })
    wait(5s)
    expect office.texts(css(".day-load > span"))
      == ["Closed", "Over the limit", "4 numbers, against a limit of 2"]

    ann.cancel(0)
    ann.remove(1)
    reject(admin, ann, [2], "Wrong name")
    wait(5s)
    expect office.texts(css(".day-load > span")) == ["Closed", "1 number, against a limit of 2"]
  })
}

test "a coordinator records a move from the customer's own screen" with test_tabs {
  play(() => {
    (ann, cora) = (customer("ann", "Harbor Dental", ["Main"]), coordinator("cora"))
    accept(cora, ann, [0])
    ann.schedule(0, 2)
    expect not cora.open_tab("/businesses/{ann.id}").is_visible("Record move for Main")
    ann.schedule(0, 1)
    expect not ann.open().is_visible("Record move for Main")
    office = cora.open_tab("/businesses/{ann.id}")
    expect not office.is_visible("Change date for Main")
    office.click("Record move for Main")
    office.click("Record the move")
    office.click("Moves")
    expect office.screen().contains("Nothing is scheduled.")
  })
}

test "a coordinator calls off a move, and the customer sees why and can pick again" with test_tabs {
  play(() => {
    (ann, cora) = (customer("ann", "Harbor Dental", ["Main"]), coordinator("cora"))
    accept(cora, ann, [0])
    ann.schedule(0, 5)
    expect call_off(ann.client, ann, 0, "No") fails e and e.kind is :forbidden
    office = cora.open_tab("/moves")
    office.click("Call off Main")
    office.type("Reason, which the customer will see", "\u{2060} \u{202c}")
    office.click("Call off the move")
    expect ann.batch(0).timing == :scheduled(march(5))
    expect office.is_visible("Give a reason, in up to 500 characters.")
    office.type("Reason, which the customer will see", "Bayline is closed that day")
    office.click("Call off the move")

    tab = ann.open()
    expect tab.is_visible("The move on Mar 5 was canceled")
      and tab.is_visible("Pick a date for Main")
    tab.click("History")
    expect tab.texts(css(".history q")) == ["Bayline is closed that day"]
  })
}

test "a page of the agenda has whole bookings, and its heading counts every page" with test_tabs {
  set_time_limit(5m)
  play(() => {
    (ann, cora) = (customer("ann", "Harbor Dental", List.filled(1000, "Desk")), coordinator("cora"))
    bo = customer("bo", "Bo's Bikes", ["Shop", "Yard"], first: 1000)
    all = ann.switchover().numbers().map(number => Submission { business_id: ann.id, number })
    cora.send(Server.reviews.accept(Seen.of(all), ""))
    accept(cora, bo, [1000, 1001])
    outlines = ann.switchover().batches.map(batch => batch.outline())
    ann.client.send(Server.dates.pick(Seen.of(outlines[1..].list()), march(1)))
    bo.schedule(1000, 1)
    bo.schedule(1001, 2)
    ann.schedule(0, 3)

    office = cora.open_tab("/moves")
    expect office.is_visible("1,000 numbers are due, and 2 more to come.")
    expect office.texts(css(".booking h3")) == ["Bo's Bikes", "Harbor Dental"]
    expect office.count(css(".booking li")) == 1000
    expect office.texts(css(".day-load")) == ["1,000 numbers"]
    office.click("Later moves")
    expect office.texts(css(".day-load")) == ["1 number", "1 number"]
    expect office.texts(css(".booking li a")) == ["Yard", "Desk"]
    expect not office.is_visible("Later moves") and office.is_visible("Earliest moves")
  })
}
