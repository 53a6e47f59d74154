import calls { Edit }
import test_tabs { becomes_true, css }
import server/scenarios { wait }
import ./account { signed_in }
import ./calendar
import ./helpers { accept, cards, coordinator, customer, reject }
import ./main { play }
import ./plan { march }

with scenarios

test "a date can't be picked from a screen that missed a rejection" {
  play(() => {
    (ann, cora) = (customer("ann", "Harbor Dental", ["Main"]), coordinator("cora"))
    accept(cora, ann, [0])
    picking = Server.dates.pick(ann.outline(0), march(5))
    reject(cora, ann, [0], "Wrong name")
    expect ann.client.send(picking) fails e
      and e.message == "That batch is held up by (415) 555-0100, which isn't accepted."
  })
}

test "a coordinator can't pick a customer's date" {
  play(() => {
    (ann, cora) = (customer("ann", "Harbor Dental", ["Main"]), coordinator("cora"))
    accept(cora, ann, [0])
    expect cora.send(Server.dates.pick(ann.outline(0), march(5))) fails e and e.kind is :forbidden
  })
}

test "a late cancellation doesn't take away a newer date" {
  play(() => {
    ann = customer("ann", "Harbor Dental", ["Main"])
    accept(coordinator("cora"), ann, [0])
    ann.schedule(0, 5)
    late = Server.dates.cancel(ann.outline(0))
    ann.schedule(0, 9)
    expect ann.client.send(late) fails e and e.code == "changed_elsewhere"
    ann.client.send(Server.dates.cancel(ann.outline(0)))
    expect ann.batch(0).timing is :unscheduled and ann.batch(0).canceled_day == march(9)
  })
}

test "a day has passed when it has in the provider's time zone, which only an admin sets" {
  play(() => {
    (ann, cora, admin) =
      (customer("ann", "Harbor Dental", ["Main"]), coordinator("cora"), signed_in("admin"))
    accept(cora, ann, [0])
    wait(16h)
    expect ann.schedule(0, 1) fails e and e.message == "That date has passed."

    setting = Server.calendar.set_time_zone(Edit.of(some("UTC"), "America/Los_Angeles"))
    expect cora.send(setting) fails e and e.kind is :forbidden
    expect admin.send(Server.calendar.set_time_zone(Edit.of(some("UTC"), "Mars"))) fails e
      and e.kind is :invalid
    _ = admin.send(setting)
    expect ann.client.send(Server.calendar.today()) == march(1)
    ann.schedule(0, 1)
  })
}

// ## Through the page

test "a customer picks a date for a ready batch, changes it and cancels it" with test_tabs {
  play(() => {
    ann = customer("ann", "Harbor Dental", ["Main", "Desk", "Fax"])
    ann.link(0, 1)
    accept(coordinator("cora"), ann, [0, 1])
    tab = ann.open()
    expect not tab.is_visible("Pick a date for Fax")
    tab.click("Pick a date for Main + 1 more")
    expect tab.texts(css(".moving strong")) == ["Main", "Desk"]
    tab.type("Move on", "2029-03-05")
    tab.click("Schedule")
    expect tab.is_visible("Pick a date within a year.")
    tab.type("Move on", "2027-03-05")
    tab.click("Schedule")
    expect tab.texts(css(".batch-date p")) == ["Fri, Mar 5, 2027 in 4 days"]

    tab.click("Change date for Main + 1 more")
    tab.type("Move on", "2027-03-02")
    tab.click("Schedule")
    expect tab.texts(css(".batch-date p")) == ["Tue, Mar 2, 2027 tomorrow"]

    tab.click("Change date for Main + 1 more")
    tab.click("Cancel the move")
    expect cards(tab, "ready") == ["Main + 1 more"]
      and tab.is_visible("The move on Mar 2 was canceled")
  })
}

test "one date can be picked for all the ready batches, and no others" with test_tabs {
  play(() => {
    ann = customer("ann", "Harbor Dental", ["Main", "Desk", "Fax", "Alarm"])
    accept(coordinator("cora"), ann, [0, 1, 3])
    ann.schedule(3, 9)
    tab = ann.open()
    tab.click("Pick one date for all")
    tab.type("Move on", "2027-03-05")
    tab.click("Schedule")
    expect ann.switchover().batches.map(batch => batch.timing.day())
      == [march(5), march(5), none, march(9)]
    expect cards(tab, "scheduled") == ["Main", "Desk", "Alarm"]
  })
}

test "a date isn't given to a batch that grew while the form was open" with test_tabs {
  play(() => {
    ann = customer("ann", "Harbor Dental", ["Main", "Desk"])
    accept(coordinator("cora"), ann, [0, 1])
    tab = ann.open()
    tab.click("Pick a date for Desk")
    tab.type("Move on", "2027-03-05")
    ann.link(0, 1)
    wait(2s)
    tab.click("Schedule")
    expect tab.screen().contains("This has changed since you opened it")
    expect ann.batch(0).timing is :unscheduled
  })
}

test "an admin sets the time zone, and an open screen's date becomes overdue" with test_tabs {
  play(() => {
    (ann, admin) = (customer("ann", "Harbor Dental", ["Main"]), signed_in("admin"))
    accept(admin, ann, [0])
    ann.schedule(0, 1)
    wait(3h)
    (tab, office) = (ann.open(), admin.open_tab("/settings"))
    expect tab.is_visible("Today")
    office.type("Time zone", "auckland")
    office.press("enter")
    office.click("Save")
    expect office.screen().contains("Today is Tue, Mar 2, 2027.")
    expect becomes_true(5s, () => tab.is_visible("Overdue"))
  })
}
