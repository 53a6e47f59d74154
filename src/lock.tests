// From the start of a batch's day, its customer can change nothing about it but names.
import calls { Edit, Seen }
import test_tabs { becomes_true, css }
import server/scenarios { checkpoint, move_clock, wait }
import ../share/numbers { Paperwork }
import ../share/samples { forward, march, papers }
import ./account { signed_in }
import ./calendar
import ./dates
import ./helpers { Change, accept, call_off, column, coordinator, customer, record_move, reject }
import ./linking
import ./main { play }

with scenarios

fn is_about_the_lock(error: calls.CallError) -> Bool {
  error.kind is :invalid and error.message.contains("contact a coordinator")
}

test "on its day a batch can only be renamed, so its move can be recorded" {
  play(() => {
    (ann, cora) = (customer("ann", "Harbor Dental", ["Main", "Desk", "Fax"]), coordinator("cora"))
    ann.link(0, 1)
    accept(cora, ann, [0, 1])
    ann.schedule(0, 2)
    wait(24h)

    events = ann.history()
    refused: List<Change> = [
      :link(0, 2),
      :cancel(0),
      :schedule(0, 5),
      :unlink(0, 1),
      :remove(1),
      :resend(0, Paperwork { ..papers, account: "99-1" }),
      :correct(0, 9),
    ]
    for change in refused { expect ann.make(change) fails e and is_about_the_lock(e) }
    expect ann.history() == events

    ann.rename(0, "Front")
    record_move(cora, ann, 0, 2)
    expect ann.switchover().numbers().map(number => (number.label, number.timing))
      == [("Front", :moved(march(2))), ("Desk", :moved(march(2))), ("Fax", :unscheduled)]
    expect ann.number(2).review is :waiting
  })
}

test "the lock starts at the provider's midnight, even for a link that was warned of before" {
  is_late = each(false, true)
  play(() => {
    (ann, admin) = (customer("ann", "Harbor Dental", ["Main", "Desk", "Fax"]), signed_in("admin"))
    _ = admin.send(Server.calendar.set_time_zone(Edit.of(some("UTC"), "America/Los_Angeles")))
    ann.link(0, 1)
    accept(admin, ann, [0, 1])
    ann.schedule(0, 2)

    midnight = march(2).start_of_day() + 8h
    wait(Duration.from_ms(midnight.ms() - checkpoint().at) - 1m)
    warning = ann.client.send(Server.linking.effect(forward(0, 2)))
    expect warning == :cancels_dates([march(2)], [ann.number(2)])
    agreeing = Server.linking.add(forward(0, 2), Seen.of(warning))
    if is_late {
      wait(1m)
      expect ann.client.send(agreeing) fails e and is_about_the_lock(e)
      expect ann.batch(0).timing == :scheduled(march(2)) and ann.batch(0).numbers.size == 2
    } else {
      ann.client.send(agreeing)
      expect ann.batch(0).timing is :unscheduled and ann.batch(0).numbers.size == 3
    }
  })
}

test "an overdue batch stops a whole request, until it's called off or a number is rejected" {
  is_called_off = each(true, false)
  play(() => {
    (ann, cora) = (customer("ann", "Harbor Dental", ["Main", "Desk"]), coordinator("cora"))
    accept(cora, ann, [0, 1])
    ann.schedule(0, 2)
    ann.schedule(1, 9)
    wait(72h)

    both = Seen.of(ann.outline(1).value + ann.outline(0).value)
    expect ann.client.send(Server.dates.cancel(both)) fails e and is_about_the_lock(e)
    expect [0, 1].map(n => ann.batch(n).timing.day()) == [march(2), march(9)]

    if is_called_off {
      call_off(cora, ann, 0, "Bayline was closed")
    } else {
      reject(cora, ann, [0], "Wrong account")
      ann.resend([0], Paperwork { ..papers, account: "99-1" })
      accept(cora, ann, [0])
    }

    ann.schedule(0, 9)
    expect ann.batch(0).timing == :scheduled(march(9))
  })
}

// ## On the customer's screens

test "a customer is told that today locks a batch, before it's picked" with test_tabs {
  play(() => {
    ann = customer("ann", "Harbor Dental", ["Main"])
    accept(coordinator("cora"), ann, [0])
    tab = ann.open()
    tab.click("Pick a date for Main")
    tab.click("Tuesday, March 2, 2027")
    move_clock(24h)  // The day comes while the form is open.
    tab.click("Schedule")
    expect tab.screen().contains("Picking today locks a batch at once.")
    tab.click("Go back")
    expect ann.batch(0).timing is :unscheduled

    tab.click("Schedule")
    tab.click("Schedule and lock")
    expect ann.batch(0).timing == :scheduled(march(2))
    expect becomes_true(30s, () => tab.is_visible(why_locked))
  })
}

const why_locked = "Locked, because its day has come. To change it, contact a coordinator."

test "the screens say why a batch is locked, and offer only renaming, until it's called off"
    with test_tabs {
  set_time_limit(5m)
  (days_later, is_called_off) = each((0, false), (1, false), (3, false), (1, true))
  is_locked = days_later > 0 and not is_called_off
  play(() => {
    (ann, cora) = (customer("ann", "Harbor Dental", ["Main", "Desk", "Fax"]), coordinator("cora"))
    ann.link(0, 1)
    accept(cora, ann, [0, 1])
    ann.schedule(0, 2)
    move_clock(24h * days_later)
    if is_called_off { call_off(cora, ann, 0, "Closed") }

    tab = ann.open()
    expect tab.is_visible(why_locked) == is_locked
    expect tab.is_visible(css(".batch-date button")) != is_locked
    expect tab.is_visible("Link numbers") != is_locked

    tab.click("Main + 1 more")
    expect tab.is_visible(why_locked) == is_locked
    for offer in ["Add a link", "Remove Main (415) 555-0100 forwards to Desk (415) 555-0101"] {
      expect tab.is_visible(offer) != is_locked
    }

    for screen in ["/batches/14155550100", "/numbers"] {
      tab.visit("/businesses/{ann.id}{screen}")
      tab.click("Change Desk")
      expect ["Rename", "Correct the number", "Change paperwork", "Remove"].map(
        offer => tab.is_visible(offer)
      ) == [true, not is_locked, not is_locked, not is_locked]
    }

    expect tab.screen().contains("2 numbers are locked, because the day") == is_locked
    expect column(tab, 6).map(day => day.ends_with("Locked")) == [is_locked, is_locked, false]
  })
}

test "a locked number isn't offered for a link, or for paperwork along with others" with test_tabs {
  play(() => {
    ann = customer("ann", "Harbor Dental", ["Main", "Desk", "Fax"])
    accept(coordinator("cora"), ann, [0])
    ann.schedule(0, 1)
    tab = ann.open()
    tab.click("Link numbers")
    for picker in ["This number", "That number"] {
      tab.type(picker, "415")
      expect tab.texts(css("[role=option]")) == ["Desk (415) 555-0101", "Fax (415) 555-0102"]
      tab.press("enter")
    }

    tab.click("Cancel")
    tab.click("Numbers")
    tab.click(css("tbody tr:nth-child(1) input"))
    expect not tab.is_visible("Change their paperwork")
    tab.click(css("tbody tr:nth-child(2) input"))
    expect tab.is_visible("Locked numbers are left out.")
    tab.click("Change their paperwork")
    expect tab.is_visible("Paperwork for Desk (415) 555-0101")
  })
}
