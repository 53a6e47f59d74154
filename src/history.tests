import calls { Edit, Seen }
import test_tabs { css }
import server/scenarios { wait }
import ../share/numbers { Paperwork }
import ../share/samples { papers }
import ./businesses
import ./helpers { Change, Customer, accept, coordinator, customer, record_move, reject }
import ./listing
import ./main { play }

with scenarios

test "the history tells who did what, including the date that a link canceled" with test_tabs {
  play(() => {
    (ann, cora) =
      (customer("ann", "Harbor Dental", ["Main", "Fax", "Desk", "Lift"]), coordinator("cora"))
    accept(cora, ann, [0])
    ann.schedule(0, 5)
    ann.link(1, 0)
    reject(cora, ann, [1], "Wrong name")
    ann.resend([1])
    ann.remove(1)
    ann.schedule(0, 1)
    record_move(cora, ann, 0, 1)

    tab = ann.open("/history")
    (main, fax) = ("Main (415) 555-0100", "(415) 555-0101")
    expect tab.texts(css(".history p")).reversed() == [
      "ann listed 4 numbers",
      "cora accepted the paperwork for {main}",
      "ann scheduled {main} for Fri, Mar 5, 2027",
      "ann noted that {fax} forwards to {main}",
      "ann canceled the move of {main} on Fri, Mar 5, 2027",
      "cora rejected the paperwork for {fax}",
      "ann resent the paperwork for {fax}",
      "ann removed the note that {fax} forwards to {main}",
      "ann removed {fax}",
      "ann scheduled {main} for Mon, Mar 1, 2027",
      "cora recorded that {main} moved on Mon, Mar 1, 2027",
    ]
    expect tab.texts(css(".history q")) == ["Wrong name"]
  })
}

test "the older entries start where the newer ones end" with test_tabs {
  play(() => {
    ann = customer("ann", "Harbor Dental")
    tab = ann.open("/history")
    expect tab.is_visible("Nothing has happened yet.")
    ann.list("415 555 0100\n415 555 0101")
    for _ in 0..25 {
      ann.link(0, 1)
      ann.unlink(0, 1)
    }

    tab.reload()
    expect tab.count(css(".history p")) == 50
    tab.click("Older")
    expect tab.texts(css(".history p")) == ["ann listed (415) 555-0100 and (415) 555-0101"]
  })
}

test "a customer's history is the same whatever their neighbors do, even from a neighbor's cursor" {
  play(() => {
    all = ["ann", "bo", "cy"].map(name => customer(name, name, ["Main", "Fax"]))
    own = all[1].history()
    for neighbor in [all[0], all[2]] {
      for _ in 0..25 {
        neighbor.link(0, 1)
        neighbor.unlink(0, 1)
      }

      cursor = neighbor.history().next
      expect cursor is not none
      expect all[1].history() == own
      expect all[1].history(cursor).entries.all(entry => own.entries.has(entry))
    }
  })
}

// ## The history's cap

fn resend_everything(who: Customer, times: Int) {
  for round in 0..times {
    everything = Seen.of(who.switchover().numbers())
    who.client.send(Server.listing.resend(everything, Paperwork { ..papers, note: "{round}" }))
  }
}

test "a customer who has added 50,000 numbers to their history can only cancel, for a day" {
  set_time_limit(5m)
  play(() => {
    (ann, cora) = (customer("ann", "Harbor Dental", List.filled(999, "Desk")), coordinator("cora"))
    bo = customer("bo", "Bo's Bikes")
    resend_everything(ann, times: 49)

    // That's 49,950 so far. What a coordinator does isn't counted.
    accept(cora, ann, [0, 1])
    ann.link(2, 3)
    for round in 0..48 { ann.schedule(0, 5 + round % 2) }

    changes: List<Change> = [
      :list(2000),
      :remove(9),
      :resend(8, Paperwork { ..papers, note: "New" }),
      :link(4, 5),
      :unlink(2, 3),
      :schedule(1, 9),
      :correct(6, 2001),
    ]
    for change in changes {
      expect ann.make(change) fails e and e.message.contains("in the last 24 hours")
    }

    ann.cancel(0)
    reject(cora, ann, [7], "Wrong name")
    bo.make(:list(2000))

    wait(23h)
    expect ann.make(:list(2000)) fails e and e.message.contains("in the last 24 hours")
    wait(1h)
    for change in changes { ann.make(change) }
  })
}

test "a customer who has reached the cap can still rename a number, and their business" {
  set_time_limit(5m)
  play(() => {
    ann = customer("ann", "Harbor Dental", List.filled(1000, "Desk"))
    resend_everything(ann, times: 49)
    expect ann.link(0, 1) fails e
      and e.message == "You've made too many changes in the last 24 hours. Try again tomorrow."
    ann.rename(0, "Main")
    _ = ann.client.send(Server.businesses.rename(Edit.of("Harbor Dental", "Harbor Labs")))
    expect ann.number(0).label == "Main" and ann.switchover().name == "Harbor Labs"
  })
}
