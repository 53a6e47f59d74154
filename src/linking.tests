import tasks
import test_tabs { BrowserTab }
import server/scenarios { kill, move_clock, start }
import ../share/calendars { Calendar }
import ../share/samples { forward, march }
import ./account { signed_in }
import ./helpers { accept, batches_of, cards, coordinator, customer, office_days, set_calendar }
import ./main { play }
import ./moves
import ./dates

with scenarios

test "a customer is told what a link would do to their dates" {
  play(() => {
    ann = customer("ann", "Harbor Dental", ["Main", "Desk", "Fax", "Alarm", "Spare"])
    accept(coordinator("cora"), ann, [0, 1, 2])
    ann.schedule(0, 5)
    ann.schedule(1, 3)
    for (link, expected) in [
      (forward(2, 3), Effect.harmless),
      (forward(2, 0), Effect.joins_date(march(5), [ann.number(2)])),
      (forward(0, 1), Effect.cancels_dates([march(3), march(5)], [])),
      (forward(0, 3), Effect.cancels_dates([march(5)], [ann.number(3)])),
    ] {
      expect ann.client.send(Server.linking.effect(link)) == expected
    }
  })
}

test "a link doesn't cancel a date that the customer wasn't warned about" {
  play(() => {
    ann = customer("ann", "Harbor Dental", ["Main", "Fax"])
    accept(coordinator("cora"), ann, [0])
    adding = Server.linking.add(
      forward(0, 1),
      Seen.of(ann.client.send(Server.linking.effect(forward(0, 1)))),
    )
    ann.schedule(0, 5)
    expect ann.client.send(adding) fails e and e.code == "changed_elsewhere"
    expect ann.batch(0).timing == :scheduled(march(5))
  })
}

test "when a link races the recording of a move, just the move is saved" {
  play(() => {
    (ann, cora) = (customer("ann", "Harbor Dental", ["Main", "Fax"]), coordinator("cora"))
    accept(cora, ann, [0])
    ann.schedule(0, 2)
    linking = Server.linking.add(
      forward(0, 1),
      Seen.of(ann.client.send(Server.linking.effect(forward(0, 1)))),
    )
    recording = Server.moves.record(ann.id, ann.outline(0), march(2))
    move_clock(24h)
    simulate(only: [], () => {
      replies = tasks.map_index(2, i => if i == 0 {
        ann.client.post_call(linking)
      } else {
        cora.post_call(recording)
      })

      expect replies.map(reply => reply.status()) == [400, 200]
      expect (ann.batch(0).numbers.size, ann.batch(0).timing) == (1, :moved(march(2)))
    })
  })
}

test "a link and the date that it cancels are saved together, even if the server crashes" {
  play(() => {
    ann = customer("ann", "Harbor Dental", ["Main", "Fax"])
    accept(coordinator("cora"), ann, [0])
    ann.schedule(0, 5)
    linking = Server.linking.add(
      forward(0, 1),
      Seen.of(ann.client.send(Server.linking.effect(forward(0, 1)))),
    )
    same_call = ann.client.with_header("idempotency-key", "first-link")
    _ = simulate(() => same_call.post_call(linking))
    same_call.send(linking)
    kill()
    start([])
    expect ann.batch(0).links == [forward(0, 1)] and ann.batch(0).timing is :unscheduled
  })
}

// ## The provider's calendar

test "a link is refused if the day fills before the customer agrees to join it" {
  play(() => {
    admin = signed_in("admin")
    set_calendar(admin)
    (ann, bob) = (batches_of("ann", admin, [2, 1]), batches_of("bob", admin, [2, 1], first: 10))
    ann.schedule(0, 9)
    bob.schedule(10, 9)
    told = ann.client.send(Server.linking.effect(forward(2, 0)))
    expect told == :joins_date(march(9), [ann.number(2)])
    bob.schedule(12, 9)
    expect ann.client.send(Server.linking.add(forward(2, 0), Seen.of(told))) fails e
      and e.code == "changed_elsewhere"
    expect (ann.batch(0).numbers.size, ann.batch(0).timing) == (2, :scheduled(march(9)))
  })
}

test "when a link races another customer's pick for the last place, just one is saved" {
  play(() => {
    admin = signed_in("admin")
    set_calendar(admin)
    (ann, bob) = (batches_of("ann", admin, [2, 1]), batches_of("bob", admin, [2, 1], first: 10))
    ann.schedule(0, 9)
    bob.schedule(10, 9)
    joining =
      Server.linking.add(forward(2, 0), Seen.of(Effect.joins_date(march(9), [ann.number(2)])))
    picking = Server.dates.pick(bob.outline(12), march(9))
    simulate(only: [], () => {
      saved = tasks.map_index(2, i => {
        reply = if i == 0 { ann.client.post_call(joining) } else { bob.client.post_call(picking) }
        reply.status() == 200
      })

      expect saved[0] != saved[1] and ann.batch(0).timing == :scheduled(march(9))
      expect [ann.number(2), bob.number(12)].map(number => number.timing.day() == march(9)) == saved
    })
  })
}

test "a batch may grow past the limit while it has its day to itself" {
  play(() => {
    admin = signed_in("admin")
    set_calendar(admin)
    ann = batches_of("ann", admin, [5, 2, 1])
    ann.schedule(0, 9)
    ann.link(0, 5)
    expect ann.batch(6).timing == :scheduled(march(9))

    // Once it has split, neither part has the day to itself, but they can be linked again.
    ann.unlink(0, 5)
    expect ann.client.send(Server.linking.effect(forward(0, 7)))
      == :cannot_join(march(9), [ann.number(7)], :full)
    expect ann.client.send(Server.linking.effect(forward(0, 5))) == :harmless
  })
}

// ## Through the page

fn link_by_form(tab: BrowserTab, from: Str, kind: Str, to: Str) {
  tab.click("Link numbers")
  tab.type("This number", from)
  tab.press("enter")
  tab.click(kind)
  tab.type("That number", to)
  tab.press("enter")
  tab.click("Add link")
}

test "a customer links two numbers, which they find by name or by digits" with test_tabs {
  play(() => {
    ann = customer("ann", "Harbor Dental", ["Main", "Desk", "Fax"])
    tab = ann.open()
    link_by_form(tab, "main", "rings with", "0102")
    expect cards(tab, "held_up") == ["Main + 1 more", "Desk"]
    expect ann.batch(0).links == [Link { ..forward(0, 2), kind: :rings }]

    link_by_form(tab, "fax", "rings with", "main")
    expect tab.is_visible("You've already noted that link.")
  })
}

test "a link to an unready number cancels the date, once the customer agrees" with test_tabs {
  play(() => {
    ann = customer("ann", "Harbor Dental", ["Main", "Fax"])
    accept(coordinator("cora"), ann, [0])
    ann.schedule(0, 5)
    tab = ann.open()
    link_by_form(tab, "main", "forwards to", "fax")
    expect tab.is_visible("Cancel the move on Fri, Mar 5, 2027?")
    expect tab.screen().contains("would be held up by Fax (415) 555-0101.")
    tab.click("Go back")
    expect ann.batch(0).timing == :scheduled(march(5)) and ann.batch(0).links.is_empty()

    tab.click("Add link")
    tab.click("Link and cancel")
    expect cards(tab, "held_up") == ["Main + 1 more"] and cards(tab, "scheduled").is_empty()
  })
}

test "a link to a ready number shares the date, once the customer agrees" with test_tabs {
  play(() => {
    ann = customer("ann", "Harbor Dental", ["Main", "Fax"])
    accept(coordinator("cora"), ann, [0, 1])
    ann.schedule(0, 5)
    tab = ann.open()
    link_by_form(tab, "fax", "forwards to", "main")
    expect tab.is_visible("Move Fax (415) 555-0101 on Fri, Mar 5, 2027 too?")
    tab.click("Link and share the date")
    expect cards(tab, "scheduled") == ["Main + 1 more"]
  })
}

test "numbers join a date while it has room, and then a link cancels it" with test_tabs {
  play(() => {
    admin = signed_in("admin")
    set_calendar(admin)
    (ann, bob) = (batches_of("ann", admin, [2, 1, 1]), batches_of("bob", admin, [2], first: 10))
    ann.schedule(0, 9)
    bob.schedule(10, 9)
    tab = ann.open()
    link_by_form(tab, "0102", "forwards to", "0100")
    tab.click("Link and share the date")
    expect ann.number(2).timing == :scheduled(march(9))

    link_by_form(tab, "0103", "forwards to", "0100")
    expect tab.is_visible("Cancel the move on Tue, Mar 9, 2027?")
    expect tab.screen().contains("That day is full, so D (415) 555-0103 can't join it.")
    tab.click("Link and cancel")
    expect cards(tab, "ready") == ["A + 3 more"]
    expect admin.send(Server.moves.agenda(0)).days.map(it => (it.day, it.load)) == [(march(9), 2)]
  })
}

test "batches keep a date that they share, but no more numbers join one that's too soon or closed"
    with test_tabs {
  reason = each("too soon", "closed")
  play(() => {
    admin = signed_in("admin")
    set_calendar(admin)
    ann = batches_of("ann", admin, [1, 1, 1])
    for n in [0, 1] { ann.schedule(n, 5) }
    move_clock(24h)
    if reason == "closed" {
      set_calendar(admin, Calendar { ..office_days(), closed: [march(5)] })
    }

    tab = ann.open()
    link_by_form(tab, "0100", "forwards to", "0101")
    expect cards(tab, "scheduled") == ["A + 1 more"] and ann.batch(1).timing == :scheduled(march(5))

    link_by_form(tab, "0102", "forwards to", "0100")
    expect tab.is_visible("Cancel the move on Fri, Mar 5, 2027?")
    expect tab.screen().contains("That day is {reason}, so C (415) 555-0102 can't join it.")
    tab.click("Link and cancel")
    expect cards(tab, "ready") == ["A + 2 more"] and cards(tab, "scheduled").is_empty()
  })
}
