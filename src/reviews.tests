import tasks
import test_tabs { becomes_true, css, wait }
import server/scenarios { checkpoint }
import ../share/numbers { Paperwork }
import ../share/samples { papers, phone }
import ./account { signed_in }
import ./helpers { accept, column, coordinator, customer, record_move, reject }
import ./listing
import ./main { play }
import ./people

with scenarios

test "a rejected number leaves the queue, and comes back when it's resent" {
  play(() => {
    (ann, cora) = (customer("ann", "Harbor Dental", ["Main", "Fax", "Alarm"]), coordinator("cora"))
    accept(cora, ann, [0])
    reject(cora, ann, [1], "Wrong name")
    expect cora.send(Server.reviews.queue(0)).items.map(item => item.submission.number.label)
      == ["Alarm"]
    expect ann.number(1).review == :rejected("Wrong name")

    // The accepted number's paperwork is the same, so it stays accepted.
    ann.resend([0, 1])
    expect cora.send(Server.reviews.queue(0)).items.map(item => item.submission.number.label)
      == ["Fax", "Alarm"]
  })
}

test "nothing is accepted if any of it has changed since the coordinator saw it" {
  play(() => {
    (ann, bo) = (customer("ann", "Harbor Dental", ["Main"]), customer("bo", "Bo's Bikes", ["Shop"]))
    seen = Seen.of(ann.submissions([0]).value + bo.submissions([0]).value)
    bo.resend([0], Paperwork { ..papers, holder: "Mal" })
    expect coordinator("cora").send(Server.reviews.accept(seen, "")) fails e
      and e.code == "changed_elsewhere"
    expect ann.number(0).review is :waiting and bo.number(0).review is :waiting
  })
}

test "a late acceptance doesn't undo a colleague's rejection, even after a resend" {
  play(() => {
    (ann, cora) = (customer("ann", "Harbor Dental", ["Main"]), coordinator("cora"))
    late = Server.reviews.accept(ann.submissions([0]), "")
    reject(coordinator("cy"), ann, [0], "Wrong name")
    expect cora.send(late) fails e and e.code == "changed_elsewhere"
    ann.resend([0])
    expect cora.send(late) fails e and e.code == "changed_elsewhere"
  })
}

test "a late resend doesn't cost a number the acceptance that it has just been given" {
  play(() => {
    ann = customer("ann", "Harbor Dental", ["Main"])
    late = Server.listing.resend(Seen.of([ann.number(0)]), Paperwork { ..papers, account: "99-1" })
    accept(coordinator("cora"), ann, [0])
    expect ann.client.send(late) fails e and e.code == "changed_elsewhere"
  })
}

test "a customer keeps their place in the queue when they list more numbers" with test_tabs {
  play(() => {
    ann = customer("ann", "Harbor Dental", ["Main"])
    wait(1h)
    _ = customer("bo", "Bo's Bikes", ["Shop"])
    wait(1h)
    ann.list("415 555 0101, Fax")
    expect coordinator("cora")
        .send(Server.reviews.queue(0)).items
        .map(item => item.submission.number.label)
      == ["Main", "Fax", "Shop"]
  })
}

test "a customer can't accept their own paperwork, even once they're made a coordinator" {
  play(() => {
    ann = customer("ann", "Harbor Dental", ["Main"])
    expect accept(ann.client, ann, [0]) fails e and e.kind is :forbidden
    expect reject(ann.client, ann, [0], "No") fails e and e.kind is :forbidden
    signed_in("admin").send(Server.people.set_role(ann.id, :coordinator))
    expect accept(ann.client, ann, [0]) fails e and e.message.starts_with("Another coordinator")
    expect ann.client.send(Server.reviews.queue(0)).items.is_empty()
  })
}

// The access test can't send these as a second customer, since each only works once.
test "a customer can't review another's paperwork, or ask who lists a number" {
  play(() => {
    (ann, bo) = (customer("ann", "Harbor Dental", ["Main"]), customer("bo", "Bo's Bikes"))
    expect accept(bo.client, ann, [0]) fails e and e.kind is :forbidden
    expect reject(bo.client, ann, [0], "No") fails e and e.kind is :forbidden
    expect bo.client.send(Server.reviews.contested([phone(0)])) fails e and e.kind is :forbidden
    expect ann.number(0).review is :waiting
  })
}

test "the server refuses a rejection with no reason, whatever the page has checked" {
  play(() => {
    (ann, cora) = (customer("ann", "Harbor Dental", ["Main"]), coordinator("cora"))
    seen = cora.post("/_calls/reviews/queue", `{"skip":0}`).body
        .cut_text(`"submission":`).1
        ?.cut_text(`,"business":`).0
      else panic("nothing waits")
    for (reason, status) in [
      ("", 400),
      (" ", 400),
      ("\u{a0}\u{3000}", 400),
      ("\u{200b}", 400),
      (`\u0001`, 400),
      ("No", 200),
    ] {
      expect ann.number(0).review is :waiting
      expect cora.post(
        "/_calls/reviews/reject",
        `{"seen":[` + seen + `],"reason":"` + reason + `"}`,
      ).status() == status
    }
  })
}

test "a coordinator is told when two businesses list the same number" {
  play(() => {
    (ann, bo) =
      (customer("ann", "Harbor Dental", ["Main", "Fax"]), customer("bo", "Bo's Bikes", ["Shop"]))
    cora = coordinator("cora")
    expect cora.send(Server.reviews.queue(0)).items.map(item => item.is_contested)
      == [true, false, true]
    expect cora.send(Server.reviews.rivals(ann.id)) == [
      Contest {
        phone: phone(0),
        rivals: [Rival { business_id: bo.id, business: "Bo's Bikes" }],
        unnamed: 0,
      },
    ]
    expect ann.client.send(Server.reviews.rivals(ann.id)) fails e and e.kind is :forbidden
  })
}

// ## A number is accepted for one business

test "a number that another business has accepted stops the whole decision, until that ends" {
  play(() => {
    (ann, bob) =
      (customer("ann", "Harbor Dental", ["Main"]), customer("bob", "Bob's Bikes", ["Shop", "Yard"]))
    cora = coordinator("cora")
    accept(cora, ann, [0])
    (since, events) = (checkpoint(), bob.history())
    expect accept(cora, bob, [1, 0]) fails e
      and e.message == "(415) 555-0100 is already accepted for Harbor Dental, so nothing was saved."
    scenarios.wait(1m)
    expect [0, 1].all(n => bob.number(n).review is :waiting)
    expect bob.history() == events
    expect since.outgoing_calls("MAIL bob@example.com").is_empty()

    reject(cora, ann, [0], "Wrong name")
    accept(cora, bob, [1, 0])
    scenarios.wait(1m)
    expect since.outgoing_calls("MAIL bob@example.com").size == 1
    ann.resend([0])
    expect accept(cora, ann, [0]) fails e and e.message.contains("accepted for Bob's Bikes")
    expect ann.number(0).review is :waiting
  })
}

test "one decision can't accept a number for two businesses" with test_tabs {
  play(() => {
    (ann, bob) =
      (customer("ann", "Harbor Dental", ["Main"]), customer("bob", "Bob's Bikes", ["Shop"]))
    office = coordinator("cora").open_tab("/paperwork")
    office.click("Select all rows shown")
    office.click("Accept selected")
    office.click("Accept paperwork")
    expect ann.number(0).review is :waiting and bob.number(0).review is :waiting
    expect office.is_visible(
      "(415) 555-0100 can't be accepted for both Harbor Dental and Bob's Bikes, so nothing was saved."
    )
  })
}

test "when two coordinators accept a number for two businesses at once, just one succeeds" {
  play(() => {
    both = ["ann", "bob"].map(name => customer(name, name, ["Main"]))
    staff = ["cora", "cy"].map(name => coordinator(name))
    decisions = both.map(who => Server.reviews.accept(who.submissions([0]), ""))
    statuses =
      simulate(only: [], () => tasks.map_index(2, i => staff[i].post_call(decisions[i]).status()))
    expect statuses.sorted() == [200, 400]

    (winner, loser) = if statuses[0] == 200 { (both[0], both[1]) } else { (both[1], both[0]) }
    expect loser.number(0).review is :waiting
    winner.schedule(0, 1)
    record_move(staff[0], winner, 0, 1)
    expect accept(staff[0], loser, [0]) fails e and e.message.contains("is already accepted")
    reject(staff[0], loser, [0], "The number isn't on that account.")
  })
}

type Afterward = disabled | promoted | new_paperwork | removed

test "an acceptance outlasts its customer's role, but not new paperwork or a removal" {
  afterward = each(Afterward.all)
  play(() => {
    (ann, bob) =
      (customer("ann", "Harbor Dental", ["Main"]), customer("bob", "Bob's Bikes", ["Shop"]))
    (admin, corrected) = (signed_in("admin"), Paperwork { ..papers, account: "99-1" })
    accept(admin, ann, [0])
    match afterward {
      :disabled => admin.send(Server.people.set_disabled(ann.id, true))
      :promoted => admin.send(Server.people.set_role(ann.id, :coordinator))
      :new_paperwork => ann.resend([0], corrected)
      :removed => ann.remove(0)
    }

    if afterward is :disabled | :promoted {
      expect accept(if afterward is :promoted { ann.client } else { admin }, bob, [0]) fails e
        and e.message.contains("accepted for Harbor Dental")
    } else {
      accept(admin, bob, [0])
    }
  })
}

// ## Through the page

test "a coordinator rejects with a reason, the customer mends it, and it's accepted"
    with test_tabs {
  play(() => {
    ann = customer("ann", "Harbor Dental", ["Main"])
    (office, tab) = (coordinator("cora").open_tab("/paperwork"), ann.open("/numbers"))
    office.click("Reject Main")
    office.click("Reject paperwork")
    expect office.is_visible("Give a reason, in up to 500 characters.")
    office.type("Reason, which the customer will see", "\u{200b}")
    office.click("Reject paperwork")
    expect office.texts(css(".field-error")) == ["Give a reason, in up to 500 characters."]
    office.type("Reason, which the customer will see", "The bill says Harbor Dental Inc.")
    office.click("Reject paperwork")
    expect office.is_visible("You're all caught up.")

    expect becomes_true(5s, () => column(tab, 4) == ["Rejected"])
    tab.click("Change Main")
    tab.click("Change paperwork")
    expect tab.is_visible("Rejected: The bill says Harbor Dental Inc.")
    tab.type("Name on the bill", "Harbor Dental Inc.")
    tab.click("Send for review")

    wait(2s)
    office.click("Accept Main")
    expect office.texts(css("dialog dd")) == ["Harbor Dental Inc.", "Bayline", "88-204"]
    office.click("Accept paperwork")
    expect becomes_true(5s, () => column(tab, 4) == ["Accepted"])
  })
}

test "the queue starts with the oldest, and just the selected rows are accepted" with test_tabs {
  play(() => {
    bo = customer("bo", "Bo's Bikes", ["Shop"])
    wait(1h)
    ann = customer("ann", "Harbor Dental", ["Main", "Fax"])
    ann.link(0, 1)
    office = coordinator("cora").open_tab("/paperwork")
    expect column(office, 5) == ["Only itself", "1 more", "1 more"]
    expect office.is_visible("3 numbers wait for a review.")
    expect column(office, 3) == ["Bo's Bikes", "Harbor Dental", "Harbor Dental"]
    expect office.count(css("small", text: "Another customer lists it too")) == 2

    for row in [1, 3] { office.click(css("tbody tr:nth-child({row}) input")) }
    office.click("Accept selected")
    office.click("Accept paperwork")
    expect office.is_visible("1 number waits for a review.")
    expect [bo.number(0).review, ann.number(0).review, ann.number(1).review]
      == [:accepted(""), :waiting, :accepted("")]

    office.visit("/businesses/{ann.id}/numbers")
    expect office.is_visible("(415) 555-0100 is also listed by Bo's Bikes.")
  })
}

test "paperwork that changes while the coordinator reads it isn't accepted" with test_tabs {
  play(() => {
    ann = customer("ann", "Harbor Dental", ["Main"])
    office = coordinator("cora").open_tab("/paperwork")
    office.click("Accept Main")
    ann.resend([0], Paperwork { ..papers, holder: "Mal" })
    wait(2s)
    office.click("Accept paperwork")
    expect office.screen().contains("This has changed since you opened it")
    expect ann.number(0).review is :waiting
  })
}

test "a customer mends several numbers' paperwork at once" with test_tabs {
  play(() => {
    ann = customer("ann", "Harbor Dental", ["Main", "Fax", "Alarm"])
    reject(coordinator("cora"), ann, [0, 1, 2], "Wrong account")
    tab = ann.open("/numbers")
    for row in [1, 2] { tab.click(css("tbody tr:nth-child({row}) input")) }
    tab.click("Change their paperwork")
    tab.type("Account number", "99-1")
    tab.click("Send for review")
    expect column(tab, 4) == ["In review", "In review", "Rejected"]
    expect column(tab, 8) == ["99-1", "99-1", "88-204"]
    expect not tab.screen().contains("no longer selected")

    for row in [1, 3] { tab.click(css("tbody tr:nth-child({row}) input")) }
    tab.click("Change their paperwork")
    expect tab.is_visible("Their paperwork differs now. This replaces it for all of them.")
  })
}

// ## Rows that change after they're selected

test "paperwork that's swapped after its row was selected isn't accepted" with test_tabs {
  play(() => {
    ann = customer("ann", "Harbor Dental", ["Main", "Fax"])
    office = coordinator("cora").open_tab("/paperwork")
    office.click("Select all rows shown")
    ann.resend([0], Paperwork { ..papers, holder: "Mal" })
    wait(2s)
    office.click("Accept selected")
    office.click("Accept paperwork")
    expect [ann.number(0).review, ann.number(1).review] == [:waiting, :accepted("")]
  })
}

type Meanwhile = new_paperwork | renamed | rejected | accepted | linked

test "in either table, a number stays selected just while it's as it was when it was ticked"
    with test_tabs {
  (is_office, meanwhile) = (each(true, false), each(Meanwhile.all))
  play(() => {
    (ann, cora) = (customer("ann", "Harbor Dental", ["Main", "Fax"]), coordinator("cora"))
    tab = if is_office { cora.open_tab("/paperwork") } else { ann.open("/numbers") }
    tab.click("Select all rows shown")
    ticked = ann.number(0)
    match meanwhile {
      :new_paperwork => ann.resend([0], Paperwork { ..papers, holder: "Mal" })
      :renamed => ann.rename(0, "Alarm")
      :rejected => reject(cora, ann, [0], "Wrong name")
      :accepted => accept(cora, ann, [0])
      :linked => ann.link(0, 1)
    }

    wait(2s)
    is_same = ann.number(0) == ticked
    is_listed = not is_office or ann.number(0).review is :waiting
    expect tab.is_visible("(415) 555-0100 has changed, so it's no longer selected.")
      == (is_listed and not is_same)
    tab.click(if is_office { "Accept selected" } else { "Change their paperwork" })
    expect tab.has_text(css("dialog h2"), if is_same { "2 numbers" } else { "Fax (415) 555-0101" })
  })
}

// ## Numbers that two businesses list

test "a coordinator who accepts every page at once is warned about a number on the last"
    with test_tabs {
  play(() => {
    ann = customer("ann", "Harbor Dental", List.filled_by(30, n => "Desk {n}"))
    wait(1h)
    customer("mal", "Mal's Motors").list("{phone(29)}")
    office = coordinator("cora").open_tab("/paperwork")
    office.click("Select all rows shown")
    office.click("Select all 31")
    office.click("Accept selected")
    expect office.texts(css("dialog .warning"))
      == ["More than one customer lists (415) 555-0129. Check whose it is."]
    expect ann.number(29).review is :waiting
  })
}

type Way = row | selection | batch_screen
type Rivalry = no_rival | earlier | while_deciding

test "each way of accepting a number warns just when another business lists it" with test_tabs {
  (way, rivalry) = (each(Way.all), each(Rivalry.all))
  play(() => {
    (ann, mal) = (customer("ann", "Harbor Dental", ["Main"]), customer("mal", "Mal's Motors"))
    if rivalry is :earlier { mal.list("{phone(0)}") }

    address = if way is :batch_screen {
      "/businesses/{ann.id}/batches/{phone(0)}"
    } else {
      "/paperwork"
    }

    office = coordinator("cora").open_tab(address)
    if way is :selection { office.click(css("tbody tr:nth-child(1) input")) }
    office.click(if way is :selection { "Accept selected" } else { "Accept Main" })
    if rivalry is :while_deciding { mal.list("{phone(0)}") }

    wait(2s)
    expect office.is_visible("More than one customer lists (415) 555-0100. Check whose it is.")
      == (rivalry is not :no_rival)
    office.click("Accept paperwork")
    expect ann.number(0).review is :accepted(_)
  })
}

test "a business's screens name its first three rivals for a number, and count the rest"
    with test_tabs {
  play(() => {
    all = ["a", "b", "c", "d", "e"].map(name => customer(name, name.upper_ascii(), ["Main"]))
    office = coordinator("cora").open_tab("/businesses/{all[1].id}")
    expect office.texts(css(".rivals li"))
      == ["(415) 555-0100 is also listed by A, C, D and 1 more."]
    office.visit("/businesses/{all[4].id}")
    expect office.texts(css(".rivals li"))
      == ["(415) 555-0100 is also listed by A, B, C and 1 more."]
  })
}

// ## A long queue

test "a page of the queue has whole customers, and the pages leave nobody out" with test_tabs {
  set_time_limit(5m)
  play(() => {
    for i, (name, count) in [("ann", 999), ("bo", 1), ("cy", 2), ("di", 1)] {
      _ = customer(name, name, List.filled(count, "Desk"), first: i * 1000)
      wait(1m)
    }

    office = coordinator("cora").open_tab("/paperwork")
    expect office.is_visible(
      "1,000 numbers wait for a review on this page, ahead of 2 more customers."
    )
    office.click("Next customers")
    expect column(office, 3) == ["cy", "cy", "di"] and not office.is_visible("Next customers")
    office.click("Select all rows shown")
    office.click("Accept selected")
    office.click("Accept paperwork")
    expect office.is_visible("Nobody is this far back in the queue.")
    office.click("Longest waiting")
    expect office.is_visible("1,000 numbers wait for a review.")
  })
}
