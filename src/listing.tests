import tasks
import test_tabs { BrowserTab, css, wait }
import server/scenarios { TestClient, kill, start }
import ../share/links { Link }
import ../share/samples { forward, march, papers, phone }
import ./account { signed_in }
import ./helpers { Customer, accept, batches_of, column, coordinator, customer, reject }
import ./main { play }
import ./reviews

with scenarios

test "a list that has a number which is already there adds nothing" {
  play(() => {
    ann = customer("ann", "Harbor Dental", ["Main"])
    expect ann.list("415 555 0101\n415 555 0100") fails e
      and e.message == "(415) 555-0100 is already on your list."
    expect ann.switchover().numbers().map(number => number.label) == ["Main"]
  })
}

test "a list that has a second number in a name adds nothing" {
  play(() => {
    ann = customer("ann", "Harbor Dental")
    for line in [
      "415 555 0300, 415 555 0301 and 415 555 0302",
      "Bar 415 555 0400, 415 555 0401",
      "415 555 0200\tShop\t415 555 0201 (fax)",
      `415 555 0100,Main,"415 555 0101"`,
      `415 555 0100,"415 555 0101"`,
      "415 555 0100, Main / 415-555-0101",
      "415 555 0100, Or +683 4002",
      "415 555 0100, Acct 1234567890",
    ] {
      expect ann.list("415 555 0900, Lab\n{line}") fails e
        and e.message.starts_with("Line 2 has more than one number")
    }

    expect ann.switchover().numbers().is_empty()
  })
}

test "names may have digits and quotes, and renaming takes one that a paste doesn't" {
  lines: List<(Text, Label)> = [
    ("415 555 0100, Room 12", "Room 12"),
    ("415 555 0101, Since 2024-01-15", "Since 2024-01-15"),
    ("415 555 0102, Main (415) 555-0102", "Main (415) 555-0102"),
    (`4155550153,"Lee, Dr"`, "Lee, Dr"),
    (`"4155550154","Desk",""`, "Desk"),
    (`"The ""red"" phone",4155550155`, `The "red" phone`),
    (`415 555 0156, Rack 19" left`, `Rack 19" left`),
  ]
  play(() => {
    ann = customer("ann", "Harbor Dental")
    ann.list(lines.map(line => line.0).join("\n"))
    expect ann.switchover().numbers().map(number => (number.phone, number.label))
      == List.filled_by(7, i => (phone(if i < 3 { i } else { 50 + i }), lines[i].1))
    ann.rename(0, "Was 415 555 0199")
    expect ann.number(0).label == "Was 415 555 0199"
  })
}

test "a number is renamed and removed, but not from a screen that's behind" {
  play(() => {
    ann = customer("ann", "Harbor Dental", ["Main", "Fax"])
    seen = ann.number(1)
    ann.rename(1, "Alarm")
    expect ann.client.send(Server.listing.rename(phone(1), Edit.of("Fax", "Old fax"))) fails _
    expect ann.client.send(Server.listing.remove(Seen.of(seen))) fails e
      and e.code == "changed_elsewhere"
    ann.remove(0)
    expect ann.switchover().numbers().map(number => number.label) == ["Alarm"]
  })
}

test "nobody else can change a customer's list" {
  play(() => {
    (ann, bo) = (customer("ann", "Harbor Dental", ["Main"]), customer("bo", "Bo's Bikes"))
    removing = Server.listing.remove(Seen.of(ann.number(0)))
    expect bo.client.send(removing) fails e and e.kind is :not_found
    expect signed_in("admin").send(removing) fails e and e.kind is :forbidden
    correcting = Server.listing.correct(Seen.of(ann.number(0)), "415 555 0109")
    expect bo.client.send(correcting) fails e and e.kind is :not_found
    expect signed_in("admin").send(correcting) fails e and e.kind is :forbidden
    expect ann.switchover().numbers().map(number => number.phone) == [phone(0)]
  })
}

test "each required field has to show something, and is then kept as it was typed" {
  text = each("\u{200e} \u{2069}", "\u{1}", "\u{200e}88\u{200b} ")
  paperwork = each(
    Paperwork { ..papers, provider: text },
    Paperwork { ..papers, holder: text },
    Paperwork { ..papers, account: text },
  )
  play(() => {
    ann = customer("ann", "Harbor Dental", ["Main"])
    statuses = [
      ann.client.post_call(Server.listing.resend(Seen.of([ann.number(0)]), paperwork)).status(),
      ann.client.post_call(Server.listing.add("415 555 0101", paperwork)).status(),
    ]
    saved = ann.switchover().numbers().map(number => number.paperwork)
    if text.contains("88") {
      expect statuses == [200, 200] and saved == [paperwork, paperwork]
    } else {
      expect statuses == [400, 400] and saved == [papers]
    }
  })
}

// ## Correcting a number

const typo = -90  // 415 555 0010

fn mistyped() -> Customer {
  ann = customer("ann", "Harbor Dental")
  list = "415 555 0010, Main\n415 555 0101, Desk\n415 555 0102, Fax"
  ann.list(list)
  ann.link(typo, 1)
  ann.link(1, typo)
  ann.link(2, typo, :rings)
  ann
}

fn queued(staff: TestClient) -> List<Phone> {
  staff.send(Server.reviews.queue(0)).items.map(item => item.submission.number.phone)
}

test "a corrected number keeps its name, paperwork and links, even after a restart" {
  play(() => {
    (ann, cora) = (mistyped(), coordinator("cora"))
    earlier = ann.history().entries.size
    ann.correct(typo, "(415) 555-0100")
    if each(false, true) {
      kill()
      start([])
    }

    [batch] = ann.switchover().batches else panic("there's one batch")
    expect batch.numbers.map(number => (number.phone, number.label, number.paperwork))
      == [(phone(0), "Main", papers), (phone(1), "Desk", papers), (phone(2), "Fax", papers)]
    expect batch.links == [forward(0, 1), forward(1, 0), Link { ..forward(2, 0), kind: :rings }]
    expect queued(cora) == [0, 1, 2].map(phone)
    expect ann.history().entries.size == earlier + 1 and ann.history().entries[0].deed is :corrected
    expect ann.history().entries[0].numbers == ["(415) 555-0010", "Main (415) 555-0100"]
  })
}

test "a correction that's refused, or is to the same number, changes nothing" {
  play(() => {
    ann = mistyped()
    if each(false, true) { reject(coordinator("cora"), ann, [typo], "Not on the bill") }
    before = (ann.switchover(), ann.history().entries)
    expect ann.correct(typo, "+1 415 555 0101") fails e
      and e.message == "(415) 555-0101 is already on your list."
    for typed in ["415 555", "", "415 555 0100, 415 555 0103"] {
      expect ann.correct(typo, typed) fails e and e.message.starts_with("Enter one whole number.")
    }

    ann.correct(typo, "+1 415-555-0010")
    expect (ann.switchover(), ann.history().entries) == before
  })
}

test "correcting a rejected number sends it back for review" {
  play(() => {
    (ann, cora) = (mistyped(), coordinator("cora"))
    reject(cora, ann, [typo], "Not on the bill")
    ann.correct(typo, "415 555 0100")
    expect ann.number(0).review is :waiting and queued(cora).has(phone(0))
    accept(cora, ann, [0, 1, 2])
    expect ann.batch(0).holdups.is_empty()
    ann.schedule(0, 5)
  })
}

test "a correction can't take a number that's accepted for another business" {
  play(() => {
    cora = coordinator("cora")
    (ann, bo) = (batches_of("ann", cora, [2]), batches_of("bo", cora, [1], first: 9))
    ann.schedule(0, 5)
    ann.correct(0, "415 555 0109")
    expect ann.number(9).review is :waiting and ann.number(1).review is :accepted(_)
    expect (ann.batch(9).timing, ann.batch(9).canceled_day) == (:unscheduled, march(5))
    expect ann.history().entries[..2].map(entry => entry.deed)
      == [:canceled(march(5), ""), :corrected]
    expect accept(cora, ann, [9]) fails e and e.message.contains("already accepted for bo's")

    // The wrong number's acceptance has ended, so its real owner can have it.
    bo.correct(9, "415 555 0100")
    accept(cora, bo, [0])
  })
}

test "when a correction races an acceptance, just one is saved" {
  play(() => {
    (ann, cora) = (customer("ann", "Harbor Dental", ["Main"]), coordinator("cora"))
    correcting = Server.listing.correct(Seen.of(ann.number(0)), "415 555 0109")
    accepting = Server.reviews.accept(ann.submissions([0]), "")
    simulate(only: [], () => {
      replies = tasks.map_index(2, i => if i == 0 {
        ann.client.post_call(correcting)
      } else {
        cora.post_call(accepting)
      })

      expect replies.count(reply => reply.status() == 200) == 1
      expect ann.switchover().numbers().map(number => (number.phone, number.review)) == [
        if replies[0].status() == 200 { (phone(9), :waiting) } else { (phone(0), :accepted("")) },
      ]
    })
  })
}

// ## Through the page

test "a customer pastes numbers, mends a mistake, and needn't type the paperwork twice"
    with test_tabs {
  play(() => {
    ann = customer("ann", "Harbor Dental")
    tab = ann.open("/numbers")
    expect tab.is_visible("No numbers have been listed yet.")
    tab.click("Add numbers")
    tab.type("Numbers, one on each line", "415 555 0101, Fax\n555 0100, Main")
    tab.type("Current provider", "Bayline")
    tab.type("Account number", "88-204")
    tab.type("Name on the bill", "Harbor Dental LLC")
    tab.click("Send for review")
    expect tab.screen().contains("Line 2 has no whole number.")
    tab.type("Numbers, one on each line", "415 555 0101, Fax\n415 555 0100, Main")
    tab.click("Send for review")
    expect column(tab, 2) == ["(415) 555-0100", "(415) 555-0101"]
    expect column(tab, 3) == ["Main", "Fax"] and column(tab, 4) == ["In review", "In review"]

    tab.click("Add numbers")
    tab.type("Numbers, one on each line", "415 555 0102")
    tab.click("Send for review")
    expect ann.number(2).paperwork == papers
  })
}

const harbor = Paperwork { provider: "Bayline", holder: "Harbor LLC", account: "88" }
const labs = Paperwork { provider: "Coastal", holder: "Harbor Labs", account: "5" }

fn paperwork_in(tab: BrowserTab) -> List<Text> {
  ["Current provider", "Name on the bill", "Account number"].map(field => tab.value(field))
}

fn send_paperwork(tab: BrowserTab, paperwork: Paperwork) {
  tab.type("Current provider", paperwork.provider)
  tab.type("Name on the bill", paperwork.holder)
  tab.type("Account number", paperwork.account)
  tab.click("Send for review")
}

test "an open form keeps the paperwork that it suggested, and the next one suggests the latest"
    with test_tabs {
  play(() => {
    ann = customer("ann", "Harbor Dental")
    ann.list("415 555 0100, Main", harbor)
    tab = ann.open(each("", "/numbers"))
    tab.click("Add numbers")
    tab.type("Numbers, one on each line", "415 555 0300")
    tab.type("Account number", "89")
    wait(1m)

    other = ann.open("/numbers")
    if each(true, false) {
      other.click("Add numbers")
      other.type("Numbers, one on each line", "415 555 0400")
    } else {
      other.click("Change Main")
      other.click("Change paperwork")
    }

    send_paperwork(other, labs)
    wait(2m)
    expect paperwork_in(tab) == ["Bayline", "Harbor LLC", "89"]
    other.click("Add numbers")
    expect paperwork_in(other) == ["Coastal", "Harbor Labs", "5"]

    tab.click("Send for review")
    expect ann.number(200).paperwork == Paperwork { ..harbor, account: "89" }
    tab.click("Add numbers")
    expect paperwork_in(tab) == ["Bayline", "Harbor LLC", "89"]
  })
}

// Whatever is in the open form's fields.
fn entries_in(tab: BrowserTab) -> List<Text> {
  tab.screen().split('<').list()[1..].map(field => Text(field.cut('>').0))
}

test "nothing that's done elsewhere changes a field of an open form" with test_tabs {
  set_time_limit(5m)
  (screen, buttons): (Text, List<Text>) = each(
    ("", ["Add numbers"]),
    ("/numbers", ["Add numbers"]),
    ("", ["Fix Main"]),
    ("/numbers", ["Change Main", "Change paperwork"]),
    ("/numbers", ["Change Main", "Correct the number"]),
    ("/batches/{phone(0)}", ["Add a link"]),
  )
  play(() => {
    (ann, cora) = (customer("ann", "Harbor Dental", ["Main", "Fax"]), coordinator("cora"))
    reject(cora, ann, [0], "Wrong name")
    tab = ann.open(screen)
    for button in buttons { tab.click(button) }
    at_first = entries_in(tab)
    expect at_first.any(entry => entry.contains("Bayline") or entry.contains("555-0100"))
    for change in 0..7 {
      match change {
        0 => ann.list("{phone(2)}", labs)
        1 => ann.correct(1, "{phone(3)}")
        2 => ann.resend([0], harbor)
        3 => ann.rename(0, "Desk")
        4 => ann.link(2, 0)
        5 => accept(cora, ann, [0])
        else => ann.remove(3)
      }

      wait(1m)
      expect entries_in(tab) == at_first
    }
  })
}

test "an account number that can't be seen is refused at its field" with test_tabs {
  play(() => {
    ann = customer("ann", "Harbor Dental", ["Main"])
    tab = ann.open("/numbers")
    tab.click("Add numbers")
    tab.type("Numbers, one on each line", "415 555 0102")
    tab.type("Account number", each(" ", "\u{200b}"))
    tab.click("Send for review")
    expect ann.switchover().numbers().size == 1
    expect tab.texts(css(".field-error")) == ["Fill this in, with up to 100 characters."]
    expect tab.attribute(css("[name=account]"), "aria-invalid") == "true"
  })
}

test "paperwork that can't be seen is refused a field at a time, and before the list"
    with test_tabs {
  play(() => {
    tab = customer("ann", "Harbor Dental", ["Main", "Desk"]).open()
    tab.click("Add numbers")
    tab.type("Numbers, one on each line", "555")
    fields = ["Current provider", "Account number", "Name on the bill"]
    for field in fields { tab.type(field, "\u{200b}") }
    for field in fields {
      tab.click("Send for review")
      expect tab.texts(css(".field-error")) == ["Fill this in, with up to 100 characters."]
      expect tab.attribute(field, "aria-invalid") == "true"
      tab.type(field, "x")
    }

    tab.click("Send for review")
    expect tab.texts(css(".field-error")).map(error => Text(error.cut('.').0))
      == ["Line 1 has no whole number"]
  })
}

test "a number's name has up to 60 characters, and may be empty" with test_tabs {
  play(() => {
    ann = customer("ann", "Harbor Dental", ["Main", "Desk"])
    ann.link(0, 1)
    tab = ann.open("/batches/{phone(0)}")
    tab.click("Change Main")
    tab.click("Rename")
    tab.type(css("dialog input"), "x".repeat(61))
    tab.click("Save")
    expect tab.is_visible("Keep the name to 60 characters.") and ann.number(0).label == "Main"
    tab.type(css("dialog input"), "")
    tab.click("Save")
    expect tab.texts(css("h1")) == ["(415) 555-0100 + 1 more Held up"]
  })
}

test "a batch's screen has both notes, the history has the coordinator's, and neither is suggested"
    with test_tabs {
  play(() => {
    ann = customer("ann", "Harbor Dental", ["Main", "Desk"])
    wait(1m)
    ann.list("415 555 0102, Fax", Paperwork { ..papers, note: "Ask for billing" })
    coordinator("cora").send(Server.reviews.accept(ann.submissions([2]), "Checked by phone"))
    tab = ann.open("/batches/{phone(2)}")
    expect tab.is_visible("Customer's note: Ask for billing")
    expect tab.is_visible("Coordinator's note: Checked by phone")
    tab.click("History")
    expect tab.texts(css(".history q")) == ["Checked by phone"]
    tab.click("Numbers")
    tab.click("Add numbers")
    expect tab.value("Note for the coordinator (optional)") == ""
  })
}

test "numbers are added once, whatever the network does" with test_tabs {
  play(() => {
    ann = customer("ann", "Harbor Dental", ["Main"])
    tab = ann.open("/numbers")
    tab.click("Add numbers")
    tab.type("Numbers, one on each line", "415 555 0101")
    tab.set_network(each(:lost_request(1), :lost_reply(1), :repeat(5s)))
    tab.click("Send for review")
    wait(45s)
    expect column(tab, 2).size == 2 and not tab.is_visible("Send for review")
  })
}

test "a customer renames a number and removes another, which a coordinator isn't offered"
    with test_tabs {
  play(() => {
    ann = customer("ann", "Harbor Dental", ["Main", "Fax"])
    tab = ann.open("/numbers")
    tab.click("Change Fax")
    tab.click("Rename")
    tab.type(css("dialog input"), "Alarm")
    tab.click("Save")
    tab.click("Change Main")
    tab.click("Remove")
    tab.click("Remove number")
    expect column(tab, 3) == ["Alarm"]

    office = signed_in("admin").open_tab("/businesses/{ann.id}/numbers")
    expect office.is_visible("Alarm") and not office.is_visible("Change Alarm")
    expect not office.is_visible("Add numbers")
  })
}

fn type_correction(tab: BrowserTab, name: Str, typed: Str) {
  tab.click("Change {name}")
  tab.click("Correct the number")
  tab.type("The right number", typed)
}

test "a customer corrects a number in the table, after two refusals at its field" with test_tabs {
  play(() => {
    ann = mistyped()
    tab = ann.open("/numbers")
    type_correction(tab, "Main", "415 555")
    tab.click("Correct it")
    expect tab.texts(css(".field-error"))[0].starts_with("Enter one whole number.")
    tab.type("The right number", "+1 415 555 0101")
    tab.click("Correct it")
    expect tab.texts(css(".field-error")) == ["(415) 555-0101 is already on your list."]
    tab.type("The right number", "(415) 555-0100")
    tab.click("Correct it")
    expect column(tab, 2) == ["(415) 555-0100", "(415) 555-0101", "(415) 555-0102"]
    expect column(tab, 3) == ["Main", "Desk", "Fax"] and not tab.is_visible("Correct it")

    // The next form starts from its own number, and saving that does nothing.
    tab.click("Change Fax")
    tab.click("Correct the number")
    expect tab.value("The right number") == "(415) 555-0102"
    tab.click("Correct it")
    tab.click("History")
    expect tab.texts(css(".history p"))[0] == "ann corrected (415) 555-0010 to Main (415) 555-0100"
  })
}

test "a customer who corrects a number on its batch's page stays on that batch" with test_tabs {
  set_time_limit(5m)
  play(() => {
    ann = mistyped()
    tab = ann.open()
    tab.visit("/businesses/{ann.id}/batches/{phone(each(typo, 2))}")
    type_correction(tab, "Main", "+44 20 7946 0100")
    tab.click("Correct it")
    expect tab.texts(css(".box")).map(box => box.contains("+44 20 7946 0100"))
      == [true, false, false]
    expect tab.count(css(".wire")) == 3
      and tab.texts(css(".links li")) == [
        "Main +44 20 7946 0100 forwards to Desk (415) 555-0101",
        "Desk (415) 555-0101 forwards to Main +44 20 7946 0100",
        "Fax (415) 555-0102 rings with Main +44 20 7946 0100",
      ]

    ann.list("415 555 0010")
    expect ann.batch(typo).numbers.size == 1 and ann.batch(typo).links.is_empty()
    tab.reload()
    expect tab.texts(css("h1")) == ["Main + 2 more Held up"]
    tab.back()
    expect tab.address() == "/businesses/{ann.id}"
  })
}

test "a lone number stays on show as it's corrected, whatever the network does" with test_tabs {
  play(() => {
    ann = customer("ann", "Harbor Dental", ["Main"])
    tab = ann.open("/batches/{phone(0)}")
    type_correction(tab, "Main", "415 555 0109")
    tab.set_network(each(:late_reply(2s), :lost_request(1), :lost_reply(1), :repeat(5s)))
    tab.click("Correct it")
    for _ in 0..30 {
      expect tab.texts(css("h1")) == ["Main Held up"]
      wait(500ms)

      // Any later request is slow too, including those for the new address.
      tab.set_network(:late_reply(1s), optional: true)
    }

    expect tab.address().ends_with("/{phone(9)}") and ann.history().entries.size == 2
  })
}

test "a customer is told that a correction cancels the date, and isn't surprised by one"
    with test_tabs {
  play(() => {
    ann = batches_of("ann", coordinator("cora"), [2])
    tab = ann.open("/numbers")
    type_correction(tab, "B", "415 555 0109")
    expect tab.texts(css("dialog .warning")) == ["A corrected number needs another review."]
    ann.schedule(0, 5)
    tab.click("Correct it")
    expect tab.screen().contains("This has changed since you opened it")
    expect ann.number(1).timing == :scheduled(march(5))

    tab.click("Cancel")
    type_correction(tab, "B", "415 555 0109")
    expect tab.texts(css("dialog .warning"))
      == ["A corrected number needs another review, which cancels its batch's date."]
    tab.click("Correct it")
    expect column(tab, 4) == ["Accepted", "In review"]
  })
}
