import test_tabs { css, wait }
import server/scenarios
import ./account { signed_in }
import ./helpers { column, customer }
import ./main { play }
import ./plan { papers, phone }

with scenarios

test "a list that has a number which is already there adds nothing" {
  play(() => {
    ann = customer("ann", "Harbor Dental", ["Main"])
    expect ann.client.send(Server.listing.add("415 555 0101\n415 555 0100", papers)) fails e
      and e.message == "(415) 555-0100 is already on your list."
    expect ann.switchover().numbers().map(number => number.label) == ["Main"]
  })
}

test "a number is renamed and removed, but not from a screen that's behind" {
  play(() => {
    ann = customer("ann", "Harbor Dental", ["Main", "Fax"])
    seen = ann.number(1)
    _ = ann.client.send(Server.listing.rename(phone(1), Edit.of("Fax", "Alarm")))
    expect ann.client.send(Server.listing.rename(phone(1), Edit.of("Fax", "Old fax"))) fails _
    expect ann.client.send(Server.listing.remove(Seen.of(seen))) fails e
      and e.code == "changed_elsewhere"
    ann.client.send(Server.listing.remove(Seen.of(ann.number(0))))
    expect ann.switchover().numbers().map(number => number.label) == ["Alarm"]
  })
}

test "nobody else can change a customer's list" {
  play(() => {
    (ann, bo) = (customer("ann", "Harbor Dental", ["Main"]), customer("bo", "Bo's Bikes"))
    removing = Server.listing.remove(Seen.of(ann.number(0)))
    expect bo.client.send(removing) fails e and e.kind is :not_found
    expect signed_in("admin").send(removing) fails e and e.kind is :forbidden
    expect ann.switchover().numbers().size == 1
  })
}

test "each required field has to show something, and is then kept as it was typed" {
  text = each("\u{200e} \u{2069}", "\u{200e}88\u{200b} ")
  paperwork = each(
    Paperwork { ..papers, provider: text },
    Paperwork { ..papers, holder: text },
    Paperwork { ..papers, account: text },
  )
  play(() => {
    ann = customer("ann", "Harbor Dental", ["Main"])
    statuses = [
      ann.client.post_call(Server.listing.resend(Seen.of([ann.number(0)]), paperwork)).status(),
      ann.client.post_call(Server.listing.add("415 555 0101", paperwork)).status(),
    ]
    saved = ann.switchover().numbers().map(number => number.paperwork)
    if text.contains("88") {
      expect statuses == [200, 200] and saved == [paperwork, paperwork]
    } else {
      expect statuses == [400, 400] and saved == [papers]
    }
  })
}

// ## Through the page

test "a customer pastes numbers, mends a mistake, and needn't type the paperwork twice"
    with test_tabs {
  play(() => {
    ann = customer("ann", "Harbor Dental")
    tab = ann.open("/numbers")
    expect tab.is_visible("No numbers have been listed yet.")
    tab.click("Add numbers")
    tab.type("Numbers, one on each line", "415 555 0101, Fax\n555 0100, Main")
    tab.type("Current provider", "Bayline")
    tab.type("Account number", "88-204")
    tab.type("Name on the bill", "Harbor Dental LLC")
    tab.click("Send for review")
    expect tab.screen().contains("Line 2 has no whole number.")
    tab.type("Numbers, one on each line", "415 555 0101, Fax\n415 555 0100, Main")
    tab.click("Send for review")
    expect column(tab, 2) == ["(415) 555-0100", "(415) 555-0101"]
    expect column(tab, 3) == ["Main", "Fax"] and column(tab, 4) == ["In review", "In review"]

    tab.click("Add numbers")
    tab.type("Numbers, one on each line", "415 555 0102")
    tab.click("Send for review")
    expect ann.number(2).paperwork == papers
  })
}

test "an account number that can't be seen is refused at its field" with test_tabs {
  play(() => {
    ann = customer("ann", "Harbor Dental", ["Main"])
    tab = ann.open("/numbers")
    tab.click("Add numbers")
    tab.type("Numbers, one on each line", "415 555 0102")
    tab.type("Account number", each(" ", "\u{200b}"))
    tab.click("Send for review")
    expect ann.switchover().numbers().size == 1
    expect tab.texts(css(".field-error")) == ["Fill this in, with up to 100 characters."]
    expect tab.attribute(css("[name=account]"), "aria-invalid") == "true"
  })
}

test "numbers are added once, whatever the network does" with test_tabs {
  play(() => {
    ann = customer("ann", "Harbor Dental", ["Main"])
    tab = ann.open("/numbers")
    tab.click("Add numbers")
    tab.type("Numbers, one on each line", "415 555 0101")
    tab.set_network(each(:lost_request(1), :lost_reply(1), :repeat(5s)))
    tab.click("Send for review")
    wait(45s)
    expect column(tab, 2).size == 2 and not tab.is_visible("Send for review")
  })
}

test "a customer renames a number and removes another, which a coordinator isn't offered"
    with test_tabs {
  play(() => {
    ann = customer("ann", "Harbor Dental", ["Main", "Fax"])
    tab = ann.open("/numbers")
    tab.click("Change Fax")
    tab.click("Rename")
    tab.type(css("dialog input"), "Alarm")
    tab.click("Save")
    tab.click("Change Main")
    tab.click("Remove")
    tab.click("Remove number")
    expect column(tab, 3) == ["Alarm"]

    office = signed_in("admin").open_tab("/businesses/{ann.id}/numbers")
    expect office.is_visible("Alarm") and not office.is_visible("Change Alarm")
    expect not office.is_visible("Add numbers")
  })
}
