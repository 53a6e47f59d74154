import test_tabs { css, open_tab }
import server/scenarios { anonymous }
import ./account { join_by_form, joined, signed_in }
import ./helpers { customer }
import ./main { play }

with scenarios

test "a new customer names their business, and a sign-out clears every tab" with test_tabs {
  play(() => {
    tab = open_tab("/")
    join_by_form(tab, "ann")
    tab.type("Business name", " ")
    tab.click("Get started")
    expect tab.is_visible("Enter a name of up to 100 characters.")
    tab.type("Business name", "Harbor Dental")
    tab.click("Get started")
    expect tab.texts(css("h1")) == ["Harbor Dental"]

    other = open_tab("/")
    other.click("Account menu")
    other.click("Sign out")
    expect tab.is_visible("Sign in") and not tab.is_visible("Harbor Dental")
  })
}

test "a customer renames their business, and keeps its numbers and links" with test_tabs {
  play(() => {
    ann = customer("ann", "Harbor Dentl", ["Main", "Fax"])
    ann.link(0, 1)
    tab = ann.client.open_tab("/account")
    tab.type("Business name", "Harbor Dental")
    tab.click("Rename")
    expect ann.switchover().name == "Harbor Dental" and ann.number(0).label == "Main"
    expect ann.batch(0).links.size == 1
  })
}

test "a business's name that can't be seen is refused like an empty one" with test_tabs {
  play(() => {
    tab = joined("ann").open_tab("/")
    tab.type("Business name", "\u{3164}")
    tab.click("Get started")
    expect tab.texts(css(".field-error")) == ["Enter a name of up to 100 characters."]

    bo = customer("bo", "Bo's Bikes")
    account = bo.client.open_tab("/account")
    account.type("Business name", each("\u{200e}", "\u{ad}"))
    account.click("Rename")
    expect account.texts(css(".form-error")) == ["Enter a name of up to 100 characters."]
    expect bo.switchover().name == "Bo's Bikes"
  })
}

test "a business's name has up to 100 characters, however many bytes they take" with test_tabs {
  play(() => {
    ann = customer("ann", "Harbor Dental")
    tab = ann.client.open_tab("/account")
    tab.type("Business name", "電".repeat(100))
    tab.click("Rename")
    tab.type("Business name", each("電".repeat(101), "\u{a0}"))
    tab.click("Rename")
    expect tab.is_visible("Enter a name of up to 100 characters.")
    expect ann.switchover().name == "電".repeat(100)
  })
}

test "a customer has one business, and a coordinator has none" {
  play(() => {
    ann = joined("ann")
    ann.send(Server.businesses.set_up("Harbor Dental"))
    expect ann.send(Server.businesses.set_up("Another")) fails e
      and e.message == "You've already set up your business."
    expect signed_in("admin").send(Server.businesses.set_up("Mine")) fails e
      and e.kind is :forbidden
  })
}

test "only its customer and coordinators can open a business" {
  play(() => {
    ann = joined("ann")
    ann.send(Server.businesses.set_up("Harbor Dental"))
    opening = Server.businesses.get(ann.send(Server.account.me()).id)
    expect ann.send(opening).is_mine
    expect not signed_in("admin").send(opening).is_mine
    expect joined("bo").send(opening) fails e and e.kind is :not_found
    expect anonymous().send(opening) fails e and e.kind is :signed_out
  })
}
