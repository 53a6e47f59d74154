import test_tabs { css, open_tab }
import server/scenarios { anonymous }
import ./account { join_by_form, joined, signed_in }
import ./main { play }

with scenarios

test "a new customer names their business, and a sign-out clears every tab" with test_tabs {
  play(() => {
    tab = open_tab("/")
    join_by_form(tab, "ann")
    tab.type("Business name", " ")
    tab.click("Get started")
    expect tab.is_visible("Enter a name of up to 100 characters.")
    tab.type("Business name", "Harbor Dental")
    tab.click("Get started")
    expect tab.texts(css("h1")) == ["Harbor Dental"]

    other = open_tab("/")
    other.click("Account menu")
    other.click("Sign out")
    expect tab.is_visible("Sign in") and not tab.is_visible("Harbor Dental")
  })
}

test "a customer has one business, and a coordinator has none" {
  play(() => {
    ann = joined("ann")
    ann.send(Server.businesses.set_up("Harbor Dental"))
    expect ann.send(Server.businesses.set_up("Another")) fails e
      and e.message == "You've already set up your business."
    expect signed_in("admin").send(Server.businesses.set_up("Mine")) fails e
      and e.kind is :forbidden
  })
}

test "only its customer and coordinators can open a business" {
  play(() => {
    ann = joined("ann")
    ann.send(Server.businesses.set_up("Harbor Dental"))
    opening = Server.businesses.get(ann.send(Server.account.me()).id)
    expect ann.send(opening).is_mine
    expect not signed_in("admin").send(opening).is_mine
    expect joined("bo").send(opening) fails e and e.kind is :not_found
    expect anonymous().send(opening) fails e and e.kind is :signed_out
  })
}
