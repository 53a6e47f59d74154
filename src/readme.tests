// The example in README.md, a step at a time. If this has to change, so does that.
import test_tabs { css, open_tab, wait }
import server/scenarios { checkpoint, last_as_reply }
import ./account { join_by_form, sign_in_by_form }
import ./helpers { cards }
import ./main { play }

with scenarios, test_tabs

test "README's example takes two linked numbers from a paste to a recorded move" {
  set_time_limit(5m)
  play(() => {
    (tab, office) = (open_tab("/"), open_tab("/", browser: "office"))
    join_by_form(tab, "ann")
    tab.type("Business name", "Harbor Dental")
    tab.click("Get started")

    tab.click("Add numbers")
    tab.type(
      "Numbers, one on each line",
      "415 555 0100, Main\n415 555 0101, Desk\n415 555 0102, Fax",
    )
    tab.type("Current provider", "Bayline")
    tab.type("Account number", "88-204")
    tab.type("Name on the bill", "Harbor Dental LLC")
    tab.click("Send for review")
    expect cards(tab, "held_up") == ["Main", "Desk", "Fax"]
    expect tab.texts(css(".holdup p")) == List.filled(3, "Waiting for the coordinator's review")

    tab.click("Link numbers")
    for (field, name) in [("This number", "Main"), ("That number", "Desk")] {
      tab.type(field, name)
      tab.press("enter")
    }

    tab.click("Add link")
    expect cards(tab, "held_up") == ["Main + 1 more", "Fax"]
    expect tab.texts(css(".holdup strong")) == ["Main", "Desk"]

    since = checkpoint()
    sign_in_by_form(office, "admin", "a-password")
    expect office.is_visible("3 numbers wait for a review.")
    office.click("Select all rows shown")
    office.click("Accept selected")
    office.click("Accept paperwork")
    expect office.is_visible("You're all caught up.")
    wait(1m)
    expect cards(tab, "ready") == ["Main + 1 more", "Fax"]
    expect last_as_reply(since.outgoing_calls("MAIL ann@example.com")).body
      .starts_with("You can now pick a date for Main")

    tab.click("Pick a date for Main + 1 more")
    tab.click(css("[aria-current=date]"))
    tab.click("Schedule")
    tab.click("Schedule and lock")
    expect cards(tab, "scheduled") == ["Main + 1 more"]
    expect tab.screen().contains("Locked, because its day has come.")

    office.click("Moves")
    expect office.is_visible("2 numbers are due.")
    office.click("Record move for Main + 1 more")
    expect office.texts(css(".moving strong")) == ["Main", "Desk"]
    office.click("Record the move")
    wait(1m)
    expect cards(tab, "moved") == ["Main + 1 more"] and cards(tab, "ready") == ["Fax"]
    expect tab.is_visible("2 of 3 numbers moved")
    expect last_as_reply(since.outgoing_calls("MAIL ann@example.com")).body.contains("moved on")
    tab.click("History")
    expect tab.count(css(".history p")) == 5
  })
}
