// When a business's dialogs stay open, and when they close, as things change behind them.
import test_tabs { BrowserTab, css, wait }
import server/scenarios
import ../share/numbers { Paperwork }
import ../share/samples { papers, phone }
import ./helpers { Customer, accept, column, coordinator, customer, record_move, reject }
import ./main { play }

with scenarios, test_tabs

const mains_batch = "/batches/14155550100"

// Main forwards to Desk.
fn harbor_dental() -> Customer {
  ann = customer("ann", "Harbor Dental", ["Main", "Desk"])
  ann.link(0, 1)
  ann
}

fn dialogs(tab: BrowserTab) -> List<Text> { tab.texts(css("dialog[open] h2")) }

fn choose_for_desk(tab: BrowserTab, item: Str) {
  tab.click("Change Desk")
  tab.click(item)
  expect dialogs(tab).size == 1
}

test "paperwork that's being fixed is kept when its number leaves the batch, and can be sent" {
  play(() => {
    ann = harbor_dental()
    reject(coordinator("cora"), ann, [1], "Wrong account")
    tab = ann.open(mains_batch)
    tab.click("Fix Desk")
    tab.type("Account number", "99-1")
    ann.unlink(0, 1)
    wait(5s)
    expect tab.texts(css("h1")) == ["Main Held up"] and tab.value("Account number") == "99-1"
    tab.click("Send for review")
    expect ann.number(1).paperwork == Paperwork { ..papers, account: "99-1" }
    expect ann.number(1).review is :waiting and dialogs(tab).is_empty()
  })
}

test "a correction stays open when its number is removed, and is then refused" {
  play(() => {
    ann = harbor_dental()
    tab = ann.open(each(mains_batch, "/numbers"))
    choose_for_desk(tab, "Correct the number")
    tab.type("The right number", "415 555 0109")
    ann.remove(1)
    wait(5s)
    tab.click("Correct it")
    expect tab.is_visible("(415) 555-0101 isn't on the list.")
    expect ann.switchover().numbers().map(number => number.phone) == [phone(0)]
  })
}

test "renaming and changing paperwork close when their number goes, and don't come back with it" {
  play(() => {
    ann = harbor_dental()
    tab = ann.open(each(mains_batch, "/numbers"))
    choose_for_desk(tab, each("Rename", "Change paperwork"))
    ann.remove(1)
    wait(5s)
    expect dialogs(tab).is_empty()
    ann.list("415 555 0101, Desk")
    ann.link(0, 1)
    wait(5s)
    expect tab.is_visible("Change Desk") and dialogs(tab).is_empty()
  })
}

type Departure = leaves_the_batch | leaves_the_search | moves

test "they also close when their number's menu goes for another reason, but a correction doesn't" {
  set_time_limit(5m)
  (item, departure) =
    (each("Rename", "Change paperwork", "Correct the number"), each(Departure.all))
  play(() => {
    ann = harbor_dental()
    tab = ann.open(if departure is :leaves_the_batch { mains_batch } else { "/numbers" })
    if departure is :leaves_the_search { tab.type("Search", "desk") }
    choose_for_desk(tab, item)
    match departure {
      :leaves_the_batch => ann.unlink(0, 1)
      :leaves_the_search => ann.rename(1, "Fax")
      :moves => {
        cora = coordinator("cora")
        accept(cora, ann, [0, 1])
        ann.schedule(0, 1)
        record_move(cora, ann, 0, 1)
      }
    }

    wait(5s)
    expect dialogs(tab).is_empty() == (item != "Correct the number")
  })
}

test "renaming follows a name that's changed elsewhere, and saves over that one" {
  play(() => {
    ann = harbor_dental()
    tab = ann.open(each(mains_batch, "/numbers"))
    choose_for_desk(tab, "Rename")
    ann.rename(1, "Fax")
    wait(5s)
    expect dialogs(tab) == ["Rename Fax (415) 555-0101"] and tab.value(css("dialog input")) == "Fax"
    tab.type(css("dialog input"), "Alarm")
    tab.click("Save")
    expect ann.number(1).label == "Alarm" and dialogs(tab).is_empty()
  })
}

test "the selection is cleared when its own paperwork is sent, and not by another dialog" {
  play(() => {
    tab = harbor_dental().open("/numbers")
    tab.click(css("tbody tr:nth-child(1) input"))
    choose_for_desk(tab, "Change paperwork")
    tab.type("Account number", "99-1")
    tab.click("Send for review")
    tab.click("Change their paperwork")
    expect dialogs(tab) == ["Paperwork for Main (415) 555-0100"]
    tab.click("Send for review")
    expect column(tab, 8) == ["88-204", "99-1"] and not tab.is_visible("Change their paperwork")
  })
}

test "a changed row is unselected behind any dialog but the one for the selection" {
  buttons: List<Text> =
    each(["Change their paperwork"], ["Add numbers"], ["Change Desk", "Correct the number"])
  play(() => {
    ann = harbor_dental()
    tab = ann.open("/numbers")
    tab.click(css("tbody tr:nth-child(1) input"))
    for button in buttons { tab.click(button) }
    ann.rename(0, "Front")
    wait(2s)
    expect dialogs(tab).size == 1
    expect tab.is_checked(css("tbody tr:nth-child(1) input"))
      == (buttons == ["Change their paperwork"])
  })
}

test "a link that's saved after its dialog was dismissed closes only some of those opened since" {
  (screen, buttons, stays): (Text, List<Text>, Bool) = each(
    ("", ["Link numbers", "Add numbers"], true),
    (mains_batch, ["Add a link", "Change Desk", "Correct the number"], true),
    (mains_batch, ["Add a link", "Change Desk", "Change paperwork"], true),
    (mains_batch, ["Add a link", "Fix Desk"], false),
  )
  play(() => {
    ann = harbor_dental()
    reject(coordinator("cora"), ann, [1], "Wrong account")
    tab = ann.open(screen)
    tab.click(buttons[0])
    for (field, name) in [("This number", "desk"), ("That number", "main")] {
      tab.type(field, name)
      tab.press("enter")
    }

    tab.set_network(:offline)
    tab.click("Add link")
    tab.press("escape")
    for button in buttons[1..] { tab.click(button) }
    expect dialogs(tab).size == 1 and ann.batch(0).links.size == 1
    tab.set_network(:ok)
    wait(1m)
    expect ann.batch(0).links.size == 2 and dialogs(tab).is_empty() != stays
  })
}
