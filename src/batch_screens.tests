// A business's first screen, which has a card for each batch, and a batch's own screen.
import test_tabs { css }
import server/scenarios { wait }
import ../share/samples { forward }
import ./helpers { accept, cards, column, coordinator, customer, record_move, reject }
import ./main { play }

with scenarios

// ## All the batches

test "the first screen counts each stage's numbers, and names just what holds up each batch"
    with test_tabs {
  play(() => {
    labels: List<Text> = [
      "Main", "Desk", "Billing", "Night", "Spare", "Sales", "Sales 2", "Fax", "Alarm", "Lift",
    ]
    (ann, cora) = (customer("ann", "Harbor Dental", labels), coordinator("cora"))
    for (from, to) in [(0, 1), (1, 2), (3, 2), (5, 6)] { ann.link(from, to) }
    accept(cora, ann, [0, 1, 5, 6, 7, 8, 9])
    reject(cora, ann, [3], "Wrong name")
    ann.schedule(8, 5)
    ann.schedule(9, 1)
    record_move(cora, ann, 9, 1)

    tab = ann.client.open_tab("/")
    expect tab.is_visible("1 of 10 numbers moved")
    expect tab.texts(css(".stage header small"))
      == ["5 numbers", "3 numbers", "1 number", "1 number"]
    expect cards(tab, "held_up") == ["Main + 3 more", "Spare"]
    expect cards(tab, "ready") == ["Sales + 1 more", "Fax"]
    expect cards(tab, "scheduled") == ["Alarm"] and cards(tab, "moved") == ["Lift"]
    expect tab.texts(css("article:first-of-type .holdup strong")) == ["Night", "Billing"]
    expect tab.texts(css(".stage-held_up .chips .accepted")) == ["Main", "Desk"]
    expect tab.texts(css("article:first-of-type .holdup p"))
      == ["Rejected: Wrong name", "Waiting for the coordinator's review"]

    shares = ["held_up", "ready", "scheduled", "moved"].map(
      stage => tab.attribute(css(".progress-bar .stage-{stage}"), "style") else ""
    )
    expect shares == [5, 3, 1, 1].map(share => "flex-grow: {share};")

    tab.click("Fix Night")
    tab.click("Send for review")
    expect not tab.is_visible("Fix Night") and ann.number(3).review is :waiting

    tab.click("Numbers")
    expect column(tab, 4)[6..] == ["Accepted", "Accepted", "Scheduled", "Moved"]
    expect column(tab, 5)[3..6] == ["Main + 3 more", "By itself", "Sales + 1 more"]
    expect column(tab, 6)[7..] == ["", "Mar 5, 2027", "Mar 1, 2027"]
  })
}

test "a lone number that's held up is named once on its card, with its digits" with test_tabs {
  play(() => {
    ann = customer("ann", "Harbor Dental", ["Fax", ""])
    reject(coordinator("cora"), ann, [0], "Wrong name")
    tab = ann.open()
    expect tab.texts(css(".batch :is(h3, strong, .digits, .holdup p)")) == [
      "Fax", "(415) 555-0100", "Rejected: Wrong name",
      "(415) 555-0101", "Waiting for the coordinator's review",
    ]
    expect tab.is_visible("Fix Fax")
  })
}

test "a batch with many holdups names a few on its card, and all on its screen" with test_tabs {
  play(() => {
    ann = customer("ann", "Harbor Dental", List.filled_by(9, n => "Desk {n}"))
    for n in 1..9 { ann.link(0, n, :rings) }
    tab = ann.open()
    expect tab.count(css(".holdup")) == 3 and tab.texts(css(".chips li")).last() == "+1"
    tab.click("See all 9")
    tab.click("Show all 9")
    expect tab.texts(css(".holdup strong")) == List.filled_by(9, n => "Desk {n}")
  })
}

test "a long section shows the rest of its batches when it's asked to" with test_tabs {
  play(() => {
    tab = customer("ann", "Harbor Dental", List.filled_by(13, n => "Desk {n}")).open()
    expect cards(tab, "held_up").size == 12
    tab.click("Show all 13")
    expect cards(tab, "held_up").size == 13
  })
}

// ## One batch

test "a batch's screen draws and lists its own numbers and links, and a link can be removed"
    with test_tabs {
  play(() => {
    ann = customer("ann", "Harbor Dental", ["Main", "Desk", "Night", "Fax", "Old fax"])
    ann.link(4, 3)
    ann.link(0, 1, :rings)
    ann.link(2, 1)
    accept(coordinator("cora"), ann, [0, 1])
    tab = ann.open()
    tab.click("Main + 2 more")
    expect tab.texts(css(".holdup strong")) == ["Night"]
    expect tab.texts(css(".box.accepted .name")) == ["Main", "Desk"]
      and tab.texts(css(".box.waiting .name")) == ["Night"]
    expect tab.attribute(css(".wire.forwards"), "d")
      == "M536 48 L524 48 C496 48 496 48 468 48 L456 48"
    expect tab.texts(css(".numbers .badge")) == ["Accepted", "Accepted", "In review"]
    expect tab.texts(css(".links li div")) == [
      "Main (415) 555-0100 rings with Desk (415) 555-0101",
      "Night (415) 555-0102 forwards to Desk (415) 555-0101",
    ]

    tab.click("Remove Night (415) 555-0102 forwards to Desk (415) 555-0101")
    tab.click("Remove link")
    expect tab.texts(css("h1")) == ["Main + 1 more Ready for a date"]
    tab.visit("/businesses/{ann.id}/batches/14155550199")
    expect tab.texts(css("h1")) == ["(415) 555-0199 isn't on the list"]
  })
}

test "on a phone, a batch's map starts at its lead, and large enough to read" with test_tabs {
  (size, is_chain) = each((2, true), (50, true), (12, false))
  set_time_limit(5m)
  play(() => {
    ann = customer("ann", "Harbor Dental", List.filled_by(size, n => "Desk {n}"))
    for n in 1..size {
      ann.link(if is_chain { n - 1 } else { 0 }, n)
    }

    tab = ann.open()
    tab.resize(390, 800)
    tab.click("Desk 0 + {size - 1} more")
    wait(1s)

    // A box is 52 high at a scale of 1, where its smallest text is 11.
    (frame, lead) =
      (tab.bounding_box(css(".call-map > div")), tab.bounding_boxes(css(".box rect"))[0])
    expect 11.0 * lead.height / 52.0 >= 12.0
    expect frame.x <= lead.x and lead.x + lead.width <= frame.x + frame.width
    expect frame.y <= lead.y and lead.y + lead.height <= frame.y + frame.height
    expect not tab.overflows_horizontally(css("html"))
  })
}

test "links to numbers that share a name can be told apart, and the right one removed"
    with test_tabs {
  play(() => {
    ann = customer("ann", "Harbor Dental", ["Main", "Desk", "Desk"])
    ann.link(0, 1)
    ann.link(0, 2)
    tab = ann.open("/batches/14155550100")
    words = "Main (415) 555-0100 forwards to Desk (415) 555-0102"
    tab.click("Remove {words}")
    expect tab.is_visible("Remove “{words}”?")
    tab.click("Remove link")
    expect ann.batch(0).links == [forward(0, 1)]
  })
}

test "a coordinator who rejects a scheduled number is warned, and the date goes" with test_tabs {
  play(() => {
    (ann, cora) = (customer("ann", "Harbor Dental", ["Main", "Desk"]), coordinator("cora"))
    ann.link(0, 1)
    accept(cora, ann, [0, 1])
    ann.schedule(0, 5)
    office = cora.open_tab("/businesses/{ann.id}/batches/14155550101")
    expect not office.is_visible("Add a link")
      and not office.is_visible("Remove Main (415) 555-0100 forwards to Desk (415) 555-0101")
    office.click("Reject Desk")
    expect office.is_visible("This cancels its batch's move on Fri, Mar 5, 2027.")
    office.type("Reason, which the customer will see", "The account is locked")
    office.click("Reject paperwork")
    expect office.texts(css("h1")) == ["Main + 1 more Held up"]
    expect office.is_visible("The move on Mar 5 was canceled") and not office.is_visible("Fix Desk")
  })
}
