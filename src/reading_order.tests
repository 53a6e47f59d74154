// Whatever someone types mustn't reorder what's around it. These scenes type the worst text into
// every field, and read every screen and mail. test/reading_order.py shows how Chromium draws it.
import test_tabs { BrowserTab, css }
import server/scenarios { TestClient, anonymous, checkpoint, last_as_reply, wait }
import ../share/numbers { Paperwork }
import ../share/samples { phone }
import ./account { mailed_code, signed_in }
import ./businesses
import ./helpers { Customer, call_off, record_move, reject }
import ./listing
import ./main { play }
import ./people
import ./reset
import ./reviews
import ./roles { Role }

with scenarios

// It tries to end an isolate and a paragraph, and then leaves an override and an isolate open.
const worst = "x\u{2069}א\u{2029}ب\u{202e}\u{2067}"

// Unicode lets nothing between U+2068 and U+2069 affect what's outside. So each letter that runs
// from right to left has to be in such a pair, with none of the app's own words or digits.
fn is_in_order(shown: Str) -> Bool {
  var is_isolated = false
  for c in shown.chars {
    is_allowed = match c {
      '\u{2068}' => not replace(edit is_isolated, true)
      '\u{2069}' => replace(edit is_isolated, false)
      'א' | 'ب' => is_isolated
      'x' | ' ' => true
      '\u{202e}' | '\u{2067}' | '\u{2029}' => false
      else => not is_isolated
    }

    if not is_allowed { return false }
  }

  not is_isolated
}

fn read(tab: BrowserTab) {
  // An address's domain was typed too.
  shown = tab.texts(css("body")).join(" ").replace("@example.com", "")
  expect shown.contains("א") and is_in_order(shown) and is_in_order(tab.title())
}

// Reads what a button opens, and closes it.
fn read_after(tab: BrowserTab, button: Str) {
  tab.click(button)
  read(tab)
  tab.press("escape")
}

fn worst_member(address: Str, role: Role) -> TestClient {
  since = checkpoint()
  signed_in("admin").send(Server.people.invite(worst, "{address}@example.com", role))
  anonymous().send(Server.reset.set_password(mailed_code(address, since), "a-password"))
  signed_in(address)
}

fn worst_customer(address: Str) -> Customer {
  client = worst_member(address, :customer)
  client.send(Server.businesses.set_up(worst))
  list = List.filled_by(6, n => "{phone(n)}, {worst}").join("\n")
  paperwork = Paperwork { provider: worst, holder: worst, account: worst, note: worst }
  _ = client.send(Server.listing.add(list, paperwork))
  Customer { id: client.send(Server.account.me()).id, client }
}

// 0100 forwards to 0101, which is rejected. 0102 is ready, 0103 is due, 0104 is scheduled and 0105
// waits. Another business lists them all too.
fn under_way() -> (Customer, Customer, TestClient) {
  (ann, bo, cora) =
    (worst_customer("ann"), worst_customer("bo"), worst_member("cora", :coordinator))
  ann.link(0, 1)
  cora.send(Server.reviews.accept(ann.submissions([0, 2, 3, 4]), worst))
  reject(cora, ann, [1], worst)
  ann.schedule(3, 1)
  ann.schedule(4, 5)
  (ann, bo, cora)
}

test "nothing that's typed reorders a customer's screens" with test_tabs {
  set_time_limit(5m)
  play(() => {
    (ann, _, _) = under_way()
    tab = ann.open()
    read(tab)
    read_after(tab, css(".stage-ready .batch-date button"))
    read_after(tab, css("[aria-label^=Fix]"))
    tab.click("Link numbers")
    for (field, digits) in [("This number", "0102"), ("That number", "0104")] {
      tab.type(field, digits)
      read(tab)
      tab.press("enter")
      expect tab.value(field).contains("א") and is_in_order(tab.value(field))
    }

    read_after(tab, "Add link")
    tab.visit("/businesses/{ann.id}/batches/{phone(0)}")
    read_after(tab, css(".links button"))
    for item in ["Rename", "Correct the number", "Change paperwork", "Remove"] {
      tab.click(css(".numbers li:first-child [aria-label^=Change]"))
      read_after(tab, item)
    }

    tab.click("Numbers")
    read_filter(tab, "Current provider")
    tab.click("History")
    tab.click(css("li:last-child summary"))
    read(tab)
  })
}

fn read_filter(tab: BrowserTab, column: Str) {
  tab.click("Filter by {column}")
  read(tab)
  tab.click(css("[popover] label", showing: "א"))
  read(tab)
  tab.press("escape")
}

test "nothing that's typed reorders a coordinator's screens" with test_tabs {
  set_time_limit(5m)
  play(() => {
    (ann, bo, cora) = under_way()
    cora.send(Server.people.invite(worst, "א@example.com", :customer))
    tab = cora.open_tab("/paperwork")
    read_filter(tab, "Customer")
    for path in ["/customers", "/people", "/businesses/{ann.id}", "/moves"] {
      tab.visit(path)
      read(tab)
    }

    read_after(tab, css("[aria-label^='Record move']"))
    read_after(tab, css("section:first-of-type [aria-label^='Call off']"))

    // Bo's 0100 is refused, since it's Ann's, and 0101 is accepted.
    for n in [0, 1] {
      tab.visit("/businesses/{bo.id}/batches/{phone(n)}")
      read_after(tab, css("[aria-label^=Reject]"))
      tab.click(css("[aria-label^=Accept]"))
      tab.click("Accept paperwork")
      expect tab.screen().contains("is already accepted for") == (n == 0)
      read(tab)
    }
  })
}

test "nothing that's typed reorders a mail" {
  play(() => {
    since = checkpoint()
    (ann, _, cora) = under_way()
    record_move(cora, ann, 3, 1)
    call_off(cora, ann, 4, worst)
    wait(1m)
    mails = since.outgoing_calls("MAIL ann@example.com").map(call => last_as_reply([call]).body)
    expect mails.count(mail => mail.contains("א")) == 4 and mails.all(mail => is_in_order(mail))
  })
}
