import test_tabs { css }
import server/scenarios
import ./helpers { accept, column, coordinator, customer, record_move, reject }
import ./main { play }

test "a coordinator sees how far along each customer is, and opens one" with scenarios, test_tabs {
  play(() => {
    office = coordinator("cy").open_tab("/customers")
    expect office.is_visible("No customer has set up a business yet.")

    ann = customer("ann", "Harbor Dental", List.filled_by(8, n => "Desk {n}"))
    (bo, cora) = (customer("bo", "Bo's Bikes"), coordinator("cora"))
    accept(cora, ann, [0, 1, 2])
    reject(cora, ann, [3, 4], "Wrong name")
    for (n, day) in [(0, 1), (1, 9), (2, 4)] { ann.schedule(n, day) }
    record_move(cora, ann, 0, 1)
    office.reload()
    expect List.filled_by(6, n => column(office, n + 1)) == [
      ["Bo's Bikes", "Harbor Dental"],
      ["bo", "ann"],
      ["0", "3"],
      ["0", "2"],
      ["", "Mar 4, 2027"],
      ["0 of 0", "1 of 8"],
    ]

    office.click("Harbor Dental")
    expect office.texts(css("h1")) == ["Harbor Dental"] and not office.is_visible("Link numbers")
    expect bo.client.send(Server.customers.list()) fails e and e.kind is :forbidden
  })
}
