import server/scenarios
import ./account { signed_in }
import ./helpers { customer }
import ./main { play }
import ./plan { papers, phone }

with scenarios

test "a list that has a number which is already there adds nothing" {
  play(() => {
    ann = customer("ann", "Harbor Dental", ["Main"])
    expect ann.client.send(Server.listing.add("415 555 0101\n415 555 0100", papers)) fails e
      and e.message == "(415) 555-0100 is already on your list."
    expect ann.switchover().numbers().map(number => number.label) == ["Main"]
  })
}

test "a number is renamed and removed, but not from a screen that's behind" {
  play(() => {
    ann = customer("ann", "Harbor Dental", ["Main", "Fax"])
    seen = ann.number(1)
    _ = ann.client.send(Server.listing.rename(phone(1), Edit.of("Fax", "Alarm")))
    expect ann.client.send(Server.listing.rename(phone(1), Edit.of("Fax", "Old fax"))) fails _
    expect ann.client.send(Server.listing.remove(Seen.of(seen))) fails e
      and e.code == "changed_elsewhere"
    ann.client.send(Server.listing.remove(Seen.of(ann.number(0))))
    expect ann.switchover().numbers().map(number => number.label) == ["Alarm"]
  })
}

test "nobody else can change a customer's list" {
  play(() => {
    (ann, bo) = (customer("ann", "Harbor Dental", ["Main"]), customer("bo", "Bo's Bikes"))
    removing = Server.listing.remove(Seen.of(ann.number(0)))
    expect bo.client.send(removing) fails e and e.kind is :not_found
    expect signed_in("admin").send(removing) fails e and e.kind is :forbidden
    expect ann.switchover().numbers().size == 1
  })
}
