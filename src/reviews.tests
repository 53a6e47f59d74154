import server/scenarios
import ../share/numbers { Paperwork }
import ./account { signed_in }
import ./helpers { accept, coordinator, customer, reject }
import ./listing
import ./main { play }
import ./people
import ./plan { papers, phone }

with scenarios

test "a rejected number leaves the queue, and comes back when it's resent" {
  play(() => {
    (ann, cora) = (customer("ann", "Harbor Dental", ["Main", "Fax", "Alarm"]), coordinator("cora"))
    accept(cora, ann, [0])
    reject(cora, ann, [1], "Wrong name")
    expect cora.send(Server.reviews.queue()).map(item => item.submission.number.label) == ["Alarm"]
    expect ann.number(1).review == :rejected("Wrong name")

    // The accepted number's paperwork is the same, so it stays accepted.
    ann.client.send(Server.listing.resend(Seen.of([ann.number(0), ann.number(1)]), papers))
    expect cora.send(Server.reviews.queue()).map(item => item.submission.number.label)
      == ["Fax", "Alarm"]
  })
}

test "nothing is accepted if any of it has changed since the coordinator saw it" {
  play(() => {
    (ann, bo) = (customer("ann", "Harbor Dental", ["Main"]), customer("bo", "Bo's Bikes", ["Shop"]))
    seen = Seen.of(ann.submissions([0]).value + bo.submissions([0]).value)
    bo.client.send(Server.listing.resend(Seen.of([bo.number(0)]), Paperwork {
      ..papers,
      holder: "Mal",
    }))

    expect coordinator("cora").send(Server.reviews.accept(seen, "")) fails e
      and e.code == "changed_elsewhere"
    expect ann.number(0).review is :waiting and bo.number(0).review is :waiting
  })
}

test "a late acceptance doesn't undo a colleague's rejection, even after a resend" {
  play(() => {
    (ann, cora) = (customer("ann", "Harbor Dental", ["Main"]), coordinator("cora"))
    late = Server.reviews.accept(ann.submissions([0]), "")
    reject(coordinator("cy"), ann, [0], "Wrong name")
    expect cora.send(late) fails e and e.code == "changed_elsewhere"
    ann.client.send(Server.listing.resend(Seen.of([ann.number(0)]), papers))
    expect cora.send(late) fails e and e.code == "changed_elsewhere"
  })
}

test "a customer can't accept their own paperwork, even once they're made a coordinator" {
  play(() => {
    ann = customer("ann", "Harbor Dental", ["Main"])
    expect accept(ann.client, ann, [0]) fails e and e.kind is :forbidden
    signed_in("admin").send(Server.people.set_role(ann.id, :coordinator))
    expect accept(ann.client, ann, [0]) fails e and e.message.starts_with("Another coordinator")
    expect ann.client.send(Server.reviews.queue()).is_empty()
  })
}

test "a coordinator is told when two businesses list the same number" {
  play(() => {
    (ann, bo) =
      (customer("ann", "Harbor Dental", ["Main", "Fax"]), customer("bo", "Bo's Bikes", ["Shop"]))
    cora = coordinator("cora")
    expect cora.send(Server.reviews.queue()).map(item => item.is_contested) == [true, false, true]
    expect cora.send(Server.reviews.rivals(ann.id))
      == [Rival { phone: phone(0), business_id: bo.id, business: "Bo's Bikes" }]
    expect ann.client.send(Server.reviews.rivals(ann.id)) fails e and e.kind is :forbidden
  })
}
