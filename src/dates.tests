import server/scenarios { wait }
import ./account { signed_in }
import ./calendar
import ./helpers { accept, coordinator, customer, reject }
import ./main { play }
import ./plan { march }

with scenarios

test "a date can't be picked from a screen that missed a rejection" {
  play(() => {
    (ann, cora) = (customer("ann", "Harbor Dental", ["Main"]), coordinator("cora"))
    accept(cora, ann, [0])
    picking = Server.dates.pick(ann.outline(0), march(5))
    reject(cora, ann, [0], "Wrong name")
    expect ann.client.send(picking) fails e
      and e.message == "That batch is held up by (415) 555-0100, which isn't accepted."
  })
}

test "a coordinator can't pick a customer's date" {
  play(() => {
    (ann, cora) = (customer("ann", "Harbor Dental", ["Main"]), coordinator("cora"))
    accept(cora, ann, [0])
    expect cora.send(Server.dates.pick(ann.outline(0), march(5))) fails e and e.kind is :forbidden
  })
}

test "a late cancellation doesn't take away a newer date" {
  play(() => {
    ann = customer("ann", "Harbor Dental", ["Main"])
    accept(coordinator("cora"), ann, [0])
    ann.schedule(0, 5)
    late = Server.dates.cancel(ann.outline(0))
    ann.schedule(0, 9)
    expect ann.client.send(late) fails e and e.code == "changed_elsewhere"
    ann.client.send(Server.dates.cancel(ann.outline(0)))
    expect ann.batch(0).timing is :unscheduled and ann.batch(0).canceled_day == march(9)
  })
}

test "a day has passed when it has in the provider's time zone, which only an admin sets" {
  play(() => {
    (ann, cora, admin) =
      (customer("ann", "Harbor Dental", ["Main"]), coordinator("cora"), signed_in("admin"))
    accept(cora, ann, [0])
    wait(16h)
    expect ann.schedule(0, 1) fails e and e.message == "That date has passed."

    setting = Server.calendar.set_time_zone("America/Los_Angeles")
    expect cora.send(setting) fails e and e.kind is :forbidden
    expect admin.send(Server.calendar.set_time_zone("Mars")) fails e and e.kind is :invalid
    admin.send(setting)
    expect ann.client.send(Server.calendar.today()) == march(1)
    ann.schedule(0, 1)
  })
}
