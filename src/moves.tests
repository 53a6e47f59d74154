import server/scenarios { wait }
import ./helpers { accept, coordinator, customer, record_move }
import ./main { play }
import ./plan { march }

with scenarios

test "only a coordinator records a move, once, and not before its day" {
  play(() => {
    (ann, cora) = (customer("ann", "Harbor Dental", ["Main"]), coordinator("cora"))
    accept(cora, ann, [0])
    ann.schedule(0, 2)
    expect record_move(cora, ann, 0, 2) fails e and e.message.contains("isn't due")
    wait(24h)
    expect record_move(ann.client, ann, 0, 2) fails e and e.kind is :forbidden
    record_move(cora, ann, 0, 2)
    expect ann.number(0).timing == :moved(march(2)) and cora.send(Server.moves.agenda()).is_empty()
    expect record_move(cora, ann, 0, 2) fails e and e.message.contains("already moved")
  })
}

test "a move isn't recorded if the customer has just put it off" {
  play(() => {
    (ann, cora) = (customer("ann", "Harbor Dental", ["Main"]), coordinator("cora"))
    accept(cora, ann, [0])
    ann.schedule(0, 1)
    recording = Server.moves.record(ann.id, ann.outline(0), march(1))
    ann.schedule(0, 8)
    expect cora.send(recording) fails e and e.code == "changed_elsewhere"
  })
}
