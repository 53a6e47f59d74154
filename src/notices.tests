import calls { Seen }
import server/scenarios { Checkpoint, checkpoint, last_as_reply, wait }
import ../share/samples { forward, march, phone }
import ./helpers { accept, call_off, coordinator, customer, record_move, reject }
import ./main { play }
import ./plan { accepted, line_in, plan_of }
import ./reviews
import ./people

// Returns each mail to Ann, without the link that ends it.
fn mail_since(since: Checkpoint) -> List<Text> {
  wait(1m)
  since.outgoing_calls("MAIL ann@example.com").map(call => {
    Text(last_as_reply([call]).body.replace("\r\n", "\n").cut_text("\n\nSee where").0)
  })
}

test "a customer is mailed when a batch becomes ready, and not for each acceptance" with scenarios {
  play(() => {
    (ann, cora) = (customer("ann", "Harbor Dental", ["Main", "Fax"]), coordinator("cora"))
    since = checkpoint()
    ann.link(0, 1)
    accept(cora, ann, [0])
    expect mail_since(since).is_empty()
    accept(cora, ann, [1])
    ann.schedule(0, 1)
    expect mail_since(since)
      == ["You can now pick a date for Main (415) 555-0100, Fax (415) 555-0101."]
  })
}

test "a customer is mailed about a rejection, the date that it cost, and a move" with scenarios {
  play(() => {
    (ann, cora) = (customer("ann", "Harbor Dental", ["Main", "Fax"]), coordinator("cora"))
    accept(cora, ann, [0, 1])
    ann.schedule(0, 5)
    ann.schedule(1, 1)
    wait(1m)
    since = checkpoint()
    reject(cora, ann, [0], "Wrong name")
    wait(1m)
    record_move(cora, ann, 1, 1)
    expect mail_since(since) == [
      "The paperwork for Main (415) 555-0100 was rejected: Wrong name\n\nThe move of Main (415) 555-0100 on 2027-03-05 is canceled.",
      "Fax (415) 555-0101 moved on 2027-03-01.",
    ]
  })
}

test "a customer is mailed the reason when their move is called off" with scenarios {
  play(() => {
    (ann, cora) = (customer("ann", "Harbor Dental", ["Main"]), coordinator("cora"))
    accept(cora, ann, [0])
    ann.schedule(0, 5)
    wait(1m)
    since = checkpoint()
    call_off(cora, ann, 0, "Bayline is closed.")
    expect mail_since(since)
      == ["The move of Main (415) 555-0100 on 2027-03-05 is canceled. Bayline is closed."]
  })
}

test "when two businesses are decided on at once, each is mailed only about its own"
    with scenarios {
  play(() => {
    (ann, bo) = (customer("ann", "Harbor Dental", ["Main"]), customer("bo", "Bo's Bikes", ["Shop"]))
    (cora, seen) =
      (coordinator("cora"), Seen.of(bo.submissions([0]).value + ann.submissions([0]).value))
    since = checkpoint()
    cora.send(Server.reviews.reject(seen, "Wrong name"))
    expect mail_since(since) == ["The paperwork for Main (415) 555-0100 was rejected: Wrong name"]
  })
}

test "only a batch that an acceptance has left ready, with no date, is news" {
  lines = [accepted(), accepted(), accepted(:scheduled(march(5))), accepted(), line_in(:waiting)]
  saved = plan_of(lines, [forward(3, 4)])
  expect readiness(saved, [phone(1), phone(2), phone(3)])
    == "You can now pick a date for (415) 555-0101."
  expect readiness(saved, [phone(2), phone(3)]) is none
}

test "a mail names ten numbers, and counts the rest" {
  expect name_some(Plan {}, List.filled_by(10, phone)).ends_with("(415) 555-0109")
  expect name_some(Plan {}, List.filled_by(12, phone)).ends_with("(415) 555-0109 and 2 more")
}

test "a customer whose account is disabled isn't mailed" with scenarios {
  play(() => {
    (ann, cora) = (customer("ann", "Harbor Dental", ["Main"]), coordinator("cora"))
    (rejecting, since) = (Server.reviews.reject(ann.submissions([0]), "Wrong name"), checkpoint())
    cora.send(Server.people.set_disabled(ann.id, true))
    cora.send(rejecting)
    expect mail_since(since).is_empty()
  })
}
