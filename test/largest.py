#!/usr/bin/env python3
"""Takes the largest allowed business through the built server, from listing to moving."""
from datetime import date, timedelta

from harness import PHONES, Refused, customer, own_phones, server


def play(cora):
    ann, business_id = customer("ann")

    def batches():
        return ann("businesses/get", id=business_id)["batches"]

    def outlines():
        return [{"phones": PHONES, "timing": batch["timing"]} for batch in batches()]

    paperwork = dict(provider="Bayline", holder="Harbor Dental LLC", account="88-204", note="")
    ann("listing/add", list="".join(f"{phone}, Desk\n" for phone in PHONES), paperwork=paperwork)
    assert len(batches()) == 1000

    # Two rings through every number make one batch that's as deep as it can be with 2,000 links.
    for kind in ["forwards", "rings"]:
        for at, phone in enumerate(PHONES):
            ann("linking/add", link={"from": PHONES[at - 1], "kind": kind, "to": phone}, agreed="harmless")
    assert [(len(batch["holdups"]), len(batch["links"])) for batch in batches()] == [(1000, 2000)]

    # A correction works at both limits, and correcting it back leaves every link as it was.
    links, spare = batches()[0]["links"], 442079460100
    for wrong, right in [(PHONES[500], spare), (spare, PHONES[500])]:
        [seen] = [number for number in batches()[0]["numbers"] if number["phone"] == wrong]
        assert ann("listing/correct", seen=seen, number=f"+{right}") == right
        [batch] = batches()
        assert (len(batch["numbers"]), len(batch["links"])) == (1000, 2000)
        assert sum(right in link.values() for link in batch["links"]) == 4
    assert batch["links"] == links

    cora("reviews/accept", seen=[item["submission"] for item in cora("reviews/queue", skip=0)["items"]], note="")
    today = ann("calendar/today")
    assert len(ann("dates/choices", chosen=PHONES)) == 366
    ann("dates/pick", seen=outlines(), day=today)
    assert len(cora("moves/agenda", skip=0)["bookings"]) == 1
    cora("moves/record", business_id=business_id, seen=outlines(), day=today)
    assert [row["moved"] for row in cora("customers/list")] == [1000]


def play_the_longest_calendar(cora):
    """The first 200 days are closed and the notice is 30, so the earliest date takes longest to find."""
    (bo, _), phones = customer("bo"), own_phones()
    paperwork = dict(provider="Bayline", holder="Bo's Bikes", account="1", note="")
    bo("listing/add", list="".join(f"{phone}\n" for phone in phones), paperwork=paperwork)
    cora("reviews/accept", seen=[item["submission"] for item in cora("reviews/queue", skip=0)["items"]], note="")

    days = [str(date.fromisoformat(bo("calendar/today")) + timedelta(days=n)) for n in range(366)]
    was = cora("calendar/get")
    cora("calendar/set", change=dict(was=was, now=was | dict(closed=days[1:201], notice=30, limit=999)))

    def reasons(chosen):
        return [choice.get("obstacle") for choice in bo("dates/choices", chosen=chosen)]

    def pick(chosen):
        bo("dates/pick", seen=[dict(phones=[phone], timing="unscheduled") for phone in chosen], day=days[365])

    before_the_earliest = ["too_soon"] + ["closed"] * 200 + ["too_soon"] * 29
    assert reasons(phones) == before_the_earliest + ["full"] * 136
    assert reasons(phones[1:]) == before_the_earliest + [None] * 136
    try:
        pick(phones)
        raise SystemExit("1,000 batches were given a day whose limit is 999")
    except Refused as refusal:
        assert "full" in str(refusal), refusal
    pick(phones[1:])
    assert "cannot_join" in bo("linking/effect", link={"from": phones[0], "kind": "rings", "to": phones[1]})
    assert [day["load"] for day in cora("moves/agenda", skip=0)["days"]] == [999]


with server() as cora:
    play(cora)
    play_the_longest_calendar(cora)
