#!/usr/bin/env python3
"""Takes the largest allowed business through the built server, from listing to moving."""
from harness import PHONES, customer, server


def play(cora):
    ann, business_id = customer("ann")

    def batches():
        return ann("businesses/get", id=business_id)["batches"]

    def outlines():
        return [{"phones": PHONES, "timing": batch["timing"]} for batch in batches()]

    paperwork = dict(provider="Bayline", holder="Harbor Dental LLC", account="88-204", note="")
    ann("listing/add", list="".join(f"{phone}, Desk\n" for phone in PHONES), paperwork=paperwork)
    assert len(batches()) == 1000

    # Two rings through every number make one batch that's as deep as it can be with 2,000 links.
    for kind in ["forwards", "rings"]:
        for at, phone in enumerate(PHONES):
            ann("linking/add", link={"from": PHONES[at - 1], "kind": kind, "to": phone}, agreed="harmless")
    assert [(len(batch["holdups"]), len(batch["links"])) for batch in batches()] == [(1000, 2000)]

    cora("reviews/accept", seen=[item["submission"] for item in cora("reviews/queue", skip=0)["items"]], note="")
    today = ann("calendar/today")
    ann("dates/pick", seen=outlines(), day=today)
    assert len(cora("moves/agenda", skip=0)["bookings"]) == 1
    cora("moves/record", business_id=business_id, seen=outlines(), day=today)
    assert [row["moved"] for row in cora("customers/list")] == [1000]


with server() as cora:
    play(cora)
