#!/usr/bin/env python3
"""A decision sends back what it's about, so it has to fit when every number has the longest text."""
from datetime import date, timedelta

from harness import customer, own_phones, server


def play(cora, name, letter):
    """Makes each call that takes many numbers, with 1,000 of them and every text at its limit."""
    ann, business_id = customer(name)

    # A required text has to show something, which a control character doesn't.
    first = letter if letter.isprintable() else "📞"
    detail, reason = first + letter * 99, first + letter * 499
    paperwork = dict(provider=detail, holder=detail, account=detail, note=letter * 500)

    def batches():
        return ann("businesses/get", id=business_id)["batches"]

    def numbers():
        return [batch["lead"] for batch in batches()]

    def submissions():
        return [dict(business_id=business_id, number=number) for number in numbers()]

    def outlines():
        return [dict(phones=[batch["lead"]["phone"]], timing=batch["timing"]) for batch in batches()]

    ann("listing/add", list="".join(f"{phone}, {letter * 60}\n" for phone in own_phones()), paperwork=paperwork)
    cora("reviews/accept", seen=submissions(), note=letter * 500)
    cora("reviews/reject", seen=submissions(), reason=reason)
    ann("listing/resend", seen=numbers(), paperwork=paperwork)
    assert [number["review"] for number in numbers()] == ["waiting"] * 1000

    cora("reviews/accept", seen=submissions(), note=letter * 500)
    today = ann("calendar/today")
    ann("dates/pick", seen=outlines(), day=str(date.fromisoformat(today) + timedelta(days=7)))
    ann("dates/cancel", seen=outlines())
    ann("dates/pick", seen=outlines(), day=today)
    cora("moves/call_off", business_id=business_id, seen=outlines(), reason=reason)
    ann("dates/pick", seen=outlines(), day=today)
    cora("moves/record", business_id=business_id, seen=outlines(), day=today)
    assert [row["moved"] for row in cora("customers/list") if row["id"] == business_id] == [1000]


with server() as cora:
    # In JSON these take 1, 3, 4 and 6 bytes, and no character takes more.
    for n, letter in enumerate("a電📞\x01"):
        play(cora, f"ann{n}", letter)
