#!/usr/bin/env python3
"""Anyone can join, so coordinators have to be able to work whatever a crowd of accounts has listed."""
import json
import pathlib
import re

from harness import LONGEST, PHONES, Refused, customer, own_phones, server


def list_the_most(name, phones=PHONES):
    """An account lists 1,000 numbers, with the longest paperwork."""
    call, business_id = customer(name)
    call("listing/add", list="".join(f"{phone}\n" for phone in phones), paperwork=LONGEST)
    return call, business_id


def schedule_half(cora, name):
    call, business_id = list_the_most(name, own_phones()[:500] + PHONES[:500])
    numbers = [batch["lead"] for batch in call("businesses/get", id=business_id)["batches"][:500]]
    cora("reviews/accept", seen=[dict(business_id=business_id, number=number) for number in numbers], note="")
    outlines = [dict(phones=[number["phone"]], timing="unscheduled") for number in numbers]
    call("dates/pick", seen=outlines, day=call("calendar/today"))
    return business_id


def staff_queries():
    """Finds them in the source, so that one which is added later is tried too."""
    return [
        f"{path.stem}/{name}"
        for path in sorted((pathlib.Path(__file__).parent.parent / "src").glob("*.stet"))
        for name in re.findall(r"export query (\w+)\(\s*\w+: Staff", path.read_text())
    ]


def reply_sizes(cora, business_id):
    arguments = {
        "moves/agenda": dict(skip=0),
        "reviews/contested": dict(phones=PHONES),
        "reviews/queue": dict(skip=0),
        "reviews/rivals": dict(business_id=business_id),
    }
    return {query: len(json.dumps(cora(query, **arguments.get(query, {})))) for query in staff_queries()}


def check_history_is_limited():
    """Each resend adds 1,000 numbers to a history that's kept in memory for good."""
    call, business_id = customer("busy")
    paperwork = dict(provider="Bayline", holder="Busy", account="1", note="")
    call("listing/add", list="".join(f"{phone}\n" for phone in PHONES), paperwork=paperwork)
    try:
        for n in range(100):
            numbers = [batch["lead"] for batch in call("businesses/get", id=business_id)["batches"]]
            call("listing/resend", seen=numbers, paperwork=paperwork | dict(note=str(n)))
    except Refused as refusal:
        assert "in the last 24 hours" in str(refusal), refusal
        return
    raise SystemExit("one account can add to its history without end")


with server() as cora:
    # A reply may have a line for each account, but mustn't grow with what they've listed.
    first = [schedule_half(cora, f"ann{n}") for n in range(5)][0]
    before = reply_sizes(cora, first)
    for n in range(5):
        schedule_half(cora, f"bo{n}")
    growth = {query: size - before[query] for query, size in reply_sizes(cora, first).items()}
    assert "reviews/queue" in growth and max(growth.values()) <= 5 * 1000, growth

    crowd = [list_the_most(f"mal{n}") for n in range(40)]
    assert cora("reviews/queue", skip=0)["items"]
    assert cora("reviews/rivals", business_id=crowd[0][1])

    check_history_is_limited()
