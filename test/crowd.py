#!/usr/bin/env python3
"""Anyone can join, so coordinators have to be able to work whatever a crowd of accounts has listed."""
from harness import LONGEST, PHONES, customer, server


def list_the_most(name):
    """Every account lists the same numbers, with the longest paperwork."""
    call, business_id = customer(name)
    call("listing/add", list="".join(f"{phone}\n" for phone in PHONES), paperwork=LONGEST)
    return call, business_id


with server() as cora:
    crowd = [list_the_most(f"mal{n}") for n in range(40)]
    assert cora("reviews/queue")
    assert cora("reviews/rivals", business_id=crowd[0][1])
