#!/usr/bin/env python3
"""A decision sends back what it's about, so it has to fit when every number has the longest text."""
from harness import LONGEST, PHONES, customer, server

with server() as cora:
    ann, _ = customer("ann")
    ann("listing/add", list="".join(f"{phone}\n" for phone in PHONES), paperwork=LONGEST)
    cora("reviews/accept", seen=[item["submission"] for item in cora("reviews/queue", skip=0)["items"]], note="")
    assert cora("reviews/queue", skip=0)["items"] == []
