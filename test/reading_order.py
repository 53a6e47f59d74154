#!/usr/bin/env python3
"""Reads numbers off the screen from left to right, beside names that run the other way."""
import browser
from harness import customer, server

ARABIC, HEBREW, LAB = "الاستقبال", "משרד ראשי", "Lab\u202e"
RECEPTION, OFFICE, LABORATORY = 14155550200, 97231234567, 14155550201

# From left to right, a name in Arabic or Hebrew starts with its last letter.
reception = f"{ARABIC[::-1]} (415) 555-0200"
office = f"{HEBREW[::-1]} +972 3123 4567"
lab = "Lab (415) 555-0201"


def expect(found, wanted):
    assert found == wanted, f"{ascii(found)} isn't {ascii(wanted)}"


def play(cora, tab):
    ann, business_id = customer("ann")
    paperwork = dict(provider="Bayline", holder="Harbor LLC", account="88", note="")
    ann("listing/add", list=f"415 555 0200, {ARABIC}\n+972 3 123 4567, {HEBREW}\n415 555 0201, {LAB}", paperwork=paperwork)
    ann("linking/add", link={"from": RECEPTION, "kind": "forwards", "to": LABORATORY}, agreed="harmless")
    batches = ann("businesses/get", id=business_id)["batches"]
    expect([number["label"] for batch in batches for number in batch["numbers"]], [ARABIC, LAB, HEBREW])

    business = f"/businesses/{business_id}"
    for lead, numbers in [(OFFICE, [office]), (RECEPTION, [reception, lab])]:
        for position, number in enumerate(numbers, 1):
            tab.visit(f"{business}/batches/{lead}")
            expect(tab.drawn(".holdup .number-name"), numbers)
            expect(tab.drawn(".numbers .number-name"), numbers)
            tab.click(f".numbers li:nth-child({position}) [aria-label^=Accept]")
            expect(tab.drawn("dialog h2"), [f"Accept {number}?"])
    expect(tab.drawn("h1"), [f"{ARABIC[::-1]} + 1 more Held up"])
    expect(tab.drawn(".links li"), [f"{reception} forwards to {lab}"])

    tab.visit(f"{business}/history")
    expect(tab.drawn(".history p"), [f"ann noted that {reception} forwards to {lab}", f"ann listed {reception}, {office}, and {lab}"])

    cora("reviews/accept", seen=[item["submission"] for item in cora("reviews/queue", skip=0)["items"]], note="")
    outlines = [dict(phones=phones, timing="unscheduled") for phones in [[RECEPTION, LABORATORY], [OFFICE]]]
    ann("dates/pick", seen=outlines, day=ann("calendar/today"))
    tab.visit("/moves")
    tab.click("[aria-label^='Record all']")
    expect(tab.drawn("dialog .moving li"), [reception, lab, office])


with browser.tab() as tab, server() as cora:
    tab.sign_in("cora@example.com")
    play(cora, tab)
