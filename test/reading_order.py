#!/usr/bin/env python3
"""Reads numbers off the screen from left to right, beside names that run the other way."""
import browser
from harness import customer, server

ARABIC, HEBREW, LAB = "الاستقبال", "משרד ראשי", "Lab\u202e"
RECEPTION, OFFICE, LABORATORY = 14155550200, 97231234567, 14155550201

# From left to right, a name in Arabic or Hebrew starts with its last letter.
reception = f"{ARABIC[::-1]} (415) 555-0200"
office = f"{HEBREW[::-1]} +972 3123 4567"
lab = "Lab (415) 555-0201"


def expect(found, wanted):
    assert found == wanted, f"{ascii(found)} isn't {ascii(wanted)}"


def play(cora, tab):
    ann, business_id = customer("ann")
    paperwork = dict(provider="Bayline", holder="Harbor LLC", account="88", note="")
    ann("listing/add", list=f"415 555 0200, {ARABIC}\n+972 3 123 4567, {HEBREW}\n415 555 0201, {LAB}", paperwork=paperwork)
    ann("linking/add", link={"from": RECEPTION, "kind": "forwards", "to": LABORATORY}, agreed="harmless")
    batches = ann("businesses/get", id=business_id)["batches"]
    expect([number["label"] for batch in batches for number in batch["numbers"]], [ARABIC, LAB, HEBREW])

    business = f"/businesses/{business_id}"
    for lead, numbers in [(OFFICE, [office]), (RECEPTION, [reception, lab])]:
        for position, number in enumerate(numbers, 1):
            tab.visit(f"{business}/batches/{lead}")
            expect(tab.drawn(".holdup .number-name"), numbers)
            expect(tab.drawn(".numbers .number-name"), numbers)
            tab.open_dialog(f".numbers li:nth-child({position}) [aria-label^=Accept]")
            expect(tab.drawn("dialog h2"), [f"Accept {number}?"])
    expect(tab.drawn("h1"), [f"{ARABIC[::-1]} + 1 more Held up"])
    expect(tab.drawn(".links li"), [f"{reception} forwards to {lab}"])

    tab.visit(f"{business}/history")
    expect(tab.drawn(".history p"), [f"ann noted that {reception} forwards to {lab}", f"ann listed {reception}, {office}, and {lab}"])

    cora("reviews/accept", seen=[item["submission"] for item in cora("reviews/queue", skip=0)["items"]], note="")
    outlines = [dict(phones=phones, timing="unscheduled") for phones in [[RECEPTION, LABORATORY], [OFFICE]]]
    ann("dates/pick", seen=outlines, day=ann("calendar/today"))
    tab.visit("/moves")
    tab.open_dialog("[aria-label^='Record all']")
    expect(tab.drawn("dialog .moving li"), [reception, lab, office])


def play_the_worst(tab):
    """Each name tries to escape from its isolate, or has a number of its own."""
    bo, business_id = customer("bo")
    paperwork = dict(provider="ب", holder="\u202eab", account="88-204", note="")
    bo("listing/add", list="415 555 0300", paperwork=paperwork)
    label = ""
    for typed, drawn in [
        ("a\u2069\u2069\u202e", "a"),
        ("\u2069א\u2067", "א"),
        ("א\u2029ب", "ب א"),
        ("א\x85ب\x1cא\nب", "ب א ب א"),
        ("\u202e415 555 0199", "415 555 0199"),
        ("415\u200f 555\u200f 0199", "415 555 0199"),
        ("كان (415) 555-0199", "(415) 555-0199 ناك"),
        ("היה +972 3 123 4567", "+972 3 123 4567 היה"),
    ]:
        label = bo("listing/rename", phone=14155550300, change=dict(was=label, now=typed))
        tab.visit(f"/businesses/{business_id}/batches/14155550300")
        expect(tab.drawn(".numbers small"), ["ab · ب · 88-204"])
        tab.open_dialog("[aria-label^=Accept]")
        expect(tab.drawn("dialog h2"), [f"Accept {drawn} (415) 555-0300?"])


with browser.tab() as tab, server() as cora:
    tab.sign_in("cora@example.com")
    play(cora, tab)
    play_the_worst(tab)
