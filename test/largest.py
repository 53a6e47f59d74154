#!/usr/bin/env python3
"""Takes the largest allowed business through the built server, from listing to moving."""
import http.cookiejar
import json
import os
import re
import subprocess
import time
import urllib.request

URL = os.environ["URL"]
PASSWORD = "a-long-password"
PHONES = [14155550000 + n for n in range(1000)]
slowest = {}


def client():
    cookies = urllib.request.HTTPCookieProcessor(http.cookiejar.CookieJar())
    opener = urllib.request.build_opener(urllib.request.ProxyHandler({}), cookies)

    def call(export, /, **arguments):
        headers = {"content-type": "application/json", "origin": URL}
        request = urllib.request.Request(f"{URL}/_calls/{export}", json.dumps(arguments).encode(), headers)
        began = time.monotonic()
        with opener.open(request, timeout=30) as reply:
            body = reply.read()
        slowest[export] = max(slowest.get(export, 0), time.monotonic() - began)
        return json.loads(body)

    return call


def logged(pattern):
    for _ in range(300):
        with open("server.log") as log:
            if found := re.search(pattern, log.read()):
                return found
        time.sleep(0.1)
    raise SystemExit(f"the server never logged {pattern}")


def join():
    ann = client()
    account = dict(name="Ann", email="ann@example.com", password=PASSWORD)
    ann("account/join", **account, code=None)
    ann("account/join", **account, code=logged(r"mail: +(\w{4}-\w{4}-\w{4})")[1])
    ann("businesses/set_up", name="Harbor Dental")
    return ann, ann("account/me")["id"]


def play():
    cora = client()
    cora("account/sign_in", email="cora@example.com", password=PASSWORD)
    ann, business_id = join()

    def batches():
        return ann("businesses/get", id=business_id)["batches"]

    def outlines():
        return [{"phones": PHONES, "timing": batch["timing"]} for batch in batches()]

    paperwork = dict(provider="Bayline", holder="Harbor Dental LLC", account="88-204", note="")
    ann("listing/add", list="".join(f"{phone}, Desk\n" for phone in PHONES), paperwork=paperwork)
    assert len(batches()) == 1000

    # Two rings through every number make one batch that's as deep as it can be with 2,000 links.
    for kind in ["forwards", "rings"]:
        for at, phone in enumerate(PHONES):
            ann("linking/add", link={"from": PHONES[at - 1], "kind": kind, "to": phone}, agreed="harmless")
    assert [(len(batch["holdups"]), len(batch["links"])) for batch in batches()] == [(1000, 2000)]

    cora("reviews/accept", seen=[item["submission"] for item in cora("reviews/queue")], note="")
    today = ann("calendar/today")
    ann("dates/pick", seen=outlines(), day=today)
    assert len(cora("moves/agenda")) == 1
    cora("moves/record", business_id=business_id, seen=outlines(), day=today)
    assert [row["moved"] for row in cora("customers/list")] == [1000]


settings = dict(SMTP="log", ADMIN_EMAIL="cora@example.com", ADMIN_PASSWORD=PASSWORD)
with open("server.log", "w") as output:
    server = subprocess.Popen([os.environ["PROGRAM"]], env=os.environ | settings, stdout=output, stderr=output)
try:
    logged("ready")
    play()
finally:
    server.terminate()
    server.wait()

for export, seconds in slowest.items():
    print(f"{export}: at most {seconds * 1000:.0f} ms")
