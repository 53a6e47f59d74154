"""Starts the built server and calls its exports, for the scripts beside this file."""
import contextlib
import http.cookiejar
import itertools
import json
import os
import re
import subprocess
import time
import urllib.error
import urllib.request

URL = os.environ["URL"]
PASSWORD = "a-long-password"
PHONES = [14155550000 + n for n in range(1000)]
LONGEST = dict(provider="📞" * 100, holder="📞" * 100, account="📞" * 100, note="📞" * 500)
slowest = {}
blocks = itertools.count(1)


def own_phones():
    """Returns 1,000 numbers that no other business has, since only one can have each accepted."""
    offset = 1000 * next(blocks)
    return [phone + offset for phone in PHONES]


class Refused(Exception):
    pass


def client():
    cookies = urllib.request.HTTPCookieProcessor(http.cookiejar.CookieJar())
    opener = urllib.request.build_opener(urllib.request.ProxyHandler({}), cookies)

    def call(export, /, **arguments):
        headers = {"content-type": "application/json", "origin": URL}
        sent = json.dumps(arguments, ensure_ascii=False).encode()
        began = time.monotonic()
        try:
            with opener.open(urllib.request.Request(f"{URL}/_calls/{export}", sent, headers), timeout=60) as reply:
                body = reply.read()
        except urllib.error.HTTPError as error:
            raise Refused(f"{export}: {error.code} {error.read().decode()}") from None
        slowest[export] = max(slowest.get(export, 0), time.monotonic() - began)
        return json.loads(body)

    return call


def logged(pattern, start=0):
    for _ in range(3000):
        with open("server.log") as log:
            log.seek(start)
            if found := re.search(pattern, log.read()):
                return found
        time.sleep(0.01)
    raise SystemExit(f"the server never logged {pattern}")


def customer(name):
    """Returns a client for someone who has joined and set up a business, and that business's id."""
    call, start = client(), os.path.getsize("server.log")
    account = dict(name=name, email=f"{name}@example.com", password=PASSWORD)
    call("account/join", **account, code=None)
    call("account/join", **account, code=logged(r"mail: +(\w{4}-\w{4}-\w{4})", start)[1])
    call("businesses/set_up", name=f"{name}'s business")
    return call, call("account/me")["id"]


@contextlib.contextmanager
def server():
    """Runs the server, and gives a client for its admin, who is a coordinator too."""
    settings = dict(SMTP="log", ADMIN_EMAIL="cora@example.com", ADMIN_PASSWORD=PASSWORD)
    with open("server.log", "w") as output:
        process = subprocess.Popen([os.environ["PROGRAM"]], env=os.environ | settings, stdout=output, stderr=output)
    try:
        logged("ready")
        cora = client()
        cora("account/sign_in", email="cora@example.com", password=PASSWORD)
        yield cora
    finally:
        process.terminate()
        process.wait()

    for export, seconds in slowest.items():
        print(f"{export}: at most {seconds * 1000:.0f} ms")
