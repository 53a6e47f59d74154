"""Opens the built server's page in Chromium, to see where each character is drawn. A scene can't."""
import contextlib
import itertools
import json
import os
import shutil
import subprocess
import time

from harness import PASSWORD, URL

# Each match's characters in the order that they're drawn, from left to right on each line.
DRAWN = """selector => [...document.querySelectorAll(selector)].map(element => {
  const lines = [], range = new Range(), texts = document.createTreeWalker(element, NodeFilter.SHOW_TEXT);
  while (texts.nextNode()) {
    const node = texts.currentNode;
    for (let at = 0; at < node.length; at++) {
      range.setStart(node, at);
      range.setEnd(node, at + 1);
      const box = [...range.getClientRects()].find(box => box.width > 0);
      if (!box || /\\p{Cf}/u.test(node.data[at])) continue;
      if (!lines.length || box.y + box.height / 2 > lines.at(-1)[0].bottom) lines.push([]);
      lines.at(-1).push({x: box.x + box.width / 2, bottom: box.bottom, letter: node.data[at]});
    }
  }
  const words = lines.map(line => line.sort((a, b) => a.x - b.x).map(it => it.letter).join(""));
  return words.join(" ").replace(/\\s+/g, " ").trim();
})"""


class Tab:
    def __init__(self, commands, replies):
        self.commands, self.replies, self.ids, self.unread = commands, replies, itertools.count(1), b""
        self.session = {}
        target = self.send("Target.createTarget", url="about:blank")
        self.session = self.send("Target.attachToTarget", **target, flatten=True)

    def send(self, method, **params):
        """Returns the result of a command of Chromium's DevTools protocol, or {} if it's refused."""
        sent = next(self.ids)
        os.write(self.commands, json.dumps(dict(id=sent, method=method, params=params) | self.session).encode() + b"\0")
        while True:
            while b"\0" not in self.unread:
                more = os.read(self.replies, 65536)
                assert more, "Chromium has stopped"
                self.unread += more
            message, self.unread = self.unread.split(b"\0", 1)
            if (reply := json.loads(message)).get("id") == sent:
                return reply.get("result", {})

    def until(self, function, *arguments):
        """Calls a JavaScript function until it gives something, since the page may still be loading."""
        for _ in range(1200):
            call = f"({function})(...{json.dumps(arguments)})"
            reply = self.send("Runtime.evaluate", expression=call, awaitPromise=True, returnByValue=True)
            if "exceptionDetails" not in reply and (value := reply.get("result", {}).get("value")):
                return value
            time.sleep(0.05)
        raise AssertionError(f"the page never had {arguments}: {reply}")

    def visit(self, path):
        self.until("() => window.isLeaving = true")
        self.send("Page.navigate", url=URL + path)
        self.until("path => !window.isLeaving && location.pathname == path", path)

    def sign_in(self, email):
        self.visit("/healthz")
        request = dict(method="POST", headers={"content-type": "application/json"},
                       body=json.dumps(dict(email=email, password=PASSWORD)))
        self.until("async request => (await fetch('/_calls/account/sign_in', request)).ok", request)

    def open_dialog(self, button):
        """The server draws a screen before its script has come, and a click by code is lost until then."""
        self.until("button => !!document.querySelector('dialog[open]') || document.querySelector(button).click()", button)

    def drawn(self, selector):
        return self.until(f"selector => {{ const all = ({DRAWN})(selector); return all.every(Boolean) && all }}", selector)


@contextlib.contextmanager
def tab():
    program = shutil.which("chromium") or shutil.which("chromium-browser")
    if not program:
        with open(os.environ["SKIP_FILE"], "w") as reason:
            reason.write("it needs Chromium")
        raise SystemExit(0)

    # Chromium reads commands from descriptor 3, and replies on 4. Its sandbox won't start as root.
    flags = ["--headless", "--remote-debugging-pipe", "--no-proxy-server", "--disable-background-networking",
             "--window-size=1280,800", "--user-data-dir=profile"] + ["--no-sandbox"] * (os.getuid() == 0)
    process = subprocess.Popen(["sh", "-c", 'exec "$@" 3<&0 4>&1 >chromium.log 2>&1', "sh", program, *flags],
                               stdin=subprocess.PIPE, stdout=subprocess.PIPE)
    try:
        yield Tab(process.stdin.fileno(), process.stdout.fileno())
    finally:
        process.terminate()
        process.wait()
