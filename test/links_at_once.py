#!/usr/bin/env python3
"""Opens links at the same moment in a real Chromium, whose tabs really do overwrite each other."""
import functools
import http.server
import json
import os
import shutil
import subprocess
import sys
import tempfile
import threading
import time

# The straight line, finished under each of these titles.
CODES = {
    "A": "h_EkbC3fMOFULXrYx2HNYEFB6gN2AgAAXksBAKYNAQAZ5AKCq3pr7wIBoQL0YQGdGrgmt1h4eAB4AHgAeAB4AHgAeAB4AHgAeAB4AHgAeAB4AHgAeAB4AHgAeAB4AHgAeAB4AHgAeAB4AHgAeAB4AHgAeAB4AHgAeAB4AHgAeAB4AHgAeAB4AHgAeAB4AHgAeAB4AHgAeAB4AHgAeAB4AHgAeAB4AHgAeAB4AHgAYcAAvXAOaEY",
    "B": "h_EkbC3fMOFULXrYx2HNYEFC6gN2AgAAXksBAKYNAQAZ5AKCq3pr7wIBoQL0YQGdGrgmt1h4eAB4AHgAeAB4AHgAeAB4AHgAeAB4AHgAeAB4AHgAeAB4AHgAeAB4AHgAeAB4AHgAeAB4AHgAeAB4AHgAeAB4AHgAeAB4AHgAeAB4AHgAeAB4AHgAeAB4AHgAeAB4AHgAeAB4AHgAeAB4AHgAeAB4AHgAeAB4AHgAYcAAvUpFtMI",
    "C": "h_EkbC3fMOFULXrYx2HNYEFD6gN2AgAAXksBAKYNAQAZ5AKCq3pr7wIBoQL0YQGdGrgmt1h4eAB4AHgAeAB4AHgAeAB4AHgAeAB4AHgAeAB4AHgAeAB4AHgAeAB4AHgAeAB4AHgAeAB4AHgAeAB4AHgAeAB4AHgAeAB4AHgAeAB4AHgAeAB4AHgAeAB4AHgAeAB4AHgAeAB4AHgAeAB4AHgAeAB4AHgAeAB4AHgAYcAAveqsAoE",
    "D": "h_EkbC3fMOFULXrYx2HNYEFE6gN2AgAAXksBAKYNAQAZ5AKCq3pr7wIBoQL0YQGdGrgmt1h4eAB4AHgAeAB4AHgAeAB4AHgAeAB4AHgAeAB4AHgAeAB4AHgAeAB4AHgAeAB4AHgAeAB4AHgAeAB4AHgAeAB4AHgAeAB4AHgAeAB4AHgAeAB4AHgAeAB4AHgAeAB4AHgAeAB4AHgAeAB4AHgAeAB4AHgAeAB4AHgAYcAAvT7SDco",
}


class Site(http.server.SimpleHTTPRequestHandler):
    def log_message(self, *_):
        pass


class Browser:
    """Speaks the DevTools protocol, which Chromium reads from file 3 and writes to file 4."""

    def __init__(self, program, profile):
        self.process = subprocess.Popen(
            ["sh", "-c", 'exec "$@" 3<&0 4>&1 >/dev/null 2>&1', "sh", program, "--headless",
             "--no-sandbox", "--remote-debugging-pipe", f"--user-data-dir={profile}"],
            stdin=subprocess.PIPE, stdout=subprocess.PIPE)
        self.last_id = 0

    def send(self, method, tab=None, **params):
        self.last_id += 1
        message = {"id": self.last_id, "method": method, "params": params}
        if tab:
            message["sessionId"] = tab
        self.process.stdin.write(json.dumps(message).encode() + b"\0")
        self.process.stdin.flush()

    def call(self, method, tab=None, **params):
        self.send(method, tab, **params)
        while True:
            reply = json.loads(b"".join(iter(self.next_byte, b"\0")))
            if reply.get("id") == self.last_id:
                return reply.get("result", {})

    def next_byte(self):
        return self.process.stdout.read(1) or sys.exit("Chromium has gone")

    def new_tab(self, context):
        target = self.call("Target.createTarget", url="about:blank", browserContextId=context)
        return self.call("Target.attachToTarget", **target, flatten=True)["sessionId"]

    def read(self, tab, expression):
        reply = self.call("Runtime.evaluate", tab, expression=expression, returnByValue=True)
        return reply.get("result", {}).get("value")


# The open map's title, and then the titles that are saved in My maps.
SHOWN = """[
  document.querySelector("h2")?.textContent,
  Object.values(JSON.parse(localStorage["caboose.shelf"]).maps)
    .map(own => own.source.finished.design.title).sort(),
]"""


def open_together(browser, origin, titles, seconds_apart):
    context = browser.call("Target.createBrowserContext")["browserContextId"]
    tabs = [browser.new_tab(context) for _ in titles]
    for tab, title in zip(tabs, titles):
        browser.send("Page.navigate", tab, url=f"{origin}/#{CODES[title]}")
        time.sleep(seconds_apart)

    # A map is there for a moment before it's overwritten, so this has to stay right for a while.
    wanted = [[title, sorted(set(titles))] for title in titles]
    deadline, times_right = time.monotonic() + 30, 0
    while times_right < 5:
        time.sleep(0.1)
        seen = [browser.read(tab, SHOWN) for tab in tabs]
        times_right = times_right + 1 if seen == wanted else 0
        if seen != wanted and time.monotonic() > deadline:
            sys.exit(f"{titles}, {seconds_apart} s apart: wanted {wanted}, but saw {seen}")
    browser.call("Target.disposeBrowserContext", browserContextId=context)


def main():
    program = os.environ.get("CHROME_PATH") or shutil.which("chromium")
    if not program:
        with open(os.environ["SKIP_FILE"], "w") as skip:
            return skip.write("This needs Chromium.")

    handler = functools.partial(Site, directory=os.environ["SITE"])
    server = http.server.ThreadingHTTPServer(("127.0.0.1", 0), handler)
    threading.Thread(target=server.serve_forever, daemon=True).start()
    with tempfile.TemporaryDirectory(ignore_cleanup_errors=True) as profile:
        browser = Browser(program, profile)
        try:
            for titles in ["AB", "AB", "AA", "ABCD"]:
                for seconds_apart in [0, 0.02]:
                    origin = f"http://127.0.0.1:{server.server_port}"
                    open_together(browser, origin, titles, seconds_apart)
        finally:
            browser.send("Browser.close")
            browser.process.wait()


if __name__ == "__main__":
    main()
