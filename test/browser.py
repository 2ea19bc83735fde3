"""Drives the built page in Chromium, for what a page test can't do to a browser."""
import fcntl
import http.server
import json
import os
import select
import shutil
import signal
import subprocess
import sys
import tempfile
import threading
import time
from pathlib import Path

CHROMIUM = shutil.which(os.environ.get("CHROME_PATH") or os.environ.get("CHROME") or "chromium")
PATIENCE = 60


class Site(http.server.SimpleHTTPRequestHandler):
    def __init__(self, *arguments):
        super().__init__(*arguments, directory=os.environ["SITE"])

    def log_message(self, *_):
        pass


def expect(found, wanted, when):
    if found != wanted:
        sys.exit(f"{when}: found {found}, but wanted {wanted}")


class Browser:
    """One tab, in a browser with a profile of its own. Use it in a `with`."""

    def __enter__(self):
        if not CHROMIUM:
            Path(os.environ["SKIP_FILE"]).write_text("Chromium wasn't found")
            sys.exit(0)
        self.server = http.server.ThreadingHTTPServer(("127.0.0.1", 0), Site)
        threading.Thread(target=self.server.serve_forever, daemon=True).start()
        self.profile = tempfile.mkdtemp()
        self.start()
        return self

    def __exit__(self, *_):
        self.kill()
        shutil.rmtree(self.profile, ignore_errors=True)

    def start(self):
        its_input, self.requests = os.pipe()
        self.replies, its_output = os.pipe()

        # Chromium reads its commands from descriptor 3, and answers on 4.
        def connect():
            ends = [fcntl.fcntl(end, fcntl.F_DUPFD_CLOEXEC, 5) for end in (its_input, its_output)]
            os.dup2(ends[0], 3)
            os.dup2(ends[1], 4)

        flags = ["--headless", "--no-sandbox", "--remote-debugging-pipe"]
        self.process = subprocess.Popen(
            [CHROMIUM, *flags, f"--user-data-dir={self.profile}"],
            preexec_fn=connect,
            close_fds=False,
            start_new_session=True,
            stdout=subprocess.DEVNULL,
            stderr=subprocess.DEVNULL,
        )
        os.close(its_input)
        os.close(its_output)
        self.unread, self.answers, self.calls, self.session = b"", {}, 0, {}
        tab = self.call("Target.createTarget", url="about:blank")
        self.session = self.call("Target.attachToTarget", **tab, flatten=True)
        self.call("Page.enable")

    def kill(self):
        """Ends all of its processes at once, with no chance to save anything."""
        os.killpg(self.process.pid, signal.SIGKILL)
        self.process.wait()
        os.close(self.requests)
        os.close(self.replies)

    def quit(self):
        """Ends it in good order, so that all that it has stored is on disk."""
        self.session = {}
        self.send("Browser.close")
        self.process.wait(PATIENCE)
        os.close(self.requests)
        os.close(self.replies)

    def send(self, method, **params):
        """Doesn't wait for the page, as a finger doesn't. `answer` takes the result."""
        self.calls += 1
        message = {"id": self.calls, "method": method, "params": params, **self.session}
        os.write(self.requests, json.dumps(message).encode() + b"\0")
        return self.calls

    def answer(self, call):
        while call not in self.answers:
            is_ready = select.select([self.replies], [], [], PATIENCE)[0]
            more = is_ready and os.read(self.replies, 1 << 20)
            if not more:
                sys.exit("Chromium stopped answering")
            *messages, self.unread = (self.unread + more).split(b"\0")
            self.answers |= {it["id"]: it for it in map(json.loads, messages) if "id" in it}
        reply = self.answers.pop(call)
        if "error" in reply:
            sys.exit(reply["error"]["message"])
        return reply["result"]

    def call(self, method, **params):
        return self.answer(self.send(method, **params))

    def run(self, script):
        reply = self.call("Runtime.evaluate", expression=script, awaitPromise=True, returnByValue=True)
        if "exceptionDetails" in reply:
            sys.exit(f"{script}: {reply['exceptionDetails']['exception'].get('description')}")
        return reply["result"].get("value")

    def wait_until(self, script):
        deadline = time.monotonic() + PATIENCE
        while not self.run(script):
            if time.monotonic() > deadline:
                sys.exit(f"never true: {script}")
            time.sleep(0.02)

    def wait_for_drawing(self):
        self.run("new Promise(drawn => requestAnimationFrame(() => requestAnimationFrame(drawn)))")

    def visit(self, path="/"):
        self.run("window.isLeft = true")
        self.call("Page.navigate", url=f"http://127.0.0.1:{self.server.server_port}{path}")
        self.wait_until("!window.isLeft && document.body?.childElementCount > 0")

    def resize(self, width, height, is_phone=False):
        size = {"width": width, "height": height, "deviceScaleFactor": 1}
        self.call("Emulation.setDeviceMetricsOverride", **size, mobile=is_phone)
        self.call("Emulation.setTouchEmulationEnabled", enabled=is_phone)

    def texts(self, selector):
        found = f"[...document.querySelectorAll({json.dumps(selector)})]"
        return self.run(f"{found}.map(it => it.textContent.trim())")

    def press(self, *labels):
        """Presses buttons as the keyboard would."""
        for label in labels:
            self.run(f"{button(label)}.click()")

    def tap(self, point, starts, by="finger", held=0.05):
        """Presses at each of these times, in seconds from now, whether or not the page keeps up."""
        if by == "finger":
            method = "Input.dispatchTouchEvent"
            down = {"type": "touchStart", "touchPoints": [point]}
            up = {"type": "touchEnd", "touchPoints": []}
        else:
            method = "Input.dispatchMouseEvent"
            down = {"type": "mousePressed", "button": "left", "clickCount": 1, **point}
            up = {**down, "type": "mouseReleased"}

        began, calls = time.time(), []
        for start in starts:
            for event, at in (down, began + start), (up, began + start + held):
                time.sleep(max(at - time.time(), 0))
                calls.append(self.send(method, **event, timestamp=at))
        for call in calls:
            self.answer(call)


def run_checks(*checks):
    """Gives each check a new browser, and stops at the first that fails."""
    for check in checks:
        print(check.__name__, flush=True)
        with Browser() as browser:
            check(browser)


def button(label):
    """A script that gives the button with this label."""
    return f"""[...document.querySelectorAll("button")]
        .find(it => (it.ariaLabel ?? it.textContent.trim()) == {json.dumps(label)})"""
