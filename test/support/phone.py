"""Plays the built site in Chromium, set up as a 390 by 760 phone.

A page test can't keep a pinch's zoom once the fingers lift, or listen to the page. These scripts
can. They run in real time, so they wait for what they expect and not for a fixed while.
"""
import contextlib
import functools
import http.server
import json
import os
import shutil
import subprocess
import tempfile
import threading
import time

WIDTH, HEIGHT = 390, 760
NORTH = -1.5707963267948966
PATIENCE = 30


def spot_at(column, row):
    """A tile's lower spot. The one on top of any furniture there comes next."""
    return (row * 42 + column) * 2


def saved_game(age, column, row, heading=NORTH):
    """A game in house 27 with nothing found."""
    spot = spot_at(column, row)
    return {"outing": {"house": 27, "age": age, "spot": spot, "heading": heading, "finds": []}}


class QuietHandler(http.server.SimpleHTTPRequestHandler):
    def log_message(self, *_):
        pass


@contextlib.contextmanager
def chromium():
    program = os.environ.get("CHROME") or os.environ.get("CHROME_PATH") or shutil.which("chromium")
    if not program:
        with open(os.environ["SKIP_FILE"], "w") as reason:
            reason.write("Chromium wasn't found")
        raise SystemExit

    handler = functools.partial(QuietHandler, directory=os.environ["SITE"])
    server = http.server.ThreadingHTTPServer(("127.0.0.1", 0), handler)
    threading.Thread(target=server.serve_forever, daemon=True).start()
    with tempfile.TemporaryDirectory(ignore_cleanup_errors=True) as profile:
        flags = ["--headless", "--remote-debugging-pipe", f"--user-data-dir={profile}"]
        flags += ["--autoplay-policy=document-user-activation-required"]
        flags += ["--no-sandbox"] if os.environ.get("STET_NO_BROWSER_SANDBOX") == "1" else []

        # Chromium takes commands on descriptor 3, and answers on 4.
        command = ["sh", "-c", 'exec "$@" 3<&0 4>&1 >/dev/null 2>&1', "sh", program, *flags]
        with subprocess.Popen(command, stdin=subprocess.PIPE, stdout=subprocess.PIPE) as process:
            try:
                yield Browser(process, f"http://127.0.0.1:{server.server_port}/")
            finally:
                process.terminate()


class Browser:
    def __init__(self, process, address):
        self.process, self.address = process, address
        self.last_id, self.unread = 0, b""

    def call(self, method, session=None, **params):
        self.last_id += 1
        message = {"id": self.last_id, "method": method, "params": params}
        if session:
            message["sessionId"] = session
        self.process.stdin.write(json.dumps(message).encode() + b"\0")
        self.process.stdin.flush()
        while True:
            while b"\0" not in self.unread:
                more = self.process.stdout.read1()
                assert more, "Chromium has stopped"
                self.unread += more
            text, self.unread = self.unread.split(b"\0", 1)
            reply = json.loads(text)
            if reply.get("id") == self.last_id:
                assert "error" not in reply, (method, reply["error"])
                return reply["result"]

    @contextlib.contextmanager
    def phone(self, save=None, script=""):
        """Opens the page in a browser that has never been touched, and runs `script` before it."""
        context = self.call("Target.createBrowserContext")
        target = self.call("Target.createTarget", url="about:blank", **context)
        phone = Phone(self, self.call("Target.attachToTarget", flatten=True, **target)["sessionId"])
        phone.call(
            "Emulation.setDeviceMetricsOverride",
            width=WIDTH, height=HEIGHT, deviceScaleFactor=1, mobile=True,
        )
        phone.call("Emulation.setTouchEmulationEnabled", enabled=True, maxTouchPoints=5)
        phone.call("Page.enable")
        if save:
            script += f";localStorage.puppy = {json.dumps(json.dumps(save))}"
        phone.call("Page.addScriptToEvaluateOnNewDocument", source=script)
        phone.call("Page.navigate", url=self.address)
        phone.wait_for("document.querySelector('.place')")
        yield phone
        self.call("Target.disposeBrowserContext", **context)


class Phone:
    def __init__(self, browser, session):
        self.call = functools.partial(browser.call, session=session)

    def read(self, expression):
        reply = self.call(
            "Runtime.evaluate", expression=expression, returnByValue=True, awaitPromise=True
        )
        assert "exceptionDetails" not in reply, reply
        return reply["result"].get("value")

    def wait_for(self, condition):
        deadline = time.monotonic() + PATIENCE
        while not self.read(f"Boolean({condition})"):
            assert time.monotonic() < deadline, f"this never became true: {condition}"
            time.sleep(0.02)

    def settle(self):
        """Waits until the page has drawn whatever has just happened."""
        for _ in range(3):
            self.read("new Promise(requestAnimationFrame)")

    def reload(self):
        self.read("window.isOld = true")
        self.call("Page.reload")
        self.wait_for("!window.isOld && document.querySelector('.place')")

    def touch(self, kind, *points):
        fingers = [{"id": i, "x": x, "y": y} for i, (x, y) in enumerate(points)]
        self.call("Input.dispatchTouchEvent", type=f"touch{kind}", touchPoints=fingers)

    def slide(self, starts, ends):
        """Puts fingers down and moves them, and leaves them down."""
        self.touch("Start", *starts)
        for step in range(1, 9):
            share = step / 8
            self.touch("Move", *[
                (x + (to_x - x) * share, y + (to_y - y) * share)
                for (x, y), (to_x, to_y) in zip(starts, ends)
            ])

        # Fingers that lift while they're moving would fling the page.
        time.sleep(0.2)

    def lift(self):
        self.touch("End")

    def button(self, label):
        """The JavaScript that finds a button."""
        return f"""[...document.querySelectorAll('button')].findLast(it =>
            (it.ariaLabel ?? it.innerText).trim() == {json.dumps(label)})"""

    def middle_of(self, label):
        """Where a button is, in the page's own pixels from the corner of what's in sight."""
        button = self.button(label)
        self.wait_for(button)
        self.wait_for("!document.querySelector('dialog')?.getAnimations().length")
        return self.read(f"""(box => [
            box.x + box.width / 2 - visualViewport.offsetLeft,
            box.y + box.height / 2 - visualViewport.offsetTop,
        ])({button}.getBoundingClientRect())""")

    def tap(self, label):
        self.touch("Start", self.middle_of(label))
        self.lift()
