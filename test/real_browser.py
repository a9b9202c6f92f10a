#!/usr/bin/env python3
"""Tries what a test's tab can't, by driving Chromium itself through its DevTools pipe.

That's a drag with the mouse's right button, and leaving the page with something held, letting go
elsewhere and coming back. A test's tab reloads on Forward, but a real browser brings the page back
just as it was left.
"""
import functools
import http.server
import json
import os
import shutil
import signal
import subprocess
import sys
import tempfile
import threading
import time


class QuietHandler(http.server.SimpleHTTPRequestHandler):
    def log_message(self, *_):
        pass


class Tab:
    def __init__(self, chromium, profile):
        # Chromium reads commands from descriptor 3, and replies on 4.
        command = ["sh", "-c", 'exec "$@" 3<&0 4>&1 </dev/null >/dev/null 2>&1', "sh", chromium]
        command += ["--headless", "--remote-debugging-pipe", f"--user-data-dir={profile}"]
        command += ["--window-size=1280,800", "--disable-background-networking"]
        if os.geteuid() == 0:
            command.append("--no-sandbox")
        self.process = subprocess.Popen(command, stdin=subprocess.PIPE, stdout=subprocess.PIPE)
        self.sent = 0
        self.session = {}
        target = self.call("Target.createTarget", url="about:blank")
        self.session = self.call("Target.attachToTarget", flatten=True, **target)

    def call(self, method, **params):
        self.sent += 1
        message = {"id": self.sent, "method": method, "params": params, **self.session}
        self.process.stdin.write(json.dumps(message).encode() + b"\0")
        self.process.stdin.flush()
        while True:
            reply = json.loads(b"".join(iter(self.read_byte, b"\0")))
            if reply.get("id") == self.sent:
                return reply.get("result", {})

    def read_byte(self):
        return self.process.stdout.read(1) or sys.exit("Chromium has gone")

    def value(self, expression):
        """This is None while the tab is between pages."""
        return self.call("Runtime.evaluate", expression=expression).get("result", {}).get("value")

    def wait_until(self, expression):
        # The limit is generous, since the ride slows down on a busy machine.
        deadline = time.monotonic() + 90
        while not self.value(expression):
            if time.monotonic() > deadline:
                sys.exit(f"It never came true that {expression}")
            time.sleep(0.05)

    def close(self):
        self.process.terminate()
        self.process.wait()


CARRIAGE_X = "document.querySelector('.carriage')?.transform.baseVal[0].matrix.e"
GAUGE = "document.querySelector('.gauge .current').textContent"


def arrow(tab, key, code):
    def send(kind):
        tab.call("Input.dispatchKeyEvent", type=kind, key=key, windowsVirtualKeyCode=code)

    send("rawKeyDown")
    return lambda: send("keyUp")


def mouse(tab, button="left"):
    def send(kind, x):
        tab.call("Input.dispatchMouseEvent", type=kind, x=x, y=150, button=button, clickCount=1)

    send("mousePressed", 600)
    send("mouseMoved", 400)
    return lambda: send("mouseReleased", 400)


def finger(tab):
    def send(kind, *xs):
        tab.call("Input.dispatchTouchEvent", type=kind, touchPoints=[{"x": x, "y": 150} for x in xs])

    send("touchStart", 600)
    send("touchMove", 400)
    return lambda: send("touchEnd")


# Each of these pulls the carriage to one side, and returns the way to let go.
HOLDS = {
    "the left arrow": lambda tab: arrow(tab, "ArrowLeft", 37),
    "the right arrow": lambda tab: arrow(tab, "ArrowRight", 39),
    "the mouse": mouse,
    "a finger": finger,
}


def expect_only_the_left_button_to_drag(tab, site):
    tab.call("Page.navigate", url=f"{site}/?train=1842")
    tab.wait_until(f"{CARRIAGE_X} == 0")
    let_go = mouse(tab, button="right")

    # It's counted in frames, since a busy machine may draw none for a while.
    tab.value("window.drawn = 0; (function count() { drawn++; requestAnimationFrame(count) })()")
    tab.wait_until("drawn > 60")
    if tab.value(CARRIAGE_X) != 0:
        sys.exit("The right button dragged the carriage")
    let_go()

    let_go = mouse(tab)
    tab.wait_until(f"{CARRIAGE_X} < -60")
    let_go()


def expect_nothing_held_on_return(tab, site, hold, is_lulling):
    tab.call("Page.navigate", url=f"{site}/licenses.txt")
    tab.wait_until("location.pathname == '/licenses.txt' && document.readyState == 'complete'")
    tab.call("Page.navigate", url=f"{site}/?train=1842")
    tab.wait_until(f"{CARRIAGE_X} == 0")
    tab.value("window.isTheSamePage = true")
    let_go = hold(tab)
    tab.wait_until(f"Math.abs({CARRIAGE_X}) > 60")
    if is_lulling:
        tab.value("document.querySelector('.controls button').click()")

    tab.value("history.back()")
    tab.wait_until("location.pathname == '/licenses.txt'")
    let_go()
    tab.value("history.forward()")
    tab.wait_until("window.isTheSamePage")
    if is_lulling:
        tab.wait_until(f"{CARRIAGE_X} > 30 && {GAUGE} == 'gentle'")
        tab.wait_until(f"{CARRIAGE_X} < -30 && {GAUGE} == 'gentle'")
    else:
        tab.wait_until(f"Math.abs({CARRIAGE_X}) < 1 && {GAUGE} == 'still'")


def main():
    named = [os.environ.get("CHROME"), os.environ.get("CHROME_PATH"), "chromium", "google-chrome"]
    chromium = next(filter(None, map(shutil.which, filter(None, named))), None)
    if chromium is None:
        with open(os.environ["SKIP_FILE"], "w") as reason:
            reason.write("there's no Chromium")
        return

    signal.signal(signal.SIGALRM, lambda *_: sys.exit("Chromium has stopped answering"))
    signal.alarm(480)
    handler = functools.partial(QuietHandler, directory=os.environ["SITE"])
    server = http.server.ThreadingHTTPServer(("127.0.0.1", 0), handler)
    threading.Thread(target=server.serve_forever, daemon=True).start()
    site = f"http://127.0.0.1:{server.server_port}"
    with tempfile.TemporaryDirectory(ignore_cleanup_errors=True) as profile:
        tab = Tab(chromium, profile)
        try:
            print("a drag with the right button", flush=True)
            expect_only_the_left_button_to_drag(tab, site)
            for name, is_lulling in [(name, True) for name in HOLDS] + [("the left arrow", False)]:
                print(f"{name}, with Rock it for me {'on' if is_lulling else 'off'}", flush=True)
                expect_nothing_held_on_return(tab, site, HOLDS[name], is_lulling)
        finally:
            tab.close()


main()
