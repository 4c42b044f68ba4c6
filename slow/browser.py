#!/usr/bin/env python3
"""Tries in a real Chromium what a page test can't. Run it from the project's top."""
import contextlib
import fcntl
import json
import os
import signal
import subprocess
import sys
import tempfile
import time
import urllib.request

PORT = 8093
ADDRESS = f"http://127.0.0.1:{PORT}/"


@contextlib.contextmanager
def running(command, **options):
    """Kills the command at the end, with all that it started."""
    process = subprocess.Popen(["timeout", "180", *command], start_new_session=True,
                               stdout=subprocess.DEVNULL, stderr=subprocess.DEVNULL, **options)
    try:
        yield
    finally:
        os.killpg(process.pid, signal.SIGKILL)
        process.wait()


def wait_until(condition):
    for _ in range(240):
        with contextlib.suppress(OSError):
            if condition():
                return
        time.sleep(0.25)
    sys.exit("The page didn't open.")


class Tab:
    """The page, driven by the DevTools protocol over a pair of pipes."""

    def __init__(self, commands, replies):
        self.commands, self.replies, self.unread, self.count = commands, replies, b"", 0
        self.session = {}
        target = self.call("Target.createTarget", url=ADDRESS)["targetId"]
        self.session = self.call("Target.attachToTarget", targetId=target, flatten=True)
        wait_until(lambda: self.text(".progress"))

    def call(self, method, **params):
        self.count += 1
        message = {"id": self.count, "method": method, "params": params, **self.session}
        os.write(self.commands, json.dumps(message).encode() + b"\0")
        while True:
            while b"\0" not in self.unread:
                self.unread += os.read(self.replies, 1 << 20) or sys.exit("Chromium has gone.")
            line, self.unread = self.unread.split(b"\0", 1)
            reply = json.loads(line)
            if reply.get("id") == self.count:
                return reply.get("result", {})

    def run(self, script):
        reply = self.call("Runtime.evaluate", expression=script, returnByValue=True, userGesture=True)
        return reply.get("result", {}).get("value")

    def text(self, selector):
        return self.run(f"document.querySelector({json.dumps(selector)})?.textContent")

    def click(self, *labels):
        for label in labels:
            self.run(f"""[...document.querySelectorAll("button")]
                .find(it => (it.ariaLabel ?? it.textContent.trim()) == {json.dumps(label)}).click()""")
            time.sleep(0.7)


@contextlib.contextmanager
def opened(profile):
    """Opens the page in a browser of its own, which is killed at the end."""
    (its_input, commands), (replies, its_output) = os.pipe(), os.pipe()

    # Chromium reads from descriptor 3, and writes to 4.
    def connect():
        ends = [fcntl.fcntl(end, fcntl.F_DUPFD, 50) for end in (its_input, its_output)]
        os.dup2(ends[0], 3)
        os.dup2(ends[1], 4)

    command = [os.environ.get("CHROME_PATH", "chromium"), "--headless", "--no-sandbox",
               "--remote-debugging-pipe", f"--user-data-dir={profile}"]
    with running(command, preexec_fn=connect, close_fds=False):
        os.close(its_output)
        yield Tab(commands, replies)


def a_grade_outlasts_a_killed_browser(profile):
    with opened(profile) as tab:
        # Chromium writes the first change to disk after five seconds, and later ones less often.
        tab.click("Felt strip")
        time.sleep(7)
        tab.click("Raise 1.0¢", "Test blow and grade")
        before = tab.text(".result")
        time.sleep(1)
    with opened(profile) as tab:
        time.sleep(2)
        return before is not None and tab.text(".result") == before


CHECKS = [a_grade_outlasts_a_killed_browser]


def main():
    outcomes = []
    with running(["stet", "run", "--watch", "--", str(PORT)]):
        wait_until(lambda: urllib.request.urlopen(ADDRESS, timeout=30))
        for check in CHECKS:
            with tempfile.TemporaryDirectory(ignore_cleanup_errors=True) as profile:
                outcomes.append(check(profile))
            print("passed" if outcomes[-1] else "FAILED", check.__name__.replace("_", " "), flush=True)
    return 0 if all(outcomes) else 1


if __name__ == "__main__":
    sys.exit(main())
