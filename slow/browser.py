#!/usr/bin/env python3
"""Tries in a real Chromium what a page test can't. Run it from the project's top."""
import cmath
import contextlib
import fcntl
import json
import math
import operator
import os
import signal
import subprocess
import sys
import tempfile
import time
import urllib.request

PORT = 8093
ADDRESS = f"http://127.0.0.1:{PORT}/"


@contextlib.contextmanager
def running(command, **options):
    """Kills the command at the end, with all that it started."""
    process = subprocess.Popen(["timeout", "180", *command], start_new_session=True,
                               stdout=subprocess.DEVNULL, stderr=subprocess.DEVNULL, **options)
    try:
        yield
    finally:
        os.killpg(process.pid, signal.SIGKILL)
        process.wait()


def wait_until(condition, complaint="The page didn't open."):
    for _ in range(240):
        with contextlib.suppress(OSError):
            if condition():
                return
        time.sleep(0.25)
    sys.exit(complaint)


class Tab:
    """The page, driven by the DevTools protocol over a pair of pipes."""

    def __init__(self, commands, replies, allows_any_script):
        self.commands, self.replies, self.unread, self.count = commands, replies, b"", 0
        self.session = {}
        target = self.call("Target.createTarget", url="about:blank")["targetId"]
        self.session = self.call("Target.attachToTarget", targetId=target, flatten=True)
        self.call("Page.setBypassCSP", enabled=allows_any_script)
        self.call("Page.navigate", url=ADDRESS)
        wait_until(lambda: self.text(".progress"))

    def call(self, method, **params):
        self.count += 1
        message = {"id": self.count, "method": method, "params": params, **self.session}
        os.write(self.commands, json.dumps(message).encode() + b"\0")
        while True:
            while b"\0" not in self.unread:
                self.unread += os.read(self.replies, 1 << 20) or sys.exit("Chromium has gone.")
            line, self.unread = self.unread.split(b"\0", 1)
            reply = json.loads(line)
            if reply.get("id") == self.count:
                return reply.get("result", {})

    def run(self, script):
        reply = self.call("Runtime.evaluate", expression=script, returnByValue=True, userGesture=True)
        return reply.get("result", {}).get("value")

    def text(self, selector):
        return self.run(f"document.querySelector({json.dumps(selector)})?.textContent")

    def click(self, *labels):
        for label in labels:
            self.run(f"""[...document.querySelectorAll("button")]
                .find(it => (it.ariaLabel ?? it.textContent.trim()) == {json.dumps(label)}).click()""")
            time.sleep(0.7)


@contextlib.contextmanager
def opened(profile, allows_any_script=False):
    """Opens the page in a browser of its own, which is killed at the end."""
    (its_input, commands), (replies, its_output) = os.pipe(), os.pipe()

    # Chromium reads from descriptor 3, and writes to 4.
    def connect():
        ends = [fcntl.fcntl(end, fcntl.F_DUPFD, 50) for end in (its_input, its_output)]
        os.dup2(ends[0], 3)
        os.dup2(ends[1], 4)

    command = [os.environ.get("CHROME_PATH", "chromium"), "--headless", "--no-sandbox",
               "--remote-debugging-pipe", f"--user-data-dir={profile}"]
    with running(command, preexec_fn=connect, close_fds=False):
        os.close(its_output)
        yield Tab(commands, replies, allows_any_script)


def a_grade_outlasts_a_killed_browser(profile):
    with opened(profile) as tab:
        # Chromium writes the first change to disk after five seconds, and later ones less often.
        tab.click("Felt strip")
        time.sleep(7)
        tab.click("Raise 1.0¢", "Test blow and grade", "Grade it")
        before = tab.text(".result")
        time.sleep(1)
    with opened(profile) as tab:
        time.sleep(2)
        return before is not None and tab.text(".result") == before


# Records all that's sent to the loudspeaker. It's a worklet, which runs on the audio thread and so
# misses nothing. A ScriptProcessor waits for the page's own thread, and when that was late its
# recording had a splice, which split one beat in two or hid one.
RECORDER = """
    const worklet = `registerProcessor("recorder", class extends AudioWorkletProcessor {
        process([[heard]]) {
            this.port.postMessage(heard ?? new Float32Array(128))
            return true
        }
    })`
    const connect = AudioNode.prototype.connect
    let recorder
    async function record(context) {
        await context.audioWorklet.addModule(URL.createObjectURL(new Blob([worklet], { type: "text/javascript" })))
        const node = new AudioWorkletNode(context, "recorder")
        node.port.onmessage = event => samples.push(...event.data)
        window.sampleRate = context.sampleRate
        connect.call(node, context.destination)
        return node
    }
    window.samples = []
    AudioNode.prototype.connect = function (to) {
        if (to instanceof AudioDestinationNode) {
            recorder ??= record(to.context)
            recorder.then(node => connect.call(this, node))
        }
        return connect.apply(this, arguments)
    }
"""


def recorded(tab, seconds):
    """The next few seconds of sound. They go by the audio clock, which a busy machine slows."""
    tab.run("samples.length = 0")
    wait_until(lambda: tab.run(f"samples.length >= {seconds} * window.sampleRate"), "There's no sound.")
    return tab.run("[samples.map(it => Math.round(it * 1e4)), sampleRate]")


def beats_heard(tab, hertz):
    """How often a second the sound near that frequency fades."""
    # A note is loudest just after it's struck, so that part is let go by.
    recorded(tab, 1.5)
    samples, rate = recorded(tab, 5)
    size, step = 2048, 256
    probe = [math.sin(math.pi * at / size) ** 2 * cmath.exp(2j * math.pi * hertz * at / rate)
             for at in range(size)]
    loudness = [abs(sum(map(operator.mul, samples[at:at + size], probe)))
                for at in range(0, len(samples) - size, step)]
    fades, has_swelled, loudest = [], False, max(loudness)
    for at, level in enumerate(loudness):
        if has_swelled and level < 0.4 * loudest:
            fades.append(at * step / rate)
            has_swelled = False
        has_swelled = has_swelled or level > 0.8 * loudest
    return (len(fades) - 1) / (fades[-1] - fades[0]) if len(fades) > 1 else 0


def the_sound_beats_at_the_rate_shown(profile):
    # The page's content policy would refuse the recorder's worklet.
    with opened(profile, allows_any_script=True) as tab:
        tab.run(RECORDER)
        tab.click("Felt strip", "Turn sound on")

        # First A3 with the fork, and then with F3. The pin is moved while they sound.
        for keys, hertz in [([], 440), (["Play F3"], 878)]:
            tab.click(*keys, "Lower 1.0¢")
            while (shown := float(tab.text(".rate").split()[0])) < 1:
                tab.click("Lower 1.0¢")
            heard = beats_heard(tab, hertz)
            if abs(heard - shown) > 0.03:
                print(f"Near {hertz} Hz the sound beats at {heard:.3f}, but {shown} is shown.")
                return False
        return True


CHECKS = [a_grade_outlasts_a_killed_browser, the_sound_beats_at_the_rate_shown]


def main():
    outcomes = []
    with running(["stet", "run", "--watch", "--", str(PORT)]):
        wait_until(lambda: urllib.request.urlopen(ADDRESS, timeout=30))
        for check in CHECKS:
            with tempfile.TemporaryDirectory(ignore_cleanup_errors=True) as profile:
                outcomes.append(check(profile))
            print("passed" if outcomes[-1] else "FAILED", check.__name__.replace("_", " "), flush=True)
    return 0 if all(outcomes) else 1


if __name__ == "__main__":
    sys.exit(main())
