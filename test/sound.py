#!/usr/bin/env python3
"""Starts the show on the built page, and listens to Ruby's first solo and to the first duet.

The claims stop at the list of cues. This checks that Web Audio turns them into sound, at the right
times and on the right side. record.js gives the page an audio context that renders to memory.
"""
import functools
import http.server
import json
import math
import os
import pathlib
import queue
import shutil
import signal
import subprocess
import sys
import tempfile
import threading
import urllib.parse

# TEA is -|.|.- and lands on beats 3, 7, 10 and 11, which are 0.2 seconds each.
STEPS = [(0.62, "heel"), (1.42, "toe"), (2.02, "toe"), (2.22, "heel")]

# With NET's rests too, they land on these beats. The band plays until beat 16.
DUET_STEPS = {4: "heel", 8: "toe", 11: "toe", 14: "heel"}

SITE = pathlib.Path(os.environ["SITE"])
RECORDER = pathlib.Path(__file__).with_name("sound") / "record.js"
recordings = queue.Queue()


class Handler(http.server.SimpleHTTPRequestHandler):
    def do_GET(self):
        if self.path == "/":
            page = (SITE / "index.html").read_text()
            script = '<script src="/record.js"></script>'
            self.send("text/html", page.replace("<head>", "<head>" + script))
        elif self.path == "/record.js":
            self.send("text/javascript", RECORDER.read_text())
        else:
            super().do_GET()

    def do_POST(self):
        recording = json.loads(self.rfile.read(int(self.headers["Content-Length"])))
        self.send("text/plain", "")
        recordings.put(recording)

    def send(self, kind, text):
        self.send_response(200)
        self.send_header("Content-Type", f"{kind}; charset=utf-8")
        self.end_headers()
        self.wfile.write(text.encode())

    def log_message(self, *_):
        pass


def record(chromium, buttons):
    handler = functools.partial(Handler, directory=SITE)
    server = http.server.ThreadingHTTPServer(("127.0.0.1", 0), handler)
    threading.Thread(target=server.serve_forever, daemon=True).start()
    address = f"http://127.0.0.1:{server.server_port}/#{urllib.parse.quote(','.join(buttons))}"
    with tempfile.TemporaryDirectory(ignore_cleanup_errors=True) as profile:
        flags = ["--headless", "--disable-dev-shm-usage", f"--user-data-dir={profile}"]
        if os.geteuid() == 0:
            flags.append("--no-sandbox")  # Chromium has no sandbox for root, here or in page tests.
        browser = subprocess.Popen(
            [chromium, *flags, address],
            stdout=subprocess.DEVNULL,
            stderr=subprocess.DEVNULL,
            start_new_session=True,
        )
        try:
            return recordings.get(timeout=90)
        except queue.Empty:
            sys.exit("The page made no sound.")
        finally:
            os.killpg(browser.pid, signal.SIGKILL)
            browser.wait()


def loudness(samples):
    return math.sqrt(sum(sample * sample for sample in samples) / len(samples))


def brightness(samples):
    """High notes change more from one sample to the next than low ones that are as loud."""
    return loudness([b - a for a, b in zip(samples, samples[1:])]) / loudness(samples)


def check_solo(recording):
    rate = recording["rate"]

    def during(start, end, side="left"):
        return recording[side][round(start * rate):round(end * rate)]

    assert max(map(abs, recording["left"] + recording["right"])) < 1, "the sound clips"

    # The noise differs from run to run, so each limit is far from what's usual.
    for start, step in STEPS:
        name = f"the {step} at {start} s"
        attack = during(start, start + 0.03)
        assert loudness(attack) > 0.03, f"{name} can't be heard"
        before = during(start - 0.03, start)
        assert loudness(attack) > 5 * loudness(before), f"{name} is off its beat"
        right = during(start, start + 0.03, "right")
        assert loudness(attack) > 1.5 * loudness(right), f"{name} isn't on Ruby's side"
        assert (brightness(attack) > 0.45) == (step == "toe"), f"{name} sounds like the other step"


def step_in(attack):
    """A toe is sharper than the brush, and a heel is louder than the bass."""
    if loudness(attack) * brightness(attack) > 0.065:
        return "toe"
    return "heel" if loudness(attack) > 0.18 else None


def check_duet(recording):
    rate = recording["rate"]
    for side in ["left", "right"]:
        assert max(map(abs, recording[side])) < 1, "the duet clips"
        starts = [round((0.02 + 0.2 * beat) * rate) for beat in range(22)]
        attacks = [recording[side][start:start + round(0.03 * rate)] for start in starts]
        heard = {beat: step for beat in range(16) if (step := step_in(attacks[beat]))}
        assert heard == DUET_STEPS, f"the steps on the {side} are {heard}"
        assert loudness(attacks[2]) > 0.07, "the bass can't be heard"
        assert loudness(attacks[21]) > 0.04, "the fanfare can't be heard"


def main():
    chromium = os.environ.get("CHROME_PATH") or shutil.which("chromium")
    if not chromium:
        pathlib.Path(os.environ["SKIP_FILE"]).write_text("Chromium isn't installed.")
        return
    check_solo(record(chromium, ["Start the show"]))

    # The sound is off until the answer is ready, so that the duet is all that's recorded.
    buttons = ["Mute", "Start the show", "Hint", "Hint", "Mute", "Put it in lights"]
    check_duet(record(chromium, buttons))


main()
