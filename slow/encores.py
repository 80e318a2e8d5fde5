#!/usr/bin/env python3
"""Clicks Encore again and again, and times the last duet by the page's own audio clock.

That clock falls behind when the browser has more sound to work out than it can keep up with. This
goes by real time, so run it on a quiet machine:

    stet build && SITE=site/tmp/site slow/encores.py
"""
import pathlib
import sys
import time

sys.path.insert(0, str(pathlib.Path(__file__).parent.parent / "test"))
from browser.chromium import blank_tab

CLOCKS = """
  AudioContext = class extends AudioContext {
    constructor() {
      super();
      window.clocks = () => [performance.now() / 1000, this.currentTime];
    }
  };
"""

# A beat is twice this.
MOST_SECONDS_APART = 0.1


def time_duet(tab):
    """How long the dancers take, and the furthest that the sound strays from them."""
    start = tab.run("() => clocks()")
    apart = 0
    while True:
        time.sleep(0.1)
        seen, heard = (now - then for now, then in zip(tab.run("() => clocks()"), start))
        apart = max(apart, abs(seen - heard))
        if tab.texts(".dancer.ruby.resting"):
            return seen, apart


def check(word, answer, clicks, seconds_between, duet_seconds):
    with blank_tab() as tab:
        tab.run_before_page(CLOCKS)
        tab.visit()
        tab.click("Your own word")
        tab.press(*word, "Enter", *answer, "Enter")
        time_duet(tab)
        start = time.monotonic()
        for click in range(clicks):
            time.sleep(max(0, start + click * seconds_between - time.monotonic()))
            tab.click("Encore")
        seen, apart = time_duet(tab)
        report = f"{word}, {clicks} Encores: {seen:.1f} s, with the sound up to {apart:.2f} s off"
        assert abs(seen - duet_seconds) < 0.4 and apart < MOST_SECONDS_APART, report
        print(report)


check("splash", "sad dash", clicks=20, seconds_between=0.2, duet_seconds=11.6)
check("splash", "sad dash", clicks=300, seconds_between=0.03, duet_seconds=11.6)

# No routine has more than these 32 steps. With the rests, they take 99 beats.
check("qfqqjycy", "quay coy try", clicks=50, seconds_between=0.1, duet_seconds=19.8)
