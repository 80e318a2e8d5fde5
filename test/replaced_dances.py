#!/usr/bin/env python3
"""Checks that a dance that has been replaced or stopped leaves the browser no work.

Silence isn't enough. The browser works out every node that's connected to the speakers, and keeps
track of every source that's still due to play, so either would hold up the next dance. Nothing here
depends on the machine's speed. slow/encores.py times the sound itself.
"""
import random
import time

from browser.chromium import blank_tab, page_script

FADE_SECONDS = 0.25

# Presses one of the buttons on the screen, or Mute. The whole chart has the chance of one button,
# and so do the gaps.
PRESS = """(kind, which) => {
  const all = it => [...document.querySelectorAll(`:is(${it}):enabled`)];
  const others = all("main button:not(.plain), [aria-label=Mute]").map(it => [it]);
  const kinds = [...others, all(".chart button"), all(".gap")].filter(it => it.length);
  const buttons = kinds[kind % kinds.length], button = buttons[which % buttons.length];
  button.click();
  return button.ariaLabel ?? button.textContent;
}"""


def check_work(tab, press):
    is_stopped = len(tab.texts(".dancer.resting")) == 2 or tab.texts("[aria-pressed=true]")
    dances = tab.run("() => work()")
    over = dances if is_stopped else dances[:-1]
    due = sum(dance["seconds"] > FADE_SECONDS for dance in over)
    assert due == 0, f"after {press}, dances that are over but still due to play: {due}"

    # One may be fading out.
    connected = sum(dance["connected"] for dance in dances[:-1])
    assert connected <= 1, f"after {press}, earlier dances that are still connected: {connected}"


def check_encores(tab):
    for count in range(20):
        tab.click("Encore")
        check_work(tab, f"Encore {count + 1}")
    deadline = time.monotonic() + 30
    while any(dance["connected"] for dance in tab.run("() => work()")[:-1]):
        assert time.monotonic() < deadline, "the dance that was fading is never cut off"
    assert tab.run("() => work()")[-1]["connected"], "the latest dance is cut off too"


def check_random_presses(tab, chance):
    for _ in range(40):
        check_work(tab, tab.run(PRESS, chance.randrange(1000), chance.randrange(1000)))
    if tab.texts("[aria-pressed=true]"):
        tab.click("Mute")


with blank_tab() as tab:
    chance = random.Random(1)
    tab.run_before_page(page_script("wiring.js"))
    tab.visit()
    tab.click("Playbill", "SPLASH")
    tab.press(*"sad dash", "Enter")
    check_encores(tab)
    check_random_presses(tab, chance)
    tab.click("Dance-off", "Start over")
    tab.press(*"tap", "Enter")
    check_encores(tab)
    check_random_presses(tab, chance)
    for screen in ["Your own word", "How to play"]:
        tab.click(screen)
        check_work(tab, screen)
        check_random_presses(tab, chance)
