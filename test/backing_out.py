#!/usr/bin/env python3
"""Presses the mouse on a button, slides out of the window, and lets go there.

It's a script because a page test's pointer can't leave the window.
"""
from browser.chromium import blank_tab
from browser.tour import open_page, tour

OUTSIDE = {"x": 400, "y": 2000}

# The middle of each control and heading under the stage, with just one of each kind from the chart
# and the word book. The search box and the word book's switch keep their keys, and check_gap has
# the gaps.
TARGETS = """() => {
  const [all, first] = [it => [...document.querySelectorAll(it)], it => document.querySelector(it)];
  return [
    ...all("main :is(button, h2, label, input):not(.gap, .chart *, .book *)"),
    ...[".chart :enabled", ".chart :disabled", ".entry"].map(first).filter(it => it),
  ].map(it => {
    const box = it.getBoundingClientRect();
    return [it.ariaLabel ?? it.textContent, { x: box.x + box.width / 2, y: box.y + box.height / 2 }];
  });
}"""


def slide_off(tab, start, end):
    tab.mouse("mousePressed", start)
    tab.mouse("mouseMoved", end)


def back_out_of(tab, label):
    slide_off(tab, tab.middle_of(label), OUTSIDE)
    tab.mouse("mouseReleased", OUTSIDE)


def check_start_over(tab):
    tab.click("Dance-off")
    tab.press(*"tap", "Enter", "Enter", *"meat")
    back_out_of(tab, "Start over")
    tab.press("Enter")
    shown = tab.texts(".round header > *")
    assert shown == ["Round 2 of 6", "You 3 · Ruby 2", "You answer MEAT for 3."], shown


def check_clear(tab, label="Clear"):
    tab.click("Playbill", "HAT")
    tab.press(*"sew")
    back_out_of(tab, label)
    tab.press("Enter")
    assert (shown := tab.texts(".found .eyebrow, .found li")) == ["Found 1 of 5", "SEW"], shown


def check_hint(tab):
    check_clear(tab, "Hint")


def check_tab_to_clear(tab):
    tab.click("Playbill", "HAT")
    tab.press(*"sew")
    back_out_of(tab, "Clear")
    for _ in range(30):
        if tab.texts(":focus") != ["Clear"]:
            tab.press("Tab")
    tab.press("Enter")
    assert (shown := tab.texts(".rhythm .player")) == ["?"], shown


def check_take_back(tab):
    tab.click("Your own word")
    tab.press(*"rain")
    back_out_of(tab, "Take back")
    tab.press("Enter")
    assert (shown := tab.texts(".found .eyebrow, .rhythm .ruby")) == ["Found 0 of 5", "RAIN"], shown


def let_go(tab, point):
    tab.mouse("mouseReleased", point)


def leave_for_another_window(tab, _):
    tab.run("() => dispatchEvent(new Event('blur'))")


def check_every_target(tab, place):
    """However a press ends without a click, it changes nothing, and the steps have the keys."""
    before = tab.texts("main")
    for name, start in tab.run(TARGETS):
        above, inside, below = ({**start, "y": y} for y in [-50, 200, 2000])
        endings = [(let_go, above), (let_go, inside), (let_go, below), (leave_for_another_window, below)]
        for end_press, end in endings:
            slide_off(tab, start, end)
            end_press(tab, end)
            how = f"backing out of {name} to {end}, in {place}"
            assert tab.texts("#key-target:focus"), f"the steps haven't got the keys after {how}"
            let_go(tab, end)
            assert tab.texts("main") == before, f"the page has changed after {how}"

            # Selected text would be dragged by the next press.
            tab.run("() => getSelection().empty()")


def check_gap(tab):
    """A gap holds on to the mouse for a drag, so it takes the click wherever that ends."""
    tab.click("Start the show")
    for label, y in [("After step 2: no break", 200), ("After step 3: no break", 2000)]:
        start = tab.middle_of(label)
        slide_off(tab, start, {**start, "y": y})
        let_go(tab, {**start, "y": y})
    tab.press("Enter")
    assert (shown := tab.texts(".found li")) == ["NET"], shown


def check_enter_before_letting_go(tab):
    tab.click("Playbill", "HAT")
    tab.press(*"sew")
    slide_off(tab, tab.middle_of("Clear"), OUTSIDE)
    tab.press("Enter")
    assert (shown := tab.texts(".rhythm .player")) == ["SEW"], shown


def check_every_screen(tab):
    tab.resize(1280, 1100)
    for place in tour(tab):
        if tab.texts("#key-target") and not tab.texts("dialog"):
            check_every_target(tab, place)


for check in [
    check_start_over,
    check_clear,
    check_hint,
    check_tab_to_clear,
    check_take_back,
    check_gap,
    check_enter_before_letting_go,
    check_every_screen,
]:
    with blank_tab() as tab:
        open_page(tab)
        check(tab)
