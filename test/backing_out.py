#!/usr/bin/env python3
"""Presses the mouse on a button, slides out of the window, and lets go there.

It's a script because a page test's pointer can't leave the window.
"""
from browser.chromium import blank_tab

OUTSIDE = {"x": 400, "y": 2000}


def slide_off(tab, start, end):
    tab.mouse("mousePressed", start)
    tab.mouse("mouseMoved", end)


def back_out_of(tab, label):
    slide_off(tab, tab.middle_of(label), OUTSIDE)
    tab.mouse("mouseReleased", OUTSIDE)


def check_start_over(tab):
    tab.click("Dance-off")
    tab.press(*"tap", "Enter", "Enter", *"meat")
    back_out_of(tab, "Start over")
    tab.press("Enter")
    shown = tab.texts(".round header > *")
    assert shown == ["Round 2 of 6", "You 3 · Ruby 2", "You answer MEAT for 3."], shown


def check_clear(tab, label="Clear"):
    tab.click("Playbill", "HAT")
    tab.press(*"sew")
    back_out_of(tab, label)
    tab.press("Enter")
    assert (shown := tab.texts(".found .eyebrow, .found li")) == ["Found 1 of 5", "SEW"], shown


def check_hint(tab):
    check_clear(tab, "Hint")


def check_tab_to_clear(tab):
    tab.click("Playbill", "HAT")
    tab.press(*"sew")
    back_out_of(tab, "Clear")
    for _ in range(30):
        if tab.texts(":focus") != ["Clear"]:
            tab.press("Tab")
    tab.press("Enter")
    assert (shown := tab.texts(".rhythm .partner")) == ["?"], shown


def check_take_back(tab):
    tab.click("Your own word")
    tab.press(*"rain")
    back_out_of(tab, "Take back")
    tab.press("Enter")
    assert (shown := tab.texts(".found .eyebrow, .rhythm .lead")) == ["Found 0 of 5", "RAIN"], shown


for check in [check_start_over, check_clear, check_hint, check_tab_to_clear, check_take_back]:
    with blank_tab() as tab:
        tab.visit()
        check(tab)
