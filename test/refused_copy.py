#!/usr/bin/env python3
"""Presses Copy link in a browser that refuses to copy.

It's a script because a page test's clipboard never refuses.
"""
from browser.chromium import blank_tab

with blank_tab() as tab:
    tab.call("Browser.setPermission", permission={"name": "clipboard-write"}, setting="denied")
    tab.visit("?word=weird")
    tab.click("Answer WEIRD", "Copy link")
    tab.wait_for(".toast")
    shown = tab.texts(".toast span")
    assert shown == ["This browser wouldn’t copy the link, but it’s in the address bar."], shown
