#!/usr/bin/env python3
"""Taps twice with a broad finger, which Chromium gives to the nearest button that it touches.

A page test's finger is only a point.
"""

import os
import time

from support.chromium import serve, wait_until
from support.ringing import keep_nine_tunes

LET_GO = """document.querySelector('[aria-label="Let go of the tune for a goose"]')"""


def tap(tab, x, y):
    finger = {"x": x, "y": y, "radiusX": 25, "radiusY": 25}
    tab.send("Input.dispatchTouchEvent", type="touchStart", touchPoints=[finger])
    tab.send("Input.dispatchTouchEvent", type="touchEnd", touchPoints=[])
    time.sleep(0.6)


def count_kept(tab):
    return tab.run("document.querySelectorAll('.regular').length")


with serve(os.environ["SITE"]) as open_site, open_site() as tab:
    tab.resize(390, 700, is_phone=True)
    keep_nine_tunes(tab)

    # At the window's edges, the line of names is partly out of view when it takes the focus.
    for block, depth in [("center", 0.05), ("center", 0.95), ("start", 0.5), ("end", 0.5)]:
        print(f"The goose's Let go is at the window's {block}, and is tapped {depth:.0%} down.")
        tab.run(f"{LET_GO}.scrollIntoView({{ block: '{block}' }})")
        time.sleep(0.3)
        box = tab.run(f"{LET_GO}.getBoundingClientRect().toJSON()")
        place = box["x"] + box["width"] / 2, box["y"] + box["height"] * depth
        tap(tab, *place)
        wait_until("the goose's tune is let go", lambda: tab.run(f"!{LET_GO}"))
        tap(tab, *place)
        assert count_kept(tab) == 8
        tab.click("Keep tune 3")
