#!/usr/bin/env python3
"""Looks at how Chromium paints the keys, since a page test can read only their classes."""

import os

from support.chromium import serve


def is_hollow(tab, label):
    style = f"""getComputedStyle(document.querySelector('[aria-label="{label}"]'))"""
    return tab.run(f"{style}.backgroundColor") == "rgba(0, 0, 0, 0)"


def is_stumped(tab):
    return tab.run("!!document.querySelector('.stumped')")


def pins(tab):
    return tab.run("[...document.querySelectorAll('.pinned')].map(it => it.textContent)")


def try_every_key(tab):
    before = pins(tab)
    labels = tab.run("[...document.querySelectorAll('.keyboard :enabled')].map(it => it.ariaLabel)")
    assert len(labels) >= 24
    for label in labels:
        was_hollow = is_hollow(tab, label)
        tab.click(label)
        assert was_hollow == is_stumped(tab), f"{label} looks wrong with the pins {before}"
        if pins(tab) != before:
            tab.click("Undo")


with serve(os.environ["SITE"]) as open_site, open_site() as tab:
    tab.hold_still()

    print("No jingle has two Cs in a row, so after an opening of C, that key is hollow.")
    tab.click("Opening: C")
    assert is_hollow(tab, "Opening: C")
    tab.click("Opening: C")
    assert is_stumped(tab)

    print("As pins go in, a key is hollow just when pressing it leaves no tune.")
    for label in ["Unpin: Opening", *(f"Opening: {key}" for key in "CECD"), "High point: D"]:
        tab.click(label)
        try_every_key(tab)
