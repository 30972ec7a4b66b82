#!/usr/bin/env python3
"""Looks at how Chromium paints the keys, since a page test can read only their classes."""

import os

from support.chromium import serve


def is_hollow(tab, label):
    style = f"""getComputedStyle(document.querySelector('[aria-label="{label}"]'))"""
    return tab.run(f"{style}.backgroundColor") == "rgba(0, 0, 0, 0)"


def is_stumped(tab):
    return tab.run("!!document.querySelector('.stumped')")


with serve(os.environ["SITE"]) as open_site, open_site() as tab:
    # This stops the keys from fading between colors.
    no_motion = {"name": "prefers-reduced-motion", "value": "reduce"}
    tab.send("Emulation.setEmulatedMedia", features=[no_motion])

    print("No jingle has two Cs in a row, so after an opening of C, that key is hollow.")
    tab.click("Opening: C")
    assert is_hollow(tab, "Opening: C")
    tab.click("Opening: C")
    assert is_stumped(tab)
