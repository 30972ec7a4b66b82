#!/usr/bin/env python3
"""Looks at what Chromium paints in high contrast (forced colors), which a page test can't turn on."""

import os

from support.chromium import serve
from support.pixels import paints


def set_contrast(tab, scheme):
    features = {"prefers-reduced-motion": "reduce"}
    if scheme:
        features |= {"forced-colors": "active", "prefers-color-scheme": scheme}
    listed = [{"name": name, "value": value} for name, value in features.items()]
    tab.send("Emulation.setEmulatedMedia", features=listed)


def key(tab, label):
    return paints(tab, f'[aria-label="{label}"]')[0]


def key_colors(tab):
    return [key(tab, f"Last note: {name}").commonest() for name in ["low A", "C", "D"]]


def look_at_front_porch(tab):
    lengths = [note.length for note in paints(tab, ".jingle.ink-amber .bar b")]
    assert min(lengths) > 0, lengths
    assert [round(length / max(lengths) * 2) for length in lengths] == [1, 1, 1, 2, 1, 1, 1, 2]
    assert [note.length > 4 for note in paints(tab, ".visit .bar b")] == [True] * 24
    [pin] = paints(tab, ".score .pin")
    assert len(pin.clear) > 30
    assert len(set(key_colors(tab))) == 3


with serve(os.environ["SITE"]) as open_site, open_site() as tab:
    window = {"width": 1280, "height": 1300, "deviceScaleFactor": 1, "mobile": False}
    tab.send("Emulation.setDeviceMetricsOverride", **window)
    set_contrast(tab, None)

    # This rings twice, and leaves no note sounding.
    for label in ["Start the parade", "Stop the parade"] * 2:
        tab.click(label)

    print("With high contrast off, the keys have the page's own colors.")
    assert key_colors(tab) == [(0x1E, 0x1D, 0x3D), (0xF2, 0xC0, 0x63), (0x45, 0x43, 0x7A)]

    for scheme in ["dark", "light"]:
        print(f"In {scheme} high contrast, Front porch has its notes, its pin and three kinds of key.")
        set_contrast(tab, scheme)
        look_at_front_porch(tab)
