#!/usr/bin/env python3
"""Looks at what Chromium paints in high contrast (forced colors), which a page test can't turn on."""

import os

from support.chromium import serve
from support.pixels import contrast, each, paints
from support.ringing import load

# These have just one tune of nine notes, so the pictures are the same on every run.
JINGLES = {
    "amber": [(3, 2), (4, 1), (5, 1), (6, 2), (7, 2)],
    "coral": [(8, 1), (7, 2), (10, 2), (9, 2)],
    "mint": [(11, 1), (9, 2), (5, 4), (3, 4)],
    "sky": [(0, 1), (1, 4)],
    "lilac": [(2, 3), (11, 2)],
    "lime": [(0, 2), (0, 2)],
}


def key(tab, label):
    return paints(tab, f'[aria-label="{label}"]')[0]


def key_colors(tab):
    return [key(tab, f"Last note: {name}").fill() for name in ["low A", "C", "D"]]


def look_at_front_porch(tab):
    lengths = [note.length for note in paints(tab, ".jingle.ink-amber .bar b", margin=1)]
    assert min(lengths) > 0, lengths
    assert [round(length / max(lengths) * 2) for length in lengths] == [1, 1, 1, 2, 1, 1, 1, 2]
    assert [note.length > 2 for note in paints(tab, ".visit .bar b", margin=1)] == [True] * 24
    [pin] = paints(tab, ".score .pin")
    assert len(pin.clear) > 30
    assert len(set(key_colors(tab))) == 3


def inks(tab, selector):
    """The one or two colors that the styles give each match, which forced colors don't change."""
    names = "['--ink', '--next-ink'].map(name => getComputedStyle(it).getPropertyValue(name))"
    pairs = each(tab, selector, names)
    return [{tuple(bytes.fromhex(ink[1:])) for ink in pair if ink} for pair in pairs]


def look_at_inks(tab, selector):
    for paint, wanted in zip(paints(tab, selector), inks(tab, selector)):
        assert wanted and all(paint.pixels.count(ink) >= 4 for ink in wanted), selector


def look_at_notes(tab, within):
    notes = f"{within} .bar b"
    look_at_inks(tab, notes)
    for paint in paints(tab, notes, margin=1):
        assert paint.length >= paint.width - 2, f"a note in {within} doesn't show its length"

    # A sounding note has a ring of clear pixels more.
    quiet = paints(tab, notes, margin=6)[0]
    light = f"document.querySelector('{within} .bar').classList.toggle('lit')"
    tab.run(light)
    sounding = paints(tab, notes, margin=6)[0]
    tab.run(light)
    assert len(sounding.clear) > len(quiet.clear) + 2 * quiet.width, within


def look_at_keys(tab, within):
    """Keys of different kinds differ in their fill, or by a good deal in their edge."""
    keys = f"{within} .keyboard button"
    kinds = each(tab, keys, "['chosen', 'dead-end'].map(name => it.classList.contains(name))")
    looks = list(zip(kinds, paints(tab, keys)))
    for kind, paint in looks:
        fill, is_hollow = paint.fill(), kind[1]
        assert is_hollow == (fill == paint.pixels[0]), "just the hollow keys are unfilled"
        assert paint.length >= paint.width - 2, "a key's edge can't be seen"
        assert max(contrast(fill, pixel) for pixel in paint.middle()) >= 4.5, "nor its letter"
        for other_kind, other in looks:
            if kind > other_kind and fill == other.fill():
                assert len(paint.clear) > 1.5 * len(other.clear), (kind, other_kind)


def look_at_everything(tab):
    for within in [".score", ".shelf", ".guest-book"]:
        look_at_notes(tab, within)
    for selector in [".underlines li", ".legend li"]:
        look_at_inks(tab, selector)
    assert all(len(pin.clear) > 30 for pin in paints(tab, ".score .pin, .pinned svg"))
    look_at_keys(tab, ".wishes")

    # A pinned key is hollow too if it leaves no tune.
    tab.click("Last note: high D")
    look_at_keys(tab, ".wishes")

    for label in ["Undo", "Edit coral", "Previous note"]:
        tab.click(label)
    look_at_notes(tab, ".editor")
    look_at_keys(tab, ".editor")
    tab.click("Done")


def ring_twice_and_hush(tab):
    for label in ["Start the parade", "Stop the parade"] * 2:
        tab.click(label)


with serve(os.environ["SITE"]) as open_site, open_site() as tab:
    tab.resize(1280, 1300)
    tab.hold_still()
    ring_twice_and_hush(tab)

    print("With high contrast off, the keys have the page's own colors.")
    assert key_colors(tab) == [(0x1E, 0x1D, 0x3D), (0xF2, 0xC0, 0x63), (0x45, 0x43, 0x7A)]

    for scheme in ["dark", "light"]:
        print(f"In {scheme} high contrast, Front porch has its notes, its pin and three kinds of key.")
        tab.hold_still(high_contrast=scheme)
        look_at_front_porch(tab)

with serve(os.environ["SITE"]) as open_site, open_site() as tab:
    tab.resize(1280, 1300)
    load(tab, JINGLES, note_count=9, quote_limit=5, pins={"opening": [3], "last": 3})
    tab.run("document.querySelector('.ink-lime input').click()")
    ring_twice_and_hush(tab)
    for scheme in ["dark", "light"]:
        print(f"In {scheme} high contrast, all the music of six jingles shows, wherever it's drawn.")
        tab.hold_still(high_contrast=scheme)
        look_at_everything(tab)
