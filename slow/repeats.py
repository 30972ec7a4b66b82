#!/usr/bin/env python3
"""Rings the built page more often than a page test could, and reads back each tune.

It takes a minute or two:

    stet build && slow/repeats.py site/tmp/site
"""

import sys
from pathlib import Path

sys.path.insert(0, str(Path(__file__).parent.parent / "test"))

from support.chromium import serve
from support.ringing import load, ring, set_length, tally


def all_rung(count):
    return f"All {count} tunes that qualify have been rung, so they're coming round again."


with serve(sys.argv[1]) as open_site, open_site() as tab:
    print("Front porch has 1,447 tunes of 10 notes, and rings them all before any comes again.")
    set_length(tab, 10)
    tunes = ring(tab, 1447)
    assert len(set(tunes)) == 1447, f"only {len(set(tunes))} were different"
    assert tally(tab) == "One of 1,447 that qualify.", tally(tab)
    assert ring(tab, 1) == tunes[:1]
    assert tally(tab) == all_rung("1,447"), tally(tab)

with serve(sys.argv[1]) as open_site, open_site() as tab:
    print("A thousand rings of three tunes don't make it forget three others.")
    load(tab, {"amber": [(3, 4), (4, 2), (5, 2), (3, 4)]}, note_count=8, quote_limit=7)
    tunes = ring(tab, 3)
    set_length(tab, 9)
    ring(tab, 1000)
    set_length(tab, 8)
    assert tally(tab) == all_rung(3), tally(tab)
    assert ring(tab, 1) == tunes[:1]
