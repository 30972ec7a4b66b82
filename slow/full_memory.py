#!/usr/bin/env python3
"""Fills the bell's memory from six full jingles, and times a ring and each kind of change.

It takes about twenty minutes, and goes by the clock, so it needs a quiet machine:

    stet build && slow/full_memory.py site/tmp/site
"""

import statistics
import sys
from pathlib import Path

sys.path.insert(0, str(Path(__file__).parent.parent / "test"))

from support.chromium import serve
from support.ringing import FULL_JINGLES, load, ring

with serve(sys.argv[1]) as open_site, open_site() as tab:
    load(tab, FULL_JINGLES, note_count=16, quote_limit=7, meter={"time": "four", "bars": 5})
    tunes = [tune for _ in range(101) for tune in ring(tab, 100)]
    for at, tune in enumerate(tunes):
        assert tune not in tunes[max(at - 10_000, 0) : at], f"ring {at + 1} was a repeat"

    for labels in [
        ["Ring the bell"],
        ["High point: low B", "Undo"],
        ["Delete lime", "Undo"],
        ["Edit lime", "Erase", "Write: low A", "Done", "Undo", "Undo"],
    ]:
        rounds = [[tab.time_clicks(it, until_drawn=True) for it in labels] for _ in range(5)]
        for label, times in zip(labels, zip(*rounds)):
            print(f"{label}: {statistics.median(times):.0f} ms, and at worst {max(times):.0f}.")
            assert statistics.median(times) < 500
