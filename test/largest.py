#!/usr/bin/env python3
"""Gives the built page six full jingles of the kind that's slowest, and checks its counts and speed.

A machine may be slow or busy, so each time is compared with Free time, and not with the clock.
"""

import collections
import os

from support.chromium import serve
from support.ringing import FULL_JINGLES, keep_nine_tunes, load, tally

NOTE_COUNT, LIMIT = 16, 7
MOST_TIMES_SLOWER = 5  # It's under 2. With a table of counts for each key, it was over 10.


def count_tunes(beats, has_upbeat, bars):
    """Counts forward, by the rules in README.md."""
    followers, quotations = collections.defaultdict(set), {()}
    for notes in FULL_JINGLES.values():
        for at, note in enumerate(notes):
            followers[None].add(note)
            followers[note].update(notes[at + 1 : at + 2])
            for size in range(1, LIMIT + 2):
                quotations.add(tuple(pitch for pitch, _ in notes[at : at + size]))

    def keeps_time(begins, eighths, is_last):
        bar, eighth = divmod(begins, 2 * beats)
        if eighth + eighths > 2 * beats or (eighths > 1 and eighth % 2):
            return False
        is_strong = eighth == 0 or (beats, eighth) == (4, 4)
        return not is_last or (is_strong and bars in (None, bar + 1))

    ways = {(None, (), -2 if has_upbeat else 0): 1}
    for at in range(NOTE_COUNT):
        longer = collections.Counter()
        for (last, quoted, begins), count in ways.items():
            for pitch, eighths in followers[last]:
                run = (*quoted, pitch)
                while run not in quotations:
                    run = run[1:]
                if len(run) <= LIMIT and keeps_time(begins, eighths, at == NOTE_COUNT - 1):
                    longer[(pitch, eighths), run, begins + eighths] += count
        ways = longer
    return sum(ways.values())


def load_largest(tab, meter):
    load(tab, FULL_JINGLES, note_count=NOTE_COUNT, quote_limit=LIMIT, meter=meter)


def milliseconds_for_a_pin_and_a_ring(tab):
    times = []
    for _ in range(5):
        times.append(tab.time_clicks("Last note: low G", "Ring the bell"))
        tab.click("Undo")
    return min(times)


with serve(os.environ["SITE"]) as open_site, open_site() as tab:
    load_largest(tab, {"time": "free"})
    in_free_time = milliseconds_for_a_pin_and_a_ring(tab)
    print(f"In Free time, a pin and a ring take {in_free_time:.0f} ms.")

for time, beats, has_upbeat, bars in [
    ("four", 4, False, 5),
    ("three", 3, True, 7),
    ("two", 2, True, None),
]:
    with serve(os.environ["SITE"]) as open_site, open_site() as tab:
        load_largest(tab, {"time": time, "has_upbeat": has_upbeat, "bars": bars})
        count = count_tunes(beats, has_upbeat, bars)
        assert tally(tab) == f"One of {count:,} that qualify.", tally(tab)
        taken = milliseconds_for_a_pin_and_a_ring(tab)
        print(f"In {time}, the count is exact, and they take {taken:.0f} ms.")
        assert taken < MOST_TIMES_SLOWER * in_free_time

with serve(os.environ["SITE"]) as open_site, open_site() as tab:
    load_largest(tab, {"time": "free"})
    keep_nine_tunes(tab)
    tab.click("Ring the bell")
    assert tally(tab).startswith("Kept for the postie. One of "), tally(tab)
    taken = milliseconds_for_a_pin_and_a_ring(tab)
    print(f"With nine kept tunes, they take {taken:.0f} ms.")
    assert taken < MOST_TIMES_SLOWER * in_free_time
