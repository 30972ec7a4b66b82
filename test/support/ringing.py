"""Ways to set the built page's bell up, ring it and read it."""

import json
import random

from .chromium import wait_until

# Few pitches in all four durations make the largest graph.
draw = random.Random(1)
FULL_JINGLES = {
    ink: [(draw.randrange(3), draw.randint(1, 4)) for _ in range(16)]
    for ink in ["amber", "coral", "mint", "sky", "lilac", "lime"]
}


def load(tab, notes_by_ink, **wishes):
    jingles = [
        {"ink": ink, "name": ink, "notes": [{"pitch": p, "eighths": e} for p, e in notes]}
        for ink, notes in notes_by_ink.items()
    ]
    saved = json.dumps({"jingles": jingles, "wishes": wishes})
    tab.run(f"localStorage.setItem('doorbell', {json.dumps(saved)}); window.isOld = true")
    tab.send("Page.reload")
    is_drawn = "!window.isOld && !!document.querySelector('.tally')"
    wait_until("the jingles are loaded", lambda: tab.run(is_drawn))


def tally(tab):
    return tab.run("document.querySelector('.tally').textContent")


def set_length(tab, note_count):
    tab.run(f"""{{
        const slider = document.querySelector('#note-count');
        slider.value = {note_count};
        slider.dispatchEvent(new Event('input', {{ bubbles: true }}));
    }}""")


def ring(tab, times):
    """Returns each tune's notes, as a screen reader would give them."""
    return tab.run(f"""(async () => {{
        const tunes = [];
        while (tunes.length < {times}) {{
            document.querySelector('.stage .primary').click();
            await scheduler.yield();
            tunes.push(document.querySelector('.score .paper').ariaLabel);
        }}
        return tunes;
    }})()""")


def keep_nine_tunes(tab):
    """Rings for each visitor, and keeps their tune."""
    for number in range(1, 10):
        for label in ["Ring the bell", f"Keep tune {number}"]:
            tab.click(label)
