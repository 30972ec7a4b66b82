#!/usr/bin/env python3
"""Kills Chromium just after the owner has made something, and looks for it on the next visit."""

import os
import time

from support.chromium import serve, wait_until

# A read waits for the writes before it, so a slow disk gets as long as it needs.
FINISH_WRITES = """(async () => {
  const done = request => new Promise(yes => request.onsuccess = () => yes(request.result))
  for (const { name } of await indexedDB.databases()) {
    const base = await done(indexedDB.open(name))
    for (const it of base.objectStoreNames) await done(base.transaction(it).objectStore(it).count())
  }
})()"""


def pause(tab):
    """Chromium holds localStorage in memory for five seconds or more, which is longer than this."""
    time.sleep(2)
    tab.run(FINISH_WRITES)


def jingles(tab):
    return tab.run("[...document.querySelectorAll('.jingle')].map(it => it.textContent)")


with serve(os.environ["SITE"]) as open_site:
    print("A jingle that has just been written outlasts a crash.")
    with open_site() as tab:
        for label in ["Write a jingle", "Write: C", "Write: E", "Write: G", "Done"]:
            tab.click(label)
        assert jingles(tab)[-1] == "My lilac jingleCEG"
        pause(tab)

    with open_site() as tab:
        wait_until("the jingle is back", lambda: jingles(tab)[-1] == "My lilac jingleCEG")
