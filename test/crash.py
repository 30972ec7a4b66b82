#!/usr/bin/env python3
"""Kills Chromium just after the owner has made something, and looks for it on the next visit."""

import os
import time

from support.chromium import serve, wait_until

# A read waits for the writes before it, so a slow disk gets as long as it needs.
FINISH_WRITES = """(async () => {
  const done = request => new Promise(yes => request.onsuccess = () => yes(request.result))
  for (const { name } of await indexedDB.databases()) {
    const base = await done(indexedDB.open(name))
    for (const it of base.objectStoreNames) await done(base.transaction(it).objectStore(it).count())
  }
})()"""


def pause(tab):
    """Chromium holds localStorage in memory for five seconds or more, which is longer than this."""
    time.sleep(2)
    tab.run(FINISH_WRITES)


def jingles(tab):
    return tab.run("[...document.querySelectorAll('.jingle')].map(it => it.textContent)")


def change_every_field(tab):
    """These choices leave a tune, without which the tempo and the voice wouldn't show."""
    tab.run("""for (const field of document.querySelectorAll('[type=range], select')) {
      if (field.type === 'range') field.stepUp()
      else field.value = [...field].find(it => ['Music box', 'Two', '5'].includes(it.text)).value
      for (const name of ['input', 'change']) field.dispatchEvent(new Event(name, { bubbles: true }))
    }""")
    tab.run("document.querySelector('[role=switch]').click()")


def settings(tab):
    return tab.run("""[...document.querySelectorAll('[type=range], select, [role=switch], .pinned')]
      .map(it => it.role === 'switch' ? it.checked : it.value ?? it.textContent)""")


with serve(os.environ["SITE"]) as open_site:
    print("A jingle that has just been written outlasts a crash.")
    with open_site() as tab:
        for label in ["Write a jingle", "Write: C", "Write: E", "Write: G", "Done"]:
            tab.click(label)
        assert jingles(tab)[-1] == "My lilac jingleCEG"
        pause(tab)

    with open_site() as tab:
        wait_until("the jingle is back", lambda: jingles(tab)[-1] == "My lilac jingleCEG")

        print("So does a change to each pin, slider and choice.")
        before = settings(tab)
        change_every_field(tab)
        for label in ["Opening: C", "High point: A", "Last note: E"]:
            tab.click(label)
        changed = settings(tab)
        assert all(old != new for old, new in zip(before, changed, strict=True))
        pause(tab)

    with open_site() as tab:
        wait_until("the settings are back", lambda: settings(tab) == changed)
