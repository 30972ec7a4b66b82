#!/usr/bin/env python3
"""Listens to the built page in Chromium, since a page test can't hear what Web Audio plays.

Time is counted in the samples that have been recorded, so a busy machine hears the same thing.
"""

import array
import io
import os
import wave
from pathlib import Path

from support.chromium import serve, wait_until

RATE = 32_000
ONE_STEP = 1 / 32_767  # This is the least difference that a sound file can hold.


def now(tab):
    return tab.run("microphone.tape.length")


def recording(tab, start, size):
    wait_until("the audio has run for long enough", lambda: now(tab) >= start + size)
    return tab.run(f"microphone.tape.slice({start}, {start + size})")


def first_sound(tab, start):
    search = f"microphone.tape.findIndex((it, at) => at >= {start} && Math.abs(it) > {ONE_STEP / 2})"
    wait_until("the bell makes a sound", lambda: tab.run(search) >= 0)
    return tab.run(search)


def saved_sound(tab):
    """The sound file of the tune on show, from its first sample that isn't silent."""
    with wave.open(io.BytesIO(tab.download("Save sound", "doorbell.wav"))) as file:
        assert file.getframerate() == RATE
        samples = array.array("h", file.readframes(file.getnframes()))
    start = next(at for at, sample in enumerate(samples) if sample)
    return [sample * ONE_STEP for sample in samples[start:]]


def peak(samples):
    return max(map(abs, samples))


def expect_a_whole_ring(tab):
    before = now(tab)
    tab.click("Ring the bell")
    saved = saved_sound(tab)
    heard = recording(tab, first_sound(tab, before), len(saved))
    assert peak(heard) > 0.1, "the ring is too quiet"
    assert peak(a - b for a, b in zip(heard, saved)) <= ONE_STEP, "the ring isn't the saved sound"


def expect_silence_after_a_stop(tab):
    before = now(tab)
    tab.click("Start the parade")
    first_sound(tab, before)
    tab.click("Stop the parade")

    # The tape may lag behind the audio's own clock.
    stopped = round(tab.run("microphone.context.currentTime") * RATE)
    assert peak(recording(tab, stopped + RATE, RATE)) < ONE_STEP / 2, "the tune went on"


with serve(os.environ["SITE"]) as open_site, open_site() as tab:
    tab.run(Path(__file__).with_name("support").joinpath("microphone.js").read_text())
    tab.run(f"plugInMicrophone({RATE})")

    print("The first ring is heard, and is the saved file sample for sample.")
    expect_a_whole_ring(tab)

    print("Stopping the parade silences its tune.")
    expect_silence_after_a_stop(tab)

    print("The next ring is heard in full, even though a phone call has suspended the audio.")
    tab.run("microphone.context.suspend()")
    expect_a_whole_ring(tab)
