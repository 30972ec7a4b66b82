# Reviews

## 2027-01-08, after kept tunes (3f54153)

**No bug found.**

### Tried

All on the built page in Chromium. Phones were emulated.

- 7,200 random steps on 45 small bells, against a separately written model: rings, hearts, letting go, pins, limits, time, switches, offers, Undo and Redo. The tunes, bar lines, counts, hearts and the line under the heading all agreed, through 3,247 rings, of which 463 were kept tunes.
- Six full jingles with 1,853,002,190,546,356 tunes. The count was exact, and a ring took about 0.14 s. Also 1,200 rings of Front porch.
- A tune kept by keyboard during a parade, until it came round again. A kept ring's WAV file is the same as the first ring's.
- A double click, a double tap and a held Enter on Let go, and a double click on Delete. Each removed just one.
- Deleting a jingle that another tab is editing, and getting it back. Ctrl+Z in the editor and behind the songbook's question. A saved setup that's cut short, odd names, and widths from 320 to 1,280 pixels.

### For the owner to decide

Each of these was seen. README.md or a test shows that the first five are deliberate.

1. **A deleted jingle can be lost for good.** Write one, press Delete and reload. Nothing asked first, and Undo is disabled. A change in another tab ends Undo too.
2. **A regular may not get their kept tune.** Keep tune 2, set the length to 13 and ring on to 11. Grandma gets a new tune. Only the guest book says why, with "(tune doesn't qualify)". The ticket gives no such exception, but the brief's rules would otherwise be broken. A heart on tune 11 then replaces her waiting tune without asking, and nothing brings it back.
3. **Old tunes come back with no notice.** The bell remembers its last 1,000 rings, and a repeat counts as one.
   - On Front porch, ring 1,012 was tune 9 again, with thousands still unheard. Of rings 1,001 to 1,200, 93 were repeats. A parade gets there in under two hours.
   - It can forget after just six different tunes. With the one jingle C (2 beats), D (1), E (1), C (2), a limit of 7, no pins and Free time, ring all three tunes of 8 notes, then ring 1,000 times at 9 notes, and go back to 8. The line reads "One of 3 that qualify.", and no longer says that all have been rung.
4. **A whole jingle can come back an octave up.** With every note one beat, switch off low G, low A, low B, C, low B, low A, low G, low A. Teach G, A, B, high C, and the same backward. With 8 notes and a limit of 4, the bell rings G, A, B, high C, B, A, G, A.
5. **A kept tune is easily lost.** A reload forgets it, as the ticket asks. And after Let go, the next visitor's Let go is under the pointer, so a second click 0.6 s later lets that tune go too. Neither can be undone.
6. **Small things.** On a phone, a heart moves down 42 pixels as it's pressed if the line of names has to wrap. The house rules still take 20 lines at a width of 320, and 17 at 390. Erasing a jingle's last note and reloading before Done leaves an empty card.
