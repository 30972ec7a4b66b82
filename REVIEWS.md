# Reviews

None of the questions below is open. The owner's ticket "Don't lose my notes, and don't repeat them" had five faults mended: scrolling the editor, repeated tunes, high contrast, a second click on Let go with the heart that moved, and two-colored notes. It settled the rest as the page works. README.md has today's rules.

## 2027-01-08, after kept tunes (3f54153)

**No bug found.**

### Tried

All on the built page in Chromium. Phones were emulated.

- 7,200 random steps on 45 small bells, against a separately written model: rings, hearts, letting go, pins, limits, time, switches, offers, Undo and Redo. The tunes, bar lines, counts, hearts and the line under the heading all agreed, through 3,247 rings, of which 463 were kept tunes.
- Six full jingles with 1,853,002,190,546,356 tunes. The count was exact, and a ring took about 0.14 s. Also 1,200 rings of Front porch.
- A tune kept by keyboard during a parade, until it came round again. A kept ring's WAV file is the same as the first ring's.
- A double click, a double tap and a held Enter on Let go, and a double click on Delete. Each removed just one.
- Deleting a jingle that another tab is editing, and getting it back. Ctrl+Z in the editor and behind the songbook's question. A saved setup that's cut short, odd names, and widths from 320 to 1,280 pixels.

### For the owner to decide

Each of these was seen. README.md or a test shows that the first five are deliberate.

1. **A deleted jingle can be lost for good.** Write one, press Delete and reload. Nothing asked first, and Undo is disabled. A change in another tab ends Undo too.
2. **A regular may not get their kept tune.** Keep tune 2, set the length to 13 and ring on to 11. Grandma gets a new tune. Only the guest book says why, with "(tune doesn't qualify)". The ticket gives no such exception, but the brief's rules would otherwise be broken. A heart on tune 11 then replaces her waiting tune without asking, and nothing brings it back.
3. **Old tunes come back with no notice.** The bell remembers its last 1,000 rings, and a repeat counts as one.
   - On Front porch, ring 1,012 was tune 9 again, with thousands still unheard. Of rings 1,001 to 1,200, 93 were repeats. A parade gets there in under two hours.
   - It can forget after just six different tunes. With the one jingle C (2 beats), D (1), E (1), C (2), a limit of 7, no pins and Free time, ring all three tunes of 8 notes, then ring 1,000 times at 9 notes, and go back to 8. The line reads "One of 3 that qualify.", and no longer says that all have been rung.
4. **A whole jingle can come back an octave up.** With every note one beat, switch off low G, low A, low B, C, low B, low A, low G, low A. Teach G, A, B, high C, and the same backward. With 8 notes and a limit of 4, the bell rings G, A, B, high C, B, A, G, A.
5. **A kept tune is easily lost.** A reload forgets it, as the ticket asks. And after Let go, the next visitor's Let go is under the pointer, so a second click 0.6 s later lets that tune go too. Neither can be undone.
6. **Small things.** On a phone, a heart moves down 42 pixels as it's pressed if the line of names has to wrap. The house rules still take 20 lines at a width of 320, and 17 at 390. Erasing a jingle's last note and reloading before Done leaves an empty card.

## 2027-01-08, a second look at the same code (ff7b5cf)

**No bug found.** This looked where the review above didn't. Its six questions still stand.

### Tried

All on the built page in Chromium. Phones and high contrast were emulated.

- **Hollow keys, offers and underlines,** against a separately written model, on 135 random bells of up to six full jingles and eight bars. It agreed on 29,700 keys, on 497 offers and their counts, and on the reason given in 246 cases with no tune. All 1,737 tunes kept the rules, and each underline had the right place and picked out the right notes of its jingle.
- **The editor,** against a model, for 1,405 steps by mouse and keys and 675 by touch and keys, with drags, Undo and Redo. A tap just after a very fast flick was lost, but Chromium loses it on a plain page too. Also double taps on Edit and Done, a digit typed with Shift, and a name typed with an input method.
- **Saving.** Full or blocked storage gets a notice, and the page goes on. Jingles outlasted several crashes in a row, a clock that was set back, and a tab that woke or came back by Back after another had made changes. Two changes were lost, each with a crash and within about 0.1 s: one made just before its tab closed, and one made as the page reopened.
- **The sound.** The pitches measured in nine WAV files, in each voice at tempos of 60, 130 and 200, were the ones on show. So were those of eight fragments, recorded as they played.
- **A long run.** Memory stayed level through a seven-minute parade and 900 more rings.

### For the owner to decide

Each of these was seen.

1. **Scrolling the editor on a phone that's held sideways can change the jingle.** At 740 by 340 the paper fills most of the editor, and Done is below it. A swipe up on the paper drags a note or adds one, and doesn't scroll. Two swipes turned Westminster's E C D G G D E C into E C D B G D E C C. That's saved at once, though Undo is there.
2. **One bad note in a saved setup sets all the jingles aside.** With one pitch changed to 12 by hand, the bell went back to Front porch and said so. The notice goes at the next change. The old text stays in the browser, but the page has no way to get it back. Nothing that was done on the page itself made such a save.
3. **The editor can promise a crossing where there's none.** It says that the bell can cross over at a two-colored note. Westminster's last note, C for 2 beats, is two-colored, but no jingle of Front porch goes on from that note.
4. **In high contrast (forced colors), most notes can't be seen.** The jingles' cards and the guest book show none. The tune has its letters, without their lengths, and the legend has no colors.
5. **Undo goes back only 1,000 steps,** which README.md doesn't say. Delete Fanfare and move a pin 1,000 times, and Undo can't bring it back. Also, dragging a slider away and back leaves a step that undoes nothing.
