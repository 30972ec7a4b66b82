# The Composing Doorbell

Teach this doorbell a few jingles, and it rings a new one in their style for every visitor. You can pin some of a tune's notes, and limit how much of a jingle it may quote. It's a web page that synthesizes its own sound, written in Stet from the brief in [SPEC.md](SPEC.md). Stet's pages are experimental, and this one has been tried only in Chromium.

## Run it

    stet run --watch     # serves it at http://127.0.0.1:8080
    stet prove           # proves the claims
    stet test            # runs the tests, of which some need Chromium
    stet test --scripts  # also tries the built page in Chromium, which needs Python 3.10

## Try it

The page first opens with the songbook Front porch. If you've changed that, open it again from **Songbooks**.

1. Press **Write a jingle**, name it Knock, press the keys high D, A and G, and press **Done**. High D is the last key, and the A and the G are the right-hand ones.
2. Under **Opening**, pin the same three keys, and then F.
3. Press **Ring the bell**.

The page says "This is the only tune that qualifies.", so the postie always hears this:

    D A G F E | G F E G F E | C

The underline beneath its first three notes says Knock. Point at an underline to see its notes in their jingle, or click to hear them. Then unpin the opening and press **Start the parade**, to hear a new tune for each visitor.

## Its rules

These add to the brief. A tune *qualifies* if it keeps the brief's rules and those under Tunes and Time. **The bell rings only tunes that qualify.**

### Tunes

- A *note* is a pitch and a duration. Pairs and underlined fragments have to match a switched-on jingle in both, and two tunes that differ in one duration are two tunes.
- A run of notes is a *quotation* if any jingle in the bell, on or off, has the same pitches in a row, whatever the durations. A run in another key or octave isn't one, and a jingle that's no longer than the limit may be quoted whole.
- A tune has 8 to 16 notes. The quotation limit is from 2 to 7 notes, since every pair is itself a quotation.
- A *pin* fixes only a pitch. An opening is up to four pitches. A high point has to be reached somewhere, and never passed. A key is hollow if pinning it would leave no tune.
- When no tune qualifies, the bell offers changes that would help. They include any number of bars, switching the upbeat and each other time, wherever that alone leaves a tune. The page also says when deleting the switched-off jingles would help, alone or with a change of pins or limits.

### Time

- The time is Free, or two, three or four beats to a bar, with or without an upbeat, and with 2 to 8 bars or any number. Front porch opens in four, Haunted house in three with an upbeat, and Fairground in Free time.
- In any time but Free, a tune has to *keep time*. The jingles needn't, and the bell never stretches a note or adds a rest.
  1. It begins on the first beat of bar 1, or with an upbeat, exactly one beat before that.
  2. No note is held across a bar line, including the line after the upbeat.
  3. Every note of one beat or more begins on a beat.
  4. Its last note begins on a bar's first beat, or in four on the third. The last bar needn't be full.
  5. If Bars is a number, the last note is in that bar. The upbeat isn't a bar.
- Such a tune has bar lines, and each bar's first beat is struck harder. Jingles and fragments are played with no stresses.
- Time, Upbeat and Bars are limits like the others, so "Loosen everything" frees the time too. In Free time, Upbeat and Bars are disabled and have no effect, but keep their values.

### Which tune is rung

- The bell remembers the last 10,000 different tunes that it rang. Ringing one again, kept or not, counts as its latest hearing and pushes no other out. The same notes in another time are the same tune.
- **A visitor with no kept tune that qualifies gets none of those tunes while another qualifies.** Once all have been rung, the page says so, and they get the one that was heard longest ago, even if somebody else keeps it.
- A tune that was rung stays on show until the pins, the limits, the switches or any jingle's notes change. Then the next visitor's tune is shown, unless they're changed back.

### The guest book and kept tunes

- The guest book has the last eight tunes as they were rung, with their bar lines and stresses, even if they no longer qualify. Each can be saved as a WAV file.
- An entry's heart keeps its tune for that visitor, in place of any other, and they get it whenever they come round. The heart, or Let go beside their name, lets it go. Neither changes another visitor's tune, stops the sound or the parade, or is a step to undo.
- **A kept tune is rung only while it qualifies.** Until then it stays kept, its visitor gets a tune as anyone else would, and a note beside their name says so.
- Only the notes are kept. They get the bar lines, stresses, underlines, voice and tempo of the moment.
- "Kept for Grandma." is said of a tune that was rung because she keeps it, or that's on show as her next, until it's let go.
- Each visitor who has come has a fixed place above the entries, which is empty while they keep no tune. So a heart or a Let go moves no button, and a second click can't touch another visitor's tune.

### Jingles and the editor

- The bell holds six jingles of up to 16 notes. A songbook asks before it replaces anything of yours, but Delete doesn't ask.
- A new jingle joins the bell when it's first written in or renamed. A jingle with no notes is dropped when its editor closes.
- In the editor, a note is *two-colored* exactly when its jingle and another, both switched on, share it, one with a note before it and the other with a note after it. Each note goes by its own place, and pins and limits don't matter. The second color is that of the first such jingle on the shelf.
- **Scrolling the editor never changes a jingle.** A finger or a pen drags a note only if it comes down within 20 pixels of one. Anywhere else it scrolls, unless it moves no more than 10 pixels, which is a tap. A finger that stops the editor from gliding does nothing else, and the wheel doesn't move a note that the mouse is holding.
- On any screen down to 568 by 320 or 320 by 568, the editor opens with the whole paper and Done in view. The other controls scroll under Done.

### Saving and Undo

- Jingles, pins and limits are saved in the browser. Rung tunes, kept tunes and the guest book belong to one tab, and a reload forgets them.
- What was saved before the bell kept time opens in Free time. So a Front porch or Haunted house from then counts as yours.
- Undo takes back a change to the jingles, pins or limits. It goes back 1,000 steps, until you reload or change them in another tab. Dropping a jingle is a step, but opening a blank sheet isn't.
- In the editor, Undo and Redo stop at a change to anything but the open jingle. On a blank sheet, Undo just closes the editor.

### Sight and sound

- In the bell's tune, a two-colored note is where it crossed from one jingle to another. The legend names every jingle that's switched on, in any time and on any screen, so it doesn't move the page from one tune to the next.
- In high contrast (forced colors), light or dark, the notes, underlines and legend keep their jingles' colors, with an edge in the color of the text. The sounding note has a thick ring. An ordinary key is solid, a hollow one is only an edge, and a pinned one has a thick edge.
- The shorter a tune's last note, the sooner the chimes die away.

## What's proved

These hold for any jingles, pins and limits, whatever has been rung before, and for kept tunes too. The definitions are in [rules.stet](site/src/music/rules.stet), and the main claims in [memory.stet](site/src/music/memory.stet).

- Every tune qualifies. Its pairs were taught, it quotes no more than the limit, it honors every pin, it has the chosen length and it keeps time. So it's never just one of the jingles, each of its bars begins with a note, and it ends within the chosen bar.
- Learning, counting and composing never panic, overflow or go on forever. The count of tunes is exact, and the answer is "no tune" only if none would qualify.
- The next visitor gets the tune that's on show, unless the last visitor had it. A tune that has just been rung is on show.
- A visitor gets their kept tune whenever it qualifies. Otherwise they get one that isn't among the last 10,000 different tunes, if any such qualifies. The bell remembers just those, so an older tune can come back with no notice.
- Each fragment is in the jingle that it names, at the place that's given, and the fragments cover the whole tune.

These are proved of the functions behind the controls.

- Putting a pin in or taking it out changes just that pin, and adding, changing or deleting a jingle loses none of the others.
- A heart keeps its tune in place of any other, or lets it go if it was kept, and changes no other visitor's.
- The tune on show is called rung only if it was the last to be rung, and kept only if its visitor keeps it.
- The bell is always right about which keys would leave no tune, which notes begin a bar, which of the editor's notes are two-colored, whether a kept tune qualifies, and whether deleting the switched-off jingles would leave a tune.
- When no tune qualifies, the bell has an offer if any choice of pins and limits would give one. Every offer leaves a tune, and changes just one pin or limit, unless the only offer is to loosen everything. Any number of bars, switching the upbeat and each other time are offered whenever that alone would help.

The proofs stop at the edge of music/. They say nothing of what the page draws, plays or stores, whether it passes those functions the right values, or how much time and memory they take. `stet prove` lists it as an assumption that `Memory.on_show` returns, but that function's own claims prove it.

Two things are checked as the page runs. What the bell has learned has to be from the jingles and the limit that it has now, or it panics. A setup has to keep the limits on its jingles, notes and pins, and a saved one that doesn't is set aside with a notice.

## What's only tested

The rest is only tested. That includes the example above, the controls and their words, which visitor each ring and heart goes by, the parade, the editor, Undo and saving. In music/, it includes:

- finding the pin, quotation limit or length to offer, and the count beside each offer
- that a repeat is the tune that was heard longest ago, and is called a repeat
- that a pair that's taught more often is drafted more often, and each fragment is as long as it can be
- that a note's second color is the first such jingle's

Other tests check the sound's tuning, timing and stresses, and compare the bell with a slow [model](site/src/music/model.tests). These scripts try the built page in Chromium, where touch and high contrast are only emulated. No test uses a pen.

| Script | What it checks |
|-|-|
| [test/listen.py](test/listen.py) | A ring matches its WAV file sample for sample, and stopping the parade silences it. |
| [test/hollow.py](test/hollow.py) | Just the keys that leave no tune are painted hollow. |
| [test/contrast.py](test/contrast.py) | The music can be seen and told apart in high contrast. |
| [test/fingers.py](test/fingers.py) | A broad finger's second tap on Let go loses nobody else's tune. |
| [test/crash.py](test/crash.py) | Jingles and settings outlast a crash two seconds after a change. |
| [test/largest.py](test/largest.py) | With six full jingles, the counts are exact, and keeping time or nine tunes isn't much slower. |
| [slow/repeats.py](slow/repeats.py) | All of 1,447 tunes are rung before any comes again. |
| [slow/full_memory.py](slow/full_memory.py) | With six full jingles and a full memory, a ring or a change takes under half a second. |

The two in slow/ are run by hand, as their first lines show.

## How it's built

In site/src, music/ has the rules, with no vars or views. audio/ makes the sound, state/ has what the page remembers, and views/ draws it. Tests are beside the code that they test, and share the helpers in fixtures.tests. The spec functions, model.tests and the count in test/largest.py repeat the code on purpose, so keep them apart from it.

All that the bell has to remember of an unfinished tune is its last note and its *echo*, the longest run of pitches at its end that's a quotation. So it learns a small graph of those states (`style.stet`), counts the ways to finish from each one (`endings.stet`), and walks at random along the moves that have any (`composer.stet`). A move is closed if all its endings are remembered tunes (`draft.stet`). The bell never backtracks. It writes eight drafts, and takes the least awkward.

The counts also depend on the time within the bar (`meter.stet`), so one for each key of each pin would be too slow. The hollow keys and the offers only ask whether there's any tune, which `prospects.stet` finds for all times at once, as bits.

The page uses Stet's look, icons, dialog, menus, tooltips, shortcuts, list_keys and extra/undo. It leaves out these parts.

- It has no extra/data_table, since the jingles and the guest book are a few pictures, with no columns.
- It has no extra/sortable, since the jingles' order doesn't change which tunes qualify, and a note is dragged to a new pitch and not a new place.
- It has no extra/zoomable, since a whole tune always fits.
- It has no tabs, since the tune and the jingles light up together.
- It has no toasts, since "No tune qualifies" has to stay for as long as it's true, and Undo has its own button.
