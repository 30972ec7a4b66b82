# The Composing Doorbell

Teach a doorbell a few jingles, and it rings a new one in their style for every visitor. It's a web page that synthesizes its own sound, written in Stet. Stet's pages are experimental, and this one has been tried only in Chromium.

    stet run --watch     # serves it at http://127.0.0.1:8080
    stet prove           # proves the claims
    stet test            # runs the tests, of which some need Chromium
    stet test --scripts  # also tries the built page in Chromium, which needs Python 3.10

## Using it

- **Ring the bell** for one visitor, or **start the parade**.
- The **underlines** say which jingle taught each fragment. Point at one to see its notes in that jingle, or click to hear them. A two-colored note is where the bell crossed from one jingle to another. A legend below them gives each color's jingle in full.
- **Pin** an opening, a high point or a last note, and set the quotation limit and the tune's length. A hollow key would leave no tune. If none qualifies, the bell says so, and offers changes that would help. If one would qualify without the switched-off jingles, it says that they stand in the way.
- Choose a **time** of two, three or four beats to a bar, with or without an upbeat, and from 2 to 8 bars or any number. The tune then has bar lines, and the first beat of each bar is struck harder. In Free time, Upbeat and Bars are disabled and have no effect, but keep their values.
- **Write a jingle**, change one, switch one off, or open another songbook, which asks before it replaces anything of yours. The bell holds six jingles of up to 16 notes, and one that's been emptied is dropped when the editor closes.
- Jingles, pins and limits are kept in the browser. **Undo** takes back a change to them, and goes back 1,000 steps, until you reload or change them in another tab. In the editor, Undo and Redo stop at a change to anything but the open jingle.
- The **guest book** has the last eight tunes, as they were rung, with their bar lines and stresses. Any of them can be saved as a WAV file.
- An entry's **heart** keeps that tune for its visitor, who gets it whenever they come round, so long as it qualifies. Press it again to let the tune go, or use the line above the entries, which names everyone who has one.

## Its rules

The brief leaves some words open, and the page reads them like this.

- A *note* is a pitch and a duration. Pairs and underlined fragments have to match a switched-on jingle in both, and two tunes that differ in one duration are two tunes.
- A run of notes is a *quotation* if a jingle has the same pitches in a row, whatever the durations. A run in another key or octave isn't one. A jingle that's no longer than the limit may be quoted whole.
- The shorter a tune's last note, the sooner the chimes die away. That's how its duration is heard.
- A *pin* fixes only a pitch. An opening is up to four of them. A high point has to be reached somewhere, and never passed.
- A tune has 8 to 16 notes. The quotation limit is from 2 to 7 notes, since every pair is itself a quotation. At 2 there is often no tune.
- The limit covers every jingle in the bell, on or off. One that's switched off teaches no pairs and gets no underline, and one that's deleted counts for nothing.
- In any time but Free, a tune has to *keep time* as well. The jingles needn't, and the bell never stretches a note or adds a rest.
  1. It begins on the first beat of bar 1, or with an upbeat, exactly one beat before that.
  2. No note is held across a bar line, including the line after the upbeat.
  3. Every note of one beat or more begins on a beat.
  4. Its last note begins on a bar's first beat, or in four on the third. The last bar needn't be full.
  5. If Bars is a number, the last note is in that bar. The upbeat isn't a bar.
- Time, Upbeat and Bars are limits like the others. The same notes in another time are the same tune, so a change of time doesn't make a rung tune new.
- When no tune qualifies, the offers include any number of bars, switching the upbeat and each other time, wherever that alone leaves a tune. Loosening everything frees the time too, and leaves Upbeat and Bars their values.
- Front porch opens in four, Haunted house in three with an upbeat, and Fairground in Free time. Whatever was saved before the bell kept time opens in Free time. So a Front porch or Haunted house from then counts as yours, and a songbook asks before it replaces it.
- Jingles and fragments are played with no stresses.
- The legend has every jingle that's switched on, in any time and on any screen, so it doesn't move the page from one tune to the next.
- When it would take both deleting the switched-off jingles and changing the pins or limits to get a tune, the page says that, and not that the jingles don't join up.
- A tune that was rung stays on show until the notes of any jingle, on or off, the switches, the pins or the limits change. Then the next visitor's tune is shown, unless they're changed back. The guest book keeps a tune that no longer qualifies.
- A visitor keeps one tune at most, so a heart on another of their tunes replaces it. Keeping or letting go never changes what another visitor has kept, doesn't stop the sound or the parade, and is nothing to undo.
- **A kept tune is rung only while it qualifies.** The brief's rules hold for every tune that the bell rings, so they outrank a heart. While the jingles, pins, limits or time rule it out, its visitor gets a tune as anyone else would, and the line above the entries says so. It stays kept, and is rung again once it qualifies.
- Each visitor who has come has a place of their own in that line, which is left empty while they keep no tune. So a heart or a Let go moves no button, and a second click in the same place can't touch another visitor's tune.
- What's kept is the notes. They get the bar lines, stresses, underlines, voice and tempo of the moment.
- "Kept for Grandma." is said of a tune that was rung because she keeps it, or that's on show as her next, until it's let go.
- The bell remembers the last 10,000 different tunes that it rang. Ringing one again, kept or not, counts as its latest hearing and pushes no other out.
- **A visitor with no kept tune that qualifies gets none of those tunes while another qualifies.** Once all have been rung, they may get one that somebody else keeps.
- A reload forgets the rung tunes, the kept tunes and the guest book, and each tab has its own.
- **Scrolling the editor never changes a jingle.** A finger or a pen drags a note only if it comes down within 20 pixels of one. Anywhere else it scrolls, unless it moves no more than 10 pixels, which is a tap. A finger that stops the editor from gliding does nothing else, and the wheel doesn't move a note that the mouse is holding.
- On any screen down to 568 by 320 or 320 by 568, the editor opens with the whole paper and Done in view. The other controls scroll under Done.
- In high contrast (forced colors), light or dark, the notes, underlines and legend keep their jingles' colors, with an edge in the color of the text. The sounding note has a thick ring. An ordinary key is solid, a hollow one is only an edge, and a pinned one has a thick edge.
- In the editor, a note is *two-colored* exactly when its jingle and another, both switched on, share it, one with a note before it and the other with a note after it. Each note goes by its own place, so a jingle that has a note twice may be crossed at only one. The second color is that of the first such jingle on the shelf. Pins and limits don't matter here.
- Delete doesn't ask first.
- A new jingle joins the bell when it's first written in or renamed, so opening one and leaving it untouched is nothing to undo. On its blank sheet, Undo just closes the editor. Dropping a jingle that was emptied, or only named, is a step, and Undo brings back its card.

### Proved

These hold for any jingles, pins and limits, whatever the bell has rung before, and for kept tunes too. The rules are in [rules.stet](site/src/music/rules.stet), and the main claims in [memory.stet](site/src/music/memory.stet).

- Every two neighboring notes are neighbors in a jingle that's switched on.
- No run of pitches that's copied from a jingle is longer than the limit, in any rhythm, whether that jingle is on or off. So a tune is never just one of the jingles, though it may be one in another key or octave.
- Every pin is honored, and the tune has the length that was asked for.
- The tune keeps the chosen time, upbeat and bars, by the five rules above. So each of its bars begins with a note, and if Bars is a number, the tune ends within that bar.
- The composer always answers. Learning, counting and composing never panic, overflow or go on forever, and the answer is "no tune" only if no tune at all would qualify.
- The next visitor gets the tune that's on show, unless the last visitor had it. A tune that has just been rung is on show.
- A visitor gets their kept tune whenever it qualifies.
- After any rings, the bell remembers just the last 10,000 different tunes, by their latest hearings ([hearings.stet](site/src/music/hearings.stet)). Ringing one of them again, kept or not, pushes no other out.
- A visitor with no kept tune, or one that doesn't qualify, gets a new tune whenever a new one qualifies. *New* means that it isn't among those 10,000. An older tune can come back with no notice.
- The number of tunes that qualify is exact.
- Each fragment is in the jingle that it's credited to, at the place that's given, and the fragments cover the whole tune.

These are proved of the functions behind the controls.

- Putting a pin in or taking it out changes just that pin.
- The bell finds exactly which keys would leave no tune.
- When no tune qualifies, the bell has an offer if any choice of pins and limits would give one. Every offer leaves a tune to ring, and changes just one pin or limit, unless the only offer is to loosen everything.
- It offers any number of bars, switching the upbeat or another time whenever that alone would help. Finding the pin, quotation limit or length that would help is only tested.
- It finds exactly which notes begin a bar, for the stresses and bar lines.
- It's always right about whether deleting the switched-off jingles would leave a tune.
- Adding, changing or deleting a jingle loses none of the others.
- A note of the editor gets a second jingle's color exactly when a pair of one leads to it and a pair of the other leads on, and both are switched on. That it's the first such jingle is only tested.
- A heart keeps its tune in place of any other, or lets it go if it was kept, and never changes what another visitor has kept.
- The bell is always right about whether a kept tune qualifies.

The proofs stop at the edge of music/ and state/visitors.stet. They say nothing of what the page draws, plays or stores, or of whether it passes those functions the right values. Nor do they cover how long a call takes, or running out of memory. `stet prove` lists it as an assumption that `Memory.on_show` returns, but that function's own claims prove it.

### Checked as the page runs

- That what the bell has learned is from the jingles and the limit that it has now. That's checked whenever it composes or looks at a kept tune, and a mismatch would panic.
- That a setup keeps the limits on its jingles, notes and pins. A saved one that doesn't is set aside, and the page says so.

### Only tested

- That the page draws and plays the tune that was composed, with its bar lines, stresses and legend, that its controls set the pins and the time that they name, and that it says when there's no tune, and why.
- That each heart and each ring goes by the right visitor, what the page says of kept tunes, and that keeping one leaves the sound, the parade, Undo and other tabs alone. [visitors.tests](site/src/state/visitors.tests) also compares a mix of rings, hearts and times with a plain model.
- That no heart or Let go moves when one is pressed, and that a second tap, even with a broad finger, loses nobody else's tune ([test/fingers.py](test/fingers.py)).
- That the bell makes a sound. [test/listen.py](test/listen.py) records what the built page sends to Chromium's audio output. A ring has to match its WAV file sample for sample, and stopping the parade has to silence it.
- That the keys which leave no tune are painted hollow, and no others ([test/hollow.py](test/hollow.py)).
- That the notes, underlines, legend, pins and keys can be seen and told apart in light and dark high contrast, as Chromium emulates them ([test/contrast.py](test/contrast.py)).
- That jingles and settings outlast a crash of the browser. [test/crash.py](test/crash.py) kills Chromium two seconds after a change.
- The sound's tuning and timing, that changing any note changes it, and that each Save button's file holds its own tune, in the chosen voice and tempo.
- That a stressed note is louder than the others in every voice, and doesn't clip.
- That keeping time, or nine kept tunes, doesn't make the page much slower. [test/largest.py](test/largest.py) compares each with Free time, with six full jingles. By hand, the slowest change that was found took about a third of a second in Chromium.
- That when the bell remembers every tune that qualifies, it says that all have been rung, and rings the one that was heard longest ago. [slow/repeats.py](slow/repeats.py) rings the built page through all of 1,447 tunes.
- That with a full memory and six full jingles, a ring or a change takes under half a second. [slow/full_memory.py](slow/full_memory.py) rings 10,100 times to get there. The scripts in slow/ are run by hand.
- That a pair that's taught more often is drafted more often. The bell writes eight drafts, and keeps the least awkward.
- That each fragment goes on as far as it can.
- That scrolling the editor changes no jingle, and that the editor fits a small screen. The touch screens were emulated.
- The wording of the offered changes and the counts beside them, the parade, the editor, undo and saving.

## How it composes

All that the bell has to remember of an unfinished tune is its last note and its *echo*, the longest run of pitches at its end that's a quotation. So it learns a small graph of those states (`style.stet`), counts the ways to finish from each one under the pins, at each time on a clock of eighths (`endings.stet`), and walks at random along the moves that have any (`composer.stet`). It never backtracks or gives up. A move is closed if all its endings are remembered tunes, and `alike.stet` keeps track of the few that could be. `counting.stet` proves that those counts are exact, and `ceiling.stet` that they fit in an Int.

The clock goes round once a bar, unless the bars are counted, and stands still in Free time (`meter.stet`). A count for each key of each pin would then be too slow. So the hollow keys and the search for offers only ask whether there's any tune, and `prospects.stet` finds that for all the clock's times at once, as bits. It's proved to agree with the rules too.

In site/src, music/ has those rules, with no vars or views. audio/ makes the sound, state/ has what the page remembers, and views/ draws it.

## Stet's parts

The page uses the starter's look, icons, dialog, menus, tooltips, shortcuts, list_keys and extra/undo. It leaves out these.

- extra/data_table: the jingles and the guest book are a few pictures, with no columns to sort or filter.
- extra/sortable: the order of the jingles doesn't change which tunes qualify, and a note is dragged to a new pitch and not to a new place.
- extra/zoomable: a whole tune always fits.
- tabs: the tune and the jingles light up together, so they have to be on show together.
- toasts: "No tune qualifies" has to stay for as long as it's true, and Undo has a button of its own.
