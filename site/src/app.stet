// The Composing Doorbell. Its rules are in music/, what it remembers is in state/, and what it
// shows is in views/.
import widgets/dialog
import widgets/tooltips
import ./audio/speaker { Speaker, WebAudio }
import ./state/desk
import ./state/owner
import ./views/editor { Editor }
import ./views/guest_book { GuestBook }
import ./views/shelf { Shelf }
import ./views/stage { Stage }
import ./views/street { Street }
import ./views/undoing
import ./views/wishes { WishesPanel }

with Speaker = WebAudio {}

view Page() {
  <div class="dark" on.keydown={undoing.hear_key(event)}>
    <header class="masthead">
      <hgroup>
        <h1>"The Composing Doorbell"</h1>
        <p>"Teach it a few jingles, and it rings a new one for every visitor."</p>
      </hgroup>
      <Street/>
    </header>
    <main>
      if owner.is_unreadable {
        <p class="alert warning">
          "Your saved jingles couldn't be read, so the bell has its first ones again."
        </p>
      }
      <Stage/>
      <WishesPanel/>
      <Shelf/>
      <GuestBook/>
      <HouseRules/>
    </main>
    if desk.jingle is some(jingle) { <Editor jingle={jingle}/> }
    <dialog.ConfirmDialog/>
    <tooltips.Tooltips/>
  </div>
}

view HouseRules() {
  <p class="house-rules">
    <b>"House rules. "</b>
    "Every two neighboring notes are neighbors in a switched-on jingle, in both pitch and duration. "
    "A quotation is the same pitches in a row as in any of your jingles, switched on or off, "
    "whatever the durations. A run in another key or octave isn't one. "
    "No more than {owner.wishes.quote_limit} notes in a row are quoted, and every pin is honored. "
    "In any time but Free, a tune keeps time too. It begins on the first beat of bar 1, "
    "or one beat earlier with an upbeat, which isn't a bar. No note is held across a bar line, "
    "and every note of a beat or more begins on a beat. The last note begins on a bar's first beat, "
    "though in four the third will do. If you choose a number of bars, that note is in the last one. "
    "The bell never stretches a note or adds a rest, and your jingles needn't keep time. "
    "Each underline names the jingle that taught it and counts its notes. "
    "Point at one to see where it came from, or click to hear it."
  </p>
}
