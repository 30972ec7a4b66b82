// The Composing Doorbell. Its rules are in music/, what it remembers is in state/, and what it
// shows is in views/.
import widgets/dialog
import widgets/tooltips
import ./audio/speaker { Speaker, WebAudio }
import ./state/desk
import ./state/owner
import ./views/editor { Editor }
import ./views/guest_book { GuestBook }
import ./views/shelf { Shelf }
import ./views/stage { Stage }
import ./views/street { Street }
import ./views/undoing
import ./views/wishes { WishesPanel }

with Speaker = WebAudio {}

view Page() {
  <div class="dark" on.keydown={undoing.hear_key(event)}>
    <header class="masthead">
      <hgroup>
        <h1>"The Composing Doorbell"</h1>
        <p>"Teach it a few jingles, and it rings a new one for every visitor."</p>
      </hgroup>
      <Street/>
    </header>
    <main>
      if owner.is_unreadable {
        <p class="alert warning">
          "Your saved jingles couldn't be read, so the bell has its first ones again."
        </p>
      }
      <Stage/>
      <WishesPanel/>
      <Shelf/>
      <GuestBook/>
      <HouseRules/>
    </main>
    if desk.jingle is some(jingle) { <Editor jingle={jingle}/> }
    <dialog.ConfirmDialog/>
    <tooltips.Tooltips/>
  </div>
}

view HouseRules() {
  <section class="house-rules" aria-labelledby="house-rules-title">
    <h2 id="house-rules-title">"House rules"</h2>
    <ul>
      <li>
        <b>"Pairs"</b>" of neighboring notes come from a switched-on jingle, in pitch and duration."
      </li>
      <li>
        <b>"Quotations."</b>
        " No more than {owner.wishes.quote_limit} notes in a row have the pitches of any jingle, "
        "switched on or off, whatever the durations. Other keys and octaves don't count."
      </li>
      <li><b>"Pins"</b>" are all honored."</li>
      <li>
        <b>"Time,"</b>
        " unless Free. A tune begins on beat 1, or one beat earlier with an upbeat, which isn't a bar. "
        "No note is held across a bar line, and notes of a beat or more begin on a beat. "
        "The last begins on beat 1 (in four the third will do), in the last bar if you chose a number."
      </li>
      <li><b>"Jingles"</b>" needn't keep time. The bell stretches no note and adds no rest."</li>
      <li>
        <b>"Underlines"</b>
        " name a fragment's jingle and count its notes. Point to see its source, or click to hear it."
      </li>
      <li><b>"Kept tunes."</b>" A heart keeps one for its visitor, to ring while it qualifies."</li>
    </ul>
  </section>
}
