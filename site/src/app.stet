// The Composing Doorbell. Its rules are in music/, what it remembers is in state/, and what it
// shows is in views/.
import widgets/dialog
import widgets/tooltips
import ./audio/speaker { Speaker, WebAudio }
import ./state/desk
import ./views/editor { Editor }
import ./views/guest_book { GuestBook }
import ./views/shelf { Shelf }
import ./views/stage { Stage }
import ./views/street { Street }
import ./views/undoing
import ./views/wishes { WishesPanel }

with Speaker = WebAudio {}

view Page() {
  <div class="dark" on.keydown={undoing.hear_key(event)}>
    <header class="masthead">
      <hgroup>
        <h1>"The Composing Doorbell"</h1>
        <p>"Teach it a few jingles, and it rings a new one for every visitor."</p>
      </hgroup>
      <Street/>
    </header>
    <main>
      <Stage/>
      <WishesPanel/>
      <Shelf/>
      <GuestBook/>
    </main>
    if desk.jingle is some(jingle) { <Editor jingle={jingle}/> }
    <dialog.ConfirmDialog/>
    <tooltips.Tooltips/>
  </div>
}
