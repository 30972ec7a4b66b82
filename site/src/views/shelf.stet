// The jingles that teach the bell, with a card for each.
import icons { Icon }
import widgets/dialog
import widgets/menus
import ../music/notes { total_eighths }
import ../music/setup { Jingle }
import ../music/songbooks { Songbook }
import ../state/desk
import ../state/owner
import ../state/player
import ../state/spotlight
import ./icon_button { IconButton }
import ./roll { Bar, span }
import ./undoing { UndoButtons }

pub view Shelf() {
  live is_full = owner.setup.free_ink() is none

  <section class="shelf" aria-labelledby="shelf-title">
    <header>
      <h2 id="shelf-title">"Jingles that teach it"</h2>
      <div class="row">
        if @is_full {
          <small class="muted">"The bell is full, at six jingles."</small>
        }
        <UndoButtons/>
        <SongbookMenu/>
        <button class="small" disabled={@is_full} on.click={desk.open_new()}>
          <Icon name={icons.plus}/>"Write a jingle"
        </button>
      </div>
    </header>
    if owner.setup.jingles.is_empty() {
      <p class="panel muted">"There are no jingles. Write one, or open a songbook."</p>
    }
    <ul class="tiles" tabindex="-1">
      for jingle in owner.setup.jingles { <Card jingle={jingle}/> }
    </ul>
  </section>
}

view SongbookMenu() {
  <menus.Menu class="ghost small">
    view label() { <Icon name={icons.library}/>"Songbooks" }
    for book in Songbook.all {
      <menus.MenuItem on.click={open_songbook(book)}>{book.title}</menus.MenuItem>
    }
  </menus.Menu>
}

// Undo doesn't outlast a reload, so this asks before it replaces anything that the owner made.
action open_songbook(book: Songbook) {
  skip if running

  if songbooks.has_owners_work(owner.setup) {
    detail = "The songbook's jingles, pins and limits will take the place of yours."
    if not await dialog.confirm(
      "Replace your jingles and pins?",
      detail,
      accept: "Replace",
      decline: "Keep mine",
    ) {
      return
    }
  }

  owner.open_songbook(book)
}

view Card(jingle: Jingle) {
  <li class="panel jingle ink-{jingle.ink.name}" class.resting={not jingle.is_taught}>
    <header>
      <input
        type="checkbox"
        aria-label="Teach {jingle.title()}"
        data-tip="Let the bell learn from this"
        checked={jingle.is_taught}
        on.change={owner.put_jingle(Jingle { ..jingle, is_taught: checked })}
      />
      <h3>{jingle.title()}</h3>
      <IconButton
        icon={icons.play}
        verb="Play"
        object={jingle.title()}
        disabled={jingle.notes.is_empty()}
        on.click={player.play(:jingle(jingle.ink), jingle.notes)}
      />
      <IconButton
        icon={icons.pencil}
        verb="Edit"
        object={jingle.title()}
        on.click={desk.open(jingle.ink)}
      />
      <IconButton
        icon={icons.trash_2}
        verb="Delete"
        object={jingle.title()}
        on.click={owner.remove_jingle(jingle.ink)}
      />
    </header>
    <div class="miniature" aria-hidden="true">
      for at, note in jingle.notes key at {
        <Bar
          pitch={note.pitch}
          place={span(jingle.notes, at, 1, total_eighths(jingle.notes))}
          is_lit={spotlight.is_lit(jingle.ink, at)}
          class.dimmed={spotlight.is_dimmed(jingle.ink, at)}
        />
      }
    </div>
  </li>
}
