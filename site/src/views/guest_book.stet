// The latest visitors' tunes, to hear again or to keep.
import icons
import ../audio/download { save_sound }
import ../music/visitors { Visitor, visitor }
import ../state/bell
import ../state/door { Visit }
import ../state/owner
import ../state/player
import ./figures { Figure }
import ./icon_button { IconButton }
import ./score { ColoredNotes }

pub view GuestBook() {
  <section class="guest-book" aria-labelledby="guest-book-title">
    <header><h2 id="guest-book-title">"Guest book"</h2></header>
    if door.visits.is_empty() {
      <p class="panel muted">
        "Nobody has rung yet. The last {door.guest_book_size} tunes will be here, to hear again or save."
      </p>
    } else {
      <KeptTunes/>
    }
    <ul class="tiles" tabindex="-1">
      for visit in door.visits { <Entry visit={visit}/> }
    </ul>
  </section>
}

// Each visitor who has come has a place here, with a tune or without. So keeping one or letting it
// go moves nothing, and a second click can't land on somebody else's button.
view KeptTunes() {
  live is_empty = Visitor.all.all(who => bell.regulars.tune_of(who) is none)

  <p class="regulars" tabindex="-1">
    <span>
      if @is_empty { "Press a heart to keep a visitor's tune." } else { "Tunes kept for" }
    </span>
    for who in Visitor.all[..min(bell.ring_count, Visitor.all.size)] {
      if bell.regulars.tune_of(who) is some(tune) {
        <span class="regular">
          <span>
            {who.title}
            if not bell.can_ring(tune) { <small class="muted">" (tune doesn't qualify)"</small> }
          </span>
          <IconButton
            icon={icons.x}
            verb="Let go"
            object="of the tune for {who.title}"
            on.click={bell.toggle_kept(who, tune)}
          />
        </span>
      } else {
        // This can take the focus, or else a phone would give a tap on it to the nearest button.
        <span class="vacant" tabindex="-1"><Portrait who={who}/></span>
      }
    }
  </p>
}

view Portrait(who: Visitor) {
  <svg class="portrait" viewBox="-36 -118 74 122" aria-hidden="true"><Figure who={who}/></svg>
}

view Entry(visit: Visit) {
  live who = visitor(visit.number)
  live name = "tune {visit.number + 1}"

  <li class="panel visit">
    <Portrait who={@who}/>
    <header>
      <span class="who"><b>"#{visit.number + 1}"</b>" for {@who.title}"</span>
      <IconButton
        icon={icons.heart}
        verb="Keep"
        object={@name}
        aria-pressed={bell.regulars.tune_of(@who) == visit.piece.notes}
        on.click={bell.toggle_kept(@who, visit.piece.notes)}
      />
      <IconButton
        icon={icons.play}
        verb="Play"
        object={@name}
        on.click={player.perform(:visit(visit.number), visit.piece)}
      />
      <IconButton
        icon={icons.download}
        verb="Save"
        object={@name}
        on.click={save_sound(visit.piece, owner.sound)}
      />
    </header>
    <div class="miniature" aria-hidden="true">
      <ColoredNotes shown={visit.piece} lit={player.position_in(:visit(visit.number))}/>
    </div>
  </li>
}
