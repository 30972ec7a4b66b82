// The visitors, who come one at a time or in a parade.
import ../music/piece { Piece }
import ./bell
import ./desk
import ./player

const pause_between_visitors = 2s
pub const guest_book_size = 8

pub data Visit { key number: Size, piece: Piece }

pub var is_parading = false
pub var visits: List<Visit> = []

pub live is_ringing = player.position_in(:ring) is not none

// The number of the visitor at the head of the queue, who goes in as soon as the tune ends.
pub live at_the_bell: Size = if @is_ringing { bell.ring_count - 1 } else { bell.ring_count }

pub fn ring() {
  rung = bell.next_piece() else return
  @visits.insert(0, Visit { number: bell.ring_count - 1, piece: rung })
  @visits.truncate(guest_book_size)
  player.perform(:ring, rung)
}

pub fn toggle_parade() {
  @is_parading = not @is_parading
  if not @is_parading { player.stop() } else if not @is_ringing { ring() }
}

live is_ready = player.sounding is none and bell.current is not none and desk.jingle is none

task send_the_next_visitor {
  run while @is_parading and @is_ready

  await sleep(pause_between_visitors)
  ring()
}
