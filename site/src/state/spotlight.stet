// Ties the notes of the bell's tune to the notes of the jingles that they came from.
import ../music/piece { Quote }
import ../music/setup { Ink }
import ./bell
import ./player

// The underline that the pointer or the focus is on.
pub var pointed_at: Size? = none

pub fn point_at(underline: Size?) { @pointed_at = underline }

// An underline that's removed never hears the pointer leave.
task let_go {
  restart on bell.current

  @pointed_at = none
}

live traced: Quote? = if @pointed_at is some(at) { bell.current?.quotes.get(at) } else { none }

// Letting a kept tune go can take it off show while it's still being replayed.
pub live position_in_tune =
  player.position_in(:ring) else player.position_in(:replay(bell.current?.notes else []))

// The color of the jingle that taught the note that's sounding.
pub live sounding_ink = find_sounding_ink() else Ink.amber

fn find_sounding_ink() -> Ink? {
  if (try player.sounding).part is :jingle(ink) { return ink }
  (try bell.current).quotes_at(try @position_in_tune).last()?.jingle.ink
}

pub fn is_lit(ink: Ink, position: Size) -> Bool {
  if player.position_in(:jingle(ink)) == position { return true }
  piece = bell.current else return false
  at = @position_in_tune else return false
  piece.quotes_at(at).any(quote => {
    quote.jingle.ink == ink and quote.source_start + at - quote.start == position
  })
}

// While an underline is pointed at, all the jingles' notes but its own are dimmed.
pub fn is_dimmed(ink: Ink, position: Size) -> Bool {
  quote = @traced else return false
  quote.jingle.ink != ink or not (quote.source_start <= position < quote.source_start + quote.size)
}
