// Ties the notes of the bell's tune to the notes of the jingles that they came from.
import ../music/setup { Ink }
import ./bell
import ./player

// The underline that the pointer or the focus is on.
pub var pointed_at: Size? = none

pub fn point_at(underline: Size?) { @pointed_at = underline }

// An underline that's removed never hears the pointer leave.
task stop_pointing_when_the_tune_changes {
  restart on bell.current

  @pointed_at = none
}

live traced = if @pointed_at is some(at) { bell.current?.fragments.get(at) } else { none }

// Letting a kept tune go can take it off show while it's still being replayed.
pub live position_in_tune =
  player.position_in(:ring) else player.position_in(:replay(bell.current?.notes else []))

// The color of the jingle that taught the note that's sounding.
pub live sounding_ink = find_sounding_ink() else Ink.amber

fn find_sounding_ink() -> Ink? {
  if (try player.sounding).part is :jingle(ink) { return ink }
  (try bell.current).fragments_at(try @position_in_tune).last()?.jingle.ink
}

pub fn is_lit(ink: Ink, position: Size) -> Bool {
  if player.position_in(:jingle(ink)) == position { return true }
  piece = bell.current else return false
  at = @position_in_tune else return false
  piece.fragments_at(at).any(fragment => {
    fragment.jingle.ink == ink and fragment.source_start + at - fragment.start == position
  })
}

// While an underline is pointed at, all the jingles' notes but its own are dimmed.
pub fn is_dimmed(ink: Ink, position: Size) -> Bool {
  fragment = @traced else return false
  fragment.jingle.ink != ink
    or not (fragment.source_start <= position < fragment.source_start + fragment.size)
}
