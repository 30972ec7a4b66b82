// Putting pins in and taking them out.
import ./endings { count_tunes }
import ./notes { Note, Pitch, all_pitches }
import ./rules { Pins, Wishes, longest_opening }
import ./style { Style }

pub table Pin | title: Str {
  opening     | "Opening"
  high_point  | "High point"
  last        | "Last note"
}

pub fn Pin.pitches(self, pins: Pins) -> List<Pitch> {
  single = match self {
    :opening => return pins.opening
    :high_point => pins.high_point
    :last => pins.last
  }

  if single is some(pitch) { [pitch] } else { [] }
}

pub fn Pin.is_full(self, pins: Pins) -> Bool {
  self is :opening and pins.opening.size == longest_opening
}

// An opening grows by a note at a time, and the other pins move to the new pitch.
pub fn Pin.put(self, take wishes: Wishes, pitch: Pitch) -> Wishes {
  match self {
    :opening => if not @is_full(wishes.pins) { wishes.pins.opening.push(pitch) }
    :high_point => wishes.pins.high_point = pitch
    :last => wishes.pins.last = pitch
  }

  wishes
}

pub fn Pin.pull(self, take wishes: Wishes) -> Wishes {
  match self {
    :opening => wishes.pins.opening = []
    :high_point => wishes.pins.high_point = none
    :last => wishes.pins.last = none
  }

  wishes
}

// The pitches that would leave no tune, if this pin were put on them.
pub fn Pin.dead_ends(self, style: Style, wishes: Wishes) -> List<Pitch> {
  all_pitches.filter(pitch => count_tunes(style, @put(copy wishes, pitch)) == 0)
}

// Whether a note of a tune that honors the pins is one that a pin asked for.
pub fn is_pinned(pins: Pins, tune: [Note], position: Size) -> Bool {
  position < pins.opening.size
    or (pins.last is not none and position == tune.size - 1)
    or tune.find_where(note => pins.high_point == note.pitch) == position
}
