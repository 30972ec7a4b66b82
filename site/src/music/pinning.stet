// Putting pins in and taking them out.
import ./notes { Note, Pitch, all_pitches }
import ./prospects { has_a_tune }
import ./rules { Pins, Wishes, longest_opening, some_tune_qualifies }
import ./style { Style }

pub table Pin | title: Str {
  opening     | "Opening"
  high_point  | "High point"
  last        | "Last note"
}

pub fn Pin.pitches(self, pins: Pins) -> List<Pitch> {
  single = match self {
    :opening => return pins.opening
    :high_point => pins.high_point
    :last => pins.last
  }

  if single is some(pitch) { [pitch] } else { [] }
}

pub fn Pin.is_full(self, pins: Pins) -> Bool {
  self is :opening and pins.opening.size == longest_opening
}

// An opening grows by a note at a time, and the other pins move to the new pitch.
pub fn Pin.put(self, take wishes: Wishes, pitch: Pitch) -> Wishes {
  spec before = old wishes.pins
  claim result == Wishes { ..old wishes, pins: result.pins }
  claim result.pins.high_point == if self is :high_point { some(pitch) } else { before.high_point }
  claim result.pins.last == if self is :last { some(pitch) } else { before.last }
  claim if self is :opening and before.opening.size < longest_opening {
    result.pins.opening == before.opening + [pitch]
  } else {
    result.pins.opening == before.opening
  }

  match self {
    :opening => if not @is_full(wishes.pins) { wishes.pins.opening.push(pitch) }
    :high_point => wishes.pins.high_point = pitch
    :last => wishes.pins.last = pitch
  }

  wishes
}

pub fn Pin.pull(self, take wishes: Wishes) -> Wishes {
  spec before = old wishes.pins
  claim result == Wishes { ..old wishes, pins: result.pins }
  claim result.pins.high_point == if self is :high_point { none } else { before.high_point }
  claim result.pins.last == if self is :last { none } else { before.last }
  claim if self is :opening {
    result.pins.opening.is_empty()
  } else {
    result.pins.opening == before.opening
  }

  match self {
    :opening => wishes.pins.opening = []
    :high_point => wishes.pins.high_point = none
    :last => wishes.pins.last = none
  }

  wishes
}

// The pitches that would leave no tune, if this pin were put on them.
pub fn Pin.dead_ends(self, style: Style, wishes: Wishes) -> List<Pitch> {
  require style.limit == wishes.quote_limit
  claim every pitch: Pitch {
    result.has(pitch) != some_tune_qualifies(style.known, @put(copy wishes, pitch))
  }

  claim never panics
  claim terminates

  all_pitches.filter(pitch => not has_a_tune(style, @put(copy wishes, pitch)))
}

// Whether a note of a tune that honors the pins is one that a pin asked for.
pub fn is_pinned(pins: Pins, tune: [Note], position: Size) -> Bool {
  position < pins.opening.size
    or (pins.last is not none and position == tune.size - 1)
    or tune.find_where(note => pins.high_point == note.pitch) == position
}
