// Notes, and their names. The bell has twelve chimes, tuned to the white keys from G4 up to D6.

pub const pitch_count = 12

// A chime, counted from the lowest.
pub type Pitch = Int where 0 <= it < pitch_count

pub const all_pitches: List<Pitch> = List.filled_by(pitch_count, at => Pitch(at))

// Durations are counted in eighth notes.
pub const beat = 2
pub const longest_note = 4

pub type Eighths = Int where 1 <= it <= longest_note

pub const all_durations: List<Eighths> = [1, 2, 3, 4]

// Two notes are the same only if both their pitch and their duration are.
pub data Note { pitch: Pitch, eighths: Eighths }

pub type Tune = List<Note>

const letters: List<Text> = ["G", "A", "B", "C", "D", "E", "F"]

pub fn letter(pitch: Pitch) -> Text { letters[pitch % 7] }

pub fn pitch_name(pitch: Pitch) -> Text {
  match pitch {
    0..=2 => "low {letter(pitch)}"
    3..=9 => letter(pitch)
    else => "high {letter(pitch)}"
  }
}

pub table duration_name(eighths: Eighths) -> Str {
  1    => "½ beat"
  2    => "1 beat"
  3    => "1½ beats"
  else => "2 beats"
}

pub fn Note.name(self) -> Text { "{pitch_name(@pitch)}, {duration_name(@eighths)}" }

pub fn total_eighths(notes: [Note]) -> Int { notes.sum(note => Int(note.eighths)) }

// The shorthand for tunes that are written in the source. A comma marks a low note, and an
// apostrophe a high one.
const spellings: List<Text> = ["G,", "A,", "B,", "C", "D", "E", "F", "G", "A", "B", "C'", "D'"]

// Reads shorthand such as "G,1 C2 C'4", where each digit counts eighths. It isn't for outside text.
pub fn spelled(shorthand: Str) -> Tune {
  shorthand.words().list().map(word => read_note(word) else panic("a note is misspelled"))
}

fn read_note(word: Str) -> Note? {
  pitch = try spellings.find(word.first_bytes(word.size - 1))
  eighths = try word[word.size - 1].to_digit(10)
  Note { pitch: try Pitch.of(pitch), eighths: try Eighths.of(eighths) }
}

expect spelled("G,1 C2 B3 D'4").map(note => note.name())
  == ["low G, ½ beat", "C, 1 beat", "B, 1½ beats", "high D, 2 beats"]

expect total_eighths(spelled("C1 D3 E4")) == 8
expect spelled("").is_empty()
