// Writing a jingle, one stroke at a time.
import ./notes { Eighths, Note, Pitch, Tune, all_pitches, letter }
import ./setup { longest_jingle }

// The cursor is on a note, or else just past the last one, where new notes go.
pub data Sheet { notes: Tune, cursor: Size, next_eighths: Eighths }
  where cursor <= notes.size <= longest_jingle

pub type Stroke =
  | pitch(Pitch)
  | letter(Text)
  | duration(Eighths)
  | select(Size)
  | higher
  | lower
  | left
  | right
  | repeat
  | erase

// A letter that's typed into an empty jingle is taken to be near F, in the middle of the chimes.
const middle_pitch = 6

pub fn Sheet.selected(self) -> Note? { @notes.get(@cursor) }

pub fn Sheet.is_full(self) -> Bool { @notes.size == longest_jingle }

pub fn Sheet.eighths(self) -> Eighths { @selected()?.eighths else @next_eighths }

// Returns the pitch of the note that was written or moved, so that it can be sounded.
pub fn Sheet.apply(edit self, stroke: Stroke) -> Pitch? {
  match stroke {
    :pitch(pitch) => return @write(pitch)
    :letter(name) => return @write(try @nearest(name))
    :higher => return @write(try Pitch.of((try @selected()).pitch + 1))
    :lower => return @write(try Pitch.of((try @selected()).pitch - 1))
    :duration(eighths) => @set_duration(eighths)
    :select(position) => @cursor = min(position, @notes.size)
    :left => @cursor = max(@cursor - 1, 0)
    :right => @cursor = min(@cursor + 1, @notes.size)
    :repeat => @repeat()
    :erase => @erase()
  }

  none
}

fn Sheet.write(edit self, pitch: Pitch) -> Pitch? {
  if @cursor < @notes.size {
    @notes[@cursor].pitch = pitch
  } else {
    if @is_full() { return none }
    @notes.push(Note { pitch, eighths: @next_eighths })
    @cursor += 1
  }

  pitch
}

// Most letters name two chimes. This takes the one that's nearer to the note before.
fn Sheet.nearest(self, name: Str) -> Pitch? {
  before = @notes.get(@cursor - 1)?.pitch else middle_pitch
  all_pitches.filter(pitch => letter(pitch) == name).min_by(pitch => (pitch - before).abs())
}

fn Sheet.set_duration(edit self, eighths: Eighths) {
  if @cursor < @notes.size { @notes[@cursor].eighths = eighths } else { @next_eighths = eighths }
}

fn Sheet.repeat(edit self) {
  note = @selected() else return
  if @is_full() { return }
  @notes.insert(@cursor, note)
  @cursor += 1
}

// Past the end, this takes back the last note.
fn Sheet.erase(edit self) {
  if @notes.is_empty() { return }
  @cursor = min(@cursor, @notes.size - 1)
  _ = @notes.remove(@cursor)
}
