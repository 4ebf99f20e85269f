// A phrase as it sounds: pitches placed in time.
import ./pitch { Pitch }

// This divides exactly into the shortest note, even when it's dotted twice and in a triplet.
pub const ticks_per_beat = 192

// Beats a minute.
pub type Tempo = Int where 1 <= it <= 999

// `start` and `end` are ticks from the start of the phrase. A rest is a gap between two notes.
pub data Note {
  pitch: Pitch,
  start: Size,
  end: Size,
  has_breath_mark: Bool = false,
  // Whether one slur holds both this note and the one before it.
  continues_slur: Bool = false,
} where start < end

// `bar_lines` has the tick of each, which may be inside a note or a rest.
pub data Phrase { notes: List<Note>, tempo: Tempo, bar_lines: List<Size> = [] }
  where (every at in 1..notes.size { notes[at - 1].end <= notes[at].start })
    and bar_lines.is_sorted()

// Returns the lowest pitch and the highest, or none if there are no notes.
pub fn Phrase.compass(self) -> (Pitch, Pitch)? {
  pitches = @notes.map(note => note.pitch)
  (try pitches.min(), try pitches.max())
}
