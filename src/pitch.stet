// Pitches, and their names in scientific notation, where C4 is middle C.

// Semitones above C0, as far as B9.
pub type Pitch = Int where 0 <= it <= 119

// How many octaves a passage is moved, upward if it's positive. No greater shift could take one
// Pitch to another.
pub type Shift = Int where -9 <= it <= 9

pub const octave = 12

table semitones_above_c(letter: u8) -> Int? {
  'C'  => 0
  'D'  => 2
  'E'  => 4
  'F'  => 5
  'G'  => 7
  'A'  => 9
  'B'  => 11
  else => none
}

// Reads a name with no octave, such as "F#", as semitones above C. Cb is -1 and B# is 12, so that
// they fall in the right octave.
fn parse_letter_name(text: Str) -> Int? {
  natural = try semitones_above_c((try text.get(0)).upper_ascii())
  match text[1..] {
    "" => natural
    "#" | "♯" => natural + 1
    "b" | "♭" => natural - 1
    else => none
  }
}

// Reads a name with its octave, such as "Bb4".
pub fn parse(text: Str) -> Pitch? {
  octave_number = try (try text.bytes.last()).to_digit(10)
  semitones = try parse_letter_name(text[..text.size - 1])
  Pitch.of(octave * Int(octave_number) + semitones)
}

// Reads a name with no octave, such as "Bb", as that note in every octave.
pub fn parse_in_every_octave(text: Str) -> List<Pitch>? {
  semitones = (try parse_letter_name(text)).floor_mod(octave)
  List.filled_by(10, octave_number => Pitch(octave * octave_number + semitones))
}

// Reads the pitch of scale step 1. It's in the octave of middle C unless the name says otherwise.
pub fn parse_key(text: Str) -> Pitch? { parse(text) else parse("{text}4") }

const names: List<Text> = ["C", "C#", "D", "Eb", "E", "F", "F#", "G", "Ab", "A", "Bb", "B"]

// This takes any Int, since a shift can carry a note beyond the last Pitch.
pub fn name(semitones: Int) -> Text {
  "{names[semitones.floor_mod(octave)]}{semitones.floor_div(octave)}"
}
