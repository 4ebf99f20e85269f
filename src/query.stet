// What the composer asks, and the form of an answer.
import ./breaths
import ./instrument { Instrument }
import ./limits { Passage }
import ./phrase { Phrase }
import ./pitch { Shift }
import ./rules

// How many octaves a passage may be moved, up or down.
pub type MaxShift = Shift where it >= 0

pub data Query {
  orchestra: List<Instrument>,
  phrase: Phrase,
  max_shift: MaxShift,
  // Whether a player may be given breaths that the composer didn't write.
  adds_breaths: Bool = false,
}

// `player` is an index in the orchestra.
pub data Part { player: Size, passage: Passage }

// The first player begins the phrase, and the second ends it.
pub data Pair { first: Part, second: Part }

pub type Arrangement = solo(Part) | shared(Pair)

pub fn Arrangement.parts(self) -> List<Part> {
  match self {
    :solo(part) => [part]
    :shared(pair) => [pair.first, pair.second]
  }
}

// The shifts that are allowed, in order of preference: 0, 1, -1, 2, -2 and so on.
pub fn Query.shifts(self) -> List<Shift> {
  claim every shift in result { shift.abs() <= @max_shift }
  claim every shift in -@max_shift..=@max_shift { result.has(shift) }
  claim every later, shift in result {
    every nearer in result[..later] { rules.is_as_near(nearer, shift) }
  }

  var shifts: List<Shift> = [0]
  for octaves in 1..@max_shift + 1 {
    shifts.push(octaves)
    shifts.push(-octaves)
  }

  shifts
}

pub fn Query.whole_phrase(self, player: Size, shift: Shift) -> Part {
  Part { player, passage: Passage { from: 0, to: @phrase.notes.size, shift } }
}

pub fn Query.can_play(self, part: Part) -> Bool {
  limits.can_play(@orchestra[part.player], @phrase, part.passage, @adds_breaths)
}

pub fn Query.awkward_notes(self, part: Part) -> List<Size> {
  limits.awkward_notes(@orchestra[part.player], @phrase, part.passage)
}

// Returns the indexes of the notes that get a breath after them, in a part that can be played.
pub fn Query.added_breaths(self, part: Part) -> List<Size> {
  // The player is within all of their limits on just these breaths and the composer's.
  claim if rules.is_playable(self, part) {
    rules.can_take_with(
      self, part.player, part.passage.from, part.passage.to, part.passage.shift, result,
    )
  }

  // No added breath breaks a slur.
  claim every at in result {
    at + 1 < @phrase.notes.size and not @phrase.notes[at + 1].continues_slur
  }

  // Bar lines never add a breath, lose one or put two in one place, and with none, nothing moves.
  claim if @adds_breaths
      and breaths.choose(@orchestra[part.player], @phrase, part.passage) is some(as_chosen) {
    result.size == as_chosen.size
      and (every number in 1..result.size { result[number - 1] < result[number] })
      and (if @phrase.bar_lines.is_empty() { result == as_chosen })
      and every number, at in as_chosen {
        result[number] == at or rules.is_before_bar_of(@phrase, at, result[number])
      }
  }

  if not @adds_breaths { return [] }
  player = @orchestra[part.player]
  chosen = breaths.choose(player, @phrase, part.passage) else panic("it can be played")
  breaths.move_to_bar_lines(player, @phrase, part.passage, chosen)
}
