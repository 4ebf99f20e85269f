// Finds why each instrument that was left off the list can't play the phrase alone.
import ./instrument { Instrument }
import ./limits { Fault }
import ./phrase { Phrase }
import ./pitch { Shift }
import ./query { Query }
import ./rules

pub data Refusal {
  // An index in the orchestra.
  player: Size,
  // The phrase's span in semitones, if that's wider than the player's range.
  span: Int?,
  // The octave that comes closest. The fields below are for that one.
  shift: Shift,
  // The index of the first note that can't be played, and why.
  at: Size,
  fault: Fault,
  // How many other notes can't be played.
  other_faults: Size,
}

pub fn find(query: Query) -> List<Refusal> {
  var found = List<Refusal>()
  for player in 0..query.orchestra.size {
    (shift, faults) = closest_octave(query, player)
    (at, fault) = faults.first() else continue
    span = span_beyond_range(query.orchestra[player], query.phrase)
    found.push(Refusal { player, span, shift, at, fault, other_faults: faults.size - 1 })
  }

  found
}

// Returns the semitones from the phrase's lowest note to its highest, if the range has fewer.
fn span_beyond_range(player: Instrument, phrase: Phrase) -> Int? {
  // This is only said when no octave could work.
  claim if result is not none {
    every shift: Int {
      any note in phrase.notes { not rules.has_pitch(player, note.pitch + 12 * shift) }
    }
  }

  (lowest, highest) = try phrase.compass()
  if highest - lowest > player.highest - player.lowest { highest - lowest } else { none }
}

// Returns the shift that comes closest to being playable, and the faults at it, if there are any.
fn closest_octave(query: Query, player: Size) -> (Shift, List<(Size, Fault)>) {
  attempts = query.shifts().map(shift => {
    passage = query.whole_phrase(player, shift).passage
    (shift, limits.faults(query.orchestra[player], query.phrase, passage, query.adds_breaths))
  })

  attempts.min_by(attempt => distance_from_playable(attempt.1)) else panic("0 is always a shift")
}

// Notes out of range count first, since they would hide what's wrong at an octave that fits.
fn distance_from_playable(faults: [(Size, Fault)]) -> (Int, Int) {
  (faults.count(((_, fault)) => fault is :too_low | :too_high), faults.size)
}
