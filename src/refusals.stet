// Explains why each instrument that was left off the list can't play the phrase alone.
import ./instrument { Instrument }
import ./limits { Fault }
import ./phrase { Phrase }
import ./pitch
import ./query { Query }
import ./rules
import ./wording

pub data Refusal { name: Text, reason: Text }

pub fn find(query: Query) -> List<Refusal> {
  var found = List<Refusal>()
  for at, player in query.orchestra {
    fault = reason_against(query, at) else continue
    reason = match span_beyond_range(player, query.phrase) {
      some(span) => "{wording.too_wide(player, span)}\n{fault}"
      none => fault
    }

    found.push(Refusal { name: player.name, reason })
  }

  found
}

// Returns the semitones from the phrase's lowest note to its highest, if the range has fewer.
fn span_beyond_range(player: Instrument, phrase: Phrase) -> Int? {
  // This is only said when no octave could work.
  claim if result is not none {
    every shift: Int {
      any note in phrase.notes { not rules.has_pitch(player, note.pitch + 12 * shift) }
    }
  }

  (lowest, highest) = try phrase.compass()
  if highest - lowest > player.highest - player.lowest { highest - lowest } else { none }
}

// Describes the first fault at the octave that comes closest, or returns none if one has no fault.
fn reason_against(query: Query, index: Size) -> Text? {
  player = query.orchestra[index]
  attempts = query.shifts().map(shift => {
    passage = query.whole_phrase(index, shift).passage
    (shift, limits.faults(player, query.phrase, passage, query.adds_breaths))
  })

  (shift, faults) =
    attempts.min_by(attempt => distance_from_playable(attempt.1)) else panic("0 is always a shift")
  (at, fault) = try faults.first()

  sounding = pitch.name(limits.sounding_pitch(query.phrase.notes[at], shift))
  others = if faults.size > 1 {
    " (and {(faults.size - 1).with_noun("more note", "more notes")})"
  } else {
    ""
  }

  "{wording.shift(shift)}: note {at + 1}, {sounding}, {wording.fault(player, fault)}{others}"
}

// Notes out of range count first, since they would hide what's wrong at an octave that fits.
fn distance_from_playable(faults: [(Size, Fault)]) -> (Int, Int) {
  (faults.count(((_, fault)) => fault is :too_low | :too_high), faults.size)
}
