// The words for what the screens report.
import ./instrument { Instrument }
import ./limits { Passage }
import ./pitch { Shift }

pub fn shift(octaves: Shift) -> Text {
  if octaves == 0 { return "as written" }
  "{octaves.abs().with_noun("octave", "octaves")} {if octaves > 0 { "up" } else { "down" }}"
}

pub fn range(player: Instrument) -> Text {
  "{pitch.name(player.lowest)}–{pitch.name(player.highest)}"
}

// The composer counts notes from 1.
pub fn notes(passage: Passage) -> Text {
  (first, last) = (passage.from + 1, passage.to)
  if first == last { "note {first}" } else { "notes {first}–{last}" }
}
