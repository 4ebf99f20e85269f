// The words for what the screens report.
import ./instrument { Amount, Instrument }
import ./limits { Passage }
import ./pitch { Shift }

pub fn shift(octaves: Shift) -> Text {
  if octaves == 0 { return "as written" }
  "{octaves.abs().with_noun("octave", "octaves")} {if octaves > 0 { "up" } else { "down" }}"
}

pub fn range(player: Instrument) -> Text {
  "{pitch.name(player.lowest)}–{pitch.name(player.highest)}"
}

pub fn limits_of(player: Instrument) -> Text {
  var items: List<Text> = [range(player)]
  if player.speed is some(speed) { items.push("{amount(speed)} notes a second") }
  if player.leap is some(leap) {
    items.push("leaps of {leap.with_noun("semitone", "semitones")}")
  }

  if player.breath is some(breath) { items.push("{amount(breath)} s a breath") }
  "Limits: {items.join(", ")}"
}

fn amount(value: Amount) -> Text { value.text().without_trailing_zeros() }

// The composer counts notes from 1.
pub fn notes(passage: Passage) -> Text {
  (first, last) = (passage.from + 1, passage.to)
  if first == last { "note {first}" } else { "notes {first}–{last}" }
}
