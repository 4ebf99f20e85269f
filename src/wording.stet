// The words for what the screens report.
import ./hint { Hint }
import ./instrument { Amount, Instrument }
import ./limits { Fault, Passage }
import ./pitch { Shift }
import ./query { Query }
import ./refusals { Refusal }

pub fn shift(octaves: Shift) -> Text {
  if octaves == 0 { return "as written" }
  "{octaves.abs().with_noun("octave", "octaves")} {if octaves > 0 { "up" } else { "down" }}"
}

pub fn range(player: Instrument) -> Text {
  "{pitch.name(player.lowest)}–{pitch.name(player.highest)}"
}

pub fn limits_of(player: Instrument) -> Text {
  var items: List<Text> = [range(player)]
  if player.speed is some(speed) { items.push("{amount(speed)} notes a second") }
  if player.leap is some(leap) {
    items.push("leaps of {leap.with_noun("semitone", "semitones")}")
  }

  if player.breath is some(breath) { items.push("{amount(breath)} s a breath") }
  "Limits: {items.join(", ")}"
}

pub fn ctrl_t_hint(gain: Hint) -> Text {
  players = match gain {
    :more_soloists(count) => count.with_noun("more soloist", "more soloists")
    :pairs(count) => count.with_noun("pair", "pairs")
  }

  "Ctrl-T would list {players}"
}

// What Ctrl-X says of one player, with each reason for a line of its own.
pub fn reasons(query: Query, refusal: Refusal) -> List<Text> {
  player = query.orchestra[refusal.player]
  var lines = List<Text>()
  if refusal.span is some(span) { lines.push(too_wide(player, span)) }

  sounding = pitch.name(limits.sounding_pitch(query.phrase.notes[refusal.at], refusal.shift))
  note = "note {refusal.at + 1}, {sounding},"
  others = and_more_notes(refusal.other_faults)
  lines.push("{shift(refusal.shift)}: {note} {fault(player, refusal.fault)}{others}")
  lines
}

fn and_more_notes(count: Size) -> Text {
  if count == 0 { "" } else { " (and {count.with_noun("more note", "more notes")})" }
}

fn too_wide(player: Instrument, span: Int) -> Text {
  semitones = span.with_noun("semitone", "semitones")
  "the phrase spans {semitones}, and its range only {player.highest - player.lowest}"
}

// This completes a sentence whose subject is the note.
fn fault(player: Instrument, kind: Fault) -> Text {
  match kind {
    :too_low => "is below its range of {range(player)}"
    :too_high => "is above its range of {range(player)}"
    :missing => "is missing from the instrument"
    :too_fast => "comes faster than {limit(player.speed)} a second"
    :too_fast_for_awkward_note => {
      "comes faster than the {limit(player.awkward_speed)} a second allowed around an awkward note"
    }
    :leap_too_wide => {
      widest = player.leap else panic("it broke this limit")
      "is a leap of over {widest.with_noun("semitone", "semitones")}"
    }
    :out_of_breath => "runs past a breath of {limit(player.breath)} s"
  }
}

fn limit(broken: Amount?) -> Text { amount(broken else panic("it broke this limit")) }

fn amount(value: Amount) -> Text { value.text().without_trailing_zeros() }

// The composer counts notes from 1.
pub fn notes(passage: Passage) -> Text {
  (first, last) = (passage.from + 1, passage.to)
  if first == last { "note {first}" } else { "notes {first}–{last}" }
}

pub fn breaths_label(count: Size) -> Text {
  "+{count} {if count == 1 { "breath" } else { "breaths" }}"
}

// `notes` has the indexes of those that get a breath after them.
pub fn added_breaths(notes: [Size]) -> Text {
  "Added {if notes.size == 1 { "breath" } else { "breaths" }} {after_notes(notes)}."
}

pub fn marks_without_breath(notes: [Size]) -> Text {
  "No time to breathe at v {after_notes(notes)}."
}

fn after_notes(notes: [Size]) -> Text {
  numbers = notes.map(at => "{at + 1}").join(", ")
  "after {if notes.size == 1 { "note" } else { "notes" }} {numbers}"
}
