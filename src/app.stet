// The state of the interface, and what the composer can do to it.
import ./answer { Answer, Fields }
import ./instrument { Instrument }
import ./limits
import ./pitch { Pitch }
import ./query { Arrangement, MaxShift }
import ./refusals { Refusal }
import ./rules
import ./suggestions

// Only this module can change what `current` depends on, so that the list is never out of date.
pub type App {
  orchestra: Orchestra,
  pub readonly fields: Fields,
  pub readonly octaves: Octaves,
  pub readonly adds_breaths: Bool,
  pub readonly current: Answer,
  // A row of the list.
  pub selected: Size = 0,
  pub readonly overlay: Overlay? = none,
}
  // The list answers what's in the fields now, for the file as it was last read.
  claim match @orchestra {
    :loaded(instruments) =>
      identical(@current, answer.to(@fields, instruments, @octaves.max_shift, @adds_breaths))
    :unreadable(_) => @current is :mistake(_)
  }

  // Nothing stays open that isn't within the limits for that same phrase and file.
  claim if @overlay is some(:opened(opened)) {
    @current is :results(results)
      and every choice in opened.choices { rules.is_sound(results.query, choice) }
  }

// What the file held when it was last read. If that failed, the limits from before may be ones that
// the composer has since changed, so they aren't kept.
pub type Orchestra = loaded(List<Instrument>) | unreadable(Text)

// A screen that covers the list.
pub type Overlay = opened(Opened) | why_not(List<Refusal>) | help

// All the ways for the chosen players to play the phrase, and which of them is on the screen.
pub data Opened { choices: List<Arrangement>, shown: Size } where shown < choices.size

// How far a passage may be shifted.
pub table Octaves | max_shift: MaxShift | label: Str {
  any_octave      | 9                   | "any shift"
  one_octave      | 1                   | "one at most"
  as_written      | 0                   | "as written"
}

// "Any shift" leaves nobody out, since no greater one could bring a note into anyone's range.
claim every player: Instrument {
  every note: Pitch {
    every shift: Int {
      if rules.has_pitch(player, note + 12 * shift) { shift.abs() <= Octaves.any_octave.max_shift }
    }
  }
}

pub fn App.new(take orchestra: List<Instrument>) -> App {
  answered(:loaded(orchestra), Fields {}, :any_octave, false)
}

pub fn App.set_fields(edit self, take fields: Fields) {
  claim @fields == fields
    and identical(@orchestra, old @orchestra)
    and @octaves == old @octaves
    and @adds_breaths == old @adds_breaths

  if fields != @fields { self = answered(@orchestra, fields, @octaves, @adds_breaths) }
}

pub fn App.set_orchestra(edit self, take orchestra: Orchestra) {
  claim identical(@orchestra, orchestra)
    and @fields == old @fields
    and @octaves == old @octaves
    and @adds_breaths == old @adds_breaths

  self = answered(orchestra, @fields, @octaves, @adds_breaths)
}

pub fn App.cycle_octaves(edit self) {
  self = answered(
    @orchestra,
    @fields,
    Octaves.all[(Int(@octaves) + 1) % Octaves.all.size],
    @adds_breaths,
  )
}

pub fn App.toggle_breaths(edit self) {
  self = answered(@orchestra, @fields, @octaves, not @adds_breaths)
}

// Does nothing until there's a phrase, and a row to open.
pub fn App.open_selected(edit self) {
  // The exceptions are products that could only overflow in a phrase of some 800 million beats.
  claim never panics except [limits.time_over, limits.is_too_fast]

  // It opens at the row that was selected, with the same players, notes and shifts.
  claim if old @current is :results(results)
      and results.found.get(old @selected) is some(chosen)
      and not results.query.phrase.notes.is_empty() {
    @overlay is some(:opened(opened)) and opened.choices[opened.shown] == chosen
  }

  :results(results) = @current else return
  chosen = results.found.get(@selected) else return
  if results.query.phrase.notes.is_empty() { return }

  @overlay = :opened(opened_at(suggestions.alternatives(results.query, chosen), chosen))
}

fn opened_at(take choices: List<Arrangement>, chosen: Arrangement) -> Opened {
  proved require choices.has(chosen)
  claim never panics
  claim result.choices == old choices and result.choices[result.shown] == chosen

  shown = choices.find(chosen) else panic("a suggestion is among its own alternatives")
  Opened { choices, shown }
}

// Stepping past either end goes round to the other.
pub fn App.step_choice(edit self, step: Int) {
  if edit @overlay is some(:opened(opened)) {
    opened.shown = (opened.shown + step).floor_mod(opened.choices.size)
  }
}

pub fn App.show_why_not(edit self) {
  if @current is :results(results) { @overlay = :why_not(refusals.find(results.query)) }
}

pub fn App.show_help(edit self) { @overlay = :help }

pub fn App.close(edit self) { @overlay = none }

// Starts at the top of a new list, with nothing open.
fn answered(
  take orchestra: Orchestra,
  take fields: Fields,
  octaves: Octaves,
  adds_breaths: Bool,
) -> App {
  current: Answer = match orchestra {
    :loaded(instruments) => answer.to(fields, instruments, octaves.max_shift, adds_breaths)
    :unreadable(problem) => :mistake("{problem}\nMend the file, and press Ctrl-R again.")
  }

  App { orchestra, fields, octaves, adds_breaths, current }
}
