// The state of the interface, and what the composer can do to it.
import ./answer { Answer, Fields }
import ./instrument { Instrument }
import ./limits
import ./query { Arrangement, MaxShift }
import ./refusals { Refusal }
import ./suggestions

// Only this module can change what `current` depends on, so that the list is never out of date.
pub type App {
  orchestra: Orchestra,
  pub readonly fields: Fields,
  pub readonly octaves: Octaves,
  pub readonly current: Answer,
  // A row of the list.
  pub selected: Size = 0,
  pub readonly overlay: Overlay? = none,
}

// What the file held when it was last read. If that failed, the limits from before may be ones that
// the composer has since changed, so they aren't kept.
pub type Orchestra = loaded(List<Instrument>) | unreadable(Text)

// A screen that covers the list.
pub type Overlay = opened(Opened) | why_not(List<Refusal>) | help

// All the ways for the chosen players to play the phrase, and which of them is on the screen.
pub data Opened { choices: List<Arrangement>, shown: Size } where shown < choices.size

// How far a passage may be shifted.
pub table Octaves | max_shift: MaxShift | label: Str {
  any_octave      | 9                   | "any shift"
  one_octave      | 1                   | "one at most"
  as_written      | 0                   | "as written"
}

pub fn App.new(take orchestra: List<Instrument>) -> App {
  (fields, octaves) = (Fields {}, Octaves.any_octave)
  current = answer.to(fields, orchestra, octaves.max_shift)
  App { orchestra: :loaded(orchestra), fields, octaves, current }
}

pub fn App.set_fields(edit self, take fields: Fields) {
  if fields == @fields { return }
  @fields = fields
  @refresh()
}

pub fn App.set_orchestra(edit self, take orchestra: Orchestra) {
  @orchestra = orchestra
  @refresh()
}

pub fn App.cycle_octaves(edit self) {
  @octaves = Octaves.all[(Int(@octaves) + 1) % Octaves.all.size]
  @refresh()
}

// Does nothing until there's a phrase, and a row to open.
pub fn App.open_selected(edit self) {
  // The exceptions are products that could only overflow in a phrase of some 800 million beats.
  claim never panics except [limits.time_over, limits.is_too_fast]

  :results(results) = @current else return
  chosen = results.found.get(@selected) else return
  if results.query.phrase.notes.is_empty() { return }

  choices = suggestions.alternatives(results.query, chosen)
  prove choices.has(chosen)
  shown = choices.find(chosen) else panic("a suggestion is among its own alternatives")
  @overlay = :opened(Opened { choices, shown })
}

// Stepping past either end goes round to the other.
pub fn App.step_choice(edit self, step: Int) {
  if edit @overlay is some(:opened(opened)) {
    opened.shown = (opened.shown + step).floor_mod(opened.choices.size)
  }
}

pub fn App.show_why_not(edit self) {
  if @current is :results(results) { @overlay = :why_not(refusals.find(results.query)) }
}

pub fn App.show_help(edit self) { @overlay = :help }

pub fn App.close(edit self) { @overlay = none }

fn App.refresh(edit self) {
  @current = match @orchestra {
    :loaded(instruments) => answer.to(@fields, instruments, @octaves.max_shift)
    :unreadable(problem) => :mistake("{problem}\nMend the file, and press Ctrl-R again.")
  }

  @selected = 0
  @overlay = none
}
