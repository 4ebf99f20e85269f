// The state of the interface, and what the composer can do to it.
import ./answer { Answer, Fields }
import ./instrument { Instrument }
import ./query { MaxShift }

// Only this module can change what `current` depends on, so that the list is never out of date.
pub type App {
  orchestra: List<Instrument>,
  pub readonly fields: Fields,
  pub readonly octaves: Octaves,
  pub readonly current: Answer,
  // A row of the list.
  pub selected: Size = 0,
}

// How far a passage may be shifted.
pub table Octaves | max_shift: MaxShift | label: Str {
  any_octave      | 9                   | "any shift"
  one_octave      | 1                   | "one at most"
  as_written      | 0                   | "as written"
}

pub fn App.new(take orchestra: List<Instrument>) -> App {
  (fields, octaves) = (Fields {}, Octaves.any_octave)
  current = answer.to(fields, orchestra, octaves.max_shift)
  App { orchestra, fields, octaves, current }
}

pub fn App.set_fields(edit self, take fields: Fields) {
  if fields == @fields { return }
  @fields = fields
  @refresh()
}

pub fn App.cycle_octaves(edit self) {
  @octaves = Octaves.all[(Int(@octaves) + 1) % Octaves.all.size]
  @refresh()
}

fn App.refresh(edit self) {
  @current = answer.to(@fields, @orchestra, @octaves.max_shift)
  @selected = 0
}
