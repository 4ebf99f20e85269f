// A model of README.md's words, on small orchestras and phrases. It starts from the text's meaning
// and counts in eighths of a second, so it shares neither the parsers nor the ticks with the code.
import ./answer { Fields }
import ./fixtures { orchestra_of }
import ./instrument { Instrument }

type Small = Int where 0 <= it <= 3

pub data Sketch {
  low: Small,
  width: Small,
  lacks_e4: Bool,
  is_g_awkward: Bool,
  is_lowest_note_awkward: Bool,
  has_two_players: Bool,
  speed: Small,
  awkward_speed: Small,
  leap: Small,
  reset: Small,
  breath: Small,
  inhale: Small,
}

// A note and what follows it. A tied one is typed as two halves.
pub data Event {
  tone: Small,
  length: Small,
  rest: Small,
  is_marked: Bool,
  is_tied: Bool,
  ends_bar: Bool,
}

// C4, E4, G4 and E5, which are typed differently in each key.
const tones = [48, 52, 55, 64]

pub table Key | text: Str | pitch: Int | steps: Str {
  c4          | "C"       | 48         | "1 3 5 3'"
  d4          | "D"       | 50         | "b7, 2 4 2'"
  g3          | "G3"      | 43         | "4 6 1' 6'"
  b_flat4     | "Bb"      | 58         | "2, #4, 6, #4"
}

// What follows the digit for 1, 2, 4 and 8 eighths of a second, and for half of each.
const lengths: List<(Text, Text)> = [("__", "___"), ("_", "__"), ("", "_"), (" -", "")]

fn Event.eighths(self) -> Int { 1 << @length }

pub fn Event.sounding(self, shift: Int) -> Int { tones[@tone] + 12 * shift }

pub fn Sketch.is_awkward(self, sounding: Int) -> Bool {
  (@is_g_awkward and sounding % 12 == 7)
    or (@is_lowest_note_awkward and sounding == 12 * (3 + @low))
}

// The widest range has room for a passage an octave up and an octave down, so that the two can tie.
fn Sketch.top_octave(self) -> Int { 3 + @low + [0, 0, 1, 2][@width] }

// The choice 0 leaves a setting out.
fn Sketch.text(self, name: Int) -> Text {
  var text = "[P{name}]; range: C{3 + @low}-G{@top_octave()}"
  if @lacks_e4 { text.add("; missing: E4") }
  if @is_g_awkward { text.add("; awkward: G") }
  if @is_lowest_note_awkward { text.add("; awkward: C{3 + @low} (breathy)") }
  if @has_two_players { text.add("; players: 2") }
  if @speed > 0 { text.add("; speed: {1 << @speed} per second") }
  if @awkward_speed > 0 {
    text.add("; awkward speed: {1 << @awkward_speed} per second")
  }

  if @leap > 0 { text.add("; leap: {4 * @leap} semitones") }
  if @reset > 0 { text.add("; reset: 0.{125 * @reset} seconds") }
  if @breath > 0 { text.add("; breath: {@breath} seconds") }
  if @inhale > 0 { text.add("; inhale: 0.{125 * @inhale} seconds") }
  text
}

// There's a space between each sign and the next.
pub fn Event.text(self, key: Key) -> Text {
  (step, (whole, half)) = (key.steps.words().list()[@tone], lengths[@length])
  note = if @is_tied { "{step}{half} ~ {step}{half}" } else { "{step}{whole}" }
  "{note}{if @is_marked { " v" } else { "" }}{" 0__".repeat(@rest)}{if @ends_bar { " |" } else { "" }}"
}

fn Sketch.plays(self, events: [Event], shift: Int) -> Bool {
  var on_breath = 0
  for at, event in events {
    sounding = event.sounding(shift)
    if sounding < 12 * (3 + @low) or sounding > 12 * @top_octave() + 7 { return false }
    if @lacks_e4 and sounding == 52 { return false }
    on_breath += event.eighths()
    if @breath > 0 and on_breath > 8 * @breath { return false }

    next = events.get(at + 1) else break
    apart = event.eighths() + event.rest
    if @speed > 0 and apart << @speed < 8 { return false }
    touches_awkward = @is_awkward(sounding) or @is_awkward(next.sounding(shift))
    if touches_awkward and @awkward_speed > 0 and apart << @awkward_speed < 8 { return false }
    distance = (next.sounding(shift) - sounding).abs()
    if @leap > 0 and distance > 4 * @leap and not (0 < @reset <= event.rest) { return false }
    shortest_note = if @speed > 0 { 8 >> @speed } else { 1 }
    breathes =
      event.rest >= max(@inhale, 1) or (event.is_marked and apart - @inhale >= shortest_note)
    on_breath = if breathes { 0 } else { on_breath + event.rest }
  }

  true
}

// No greater shift could bring one of these tones into one of these ranges.
fn Sketch.nearest_shift(self, events: [Event], max_shift: Int) -> Int? {
  [0, 1, -1, 2, -2, 3, -3, 4, -4].first_where(
    shift => shift.abs() <= max_shift and @plays(events, shift)
  )
}

type MoreEvents = List<Event> where it.size <= 7

// An orchestra, and a phrase of at least one note.
pub data World { sketches: [Sketch; 3], key: Key, start: Event, more: MoreEvents }

// One player's notes. A way to play the phrase is a list of these.
pub data Turn { player: Int, from: Int, to: Int, shift: Int }

pub fn World.events(self) -> List<Event> { [@start] + @more }

// The players are named P0, P1 and P2.
pub fn World.orchestra(self) -> List<Instrument> {
  orchestra_of(List.filled_by(3, at => @sketches[at].text(at)).join(";"))
}

pub fn World.fields(self) -> Fields {
  Fields {
    key: @key.text,
    tempo: "120",
    phrase: @events().map(event => event.text(@key)).join(" "),
  }
}

// The players who can't manage alone.
pub fn World.refused(self, max_shift: Int) -> List<Int> {
  [0, 1, 2].filter(player => @sketches[player].nearest_shift(@events(), max_shift) is none)
}

// The indexes of a turn's awkward notes.
pub fn World.awkward(self, turn: Turn) -> List<Int> {
  events = @events()
  List
    .filled_by(turn.to - turn.from, offset => turn.from + offset)
    .filter(at => @sketches[turn.player].is_awkward(events[at].sounding(turn.shift)))
}

// A row of the list, and all that Left and Right go through once it's open.
pub data Entry { best: List<Turn>, ways: List<List<Turn>> }

// The list, from top to bottom.
pub fn World.entries(self, max_shift: Int) -> List<Entry> {
  solos = [0, 1, 2].filter_map(player => @solo_entry(player, max_shift))
  pairs = [0, 1, 2].flat_map(first => {
    [0, 1, 2].filter_map(second => @pair_entry(first, second, max_shift))
  })

  (if solos.is_empty() { pairs } else { solos }).sorted_by(entry => {
    (
      shifting(entry.best),
      entry.best.sum(turn => @awkward(turn).size),
      entry.best.map(turn => turn.player),
    )
  })
}

fn shifting(way: [Turn]) -> Int { way.sum(turn => turn.shift.abs()) }

fn World.solo_entry(self, player: Int, max_shift: Int) -> Entry? {
  (sketch, events) = (@sketches[player], @events())
  whole = Turn {
    player,
    from: 0,
    to: events.size,
    shift: try sketch.nearest_shift(events, max_shift),
  }

  var ways = List<List<Turn>>()
  for shift in -max_shift..=max_shift {
    if sketch.plays(events, shift) { ways.push([Turn { ..whole, shift }]) }
  }

  Entry { best: [whole], ways }
}

fn World.pair_entry(self, first: Int, second: Int, max_shift: Int) -> Entry? {
  if first == second and not @sketches[first].has_two_players { return none }
  events = @events()
  var ways = List<List<Turn>>()
  for at in 1..events.size {
    if events[at - 1].rest == 0 { continue }
    opening = @sketches[first].nearest_shift(events[..at], max_shift) else continue
    ending = @sketches[second].nearest_shift(events[at..], max_shift) else continue
    ways.push([
      Turn { player: first, from: 0, to: at, shift: opening },
      Turn { player: second, from: at, to: events.size, shift: ending },
    ])
  }

  // The most even handover is the one whose longer turn is the shortest.
  best = try ways.min_by(way => (shifting(way), max(way[0].to, events.size - way[0].to), way[0].to))
  Entry { best, ways }
}
