// A model of README.md's words, on small orchestras and phrases. It starts from the text's meaning
// and counts in eighths of a second, so it shares neither the parsers nor the ticks with the code.
import ./answer { Fields }
import ./fixtures { orchestra_of }
import ./instrument { Instrument }

type Small = Int where 0 <= it <= 3

pub data Sketch {
  low: Small,
  width: Small,
  lacks_e4: Bool,
  is_g_awkward: Bool,
  is_lowest_note_awkward: Bool,
  has_two_players: Bool,
  speed: Small,
  awkward_speed: Small,
  leap: Small,
  reset: Small,
  breath: Small,
  inhale: Small,
}

// A note and what follows it. A tied one is typed as two halves. If a slur begins with it and
// `slurs_late`, the ( comes just before its last digit or dash.
pub data Event {
  tone: Small,
  length: Small,
  rest: Small,
  is_marked: Bool,
  is_tied: Bool,
  ends_bar: Bool,
  wants_slur: Bool,
  slurs_late: Bool,
}

// C4, E4, G4 and E5, which are typed differently in each key.
const tones = [48, 52, 55, 64]

pub table Key | text: Str | pitch: Int | steps: Str {
  c4          | "C"       | 48         | "1 3 5 3'"
  d4          | "D"       | 50         | "b7, 2 4 2'"
  g3          | "G3"      | 43         | "4 6 1' 6'"
  b_flat4     | "Bb"      | 58         | "2, #4, 6, #4"
}

// What follows the digit for 1, 2, 4 and 8 eighths of a second, and for half of each.
const lengths: List<(Text, Text)> = [("__", "___"), ("_", "__"), ("", "_"), (" -", "")]

fn Event.eighths(self) -> Int { 1 << @length }

fn Event.room(self) -> Int { @eighths() + @rest }

pub fn Event.sounding(self, shift: Int) -> Int { tones[@tone] + 12 * shift }

pub fn Sketch.is_awkward(self, sounding: Int) -> Bool {
  (@is_g_awkward and sounding % 12 == 7)
    or (@is_lowest_note_awkward and sounding == 12 * (3 + @low))
}

// The widest range has room for a passage an octave up and an octave down, so that the two can tie.
fn Sketch.top_octave(self) -> Int { 3 + @low + [0, 0, 1, 2][@width] }

// The choice 0 leaves a setting out.
fn Sketch.text(self, name: Int) -> Text {
  var text = "[P{name}]; range: C{3 + @low}-G{@top_octave()}"
  if @lacks_e4 { text.add("; missing: E4") }
  if @is_g_awkward { text.add("; awkward: G") }
  if @is_lowest_note_awkward { text.add("; awkward: C{3 + @low} (breathy)") }
  if @has_two_players { text.add("; players: 2") }
  if @speed > 0 { text.add("; speed: {1 << @speed} per second") }
  if @awkward_speed > 0 {
    text.add("; awkward speed: {1 << @awkward_speed} per second")
  }

  if @leap > 0 { text.add("; leap: {4 * @leap} semitones") }
  if @reset > 0 { text.add("; reset: 0.{125 * @reset} seconds") }
  if @breath > 0 { text.add("; breath: {@breath} seconds") }
  if @inhale > 0 { text.add("; inhale: 0.{125 * @inhale} seconds") }
  text
}

// Whether a slur joins the note at `at` to the next.
fn is_slurred(events: [Event], at: Int) -> Bool {
  0 <= at < events.size - 1
    and events[at].wants_slur
    and not events[at].is_marked
    and events[at].rest == 0
}

// A note and what follows it, with a space between each sign and the next.
pub fn World.signs(self, at: Int, has_added_breath: Bool = false) -> Text {
  events = @events()
  (event, is_joined, joins_next) = (events[at], is_slurred(events, at - 1), is_slurred(events, at))
  (step, (whole, half)) = (@key.steps.words().list()[event.tone], lengths[event.length])
  held = if event.is_tied { "{step}{half} ~ {step}{half}" } else { "{step}{whole}" }
  var pieces = held.words().list()
  if joins_next and not is_joined {
    pieces.insert(if event.slurs_late { pieces.size - 1 } else { 0 }, "(")
  }

  var text = pieces.join(" ")
  if is_joined and not joins_next { text.add(" )") }
  if event.is_marked { text.add(" v") }
  if has_added_breath { text.add(" +v") }
  "{text}{" 0__".repeat(event.rest)}{if event.ends_bar { " |" } else { "" }}"
}

fn Sketch.breathes_after(self, event: Event, is_added: Bool) -> Bool {
  shortest_note = if @speed > 0 { 8 >> @speed } else { 1 }
  event.rest >= max(@inhale, 1)
    or ((event.is_marked or is_added) and event.room() - @inhale >= shortest_note)
}

// `added` has the indexes of the events that get a breath after them.
fn Sketch.plays(self, events: [Event], shift: Int, added: [Int]) -> Bool {
  var on_breath = 0
  for at, event in events {
    sounding = event.sounding(shift)
    if sounding < 12 * (3 + @low) or sounding > 12 * @top_octave() + 7 { return false }
    if @lacks_e4 and sounding == 52 { return false }
    breathes = at < events.size - 1 and @breathes_after(event, added.has(at))
    on_breath += if breathes {
      min(event.eighths(), event.room() - @inhale)
    } else {
      event.eighths()
    }

    if @breath > 0 and on_breath > 8 * @breath { return false }

    next = events.get(at + 1) else break
    apart = event.room()
    if @speed > 0 and apart << @speed < 8 { return false }
    touches_awkward = @is_awkward(sounding) or @is_awkward(next.sounding(shift))
    if touches_awkward and @awkward_speed > 0 and apart << @awkward_speed < 8 { return false }
    distance = (next.sounding(shift) - sounding).abs()
    if @leap > 0 and distance > 4 * @leap and not (0 < @reset <= event.rest) { return false }
    on_breath = if breathes { 0 } else { on_breath + event.rest }
  }

  true
}

// Tries every choice of added breaths, and returns the best that works.
fn Sketch.best_breaths(self, events: [Event], shift: Int, adds_breaths: Bool) -> List<Int>? {
  if @plays(events, shift, []) { return [] }

  // To save time, this first asks whether breath is all that's wrong.
  if not adds_breaths or not (Sketch { ..self, breath: 0 }).plays(events, shift, []) { return none }
  var choices: List<List<Int>> = [[]]
  for at in 0..events.size - 1 {
    if not is_slurred(events, at) { choices += choices.map(added => added + [at]) }
  }

  choices.filter(added => @plays(events, shift, added)).min_by(added => {
    rooms = added.map(at => events[at].room())  // A beat is four eighths.
    (
      rooms.count(room => room < 4),
      rooms.count(room => 4 <= room < 8),
      rooms.count(room => room >= 8),
      added.map(at => -at),
    )
  })
}

// Tries every way to move some of the chosen breaths to the lines that begin their bars, and
// returns the one that works and moves them the furthest.
fn Sketch.at_bar_lines(self, events: [Event], shift: Int, chosen: [Int]) -> List<Int> {
  var ways: List<List<Int>> = [[]]
  for at in chosen {
    var places: List<Int> = [at]
    if not events[at].ends_bar
        and events[..at].find_last_where(event => event.ends_bar) is some(before)
        and events[before].room() >= events[at].room()
        and not chosen.any(other => before <= other < at)
        and not is_slurred(events, before) {
      places.push(before)
    }

    ways = ways.flat_map(way => places.map(place => way + [place]))
  }

  ways.filter(way => @plays(events, shift, way)).min_by(way => way.sum())
    else panic("the chosen breaths work")
}

type MoreEvents = List<Event> where it.size <= 7

// An orchestra, and a phrase of at least one note.
pub data World { sketches: [Sketch; 3], key: Key, start: Event, more: MoreEvents }

// What Ctrl-O and Ctrl-T are set to.
pub data Settings { max_shift: Int, adds_breaths: Bool }

// One player's notes, and those that get an added breath. A way to play the phrase is a list of
// these.
pub data Turn { player: Int, from: Int, to: Int, shift: Int, breaths: List<Int> = [] }

fn World.turn(self, player: Int, from: Int, to: Int, shift: Int, settings: Settings) -> Turn? {
  if shift.abs() > settings.max_shift { return none }
  (sketch, events) = (@sketches[player], @events())
  chosen = try sketch.best_breaths(events[from..to], shift, settings.adds_breaths)
  added = sketch.at_bar_lines(events[from..to], shift, chosen)
  Turn { player, from, to, shift, breaths: added.map(at => from + at) }
}

// No greater shift could bring one of these tones into one of these ranges.
fn World.nearest_turn(self, player: Int, from: Int, to: Int, settings: Settings) -> Turn? {
  for shift in [0, 1, -1, 2, -2, 3, -3, 4, -4] {
    if @turn(player, from, to, shift, settings) is some(turn) { return turn }
  }

  none
}

pub fn World.events(self) -> List<Event> { [@start] + @more }

// Few random worlds need a breath, so this one has short breaths, long notes and few other limits.
// If its first note is tied, it has a leap that nobody can make, across a rest, and so needs a
// pair.
pub fn World.short_of_breath(self) -> World {
  sketches = @sketches.map(sketch => Sketch {
    ..sketch,
    width: 2 + sketch.width % 2,
    breath: 1 + sketch.breath / 3,
    awkward_speed: 0,
    leap: 3,
    reset: 0,
  })

  notes = @events()
    .map(event => Event { ..event, tone: 2, length: max(event.length, 2), rest: event.rest / 3 })
  before_rest = Event { ..@start, tone: 0, rest: 1 }
  after_rest = Event { ..@start, tone: if @start.is_tied { 3 } else { 0 }, rest: 0 }
  more = notes[1..].first_items(2) + [before_rest, after_rest] + notes.last_items(3)
  World { ..self, sketches: [sketches[0], sketches[1], sketches[2]], start: notes[0], more }
}

// Fewer still have a breath that can move to a bar line. So here most notes last a beat, few have a
// mark or a slur, and the players can last for two beats or four. If the first note is tied, the
// halves are too far apart for anyone, and any rest is a place to hand over.
pub fn World.in_even_notes(self) -> World {
  var world = @short_of_breath()
  for at, edit sketch in world.sketches {
    sketch = Sketch {
      ..sketch,
      lacks_e4: false,
      speed: 0,
      breath: 1 + at % 2,
      inhale: sketch.inhale / 2,
    }
  }

  drawn = @events()
  notes = List.filled_by(8, at => {
    event = drawn[at % drawn.size]
    Event {
      ..event,
      tone: if @start.is_tied and at >= 3 { 3 } else { 0 },
      length: if event.length == 3 { 1 } else { 2 },
      rest: if (@start.is_tied and at == 2) or event.rest == 3 { 1 } else { 0 },
      is_marked: event.is_marked and event.tone == 3,
      ends_bar: event.ends_bar != (at >= drawn.size),
      wants_slur: event.wants_slur and event.tone == 2,
    }
  })

  World { ..world, start: notes[0], more: notes[1..] }
}

// The players are named P0, P1 and P2.
pub fn World.orchestra(self) -> List<Instrument> {
  orchestra_of(List.filled_by(3, at => @sketches[at].text(at)).join(";"))
}

pub fn World.fields(self) -> Fields {
  Fields {
    key: @key.text,
    tempo: "120",
    phrase: List.filled_by(@events().size, at => @signs(at)).join(" "),
  }
}

// The players who can't manage alone.
pub fn World.refused(self, settings: Settings) -> List<Int> {
  [0, 1, 2].filter(player => @nearest_turn(player, 0, @events().size, settings) is none)
}

// The indexes of a turn's awkward notes.
pub fn World.awkward(self, turn: Turn) -> List<Int> {
  events = @events()
  List
    .filled_by(turn.to - turn.from, offset => turn.from + offset)
    .filter(at => @sketches[turn.player].is_awkward(events[at].sounding(turn.shift)))
}

// The indexes of a turn's marked notes that give no breath, apart from its last.
pub fn World.short_marks(self, turn: Turn) -> List<Int> {
  events = @events()
  List
    .filled_by(turn.to - turn.from - 1, offset => turn.from + offset)
    .filter(
      at => events[at].is_marked and not @sketches[turn.player].breathes_after(events[at], false)
    )
}

// A row of the list, and all that Left and Right go through once it's open.
pub data Entry { best: List<Turn>, ways: List<List<Turn>> }

// The list, from top to bottom.
pub fn World.entries(self, settings: Settings) -> List<Entry> {
  solos = [0, 1, 2].filter_map(player => @solo_entry(player, settings))
  pairs = [0, 1, 2].flat_map(first => {
    [0, 1, 2].filter_map(second => @pair_entry(first, second, settings))
  })

  (if solos.is_empty() { pairs } else { solos }).sorted_by(entry => {
    (
      shifting(entry.best),
      entry.best.sum(turn => @awkward(turn).size),
      entry.best.sum(turn => turn.breaths.size),
      entry.best.map(turn => turn.player),
    )
  })
}

fn shifting(way: [Turn]) -> Int { way.sum(turn => turn.shift.abs()) }

fn World.solo_entry(self, player: Int, settings: Settings) -> Entry? {
  size = @events().size
  best = try @nearest_turn(player, 0, size, settings)
  var ways = List<List<Turn>>()
  for shift in -9..=9 {
    if @turn(player, 0, size, shift, settings) is some(turn) { ways.push([turn]) }
  }

  Entry { best: [best], ways }
}

fn World.pair_entry(self, first: Int, second: Int, settings: Settings) -> Entry? {
  if first == second and not @sketches[first].has_two_players { return none }
  events = @events()
  var ways = List<List<Turn>>()
  for at in 1..events.size {
    if events[at - 1].rest == 0 { continue }
    opening = @nearest_turn(first, 0, at, settings) else continue
    ending = @nearest_turn(second, at, events.size, settings) else continue
    ways.push([opening, ending])
  }

  // The most even handover is the one whose longer turn is the shortest.
  best = try ways.min_by(way => (shifting(way), max(way[0].to, events.size - way[0].to), way[0].to))
  Entry { best, ways }
}
