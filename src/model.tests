// A model of README.md's words, on small orchestras and phrases. It starts from the text's meaning
// and counts in eighths of a second, so it shares neither the parsers nor the ticks with the code.
import ./fixtures { orchestra_of, phrase_of }
import ./query { MaxShift, Query }

type Small = Int where 0 <= it <= 3

pub data Sketch {
  low: Small,
  width: Small,
  lacks_e4: Bool,
  is_g_awkward: Bool,
  has_two_players: Bool,
  speed: Small,
  awkward_speed: Small,
  leap: Small,
  reset: Small,
  breath: Small,
  inhale: Small,
}

pub data Event { tone: Small, length: Small, rest: Small, is_marked: Bool }

const tones: List<(Text, Int)> = [("1", 48), ("3", 52), ("5", 55), ("3'", 64)]
const lengths: List<(Text, Int)> = [("__", 1), ("_", 2), ("", 4), (" -", 8)]

// The widest range has room for a passage an octave up and an octave down, so that the two can tie.
fn Sketch.top_octave(self) -> Int { 3 + @low + [0, 0, 1, 2][@width] }

// The choice 0 leaves a setting out.
fn Sketch.text(self, name: Int) -> Text {
  var text = "[{name}]; range: C{3 + @low}-G{@top_octave()}"
  if @lacks_e4 { text.add("; missing: E4") }
  if @is_g_awkward { text.add("; awkward: G") }
  if @has_two_players { text.add("; players: 2") }
  if @speed > 0 { text.add("; speed: {1 << @speed} per second") }
  if @awkward_speed > 0 {
    text.add("; awkward speed: {1 << @awkward_speed} per second")
  }

  if @leap > 0 { text.add("; leap: {4 * @leap} semitones") }
  if @reset > 0 { text.add("; reset: 0.{125 * @reset} seconds") }
  if @breath > 0 { text.add("; breath: {@breath} seconds") }
  if @inhale > 0 { text.add("; inhale: 0.{125 * @inhale} seconds") }
  text
}

fn Event.text(self) -> Text {
  mark = if @is_marked { " v" } else { "" }
  "{tones[@tone].0}{lengths[@length].0}{mark}{" 0__".repeat(@rest)}"
}

fn Sketch.plays(self, events: [Event], shift: Int) -> Bool {
  var on_breath = 0
  for at, event in events {
    sounding = tones[event.tone].1 + 12 * shift
    if sounding < 12 * (3 + @low) or sounding > 12 * @top_octave() + 7 { return false }
    if @lacks_e4 and sounding == 52 { return false }
    on_breath += lengths[event.length].1
    if @breath > 0 and on_breath > 8 * @breath { return false }

    next = events.get(at + 1) else break
    apart = lengths[event.length].1 + event.rest
    if @speed > 0 and apart << @speed < 8 { return false }
    touches_g = @is_g_awkward and (event.tone == 2 or next.tone == 2)
    if touches_g and @awkward_speed > 0 and apart << @awkward_speed < 8 { return false }
    distance = (tones[next.tone].1 - tones[event.tone].1).abs()
    if @leap > 0 and distance > 4 * @leap and not (0 < @reset <= event.rest) { return false }
    breathes = event.rest >= max(@inhale, 1) or (event.is_marked and apart > @inhale)
    on_breath = if breathes { 0 } else { on_breath + event.rest }
  }

  true
}

// No greater shift could bring one of these tones into one of these ranges.
fn Sketch.nearest_shift(self, events: [Event], max_shift: Int) -> Int? {
  [0, 1, -1, 2, -2, 3, -3, 4, -4].first_where(
    shift => shift.abs() <= max_shift and @plays(events, shift)
  )
}

type MoreEvents = List<Event> where it.size <= 7

// An orchestra, and a phrase of at least one note.
pub data World { sketches: [Sketch; 3], start: Event, more: MoreEvents }

// One player's notes. A way to play the phrase is a list of these.
pub data Turn { player: Int, from: Int, to: Int, shift: Int }

pub fn World.events(self) -> List<Event> { [@start] + @more }

pub fn World.query(self, max_shift: MaxShift) -> Query {
  Query {
    orchestra: orchestra_of(List.filled_by(3, at => @sketches[at].text(at)).join(";")),
    phrase: phrase_of(@events().map(event => event.text()).join(" "), 120),
    max_shift,
  }
}

// The players who can't manage alone.
pub fn World.refused(self, max_shift: Int) -> List<Int> {
  [0, 1, 2].filter(player => @sketches[player].nearest_shift(@events(), max_shift) is none)
}

// The indexes of a turn's awkward notes. A G is a G at any shift.
pub fn World.awkward(self, turn: Turn) -> List<Int> {
  events = @events()
  List
    .filled_by(turn.to - turn.from, offset => turn.from + offset)
    .filter(at => @sketches[turn.player].is_g_awkward and events[at].tone == 2)
}

// A row of the list, and all that Left and Right go through once it's open.
pub data Entry { best: List<Turn>, ways: List<List<Turn>> }

// The list, from top to bottom.
pub fn World.entries(self, max_shift: Int) -> List<Entry> {
  solos = [0, 1, 2].filter_map(player => @solo_entry(player, max_shift))
  pairs = [0, 1, 2].flat_map(first => {
    [0, 1, 2].filter_map(second => @pair_entry(first, second, max_shift))
  })

  (if solos.is_empty() { pairs } else { solos }).sorted_by(entry => {
    (
      shifting(entry.best),
      entry.best.sum(turn => @awkward(turn).size),
      entry.best.map(turn => turn.player),
    )
  })
}

fn shifting(way: [Turn]) -> Int { way.sum(turn => turn.shift.abs()) }

fn World.solo_entry(self, player: Int, max_shift: Int) -> Entry? {
  (sketch, events) = (@sketches[player], @events())
  whole = Turn {
    player,
    from: 0,
    to: events.size,
    shift: try sketch.nearest_shift(events, max_shift),
  }

  var ways = List<List<Turn>>()
  for shift in -max_shift..=max_shift {
    if sketch.plays(events, shift) { ways.push([Turn { ..whole, shift }]) }
  }

  Entry { best: [whole], ways }
}

fn World.pair_entry(self, first: Int, second: Int, max_shift: Int) -> Entry? {
  if first == second and not @sketches[first].has_two_players { return none }
  events = @events()
  var ways = List<List<Turn>>()
  for at in 1..events.size {
    if events[at - 1].rest == 0 { continue }
    opening = @sketches[first].nearest_shift(events[..at], max_shift) else continue
    ending = @sketches[second].nearest_shift(events[at..], max_shift) else continue
    ways.push([
      Turn { player: first, from: 0, to: at, shift: opening },
      Turn { player: second, from: at, to: events.size, shift: ending },
    ])
  }

  // The most even handover is the one whose longer turn is the shortest.
  best = try ways.min_by(way => (shifting(way), max(way[0].to, events.size - way[0].to), way[0].to))
  Entry { best, ways }
}
