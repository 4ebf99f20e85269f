import ./fixtures { orchestra_of, phrase_of }
import ./refusals

fn query_of(instruments: Str, text: Str) -> Query {
  Query { orchestra: orchestra_of(instruments), phrase: phrase_of(text), max_shift: 9 }
}

fn names_for(instruments: Str, text: Str) -> List<Text> {
  query = query_of(instruments, text)
  find(query).map(found => found.parts().map(part => query.orchestra[part.player].name).join("+"))
}

test "the least shifted come first, and then the least awkward" {
  instruments =
    "[A]; range: C5-C6; [B]; range: C4-C5; awkward: D; [C]; range: C4-C5; [D]; range: C4-C5"
  expect names_for(instruments, "1 2") == ["C", "D", "B", "A"]
}

test "pairs are offered only when nobody can manage alone" {
  narrow = "[Low]; range: C3-G3; [High]; range: C5-G5"
  expect names_for(narrow, "1, 0 1'") == ["Low+High", "High+Low"]
  expect names_for("{narrow}; [Wide]; range: C0-C2", "1, 0 1'") == ["Wide"]
}

test "with no notes, everyone is listed" {
  expect names_for("[A]; range: C5-C6; [B]; range: C4-C4", each("", "0 -")) == ["A", "B"]
}

// A model of README.md's words, on small orchestras and phrases. It starts from the text's meaning
// and counts in eighths of a second, so it shares neither the parsers nor the ticks with the code.
type Small = Int where 0 <= it <= 3

data Sketch {
  low: Small,
  width: Small,
  lacks_e4: Bool,
  is_g_awkward: Bool,
  has_two_players: Bool,
  speed: Small,
  awkward_speed: Small,
  leap: Small,
  reset: Small,
  breath: Small,
  inhale: Small,
}

data Event { tone: Small, length: Small, rest: Small, is_marked: Bool }

const tones: List<(Text, Int)> = [("1", 48), ("3", 52), ("5", 55), ("3'", 64)]
const lengths: List<(Text, Int)> = [("__", 1), ("_", 2), ("", 4), (" -", 8)]

// The choice 0 leaves a setting out.
fn Sketch.text(self, name: Int) -> Text {
  var text = "[{name}]; range: C{3 + @low}-G{3 + @low + @width / 2}"
  if @lacks_e4 { text.add("; missing: E4") }
  if @is_g_awkward { text.add("; awkward: G") }
  if @has_two_players { text.add("; players: 2") }
  if @speed > 0 { text.add("; speed: {1 << @speed} per second") }
  if @awkward_speed > 0 {
    text.add("; awkward speed: {1 << @awkward_speed} per second")
  }

  if @leap > 0 { text.add("; leap: {4 * @leap} semitones") }
  if @reset > 0 { text.add("; reset: 0.{125 * @reset} seconds") }
  if @breath > 0 { text.add("; breath: {@breath} seconds") }
  if @inhale > 0 { text.add("; inhale: 0.{125 * @inhale} seconds") }
  text
}

fn Event.text(self) -> Text {
  mark = if @is_marked { " v" } else { "" }
  "{tones[@tone].0}{lengths[@length].0}{mark}{" 0__".repeat(@rest)}"
}

fn Sketch.plays(self, events: [Event], shift: Int) -> Bool {
  var on_breath = 0
  for at, event in events {
    sounding = tones[event.tone].1 + 12 * shift
    if sounding < 12 * (3 + @low) or sounding > 12 * (3 + @low + @width / 2) + 7 { return false }
    if @lacks_e4 and sounding == 52 { return false }
    on_breath += lengths[event.length].1
    if @breath > 0 and on_breath > 8 * @breath { return false }

    next = events.get(at + 1) else break
    apart = lengths[event.length].1 + event.rest
    if @speed > 0 and apart << @speed < 8 { return false }
    touches_g = @is_g_awkward and (event.tone == 2 or next.tone == 2)
    if touches_g and @awkward_speed > 0 and apart << @awkward_speed < 8 { return false }
    distance = (tones[next.tone].1 - tones[event.tone].1).abs()
    if @leap > 0 and distance > 4 * @leap and not (0 < @reset <= event.rest) { return false }
    breathes = event.rest >= max(@inhale, 1) or (event.is_marked and apart > @inhale)
    on_breath = if breathes { 0 } else { on_breath + event.rest }
  }

  true
}

fn Sketch.nearest_shift(self, events: [Event]) -> Int? {
  [0, 1, -1, 2, -2, 3, -3, 4, -4].first_where(shift => @plays(events, shift))
}

// Lists every arrangement as the player, first note and shift of each part.
fn modeled(sketches: [Sketch], events: [Event]) -> List<List<(Int, Int, Int)>> {
  var found = List<List<(Int, Int, Int)>>()
  for player, sketch in sketches {
    for shift in -4..=4 {
      if sketch.plays(events, shift) { found.push([(player, 0, shift)]) }
    }
  }

  if not found.is_empty() { return found }
  for first, opener in sketches {
    for second, closer in sketches {
      if first == second and not opener.has_two_players { continue }
      for at in 1..events.size {
        if events[at - 1].rest == 0 { continue }
        opening = opener.nearest_shift(events[..at]) else continue
        ending = closer.nearest_shift(events[at..]) else continue
        found.push([(first, 0, opening), (second, at, ending)])
      }
    }
  }

  found
}

test "the suggestions and their alternatives match the model" (
  sketches: [Sketch; 3],
  start: Event,
  more: List<Event>,
) {
  events = [start] + more.first_items(7)
  query = Query {
    orchestra: orchestra_of(List.filled_by(3, at => sketches[at].text(at)).join(";")),
    phrase: phrase_of(events.map(event => event.text()).join(" "), 120),
    max_shift: 9,
  }

  found = find(query)
  all = found.flat_map(best => alternatives(query, best))
  expect found.all(best => all.has(best))
  expect refusals.find(query).size == sketches.count(sketch => sketch.nearest_shift(events) is none)
  expect all
      .map(
        way => way.parts()
          .map(part => (Int(part.player), Int(part.passage.from), Int(part.passage.shift)))
      )
      .sorted()
    == modeled(sketches, events).sorted()
}
