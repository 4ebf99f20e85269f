import random
import extra/tui { Run }
import ./fixtures { phrase_of }
import ./query { Query }
import ./signs
import ./suggestions

fn mistake_in(text: Str) -> Text {
  _ = parse(text) catch mistake { return "{mistake}" }
  "none"
}

// ---- Settings and their values ----

test "every setting is read" {
  text = """
    # Our flutes

    [ Qudi in D 曲笛 ]
    range: A4 - D7
    missing: Bb4 C#7-D7 (Lin's flute is cracked)
    awkward: F5 (half hole)
    Awkward: E5-F5 (breathy)
    awkward: G5
    speed: 8 per second
    awkward speed: 3.5 per second
    leap: 12 semitones
    reset: 1 second
    breath: 10 seconds
    inhale: 0.25 seconds
    players: 2
    [Erhu]
    range: D4-D7
    """
  flute = Instrument {
    name: "Qudi in D 曲笛",
    lowest: 57,
    highest: 86,
    players: 2,
    missing: Set.of([58, 85, 86]),
    awkward: Map.of_pairs([(65, "half hole; breathy"), (64, "breathy"), (67, "")]),
    speed: 8,
    awkward_speed: 3.5,
    leap: 12,
    reset: 1,
    breath: 10,
    inhale: 0.25,
  }

  expect parse(text) == [flute, Instrument { name: "Erhu", lowest: 50, highest: 86 }]
}

const sample: Str = embed "../orchestra.txt"

test "the sample orchestra is read" { expect mistake_in(sample) == "none" }

test "a note with no octave is meant in all of them" {
  missing = parse("[Guzheng]\nrange: D2-D6\nmissing: F")[0].missing
  expect missing.has(29) and missing.has(65) and not missing.has(66)
}

test "a note that a line names twice has its reason once" {
  awkward = parse("[Qudi]\nrange: A4-B6\nawkward: F F5-G5 (half hole)")[0].awkward
  expect awkward.get(65) == "half hole"
}

test "an instrument with hundreds of lines loses none of them" {
  lines = List.filled_by(120, note => "missing: {pitch.name(note)}\nawkward: {pitch.name(note)}\n")
  [described] = parse("[Sheng]\n{lines.join("")}range: C0-B9") else panic("there's one instrument")
  expect described.missing.size == 120
    and described.awkward.size == 120
    and described.highest == 119
}

test "a misspelled limit is refused, and not skipped" {
  expect mistake_in("[Xiao]\nrange: D4-E6\n{each("breth: 8 seconds", "breath 8 seconds")}")
    .starts_with("line 3: expected one of these, and a colon: range, missing, ")
}

test "a value that can't be read is refused with an example" {
  (label, value, example) = each(
    ("breath", each("8", "8 beats", "-1 seconds", "0.0001 seconds", "1001 seconds"), "10 seconds"),
    ("speed", each("8", "8 per beat", "8 seconds"), "8 per second"),
    ("leap", each("8", "1 octave", "0 semitones", "1.5 semitones"), "12 semitones"),
    ("missing", each("", "H4", "F4 - G4", "G4-F4", "F why)", "(why)"), "Bb4 F6-G6"),
    ("players", each("0", "two"), "2"),
  )
  expect mistake_in("[Xiao]\nrange: D4-E6\n{label}: {value}")
    == "line 3: expected something like {label}: {example}"
}

test "an instrument has one range, from low to high" {
  expect mistake_in("\n[Xiao]\n[Erhu]\nrange: D4-D7") == "line 2: Xiao has no range"
  expect mistake_in("[Xiao]\nrange: D4-E6\nrange: D4-D6") == "line 3: range is given twice"
  expect mistake_in("[Xiao]\nrange: {each("E6-D4", "D4", "D-E")}")
    == "line 2: expected something like range: A4-D7"
}

test "every instrument has a name of its own" {
  expect mistake_in(each("", "range: D4-D7", "[]", "[Erhu"))
    == "line 1: expected an instrument's name, as in [Erhu]"
  expect mistake_in("[Erhu]\nrange: D4-D7\n[Erhu]") == "line 3: Erhu is described twice"
}

test "no value causes a panic" (setting: Setting, value: Text) {
  _ = mistake_in("[Erhu]\n{setting.label}: {value}\nrange: D4-D7")
}

// The next test starts from instruments, writes a file for them in one of the ways that it can be
// written, and expects to get them back.
type Count = Int where 1 <= it <= 200
type Milli = Int where 0 <= it <= 1_000_000
type Spans = List<(Pitch, Pitch)> where it.size <= 3

data Described {
  range: (Pitch, Pitch),
  missing: Spans,
  awkward: Spans,
  speed: Milli?,
  awkward_speed: Milli?,
  leap: Count?,
  reset: Milli?,
  breath: Milli?,
  inhale: Milli?,
  players: Count?,
}

type Descriptions = List<Described> where 1 <= it.size <= 3

const sharp_names: List<Text> = ["C", "C#", "D", "D#", "E", "F", "F#", "G", "G#", "A", "A#", "B"]

// The low end is spelled with sharps, and the high end as the program shows it.
fn span_text(span: (Pitch, Pitch)) -> Text {
  (low, high) = (min(span.0, span.1), max(span.0, span.1))
  "{sharp_names[low % 12]}{low / 12}-{pitch.name(high)}"
}

fn pitches_in(spans: Spans) -> List<Int> {
  List
    .filled_by(120, at => Int(at))
    .filter(at => spans.any(((a, b)) => a <= at <= b or b <= at <= a))
}

fn Described.lines(self) -> List<Text> {
  var lines: List<Text> = ["range: {span_text(@range)}"]
  for span in @missing { lines.push("missing: {span_text(span)} (no hole)") }
  for span in @awkward { lines.push("awkward: {span_text(span)}") }
  if @leap is some(leap) { lines.push("leap: {leap} semitones") }
  if @players is some(players) { lines.push("players: {players}") }
  for (label, amount, unit) in [
    ("speed", @speed, "per second"),
    ("awkward speed", @awkward_speed, "per second"),
    ("reset", @reset, "seconds"),
    ("breath", @breath, "seconds"),
    ("inhale", @inhale, "seconds"),
  ] {
    if amount is some(milli) {
      lines.push("{label}: {milli / 1000}.{(milli % 1000).zero_pad(3)} {unit}")
    }
  }

  lines
}

fn amount_of(milli: Milli) -> Amount { Amount(Thousandths.units(milli)) }

fn Described.instrument(self, name: Str) -> Instrument {
  Instrument {
    name,
    lowest: min(@range.0, @range.1),
    highest: max(@range.0, @range.1),
    players: @players else 1,
    missing: Set.of(pitches_in(@missing)),
    awkward: Map.of(pitches_in(@awkward), note => (note, Text())),
    speed: @speed.map(amount_of),
    awkward_speed: @awkward_speed.map(amount_of),
    leap: @leap.map(leap => Int(leap)),
    reset: @reset.map(amount_of),
    breath: @breath.map(amount_of),
    inhale: amount_of(@inhale else 0),
  }
}

const line_breaks: List<Text> = ["\n", "\r\n", " \n\n\t", "\n# leap: 1 semitone\n"]

test "every limit reaches its own instrument, in any order and with any spacing" (
  descriptions: Descriptions,
  seed: u64,
) {
  var rng = random.new(seed), text = ""
  for at, described in descriptions {
    var lines = described.lines()
    rng.shuffle(edit lines)
    for line in ["[笛 {at}]"] + lines { text.add(line + line_breaks[rng.below(line_breaks.size)]) }
  }

  expect parse(text)
    == List.filled_by(descriptions.size, at => descriptions[at].instrument("笛 {at}"))
}

// ---- Flat steps, which look like the note B ----

test "a step is named in the message, even with an octave mark" {
  (notes, step) = each(("F b3 b7", "b3"), ("g5-b5", "b5"), ("b7-b3", "b7"), ("b3'", "b3'"))
  expect mistake_in("[Qudi]\nrange: A4-B6\nawkward: {notes}")
    == "line 3: {step} is a step, but this line takes pitches and not steps, and the note B needs a capital here"
}

fn reading_of(line: Str) -> List<Instrument>? {
  some(parse("[Qudi]\nrange: A4-B6\n{line}")) catch _ { none }
}

// The phrase's own reader says what a step looks like.
fn is_step_in_a_phrase(word: Str) -> Bool {
  typed = signs.parse(word) catch _ { return false }
  typed.size == 1 and typed[0].sign is :figure(_)
}

test "a step is refused wherever a note can stand, and any other word may have a small letter" {
  (label, first) = (each("missing", "awkward"), each("abcdefg#♭♯".char_list()))
  (before, after) = each(("", ""), ("F\t", " G (why)"), ("", "-B9"), ("F C0-", "(why)"))
  for accidental in ["", "b", "#", "♭", "♯"] {
    for ending in ["", "7'", "3,"] + List.filled_by(10, digit => "{digit}") {
      word = "{first}{accidental}{ending}"
      with_capital = reading_of("{label}: {before}{first.upper_ascii()}{accidental}{ending}{after}")
      expected = if is_step_in_a_phrase(word) { none } else { with_capital }
      expect (word, reading_of("{label}: {before}{word}{after}")) == (word, expected)
    }
  }
}

// ---- Brackets, around a name or a reason ----

test "a name ends at the ] that matches its [" {
  expect parse("[Qudi [D] [spare]]\nrange: A4-B6")[0].name == "Qudi [D] [spare]"
  expect mistake_in(
    "{each("[Qudi] missing: C6 [no hole]", "[Qudi] [Xiao]", "[Qudi]]", "[Qudi [D]")}\nrange: A4-B6"
  ) == "line 1: expected an instrument's name, as in [Erhu]"
}

test "a reason has to be closed, and only spaces may follow it" {
  (open, close) = each(("(", ")"), ("（", "）"))
  start = "[Xiao]\nrange: D4-E6\n{each("missing", "awkward")}: F {open}why"
  expect mistake_in(start) == "line 3: a {open} has no {close} to match it"
  expect mistake_in("{start}{close}{each(" G", ",", " # why", "。")}")
    == "line 3: the reason ends at its {close}, so other notes and reasons need a line of their own"
  expect parse("{start}{close} \t\u{3000}\r\n") == parse("{start}{close}")
}

test "a reason can't swallow a note by ending with a full-width parenthesis" {
  expect mistake_in("[Qudi]\nrange: A4-B6\nmissing: F5 (no hole） C6 （no hole)")
    == "line 3: the （ and ） in this line don't pair up"
}

// Returns how many brackets are open after each piece.
fn depths_in(pieces: [Text], open: Str, close: Str) -> List<Int> {
  List.filled_by(pieces.size, at => {
    pieces[..=at].count(piece => piece == open) - pieces[..=at].count(piece => piece == close)
  })
}

const parentheses: List<Text> = ["(", ")", "（", "）"]

// Whether these begin with an opening parenthesis and end with the one of the same width that
// matches it, while those of the other width pair up.
fn is_one_reason(pieces: [Text]) -> Bool {
  [("(", ")"), ("（", "）")].all(((open, close)) => {
    (depths, least) = (depths_in(pieces, open, close), if pieces[0] == open { 1 } else { 0 })
    depths.last() == 0 and depths[..depths.size - 1].all(depth => depth >= least)
  })
}

test "every short line of notes and parentheses is read in full, or else refused" {
  // Lines that mix the two widths are shorter, since there are so many more of them.
  (label, (kinds, size)) = (
    each("missing", "awkward"),
    each(
      (parentheses[..2], each(1..=8)),
      (parentheses[2..], each(1..=8)),
      (parentheses[..], each(1..=6)),
    ),
  )
  base = kinds.size + 1
  for choices in 0..base.pow(size) {
    // The note at each position is a different one, so none can stand in for another.
    pieces = List.filled_by(
      size,
      at => Text(kinds.get(choices / base.pow(at) % base) else pitch.name(60 + at)),
    )
    value = pieces.join(" ")
    text = "[Qudi]\nrange: A4-B6\n{label}: {value}"
    note_count = pieces.find_where(piece => parentheses.has(piece)) else size
    if note_count == 0 or (note_count < size and not is_one_reason(pieces[note_count..])) {
      expect (value, mistake_in(text).starts_with("line 3: ")) == (value, true)
      continue
    }

    notes = List.filled_by(note_count, at => 60 + at)
    reason = if note_count == size { "" } else { pieces[note_count + 1..size - 1].join(" ") }
    plain = Instrument { name: "Qudi", lowest: 57, highest: 83 }
    expected = if label == "missing" {
      Instrument { ..plain, missing: Set.of(notes) }
    } else {
      Instrument { ..plain, awkward: Map.of(notes, note => (note, reason)) }
    }

    expect parse(text) == [expected]
  }
}

// The first two of each enclose it. The last two are of the other width, and can be hard to tell
// from them.
table Enclosure | brackets: Str | before: Str                          | after: Str {
  reason        | "( ) （ ）"   | "[Qudi]\nrange: A4-B6\nmissing: F5 " | ""
  reason_wide   | "（ ） ( )"   | "[Qudi]\nrange: A4-B6\nmissing: F5 " | ""
  name          | "[ ] 【 】"   | ""                                   | "\nrange: A4-B6"
  name_wide     | "[ ] ［ ］"   | ""                                   | "\nrange: A4-B6"
}

test "a reason or a name is accepted just if its brackets pair up, full-width ones too" {
  (enclosure, size) = (each(Enclosure.all), each(0..=6))
  [open, close, wide_open, wide_close] =
    enclosure.brackets.words().list() else panic("there are four")
  for choices in 0..4.pow(size) {
    inside = List.filled_by(
      size,
      at => Text([open, close, wide_open, wide_close][choices / 4.pow(at) % 4]),
    )
    is_whole = [(open, close), (wide_open, wide_close)].all(((left, right)) => {
      depths = depths_in([""] + inside, left, right)
      depths.all(depth => depth >= 0) and depths.last() == 0
    })

    text = "{enclosure.before}{open}C6 {inside.join(" C6 ")}{close}{enclosure.after}"
    expect (text, mistake_in(text) == "none") == (text, is_whole)
  }
}

// Some notes as they're written in the file, and each of them as a phrase in C4.
table Listed   | text: Str | phrases: Str {
  one_note     | "F5"      | "4'"
  another_note | "C6"      | "1''"
  span         | "G6-A6"   | "5'' #5'' 6''"
  every_octave | "Eb"      | "b3' b3''"
}

table Remark | text: Str {
  nothing    | ""
  plain      | " (no hole)"
  nested     | "(半孔 (left hand), like D5)"
  empty      | " ()"
  with_comma | " (no hole),"
  unclosed   | " (no hole"
  wide       | "（半孔 (left hand)）"
  wide_start | " （no hole)"
  wide_end   | " (no hole）"
}

type Mentions = List<(Listed, Remark)> where 1 <= it.size <= 3
data DrawnLine { is_missing: Bool, mentions: Mentions }
type DrawnLines = List<DrawnLine> where it.size <= 3

fn DrawnLine.text(self) -> Text {
  value = @mentions.map(((listed, remark)) => "{listed.text}{remark.text}").join(" ")
  "{if @is_missing { "missing" } else { "awkward" }}: {value}"
}

test "every note that's listed takes effect in the search, or the file is refused" (
  lines: DrawnLines,
) {
  text = "[Qudi]\nrange: A4-B6\n{lines.map(line => line.text()).join("\n")}"
  orchestra = parse(text) catch _ { return }
  for line in lines {
    for (listed, _) in line.mentions {
      for note in listed.phrases.words() {
        query = Query { orchestra, phrase: phrase_of(note), max_shift: 0 }
        parts = suggestions.find(query).flat_map(found => found.parts())
        if line.is_missing { expect parts.is_empty() }
        expect parts.all(part => query.awkward_notes(part) == [0])
      }
    }
  }
}

// ---- Line breaks ----

test "a file from Windows is read" {
  expect parse("\u{feff}[Erhu]\r\nrange: D4-D7\r\n")[0].name == "Erhu"
}

test "a missing note that's run on to the end of another line gets the file refused" {
  lines: List<Text> = [
    "[Qudi]",
    "range: A4-B6",
    "missing: F5",
    "awkward: G5 (breathy)",
    "leap: 9 semitones",
    "players: 2",
  ]
  (at, gap) = (each(0..6), each("", " ", ", ", "; ", "\r", "\u{2028}"))
  added = each("missing: C6", "missing: C6 (no hole)", "missing: C6 [no hole]")
  text = (lines[..=at].join("\n") + gap + added + "\n" + lines[at + 1..].join("\n"))
  expect (text, mistake_in(text).starts_with("line {at + 1}: ")) == (text, true)
}

test "a comment can't hide what an editor shows as the next line" {
  start = "[Qudi]\nrange: A4-B6\n# Cracked{each("\r", "\u{85}", "\u{2028}", "\u{2029}")}"
  expect mistake_in("{start}missing: C6")
    == "line 3: this line ends with an unusual line break, so type that break again"
  expect parse("{start}\nmissing: C6")[0].missing == Set.of([72])
}

test "a word processor's line break or page break can't hide a missing note in a comment" {
  expect mistake_in("[Qudi]\nrange: A4-B6\n# Cracked{each("\u{b}", "\u{c}")}missing: C6")
    .starts_with("line 3: ")
}

// These come from the library that draws text, so that one which the reader forgets is still tried.
fn all_line_breaks() -> List<Char> {
  List
    .filled_by(0x3000, code => Char.of(u32(code)) else panic("there are no surrogates so low"))
    .filter(char => char == '\r' or tui.wrap([Run { text: "a{char}b" }], 80).size > 1)
}

test "any line break anywhere in the file is read as one, or gets the file refused" {
  text = "# Ours\n[Qudi in D]\nrange: A4 - B6\n# missing: C6\nawkward: F G (half hole)\nplayers: 2"
  breaks = all_line_breaks()
  expect breaks.has('\u{2028}')
  for char in breaks {
    for at in 0..=text.size {
      broken = "{text[..at]}{char}{text[at..]}"
      read = parse(broken) catch _ { continue }
      as_shown: List<Instrument>? = some(parse("{text[..at]}\n{text[at..]}")) catch _ { none }
      expect (broken, some(read)) == (broken, as_shown)
    }
  }
}
