// Reads the composer's file. README.md describes its format.
//
// Anything that isn't understood is refused, since a limit that was skipped would get an instrument
// listed for a phrase that it can't play.
import unicode
import ./instrument { Amount, Instrument, Thousandths }
import ./pitch { Pitch }

pub data Mistake { line_number: Int, message: Text }

Mistake is Shown {
  fn text(self) -> Text { "line {@line_number}: {@message}" }
}

table Setting   | label: Str      | may_repeat: Bool | example: Str {
  range         | "range"         | false            | "A4-D7"
  missing       | "missing"       | true             | "Bb4 F6-G6"
  awkward       | "awkward"       | true             | "F C6 A6-D7 (half hole)"
  speed         | "speed"         | false            | "8 per second"
  awkward_speed | "awkward speed" | false            | "4 per second"
  leap          | "leap"          | false            | "12 semitones"
  reset         | "reset"         | false            | "0.5 seconds"
  breath        | "breath"        | false            | "10 seconds"
  inhale        | "inhale"        | false            | "0.3 seconds"
  players       | "players"       | false            | "2"
}

// The lines for one instrument.
type Section { name: Str, line_number: Int, lines: List<Line> = [] }
type Line { setting: Setting, value: Str, number: Int }

pub fn parse(text: Str) -> List<Instrument> {
  sections = split_into_sections(text.trim_prefix("\u{feff}"))
  if sections.is_empty() {
    fail Mistake { line_number: 1, message: "expected an instrument's name, as in [Erhu]" }
  }

  sections.map(section => section.to_instrument())
}

fn split_into_sections(text: Str) -> List<Section> {
  var sections = List<Section>(), names = Set<Text>()
  for index, untrimmed in text.lines() {
    (line, line_number) = (unicode.trim(untrimmed), index + 1)
    if has_line_break(line) {
      fail Mistake {
        line_number,
        message: "this line ends with an unusual line break, so type that break again",
      }
    }

    if line.is_empty() or line.starts_with("#") { continue }
    if heading(line) is some(name) {
      refuse_unpaired(name, '【', '】', line_number)
      refuse_unpaired(name, '［', '］', line_number)
      if names.has(name) {
        fail Mistake { line_number, message: "{name} is described twice" }
      }

      names.add(name)
      sections.push(Section { name, line_number })
    } else if sections.is_empty() or line.starts_with("[") {
      fail Mistake { line_number, message: "expected an instrument's name, as in [Erhu]" }
    } else {
      sections[sections.size - 1].add(parse_line(line, line_number))
    }
  }

  sections
}

// `lines` doesn't split at these, but an editor may show what follows one as a line of its own.
fn has_line_break(line: Str) -> Bool {
  line.chars.any(char => char is '\r' | '\u{b}' | '\u{c}' | '\u{85}' | '\u{2028}' | '\u{2029}')
}

// The ] that matches the first [ has to end the line, so that the name can't swallow a limit.
fn heading(line: Str) -> Str? {
  (inside, after) = try cut_at_closing(try line.strip_prefix("["), '[', ']')
  name = unicode.trim(inside)
  if name.is_empty() or not after.is_empty() { none } else { name }
}

fn parse_line(line: Str, number: Int) -> Line {
  if line.cut(':') is (label, some(value)) {
    for setting in Setting.all {
      if label.trim().equals_no_case_ascii(setting.label) {
        return Line { setting, value: unicode.trim(value), number }
      }
    }
  }

  labels = Setting.all.map(setting => setting.label).join(", ")
  fail Mistake { line_number: number, message: "expected one of these, and a colon: {labels}" }
}

fn Section.add(edit self, line: Line) {
  from line

  if not line.setting.may_repeat and @has(line.setting) {
    fail Mistake { line_number: line.number, message: "{line.setting.label} is given twice" }
  }

  @lines.push(line)
}

fn Section.has(self, setting: Setting) -> Bool { @lines.any(line => line.setting == setting) }

fn Section.to_instrument(self) -> Instrument {
  if not @has(:range) {
    fail Mistake { line_number: @line_number, message: "{@name} has no range" }
  }

  var described = Instrument { name: @name, lowest: 0, highest: 0 }
  for line in @lines {
    if apply(edit described, line) is none {
      message = "expected something like {line.setting.label}: {line.setting.example}"
      fail Mistake { line_number: line.number, message }
    }
  }

  described
}

// Returns none if the value can't be read, and fails if there's more to say about why.
fn apply(edit described: Instrument, line: Line) -> ()? {
  value = line.value
  match line.setting {
    :range => (described.lowest, described.highest) = try parse_span(value)
    :missing => for note in try parse_notes(split_off_reason(line).0, line.number) {
      described.missing.add(note)
    }
    :awkward => {
      (names, reason) = split_off_reason(line)
      for note in Set.of(try parse_notes(names, line.number)) {
        add_reason(edit described.awkward.get_or_insert(note, ""), reason)
      }
    }
    :speed => described.speed = try parse_speed(value)
    :awkward_speed => described.awkward_speed = try parse_speed(value)
    :leap => described.leap = try parse_count(try number_of(value, "semitone"))
    :reset => described.reset = try parse_seconds(value)
    :breath => described.breath = try parse_seconds(value)
    :inhale => described.inhale = try parse_seconds(value)
    :players => described.players = try parse_count(value)
  }

  some(())
}

fn add_reason(edit reasons: Text, reason: Str) {
  if not reasons.is_empty() and not reason.is_empty() { reasons.add("; ") }
  reasons.add(reason)
}

// Reads two pitches in rising order, as in "A4-D7".
fn parse_span(text: Str) -> (Pitch, Pitch)? {
  (first, second) = text.cut('-')
  (low, high) = (try pitch.parse(first.trim()), try pitch.parse((try second).trim()))
  if low <= high { (low, high) } else { none }
}

// Returns the names of a line's notes, and the reason in parentheses that may follow them.
fn split_off_reason(line: Line) -> (Str, Str) {
  (start, open) = unicode.char_indices(line.value).first_where(((_, char)) => char is '(' | '（')
    else return (line.value, "")
  close: Char = if open == '(' { ')' } else { '）' }
  (reason, after) = cut_at_closing(line.value[start + open.utf8_size()..], open, close)
    else fail Mistake { line_number: line.number, message: "a {open} has no {close} to match it" }
  if not after.is_empty() {
    message = "the reason ends at its {close}, so other notes and reasons need a line of their own"
    fail Mistake { line_number: line.number, message }
  }

  refuse_unpaired(reason, '(', ')', line.number)
  refuse_unpaired(reason, '（', '）', line.number)
  (line.value[..start], reason.trim())
}

// A bracket of the other width doesn't end a name or a reason, but one that isn't paired would seem
// to.
fn refuse_unpaired(text: Str, open: Char, close: Char, line_number: Int) {
  var depth = 0
  for char in text.chars {
    if char == open { depth += 1 }
    if char == close { depth -= 1 }
    if depth < 0 { break }
  }

  if depth != 0 {
    fail Mistake { line_number, message: "the {open} and {close} in this line don't pair up" }
  }
}

// Returns what's on each side of the `close` that matches an `open` which came just before the
// text.
fn cut_at_closing(text: Str, open: Char, close: Char) -> (Str, Str)? {
  var depth = 1
  for (at, char) in unicode.char_indices(text) {
    if char == open { depth += 1 }
    if char == close { depth -= 1 }
    if depth == 0 { return (text[..at], text[at + close.utf8_size()..]) }
  }

  none
}

fn parse_notes(names: Str, line_number: Int) -> List<Pitch>? {
  var notes = List<Pitch>()
  for word in names.words() {
    for name in word.split('-') { refuse_flat_step(name, line_number) }
    if parse_span(word) is some((low, high)) {
      for note in low..=high { notes.push(Pitch(note)) }
    } else if pitch.parse(word) is some(note) {
      notes.push(note)
    } else {
      notes.append(try pitch.parse_in_every_octave(word))
    }
  }

  if notes.is_empty() { none } else { notes }
}

// In a phrase, b7 is the flat seventh, but `pitch.parse` would take it for the note B7.
fn refuse_flat_step(name: Str, line_number: Int) {
  if name.bytes is ['b', '1'..='7', ..] {
    message = "this line takes pitches and not steps, and the note B needs a capital here"
    fail Mistake { line_number, message: "{name} is a step, but {message}" }
  }
}

// Units are required, so that nobody gives a breath in beats and has it read as seconds.
fn number_of(text: Str, unit: Str) -> Str? { (try text.trim_suffix("s").strip_suffix(unit)).trim() }

fn parse_amount(text: Str) -> Amount? { Amount.of(try Thousandths.read(text)) }
fn parse_seconds(text: Str) -> Amount? { parse_amount(try number_of(text, "second")) }
fn parse_speed(text: Str) -> Amount? { parse_amount(try number_of(text, "per second")) }

fn parse_count(text: Str) -> Int? {
  count = try text.to_int()
  if count >= 1 { count } else { none }
}
