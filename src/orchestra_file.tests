fn mistake_in(text: Str) -> Text {
  _ = parse(text) catch mistake { return "{mistake}" }
  "none"
}

test "every setting is read" {
  text = """
    # Our flutes

    [ Qudi in D 曲笛 ]
    range: A4 - D7
    missing: Bb4 C#7-D7 (Lin's flute is cracked)
    awkward: F5 (half hole)
    Awkward: E5-F5 (breathy)
    awkward: G5
    speed: 8 per second
    awkward speed: 3.5 per second
    leap: 12 semitones
    reset: 1 second
    breath: 10 seconds
    inhale: 0.25 seconds
    players: 2
    [Erhu]
    range: D4-D7
    """
  flute = Instrument {
    name: "Qudi in D 曲笛",
    lowest: 57,
    highest: 86,
    players: 2,
    missing: Set.of([58, 85, 86]),
    awkward: Map.of_pairs([(65, "half hole; breathy"), (64, "breathy"), (67, "")]),
    speed: 8,
    awkward_speed: 3.5,
    leap: 12,
    reset: 1,
    breath: 10,
    inhale: 0.25,
  }

  expect parse(text) == [flute, Instrument { name: "Erhu", lowest: 50, highest: 86 }]
}

test "a note with no octave is meant in all of them" {
  missing = parse("[Guzheng]\nrange: D2-D6\nmissing: F")[0].missing
  expect missing.has(29) and missing.has(65) and not missing.has(66)
}

test "a file from Windows is read" {
  expect parse("\u{feff}[Erhu]\r\nrange: D4-D7\r\n")[0].name == "Erhu"
}

test "a misspelled limit is refused, and not skipped" {
  expect mistake_in("[Xiao]\nrange: D4-E6\n{each("breth: 8 seconds", "breath 8 seconds")}")
    .starts_with("line 3: expected one of these, and a colon: range, missing, ")
}

test "a value that can't be read is refused with an example" {
  (label, value, example) = each(
    ("breath", each("8", "8 beats", "-1 seconds", "0.0001 seconds", "1001 seconds"), "10 seconds"),
    ("speed", each("8", "8 per beat", "8 seconds"), "8 per second"),
    ("leap", each("8", "1 octave", "0 semitones", "1.5 semitones"), "12 semitones"),
    ("missing", each("", "H4", "F4 - G4", "G4-F4", "F (why", "F (why) G"), "Bb4 F6-G6"),
    ("players", each("0", "two"), "2"),
  )
  expect mistake_in("[Xiao]\nrange: D4-E6\n{label}: {value}")
    == "line 3: expected something like {label}: {example}"
}

test "an instrument has one range, from low to high" {
  expect mistake_in("\n[Xiao]\n[Erhu]\nrange: D4-D7") == "line 2: Xiao has no range"
  expect mistake_in("[Xiao]\nrange: D4-E6\nrange: D4-D6") == "line 3: range is given twice"
  expect mistake_in("[Xiao]\nrange: {each("E6-D4", "D4", "D-E")}")
    == "line 2: expected something like range: A4-D7"
}

test "every instrument has a name of its own" {
  expect mistake_in(each("", "range: D4-D7", "[]", "[Erhu"))
    == "line 1: expected an instrument's name, as in [Erhu]"
  expect mistake_in("[Erhu]\nrange: D4-D7\n[Erhu]") == "line 3: Erhu is described twice"
}

test "no value causes a panic" (setting: Setting, value: Text) {
  _ = mistake_in("[Erhu]\n{setting.label}: {value}\nrange: D4-D7")
}

const sample: Str = embed "../orchestra.txt"

test "the sample orchestra is read" { expect mistake_in(sample) == "none" }
