test "names are read as semitones above C0" {
  expect parse("C0") == 0 and parse("C4") == 48 and parse("A4") == 57 and parse("B9") == 119
  expect ["C4", "D4", "E4", "F4", "G4", "A4", "B4"].filter_map(parse)
    == [48, 50, 52, 53, 55, 57, 59]
  expect parse(each("A#4", "Bb4", "bb4", "A♯4", "B♭4")) == 58
}

test "Cb and B# cross into the next octave" {
  expect parse("Cb4") == parse("B3") and parse("B#3") == parse("C4")
}

test "anything else isn't a pitch" {
  expect parse(each("", "4", "C", "H4", "C##4", "C10", "C-1", "Cb0", "B#9", "笛4", " C4")) is none
}

test "a pitch's name reads back" {
  pitch = each(0..120)
  expect parse(name(pitch)) == pitch
}

test "a name with no octave stands for all ten" {
  expect parse_in_every_octave("Cb") == [11, 23, 35, 47, 59, 71, 83, 95, 107, 119]
  expect parse_in_every_octave("C4") is none
}

test "a key is in the octave of middle C unless it gives another" {
  expect parse_key("D") == 50 and parse_key("Bb") == 58 and parse_key("G3") == 43
  expect parse_key("b3") == 47
  expect parse_key(each("", "X", "D44")) is none
}

test "no text causes a panic" (text: Text) {
  _ = parse_key(text)
  _ = parse_in_every_octave(text)
}
