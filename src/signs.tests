fn signs_in(text: Str) -> List<Sign> { parse(text).map(typed => typed.sign) }

fn figure(text: Str) -> Figure {
  [:figure(only)] = signs_in(text) else panic("it isn't one figure")
  only
}

fn mistake_in(text: Str) -> Text {
  _ = parse(text) catch mistake { return "{mistake.column}: {mistake.message}" }
  "none"
}

test "digits are the steps of a major scale, and 0 is a rest" {
  expect ["1", "2", "3", "4", "5", "6", "7"].filter_map(text => figure(text).semitones_above_key())
    == [0, 2, 4, 5, 7, 9, 11]
  expect figure("0").semitones_above_key() is none
}

test "marks raise and lower a note" {
  expect figure(each("#4", "♯4", "b5", "♭5")).semitones_above_key() == 6
  expect figure("1''").semitones_above_key() == 24 and figure("b7,").semitones_above_key() == -2
}

test "marks shorten and lengthen a note" {
  expect ["1", "1_", "1__", "1.", "1..", "1_.", "1._", "1_t", "0_"].map(
    text => figure(text).ticks()
  ) == [192, 96, 48, 288, 336, 144, 144, 64, 96]
  expect figure("1____..t").ticks() == 14
}

test "spaces are optional" {
  expect signs_in("5_6_|1'-~1'v0") == signs_in(" 5_ 6_ | 1' - ~ 1' v 0 ")
  expect signs_in("- ~ v V | ( )") == [:dash, :tie, :breath, :breath, :bar, :slur_start, :slur_end]
}

test "a mistake is explained, at a column that counts characters" {
  expect mistake_in("♯1 8") == "4: scale steps go from 1 to 7"
  expect mistake_in(each("1 7b", "1 7b 1")) == "4: b goes just before a digit, as in b4"
  expect mistake_in("1 _") == "3: _ goes just after a digit, as in 5_"
  expect mistake_in("1=D") == "2: the key has a field of its own, which Tab reaches"
  expect mistake_in("1 笛") == "3: 笛 (U+7B1B) isn't part of the notation"
  expect mistake_in("1 x") == "3: x isn't part of the notation"
  expect mistake_in("#\u{a0}4")
    == "1: # goes just before a digit, as in #4, and not before \u{a0} (U+00A0)"
  expect mistake_in(each("#0", "0'")) == "1: a rest has no pitch to raise or lower"
  expect mistake_in("1',") == "1: a note can't have both ' and ,"
  expect mistake_in("1_____") == "1: a note takes four _ at most"
  expect mistake_in("1...") == "1: a note takes two dots at most"
  expect mistake_in("1tt") == "1: a note takes one t at most"
}

test "no text causes a panic" (text: Text) { _ = mistake_in(text) }

// Every way to type a sign with the digit 0 or 5 and its marks sorted, and the sign that it stands
// for.
fn spellings() -> Map<Text, Sign> {
  var found: Map<Text, Sign> = Map.of_pairs([
    ("-", Sign.dash),
    ("~", Sign.tie),
    ("v", Sign.breath),
    ("|", Sign.bar),
    ("(", Sign.slur_start),
    (")", Sign.slur_end),
  ])
  for (start, step, accidental) in [
    ("0", 0, Accidental.natural),
    ("5", 5, Accidental.natural),
    ("#5", 5, Accidental.sharp),
    ("♭5", 5, Accidental.flat),
  ] {
    for octaves in -4..=4 {
      if step == 0 and octaves != 0 { continue }
      for lengths in 0..30 {
        (dots, halvings, triplets) = (lengths % 3, lengths / 3 % 5, lengths / 15)
        suffix = (if octaves > 0 { "'" } else { "," }).repeat(octaves.abs())
          + ".".repeat(dots)
          + "_".repeat(halvings)
          + "t".repeat(triplets)
        found["{start}{suffix}"] =
          :figure(Figure { step, accidental, octaves, halvings, dots, is_triplet: triplets == 1 })
      }
    }
  }

  found
}

const known = spellings()
const marks: List<Text> = ["'", ",", ".", "_", "t"]
const alphabet: List<Text> = marks + ["0", "5", "8", "#", "♭", "-", "~", "v", "|", "(", ")", " "]

// Cuts the characters into words, and looks each one up. Returns none if one isn't a sign.
fn looked_up(chars: [Text]) -> List<Typed>? {
  var found = List<Typed>(), at = 0
  while at < chars.size {
    start = at
    at += 1
    if chars[start] == " " { continue }
    if chars[start] is "#" | "♭" and at < chars.size { at += 1 }
    first_mark = at
    while at < chars.size and marks.has(chars[at]) { at += 1 }
    word = chars[start..first_mark].join("") + chars[first_mark..at].sorted().join("")
    found.push(Typed { sign: try known.get(word), column: start + 1 })
  }

  found
}

test "every short text is read in full, or else refused" {
  (size, first) = (each(0..=4), alphabet[each(0..17)])
  for choices in 0..alphabet.size.pow(size) {
    chars = [first]
      + List.filled_by(size, at => alphabet[choices / alphabet.size.pow(at) % alphabet.size])
    text = chars.join("")
    read: List<Typed>? = some(parse(text)) catch _ { none }
    expect (text, read) == (text, looked_up(chars))
  }
}

test "a character that isn't part of the notation is pointed out, and never skipped" {
  for code in 0..0x10000 {
    char = Char.of(u32(code)) else continue
    if char.is_space() or "01234567#♯b♭',_.t-~vV|()".contains("{char}") { continue }
    expect (code, mistake_in("1{char}2").starts_with("2: ")) == (code, true)
  }
}

test "any character outside ASCII that gets a phrase refused is named by its code" {
  // It may stand where a sign begins, or come between an accidental and its digit.
  (before, after) = each(("1 ", " 2"), ("1", "_"), ("#", "4"), ("♭", "7"))
  for code in List.filled_by(0x10000 - 0x80, at => 0x80 + at) + [0x1d11e, 0xe0001, 0x10ffff] {
    char = Char.of(u32(code)) else continue
    if char.is_space() and before.starts_with("1") { continue }
    name = "U+{code.hex(4).upper_ascii()}"
    expect (name, mistake_in("{before}{char}{after}").contains(name)) == (name, true)
  }
}
