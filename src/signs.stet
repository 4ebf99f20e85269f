// The signs of numbered notation (jianpu), and how they're typed on one line.
import scan
import ./notation
import ./phrase { ticks_per_beat }

pub type Step = Int where 0 <= it <= 7
type Halvings = Int where 0 <= it <= 4
type Dots = Int where 0 <= it <= 2

pub table Accidental | semitones: Int | symbol: Str {
  natural            | 0              | ""
  sharp              | 1              | "#"
  flat               | -1             | "b"
}

// A digit and the marks that go with it. Step 0 is a rest.
pub data Figure {
  step: Step,
  accidental: Accidental = :natural,
  octaves: Int = 0,
  halvings: Halvings = 0,
  dots: Dots = 0,
  is_triplet: Bool = false,
}

pub type Sign = figure(Figure) | dash | tie | breath | bar | slur_start | slur_end

// `column` counts characters from 1.
pub data Typed { sign: Sign, column: Int }
pub data Mistake { column: Int, message: Text }

const major_scale = [0, 2, 4, 5, 7, 9, 11]

// Returns none for a rest.
pub fn Figure.semitones_above_key(self) -> Int? {
  claim result == notation.pitch_of(self, 0)

  if @step == 0 { return none }
  major_scale[@step - 1] + @accidental.semitones + 12 * @octaves
}

pub fn Figure.ticks(self) -> Int {
  claim result == notation.figure_length(self)

  plain = ticks_per_beat >> @halvings
  dotted = 2 * plain - (plain >> @dots)
  if @is_triplet { dotted * 2 / 3 } else { dotted }
}

// Spaces between signs are optional.
pub fn parse(text: Str) -> List<Typed> {
  var scanner = scan.new(text), typed = List<Typed>(), column = 1
  while not scanner.is_at_end() {
    start = scanner.offset()
    if scanner.eat_chars_while(char => char.is_space()).is_empty() {
      typed.push(Typed { sign: eat_sign(edit scanner, column), column })
    }

    column += scanner.text_since(start).char_count()
  }

  typed
}

fn eat_sign(edit scanner: scan.Scanner, column: Int) -> Sign {
  if scanner.eat("-") { return :dash }
  if scanner.eat("~") { return :tie }
  if scanner.eat("v") or scanner.eat("V") { return :breath }
  if scanner.eat("|") { return :bar }
  if scanner.eat("(") { return :slur_start }
  if scanner.eat(")") { return :slur_end }
  :figure(eat_figure(edit scanner, column))
}

const marks_after_digit = ascii_set("',_.t")

fn eat_figure(edit scanner: scan.Scanner, column: Int) -> Figure {
  first = scanner.peek() else panic("a sign has at least one character")
  accidental = eat_accidental(edit scanner)
  step = eat_step(edit scanner, first, accidental, column)
  marks = scanner.eat_while(marks_after_digit)
  (ups, downs) = (marks.count("'"), marks.count(","))
  if step == 0 and (accidental is not :natural or ups + downs > 0) {
    fail Mistake { column, message: "a rest has no pitch to raise or lower" }
  }

  if ups > 0 and downs > 0 {
    fail Mistake { column, message: "a note can't have both ' and ," }
  }

  if marks.count("t") > 1 {
    fail Mistake { column, message: "a note takes one t at most" }
  }

  halvings = Halvings.of(marks.count("_"))
    else fail Mistake { column, message: "a note takes four _ at most" }
  dots = Dots.of(marks.count("."))
    else fail Mistake { column, message: "a note takes two dots at most" }
  Figure { step, accidental, octaves: ups - downs, halvings, dots, is_triplet: marks.has('t') }
}

fn eat_accidental(edit scanner: scan.Scanner) -> Accidental {
  if scanner.eat("#") or scanner.eat("♯") { return :sharp }
  if scanner.eat("b") or scanner.eat("♭") { return :flat }
  :natural
}

// `first` is the figure's first character, which is its accidental if it has one.
fn eat_step(edit scanner: scan.Scanner, first: Char, accidental: Accidental, column: Int) -> Step {
  char = scanner.next() else ' '
  if char.to_digit(10) is some(digit) {
    return Step.of(Int(digit)) else fail Mistake { column, message: "scale steps go from 1 to 7" }
  }

  message = match char {
    _ if accidental is not :natural => {
      in_between = if is_ascii(char) { "" } else { ", and not before {named(char)}" }
      "{named(first)} goes just before a digit, as in {accidental.symbol}4{in_between}"
    }
    '\'' | ',' | '_' | '.' | 't' => "{char} goes just after a digit, as in 5{char}"
    '=' => "the key has a field of its own, which Tab reaches"
    else => "{named(char)} isn't part of the notation"
  }

  fail Mistake { column, message }
}

// A character outside ASCII gets its code too, since it may be invisible or look like another.
fn named(char: Char) -> Text {
  if is_ascii(char) { "{char}" } else { "{char} (U+{Int(char).hex(4).upper_ascii()})" }
}

fn is_ascii(char: Char) -> Bool { char.utf8_size() == 1 }
