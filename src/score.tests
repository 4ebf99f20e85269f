import random
import ./fixtures { slurred_phrases }

// Describes each note, in the key of D, with its start and end in quarters of a beat.
fn notes_in(text: Str) -> Text {
  score = parse(text, 50, 60) catch mistake { return "{mistake.column}: {mistake.message}" }
  score.phrase.notes
    .map(note => {
      breath = if note.has_breath_mark { " v" } else { "" }
      "{pitch.name(note.pitch)} {note.start / 48}-{note.end / 48}{breath}"
    })
    .join(", ")
}

test "notes follow each other in the key" {
  expect notes_in("1 3_ 5,_ | 1'.") == "D4 0-4, F#4 4-6, A3 6-8, D5 8-14"
  expect notes_in(each("", " ", "0 - |")) == ""
}

test "a rest leaves a gap" { expect notes_in("0 1 0_ 0_ 2") == "D4 4-8, E4 12-16" }

test "an accidental belongs to one note" { expect notes_in("#4 4") == "Ab4 0-4, G4 4-8" }

test "a dash adds a beat to a note or a rest, even across a bar line" {
  expect notes_in("1 - | - 0 - 2") == "D4 0-12, E4 20-24"
}

test "tied notes are one note, and repeated ones aren't" {
  expect notes_in("1 ~ | 1_ ~ 1_ 1") == "D4 0-8, D4 8-12"
}

test "a bar line is placed in time, even inside a note or a rest" {
  (text, beats) = each(
    ("1 2", List<Int>()),
    ("| 1 2 | 3 ||", [0, 2, 3, 3]),
    ("1 | - 2~ | 2 | ~2", [1, 3, 4]),
    ("1 | v 0 | - (2 |) 3", [1, 2, 4]),
  )
  expect parse(text, 50, 60).phrase.bar_lines == beats.map(beat => Size(beat * ticks_per_beat))
}

test "three triplet notes fill the time of two" {
  expect notes_in("1_t 2_t 3_t 5").ends_with("A4 4-8")
}

test "a breath mark takes no time" { expect notes_in("1 - v 2") == "D4 0-8 v, E4 8-12" }

test "signs that have nothing to act on are mistakes" {
  expect notes_in(each("1 ~", "1 ~ 2", "1 ~ 0 1", "1 ~ - 1", "1 ~ ~ 1", "1 ~ v 1", "0 ~ 0"))
    == "3: ~ ties two notes of the same pitch, as in 5~5_"
  expect notes_in("1v~1") == "3: ~ ties two notes of the same pitch, as in 5~5_"
  expect notes_in(each("| - 1", "1v- 1")) == "3: - goes after the note or rest that it lengthens"
  expect notes_in(each("| v", "0 v", "1vv")) == "3: v goes just after a note"
  expect notes_in(each("1,,,,,", "1''''''")) == "1: that note is outside C0 to B9"
}

// The numbers of the notes that are slurred to the note before.
fn slurred_in(text: Str) -> List<Int> {
  notes = parse(text, 50, 60).phrase.notes
  List.filled_by(notes.size, at => at + 1).filter(number => notes[number - 1].continues_slur)
}

test "a slur joins the notes that have a digit or a dash in it, even across a bar line" {
  expect slurred_in(each("5 (6 5 | 6) 5", "5 6~(6 5 6) 5", "5 (6 5 6) - 5", "5 (6 5 6~)6 5"))
    == [3, 4]
  expect slurred_in("(5 6)(5 6)") == [2, 4]
  expect slurred_in("(5 6)~(6 5)") == [2, 3]
  expect slurred_in(each("5 (- 6) 5", "5 - (| - 6) 5")) == [2]
  expect slurred_in("(5 6) (- 5 6)") == [2, 3, 4]
  expect slurred_in(each("5 (6) 5", "5 - (| 6)", "(5~5) 6", "0 - (5)v 6")) == []
}

test "a slur's mistakes are pointed out" {
  expect notes_in("5 (6 5") == "3: this ( has no ) to end its slur"
  expect notes_in(each("5 6)", "(5))")) == "4: this ) has no ( to begin its slur"
  expect notes_in(each("5 () 6", "5 (- |) 6")) == "3: a slur goes around notes, as in (5 6)"
  expect notes_in("(5 (6 5) 6)") == "4: a slur can't hold another slur"
  expect notes_in(each("(5 0 6)", "5 (0)", "0 (- 5)v 6")) == "4: a slur can't hold a rest"
  expect notes_in(each("(5v 6)", "5(v 6)", "(5v)")) == "3: a slur can't hold a breath mark"
}

const slur_pieces: List<Text> = ["5", "0", "-", "~", "v", "(", ")"]

// Whether the parentheses take turns, and each two enclose a digit, but no breath mark and none of
// a rest.
fn has_proper_slurs(text: Str) -> Bool {
  parts = text.split('(').list()
  opens_in_rest = List
    .filled_by(text.size, dashes => "0{"-".repeat(dashes)}(-")
    .any(opening => text.contains(opening))
  not parts[0].contains(")") and not opens_in_rest and parts[1..].all(part => {
    inside = part.cut(')').0
    part.count(")") == 1 and inside.has('5') and not inside.has('0') and not inside.has('v')
  })
}

test "in every short phrase, slurs are either refused or change no pitch, length or number" {
  size = each(1..=6)
  for choices in 0..slur_pieces.size.pow(size) {
    text = List
      .filled_by(size, at => slur_pieces[choices / slur_pieces.size.pow(at) % slur_pieces.size])
      .join("")
    (read, bare) = (notes_in(text), notes_in(text.replace("(", "").replace(")", "")))
    is_mistake = bare.contains(":") or not has_proper_slurs(text)
    expect (text, if is_mistake { read.contains(":") } else { read == bare }) == (text, true)
  }
}

test "in every short phrase, two notes are slurred just if no v could be typed between them" {
  for text in slurred_phrases(each(1..=7)) {
    notes = (parse(text, 50, 60) catch _ { continue }).phrase.notes
    var could_be_marked = Set<Int>()
    for at in 0..=text.size {
      marked = parse("{text[..at]}v{text[at..]}", 50, 60) catch _ { continue }
      could_be_marked.add(
        marked.phrase.notes.find_where(note => note.has_breath_mark) else panic("it has a mark")
      )
    }

    for at in 1..notes.size {
      expect (text, notes[at].continues_slur) == (text, not could_be_marked.has(at - 1))
    }
  }
}

test "each sign knows its note" {
  expect parse("1 - | 0 - 2~2 v", 50, 60).written.map(written => written.role) == [
    :begins(0),
    :continues(0),
    :no_note,
    :no_note,
    :no_note,
    :begins(1),
    :continues(1),
    :continues(1),
    :continues(1),
  ]
}

const pieces: List<Text> = [
  "1", "5,", "#4", "0", "_", ".", "t", "'", "-", "~", "v", "|", "(", ")", " ",
]

test "every note of any phrase begins at one sign, in order" (choices: List<u8>, key: Pitch) {
  text = choices.map(choice => pieces[choice % pieces.size]).join("")
  score = parse(text, key, 60) catch _ { return }
  begun = score.written.filter_map(written => if written.role is :begins(at) { at } else { none })
  expect begun == List.filled_by(score.phrase.notes.size, at => Size(at))
}

// The next test starts from the music, types it in one of the ways that it can be typed, and
// expects to get it back.
type Octaves = Int where -2 <= it <= 2
type Halvings = Int where 0 <= it <= 4
type UpToTwo = Int where 0 <= it <= 2

table Alteration | semitones: Int | text: Str {
  unaltered      | 0              | ""
  sharp          | 1              | "#"
  sharp_sign     | 1              | "♯"
  flat           | -1             | "b"
  flat_sign      | -1             | "♭"
}

// What's typed after each sign.
table Gap  | text: Str {
  nothing  | ""
  space    | " "
  bar      | "|"
  wide_bar | "\u{3000}|  "
}

data Length {
  halvings: Halvings,
  dots: UpToTwo,
  is_triplet: Bool,
  dashes: UpToTwo,
  gap: Gap,
  marks_order: u64,
}

type Lengths = List<Length> where it.size <= 2
type Degree = Int where 1 <= it <= 7

// A note, the ones that are tied to it, and the rests that come before it.
data Sound {
  rests: Lengths,
  degree: Degree,
  alteration: Alteration,
  octaves: Octaves,
  length: Length,
  tied: Lengths,
  has_breath_mark: Bool,
}

fn Length.ticks(self) -> Int {
  beats =
    [1.0, 1.5, 1.75][@dots] / F64(2.pow(@halvings)) * (if @is_triplet { 2.0 / 3.0 } else { 1.0 })
  ((beats + F64(@dashes)) * F64(ticks_per_beat)).round().to_int() else panic("it's a small number")
}

fn Length.text(self, digit: Str, octave_marks: Str) -> Text {
  var marks = "{octave_marks}{"_".repeat(@halvings)}{".".repeat(@dots)}{if @is_triplet { "t" } else { "" }}".char_list()
  var rng = random.new(@marks_order)
  rng.shuffle(edit marks)
  "{digit}{marks.map(mark => "{mark}").join("")}{@gap.text}{"-{@gap.text}".repeat(@dashes)}"
}

// The ticks of the bar lines that follow the digit and each dash, if the digit begins at `start`.
fn Length.bar_lines(self, start: Int) -> List<Size> {
  if not @gap.text.contains("|") { return [] }
  List.filled_by(
    @dashes + 1,
    dashes => Size(start + @ticks() - (@dashes - dashes) * ticks_per_beat),
  )
}

fn Sound.text(self) -> Text {
  octave_marks = (if @octaves > 0 { "'" } else { "," }).repeat(@octaves.abs())
  held = ([@length] + @tied)
    .map(length => length.text("{@alteration.text}{@degree}", octave_marks))
    .join("~{@length.gap.text}")
  "{@rests.map(rest => rest.text("0", "")).join("")}{held}{if @has_breath_mark { "v" } else { "" }}"
}

// A major scale climbs by whole tones, apart from the half step after 3.
fn Sound.above_key(self) -> Int {
  2 * (@degree - 1) - (if @degree > 3 { 1 } else { 0 }) + @alteration.semitones + 12 * @octaves
}

test "any phrase is read with the pitches, lengths, rests, marks and bar lines that were typed" (
  sounds: List<Sound>,
  last_rests: Lengths,
  any_key: Pitch,
  tempo: Tempo,
) {
  key = each(any_key, 50)  // Every one of these notes fits in D4.
  text =
    sounds.map(sound => sound.text()).join("") + last_rests.map(rest => rest.text("0", "")).join("")
  var notes = List<Note>(), bar_lines = List<Size>(), now = 0
  for sound in sounds {
    sounding = Pitch.of(key + sound.above_key()) else {
      expect parse(text, key, tempo) fails Mistake { message: "that note is outside C0 to B9", .. }
      return
    }

    start = now + sound.rests.sum(rest => rest.ticks())
    for at, length in sound.rests + [sound.length] + sound.tied {
      follows_tie = at > sound.rests.size
      if follows_tie and sound.length.gap.text.contains("|") { bar_lines.push(now) }
      bar_lines += length.bar_lines(now)
      now += length.ticks()
    }

    notes.push(Note { pitch: sounding, start, end: now, has_breath_mark: sound.has_breath_mark })
  }

  for rest in last_rests {
    bar_lines += rest.bar_lines(now)
    now += rest.ticks()
  }

  expect parse(text, key, tempo).phrase == Phrase { notes, tempo, bar_lines }
}
