import ./fixtures { phrase_of, player_with }
import ./phrase { Note }

const qudi = "speed: 10 per second; breath: 4 seconds; inhale: 0.25 seconds"

// The numbers of the notes that get a breath after them.
fn breaths_in(text: Str, settings: Str = qudi) -> List<Int>? {
  phrase = phrase_of(text)
  passage = Passage { from: 0, to: phrase.notes.size, shift: 0 }
  (try choose(player_with(settings), phrase, passage)).map(at => at + 1)
}

test "a player who needs no breath gets none" {
  expect breaths_in(each("", "5 6 5 6", "5 6 5 6v 5 6", "5 6 5 0 6 5 6", "(5 6 5 6)v 5 6")) == []
  expect breaths_in("5 6 5 6 5 6", "") == []
}

test "breaths come as late as they can" {
  expect breaths_in(each("5 6 5 6 5 6", "5 6 | 5 6 5 | 6")) == [4]
  expect breaths_in("5 6 5 6 5 6 5", "breath: 3 seconds") == [3, 6]
}

test "breaths after longer notes are better, even if there are more of them" {
  expect breaths_in("5 6_ 5_ 6_ 5_ 6_ 5_ 6_ 5_") == [1]
  expect breaths_in("5 - 6 6 5 - 6 6") == [1, 4]
}

test "a note's room includes a rest that's too short to breathe in" {
  expect breaths_in("5_.. 0___ 6_ 5_ 6_ 5_ 6_ 5_ 6_ 5_") == [1]
}

test "an added breath has to leave its note as long as speed asks" {
  (ten, settings) = ("5_ 6_ ".repeat(5), "speed: 10 per second; breath: 4 seconds; inhale:")
  expect breaths_in(ten, "{settings} 0.4 seconds") == [8]
  expect breaths_in(ten, "{settings} 0.401 seconds") is none
  expect breaths_in("5_ 6_ 5_ 0___ 6_ 5_ 6_ 5_ 6_ 5_ 6_", "{settings} 0.401 seconds") == [3]
}

test "no breath goes inside a note or a slur" {
  expect breaths_in(each("5 - - - -", "5 - ~ 5 - -", "(5 6 5 6 5) 6")) is none
  expect breaths_in("5 6 (5 6 | 5) 6") == [2]
  expect breaths_in(each("5 (6 5 6) - 5", "5 6~(6 5 6) 5")) == [1, 4]
}

// The numbers of the notes that a breath follows as it's chosen, and then once it has been moved.
// The player leaves out the first `from` notes.
fn moves_in(text: Str, seconds: Int = 6, from: Size = 0) -> (List<Int>, List<Int>) {
  (player, phrase) =
    (player_with("breath: {seconds} seconds; inhale: 0.25 seconds"), phrase_of(text))
  passage = Passage { from, to: phrase.notes.size, shift: 0 }
  chosen = choose(player, phrase, passage) else panic("it can be played")
  (chosen.map(at => at + 1), move_to_bar_lines(player, phrase, passage, chosen).map(at => at + 1))
}

test "a breath moves back to the line that begins its bar" {
  text = each(
    "5 6 5 6 | 5 6 5 6",
    "| 5 6 | 5 6 || 5 6 5 | 6 |",
    "5 6 5 (6 |) (5 6) 5 6",
    "5 6 5 6_~ | 6_ | 5 6 5 6",
    "5 6 5 6_.. 0___ | 5 6 5 6",
    "5 6 5 6_.. | 0___ 5 6 5 6",
  )
  expect moves_in(text) == ([6], [4])
}

test "a breath stays if it's at a bar line, on either side of a short rest" {
  expect moves_in("5 6 5 6 | 5 6_.. {each("0___ |", "| 0___")} 5 6") == ([6], [6])
}

test "a breath stays if the line is inside a note, be it the breath's own" {
  expect moves_in("5 6 5 6_~ | 6_ 5 6 5 6") == ([6], [6])
  expect moves_in("5 6 5 6 | 5 6_~ | 6_ 5 6") == ([6], [6])
  expect moves_in("5 - | 6 | - 5 - 6 -") == ([3], [3])
}

test "a breath stays if the player has no note before the line" {
  expect moves_in("0 | 5 6 5 6 5 6 5 6") == ([6], [6])
  expect moves_in("5 - {each("0 |", "| 0")} 5 6 5 6 5 6 5 6", from: 1) == ([7], [7])
}

test "a breath stays if the note before the line has even a little less room" {
  expect moves_in("5 6 5 6 | 5_ 6~6____ 5 6 5") == ([6], [6])
}

test "a breath stays if a slur crosses the line" {
  expect moves_in("5 6 5 (6 | 5) 6 5 6") == ([6], [6])
}

test "a breath stays if the player couldn't last from the line to their next" {
  expect moves_in("5 6 5 6 | 5 6 5 6 5 6") == ([6], [4])
  expect moves_in("5 6 5 6 | 5 6 5 6 5 6 5") == ([6], [6])
  expect moves_in("5 6 5 6 | 5 6 5 6 5 6 0___ 5") == ([6], [6])
  expect moves_in("5 6 5 6 | 5 6 5 6 5 6{each("v", " 0")} 5 6") == ([6], [4])
}

test "the time to inhale at the next breath doesn't stop one from moving" {
  expect moves_in("5 6 5 6 | 5 6 5 6 5 6~6__ v 5 6") == ([6], [4])
  expect moves_in("5 6 5 6 | 5 6 5 6 5 6~6__ v") == ([6], [6])
}

test "a breath isn't moved onto or past one of the composer's own" {
  expect moves_in("5 6 {each("v |", "0 |", "| 0")} 5 6 5 6 5 6 5") == ([8], [8])
  expect moves_in("5 6 | 5v 6 5 6 5 6 5 6") == ([9], [9])
}

test "a breath may need the next one to move, but not the one before" {
  expect moves_in("5 6 5 6 | 5 6 5 6 | 5 6 5 6", 5) == ([5, 10], [4, 8])
  expect moves_in("5 6 5 6 | 5 6 5 (6 | 5) 6 5 6", 5) == ([5, 10], [5, 10])
  expect moves_in("5 6 5 (6 | 5) 6 5 6 | 5 6 5 6", 5) == ([5, 10], [5, 8])
}

// The rest of this file tries every choice of breaths, by writing each into the phrase as a v.
type Choice = Int where 0 <= it <= 7

// Most notes have no mark, no rest and no slur, so that there's a choice to make.
data Drawn { length: Choice, ending: Choice }
type Line = List<Drawn> where it.size <= 10

fn phrase_from(line: Line) -> Phrase {
  var notes = List<Note>(), now = 0
  for at, drawn in line {
    end = now + [48, 96, 96, 168, 192, 192, 360, 384][drawn.length]
    continues_slur = at > 0 and line[at - 1].ending == 4
    notes.push(Note {
      pitch: 48,
      start: now,
      end,
      has_breath_mark: drawn.ending == 5,
      continues_slur,
    })

    now = end + [0, 0, 0, 0, 0, 0, 24, 96][drawn.ending]
  }

  Phrase { notes, tempo: 60 }
}

fn best_by_trial(player: Instrument, phrase: Phrase, passage: Passage) -> List<Size>? {
  var choices: List<List<Size>> = [[]]
  for at in passage.from..passage.to - 1 {
    if not phrase.notes[at + 1].continues_slur { choices += choices.map(added => added + [at]) }
  }

  choices.retain(added => {
    var notes = phrase.notes
    for at in added { notes[at].has_breath_mark = true }
    limits.can_play(player, Phrase { ..phrase, notes }, passage, adds_breaths: false)
  })

  choices.min_by(added => {
    beats = added.map(at => (phrase.notes[at + 1].start - phrase.notes[at].start) / 192)
    (
      beats.count(it => it == 0),
      beats.count(it => it == 1),
      beats.count(it => it > 1),
      added.map(at => -at),
    )
  })
}

test "the breaths are the best of all the choices that work" (line: Line, skipped: Choice) {
  phrase = phrase_from(line)
  player = player_with(
    "breath: {each("2", "2.5", "4")} seconds; {each("", "inhale: 0.4 seconds; speed: 10 per second")}"
  )
  for passage in [
    Passage { from: 0, to: line.size, shift: 0 },
    Passage { from: min(skipped, line.size), to: line.size, shift: 0 },
    Passage { from: 0, to: max(line.size - skipped, 0), shift: 0 },
  ] {
    expect choose(player, phrase, passage) == best_by_trial(player, phrase, passage)
  }
}

test "the breaths are the best for every run of seven short, middling and long notes" {
  player = player_with("breath: {each(2, 3, 4)} seconds")
  passage = Passage { from: 0, to: 7, shift: 0 }
  for choices in 0..3.pow(7) {
    text = List.filled_by(7, at => ["5_", "5", "5-"][choices / 3.pow(at) % 3]).join(" ")
    phrase = phrase_of(text)
    expect (text, choose(player, phrase, passage)) == (text, best_by_trial(player, phrase, passage))
  }
}

// Takes out the marks, and cuts short each note that a breath is taken from, to leave a rest of
// `inhale` ticks. All that's left of a note is then time that's played.
fn written_as_rests(phrase: Phrase, passage: Passage, inhale: Int, adds_breaths: Bool) -> Phrase {
  var notes = phrase.notes.map(note => Note { ..note, has_breath_mark: false })
  for at in passage.from..passage.to - 1 {
    (note, next) = (phrase.notes[at], phrase.notes[at + 1])
    is_marked = note.has_breath_mark or (adds_breaths and not next.continues_slur)
    if is_marked and note.start < next.start - inhale < note.end {
      notes[at].end = next.start - inhale
    }
  }

  Phrase { ..phrase, notes }
}

test "a breath at a mark, or an added one, counts just as it would if it were written as a rest" (
  line: Line,
  skipped: Choice,
) {
  (seconds, inhale) = each(("0.125", 24), ("0.25", 48), ("0.5", 96))
  player = player_with("breath: {each("1.75", "2.5", "4")} seconds; inhale: {seconds} seconds")
  (phrase, adds_breaths) = (phrase_from(line), each(false, true))
  for to in skipped..=line.size {
    passage = Passage { from: skipped, to, shift: 0 }
    with_rests = written_as_rests(phrase, passage, inhale, adds_breaths)
    expected = limits.faults(player, with_rests, passage, adds_breaths: false)
    expect limits.faults(player, phrase, passage, adds_breaths) == expected
    expect limits.can_play(player, phrase, passage, adds_breaths) == expected.is_empty()
  }
}
