// Describes each note, in the key of D, with its start and end in quarters of a beat.
fn notes_in(text: Str) -> Text {
  score = parse(text, 50, 60) catch mistake { return "{mistake.column}: {mistake.message}" }
  score.phrase.notes
    .map(note => {
      breath = if note.has_breath_mark { " v" } else { "" }
      "{pitch.name(note.pitch)} {note.start / 48}-{note.end / 48}{breath}"
    })
    .join(", ")
}

test "notes follow each other in the key" {
  expect notes_in("1 3_ 5,_ | 1'.") == "D4 0-4, F#4 4-6, A3 6-8, D5 8-14"
  expect notes_in(each("", " ", "0 - |")) == ""
}

test "a rest leaves a gap" { expect notes_in("0 1 0_ 0_ 2") == "D4 4-8, E4 12-16" }

test "an accidental belongs to one note" { expect notes_in("#4 4") == "Ab4 0-4, G4 4-8" }

test "a dash adds a beat to a note or a rest, even across a bar line" {
  expect notes_in("1 - | - 0 - 2") == "D4 0-12, E4 20-24"
}

test "tied notes are one note, and repeated ones aren't" {
  expect notes_in("1 ~ | 1_ ~ 1_ 1") == "D4 0-8, D4 8-12"
}

test "three triplet notes fill the time of two" {
  expect notes_in("1_t 2_t 3_t 5").ends_with("A4 4-8")
}

test "a breath mark takes no time" { expect notes_in("1 - v 2") == "D4 0-8 v, E4 8-12" }

test "signs that have nothing to act on are mistakes" {
  expect notes_in(each("1 ~", "1 ~ 2", "1 ~ 0 1", "1 ~ - 1", "1 ~ ~ 1", "1 ~ v 1", "0 ~ 0"))
    == "3: ~ ties two notes of the same pitch, as in 5~5_"
  expect notes_in("1v~1") == "3: ~ ties two notes of the same pitch, as in 5~5_"
  expect notes_in(each("| - 1", "1v- 1")) == "3: - goes after the note or rest that it lengthens"
  expect notes_in(each("| v", "0 v", "1vv")) == "3: v goes just after a note"
  expect notes_in(each("1,,,,,", "1''''''")) == "1: that note is outside C0 to B9"
}

test "each sign knows its note" {
  expect parse("1 - | 0 - 2~2 v", 50, 60).written.map(written => written.role) == [
    :begins(0),
    :continues(0),
    :no_note,
    :no_note,
    :no_note,
    :begins(1),
    :continues(1),
    :continues(1),
    :continues(1),
  ]
}

const pieces: List<Text> = ["1", "5,", "#4", "0", "_", ".", "t", "'", "-", "~", "v", "|", " "]

test "every note of any phrase begins at one sign, in order" (choices: List<u8>, key: Pitch) {
  text = choices.map(choice => pieces[choice % pieces.size]).join("")
  score = parse(text, key, 60) catch _ { return }
  begun = score.written.filter_map(written => if written.role is :begins(at) { at } else { none })
  expect begun == List.filled_by(score.phrase.notes.size, at => Size(at))
}
