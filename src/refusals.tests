import ./fixtures { query_of }
import ./wording

fn reasons_for(query: Query) -> List<Text> {
  find(query).flat_map(refusal => wording.reasons(query, refusal))
}

fn reasons(settings: Str, text: Str) -> List<Text> {
  reasons_for(query_of("[Flute]; range: C4-B4; {settings}", text))
}

fn too_wide(span: Int) -> Text { "the phrase spans {span} semitones, and its range only 11" }

test "an instrument that can play it at some octave isn't refused" {
  expect reasons("", each("", "1", "1'' 7''")) == []
}

test "each kind of fault names the note and the limit" {
  expect reasons("", "1 7,") == ["as written: note 2, B3, is below its range of C4–B4"]
  expect reasons("", "2 1'") == ["as written: note 2, C5, is above its range of C4–B4"]
  expect reasons("missing: F", "4") == ["as written: note 1, F4, is missing from the instrument"]
  expect reasons("speed: 1.5 per second", "1_ 2")
    == ["as written: note 2, D4, comes faster than 1.5 a second"]
  expect reasons("awkward: C; awkward speed: 1 per second", "1_ 2")
    == ["as written: note 2, D4, comes faster than the 1 a second allowed around an awkward note"]
  expect reasons("leap: 6 semitones", "1 5")
    == ["as written: note 2, G4, is a leap of over 6 semitones"]
  expect reasons("breath: 2 seconds", "1 0 1 2 3")
    == ["as written: note 4, E4, runs past a breath of 2 s"]
}

test "the reason is for the octave that comes closest" {
  expect reasons("", "1' 2' 3' 1'' 2''")
    == [too_wide(14), "1 octave down: note 4, C5, is above its range of C4–B4 (and 1 more note)"]
}

test "a phrase that's even a semitone wider than the range is said to be" {
  expect reasons("", "1 1'")
    == [too_wide(12), "as written: note 2, C5, is above its range of C4–B4"]
  expect reasons("", "2 #1'") == ["as written: note 2, C#5, is above its range of C4–B4"]
}

test "the span is from the lowest note to the highest, wherever they are, at any Ctrl-O setting" {
  text = each("5 1'' 0 3 7, 2", "7, 1''", "1'' 1'' 7, 7,")
  query = query_of("[Flute]; range: C4-B4", text, each(0, 1, 9), adds_breaths: each(false, true))
  expect reasons_for(query)[0] == too_wide(25)
}

test "a fault that no shift can mend is given at an octave that's in range" {
  expect reasons("missing: F", "4'")
    == ["1 octave down: note 1, F4, is missing from the instrument"]
}

test "with added breaths, an instrument is judged as though it breathed wherever it may" {
  query = query_of("[Flute]; range: C4-B4; breath: 4 seconds", "(5 6 5 6 5) 6", max_shift: 0)
  reason = "as written: note 5, G4, runs past a breath of 4 s"
  expect reasons_for(query) == ["{reason} (and 1 more note)"]
  expect reasons_for(Query { ..query, adds_breaths: true }) == [reason]
}
