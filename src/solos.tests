import ./fixtures { query_of }
import ./query { MaxShift }

const instruments = "[Low]; range: C2-C4; [Middle]; range: C4-C5; [High]; range: C5-C7; missing: E5"

fn names_and_shifts(text: Str, max_shift: MaxShift = 9) -> List<Text> {
  query = query_of(instruments, text, max_shift)
  find(query).map(part => "{query.orchestra[part.player].name} {part.passage.shift}")
}

test "each instrument gets the smallest shift that suits it" {
  expect names_and_shifts("1 2") == ["Low -1", "Middle 0", "High 1"]
  expect names_and_shifts("1 2 3") == ["Low -1", "Middle 0", "High 2"]
}

test "a phrase isn't folded to fit a range" {
  expect names_and_shifts("1 2'") == ["Low -2", "High 1"]
  expect names_and_shifts("1 2''") == []
}

test "the composer can limit the shift" {
  expect names_and_shifts("1 2 3", 1) == ["Low -1", "Middle 0"]
  expect names_and_shifts("1 2 3", 0) == ["Middle 0"]
}

test "every octave that suits an instrument is found" {
  expect at_each_octave(query_of(instruments, "1"), 0).map(part => part.passage.shift)
    == [0, -1, -2]
}
