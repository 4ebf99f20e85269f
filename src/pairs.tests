import ./fixtures { query_of }
import ./query { MaxShift }

const low_and_high = "[Low]; range: C3-C5; [High]; range: C4-C6"

// Gives each player's name, notes and shift.
fn described(query: Query, pairs: [Pair]) -> List<Text> {
  pairs.map(
    pair => [pair.first, pair.second]
      .map(part => {
        "{query.orchestra[part.player].name} {part.passage.from}..{part.passage.to} {part.passage.shift}"
      })
      .join(", ")
  )
}

fn pairs_for(instruments: Str, text: Str, max_shift: MaxShift = 0) -> List<Text> {
  query = query_of(instruments, text, max_shift)
  described(query, find(query))
}

test "two players hand over at a rest" {
  expect pairs_for(low_and_high, "1, 5, 0 5' 1''") == ["Low 0..2 0, High 2..4 0"]
  expect pairs_for(low_and_high, "1'' 0____ 1,") == ["High 0..1 0, Low 1..2 0"]
}

test "nothing but a rest between two notes is a place to hand over" {
  expect pairs_for(low_and_high, each("1, 1''", "1, v 1''", "1, | 1''", "0 1, 1'' 0", "1", ""))
    == []
}

test "the first player doesn't come back" { expect pairs_for(low_and_high, "1, 0 1'' 0 1,") == [] }

test "each player has a shift of their own" {
  expect pairs_for("[Low]; range: C3-G3; [High]; range: C5-C6", "1 5 0 1 1'", 9)
    == ["Low 0..2 -1, High 2..4 1"]
}

test "an instrument is paired with itself only if it has two players" {
  flute = "[Flute]; range: C4-C6; breath: 2 seconds; inhale: 1 second"
  expect pairs_for(flute, "1 2 0_ 3 4") == []
  expect pairs_for("{flute}; players: 2", "1 2 0_ 3 4") == ["Flute 0..2 0, Flute 2..4 0"]
}

test "every rest that works is found, and the most even is the best" {
  query = query_of(low_and_high, "1, 0 5, 0 1 0 5 0 5' 0 1''", max_shift: 0)
  expect at_each_rest(query, 0, 1).map(pair => pair.first.passage.to) == [2, 3, 4]
  expect described(query, find(query)) == ["Low 0..3 0, High 3..6 0"]
}

test "a handover with no shift is better than an even one" {
  expect pairs_for(low_and_high, "1, 0 1'' 1' 1' 1' 0 1' 1' 1' 1' 1'", 9)[0]
    == "Low 0..1 0, High 1..10 0"
  expect pairs_for(low_and_high, "1 0 1'' 1' 0 1' 1' 1'", 9)[0] == "Low 0..1 0, High 1..6 0"
}

test "a player may get past a rest that they haven't the breath to stop at" {
  instruments = "[Low]; range: C3-C5; breath: 2 seconds; inhale: 0.5 seconds; [High]; range: C4-C6"
  query = query_of(instruments, "1, 0_ 1 1~1__ v 0__ 1 0_ 1 1~1__ v 0__ 1 0_ 1''", max_shift: 0)
  expect at_each_rest(query, 0, 1).map(pair => pair.first.passage.to) == [1, 4, 7]
}
