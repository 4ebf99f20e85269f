import ./fixtures { orchestra_of, slurred_phrases }
import ./score

fn drawn(text: Str, passage: Passage, width: Size = 80, adds_breaths: Bool = false) -> List<Text> {
  parsed = score.parse(text, 50, 60) catch mistake { panic("{mistake.message}") }
  orchestra = orchestra_of("[Qudi]; range: C0-B9; awkward: F5; breath: 4 seconds")
  query = Query { orchestra, phrase: parsed.phrase, max_shift: 9, adds_breaths }
  draw(query, parsed.written, Part { player: 0, passage }, width)
    .map(line => { Text(line.map(run => run.text).join("").trim_end()) })
}

test "notes have their dots, beams, sounding pitches and marks" {
  expect drawn("5,_. b3__ | 1'' - ~ 1''t v 0_ b3'", Passage { from: 0, to: 4, shift: 1 }) == [
    "",
    "        :      :       ·",
    "5· b3 │ 1  – ⁀ 1³ v 0 b3",
    "── ══               ─",
    "·",
    "A4 F5   D7            F6",
    "   !2",
  ]
}

test "a player is shown only their own notes, and the rest where they stop" {
  text = "0 1 2 0 | 3 4 0"
  expect drawn(text, Passage { from: 0, to: 2, shift: 0 }) == ["", "0 1  2  0 │", "  D4 E4"]
  expect drawn(text, Passage { from: 2, to: 4, shift: 0 }) == ["", "3   4  0", "F#4 G4"]
}

test "lines end at a bar line if there is one" {
  passage = Passage { from: 0, to: 4, shift: 0 }
  expect drawn("1 2 | 5 6", passage, 12) == ["", "1  2  │", "D4 E4", "", "5  6", "A4 B4"]
  expect drawn("1 2 5 6", passage, 9) == ["", "1  2  5", "D4 E4 A4", "", "6", "B4"]
}

test "no width loses a note or a mark" {
  text = drawn("1 b3 | 0 b3 5", Passage { from: 0, to: 4, shift: 1 }, each(0..20)).join(" ")
  expect text.words().filter(word => word.size > 1 and word != "b3" and word != "│").sorted()
    == ["!2", "!3", "A5", "D5", "F5", "F5"]
}

test "a slur's ends are shown, to the player whose notes it holds" {
  text = "(1 2) 0 - (3 4)"
  expect drawn(text, Passage { from: 0, to: 2, shift: 0 }) == ["", "( 1  2  ) 0 –", "  D4 E4"]
  expect drawn(text, Passage { from: 2, to: 4, shift: 0 }) == ["", "( 3   4  )", "  F#4 G4"]

  // The slur opens before the first player's signs have ended.
  early = "(1 2) 0 (| 3 4)"
  expect drawn(early, Passage { from: 0, to: 2, shift: 0 }) == ["", "( 1  2  ) 0 │", "  D4 E4"]
  expect drawn(early, Passage { from: 2, to: 4, shift: 0 }) == ["", "( 3   4  )", "  F#4 G4"]
}

test "an added breath is drawn after all of its note, and outside a slur" {
  (text, digits) = each(
    ("5 (6 5 6) - 5", "5 +v ( 6 5 6 ) – +v 5"),
    ("5 6~(6 5 6 |) 5", "5 +v 6 ⁀ ( 6 5 6 │ ) +v 5"),
    ("5 6 | (5 6 5)v", "5 6 +v │ ( 5 6 5 ) v"),
  )
  lines = drawn(text, Passage { from: 0, to: 5, shift: 0 }, adds_breaths: true)
  expect lines[1].words().list().join(" ") == digits
}

test "in every short phrase, no added breath is drawn between a slur's parentheses" {
  (size, seconds) = (each(1..=7), each(1..=3))
  orchestra = orchestra_of("[Qudi]; range: C0-B9; breath: {seconds} seconds")
  for text in slurred_phrases(size) {
    parsed = score.parse(text, 50, 60) catch _ { continue }
    query = Query { orchestra, phrase: parsed.phrase, max_shift: 0, adds_breaths: true }
    part = query.whole_phrase(0, 0)
    if not query.can_play(part) { continue }

    music =
      draw(query, parsed.written, part, 80).flat_map(line => line.map(run => run.text)).join("")
    slurs = music.split('(').list()[1..].map(after => after.cut(')').0)
    expect (text, slurs.any(slur => slur.contains("+v"))) == (text, false)
    expect music.count("+v") == query.added_breaths(part).size
  }
}
