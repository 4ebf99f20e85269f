// Opening an entry, and stepping through its other octaves or handovers.
import ../fixtures { orchestra_of }
import ./keyboard { ctrl_o, down, enter, escape, left, pasted, right }
import ./session { Screen, frame_after, list_after, overlay_after }

test "Enter opens the selected instrument, with its shift stated and its awkward notes marked" {
  expect overlay_after("1 b3 5 b3{down}{down}{enter}") == [
    "Qudi 曲笛 plays notes 1–4, 1 octave up (1=D5).",
    "Qudi 曲笛",
    "Limits: A4–B6, 6 s a breath",
    "1 b3 5 b3",
    "D5 F5 A5 F5",
    "!2 !4",
    "F5 at !2 !4: half hole",
  ]
}

test "there's nothing to open without a phrase that someone can play" {
  keys = each("", "8", "1,, 1'''")
  expect frame_after("{keys}{enter}").text() == frame_after(keys).text()
}

test "Left and Right go round the octaves that a soloist can manage" {
  expect overlay_after("1{enter}")[0] == "Erhu plays note 1, as written (1=D4)."
  expect overlay_after("1{enter}{right}")[0] == "Erhu plays note 1, 1 octave up (1=D5)."
  expect overlay_after("1{enter}{left}")[0] == "Erhu plays note 1, 2 octaves up (1=D6)."
}

test "a pair opens with both parts, and the arrows go to another rest" {
  keys = "1,, 5,, 0 1, 0 1'{ctrl_o}{down}{enter}"
  expect overlay_after(keys)[..2] == [
    "Gehu plays notes 1–3, as written (1=D4).",
    "After the rest, Erhu plays note 4, as written (1=D4).",
  ]
  expect overlay_after("{keys}{left}")[..2] == [
    "Gehu plays notes 1–2, as written (1=D4).",
    "After the rest, Erhu plays notes 3–4, 1 octave up (1=D5).",
  ]
}

test "scrolling through a long phrase shows every mark, and keeps the shift in sight" {
  var screen = Screen(orchestra_of("[Qudi]; range: A4-B6; awkward: F5")), marked = Set<Text>()
  var rows = screen.rows_after(pasted("1 b3 b3' 5 | ".repeat(100)) + enter)
  for _ in 0..200 {
    expect rows[1].contains("1 octave up")

    // Only the music's rows count, and not the remark that lists the marks again.
    for at in 1..rows.size {
      if rows[at - 1].contains("D5") {
        marked.extend(
          rows[at].words().filter(word => word.starts_with("!")).map(word => Text(word))
        )
      }
    }

    rows = screen.rows_after(down)
  }

  expect marked == Set.of(List.filled_by(100, bar => "!{4 * bar + 2}"))
}

test "Esc goes back to the phrase, and nothing is typed while an instrument is open" {
  expect list_after("1 b3{enter}7{escape} 1'") == list_after("1 b3 1'")
}
