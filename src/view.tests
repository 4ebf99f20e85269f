import ./fixtures { orchestra_of }
import ./screen_tests/keyboard {
  backspace, ctrl_o, ctrl_q, ctrl_t, ctrl_u, ctrl_x, down, enter, escape, left, right, set_tempo,
  tab,
}
import ./screen_tests/session {
  Screen, frame_after, list_after, overlay_after, squeezed, trio, without_borders,
}

test "the list starts with the whole orchestra" {
  expect list_after("") == [
    "3 instruments. Type a phrase to narrow the list.",
    "Qudi 曲笛 A4–B6",
    "Erhu D4–D6",
    "Gehu C2–A3",
  ]
}

test "the list narrows with each key, and states shifts and awkward notes" {
  expect list_after("1 b3") == [
    "3 of 3 can play it",
    "Erhu as written",
    "Gehu 1 octave down",
    "Qudi 曲笛 1 octave up ! 1 awkward",
  ]
  expect list_after("1 b3 1'")[0] == "2 of 3 can play it"
  expect list_after("1 b3 1'{backspace}")[0] == "3 of 3 can play it"
}

test "Tab reaches the key and the tempo" {
  expect list_after("1{tab}{ctrl_u}C3")[1] == "Gehu as written"
  expect list_after("1_ 2_{set_tempo(121)}")[0] == "2 of 3 can play it"
}

test "Ctrl-O limits the shift" {
  expect list_after("1'")[0] == "3 of 3 can play it"
  expect list_after("1'{ctrl_o}")[0] == "2 of 3 can play it"
  expect list_after("1{ctrl_o}{ctrl_o}") == ["1 of 3 can play it", "Erhu as written"]
  expect list_after("1'{ctrl_o.repeat(3)}") == list_after("1'")
}

test "the screen says which Ctrl-O setting is in force" {
  (presses, label) = each((0, "any shift"), (1, "one at most"), (2, "as written"))
  expect frame_after(ctrl_o.repeat(presses)).text().contains("Octaves {label}")
}

fn breath_setting_after(keys: Str) -> Text { without_borders(frame_after(keys).text().lines()[3]) }

test "Ctrl-T turns added breaths on and off, and the screen says what it would gain" {
  long = "5 6 5 6 5 6 5 6 5"
  expect breath_setting_after(each("", "5 6", "8", "5 - - - - - - - -")) == "Added breaths off"
  expect breath_setting_after(long) == "Added breaths off Ctrl-T would list 1 more soloist"
  expect list_after(long)[0] == "2 of 3 can play it"
  expect breath_setting_after("{long}{ctrl_t}") == "Added breaths on"
  expect list_after(each("{long}{ctrl_t}", "{ctrl_t}{long}{ctrl_o.repeat(3)}"))[0]
    == "3 of 3 can play it"
  expect frame_after("{long}{ctrl_t}{ctrl_t}").text() == frame_after(long).text()
}

test "pairs are listed with each player's notes and shift" {
  expect list_after("1,, 2,, 0 1'' 1'''{ctrl_o}") == [
    "Nobody can play it alone. 2 pairs can hand over at a rest.",
    "Gehu as written notes 1–2",
    "└ then Qudi 曲笛 1 octave down notes 3–4",
    "Gehu as written notes 1–2",
    "└ then Erhu 1 octave down notes 3–4",
  ]
  expect list_after("1,, 1'''")
    == ["Nobody can play it alone, and no pair can hand over at a rest."]
}

test "a mistake takes the place of the list" {
  screen = frame_after("1 8").text()
  expect screen.contains("scale steps go from 1 to 7") and not screen.contains("Erhu")
}

test "the arrows move through the list, and typing goes back to its top" {
  expect squeezed(ui.highlighted_text(frame_after("1{down}"))).starts_with("Qudi")
  expect squeezed(ui.highlighted_text(frame_after("1{down}2"))).starts_with("Erhu")
}

test "a narrow screen still states the shift" {
  expect frame_after("1'", (30, 12)).text().contains("2 octaves down")
}

test "Enter opens the selected instrument, with its shift stated and its awkward notes marked" {
  expect overlay_after("1 b3 5 b3{down}{down}{enter}") == [
    "Qudi 曲笛 plays notes 1–4, 1 octave up (1=D5).",
    "Qudi 曲笛",
    "Limits: A4–B6, 6 s a breath",
    "1 b3 5 b3",
    "D5 F5 A5 F5",
    "!2 !4",
    "F5 at !2 !4: half hole",
  ]
}

test "Left and Right go round the octaves that a soloist can manage" {
  expect overlay_after("1{enter}")[0] == "Erhu plays note 1, as written (1=D4)."
  expect overlay_after("1{enter}{right}")[0] == "Erhu plays note 1, 1 octave up (1=D5)."
  expect overlay_after("1{enter}{left}")[0] == "Erhu plays note 1, 2 octaves up (1=D6)."
}

test "a pair opens with both parts, and the arrows go to another rest" {
  keys = "1,, 5,, 0 1, 0 1'{ctrl_o}{down}{enter}"
  expect overlay_after(keys)[..2] == [
    "Gehu plays notes 1–3, as written (1=D4).",
    "After the rest, Erhu plays note 4, as written (1=D4).",
  ]
  expect overlay_after("{keys}{left}")[..2] == [
    "Gehu plays notes 1–2, as written (1=D4).",
    "After the rest, Erhu plays notes 3–4, 1 octave up (1=D5).",
  ]
}

test "Esc goes back to the phrase, and nothing is typed while an instrument is open" {
  expect list_after("1 b3{enter}7{escape} 1'") == list_after("1 b3 1'")
}

test "there's nothing to open without a phrase that someone can play" {
  keys = each("", "8", "1,, 1'''")
  expect frame_after("{keys}{enter}").text() == frame_after(keys).text()
}

test "Ctrl-X says why the others were left out" {
  expect overlay_after("1 1'{ctrl_x}")
    == ["Gehu", "2 octaves down: note 2, D3, is a leap of over 7 semitones"]
  expect overlay_after("1{ctrl_x}") == ["Nobody is ruled out."]
  expect list_after("1 1'{ctrl_x}{escape}") == list_after("1 1'")
}

test "nobody is listed while the file can't be read" {
  var screen = Screen(orchestra_of(trio))
  screen.app.set_orchestra(:unreadable("line 2 is wrong"))
  shown = screen.press("1 2").text()
  expect shown.contains("line 2 is wrong") and not shown.contains("Erhu")

  screen.app.set_orchestra(:loaded(orchestra_of("[Xiao]; range: D4-E6")))
  expect screen.press("").text().contains("1 of 1 can play it")
}

test "? shows the notation, and isn't typed into the phrase" {
  expect frame_after("1?").text().contains("a breath mark")
  expect frame_after("1?{escape}").text() == frame_after("1").text()
}

test "the help has slurs and Ctrl-T, and all of it fits on the screen" {
  expect frame_after("?").text().contains(each("a slur", "Ctrl-T", "Ctrl-Q", "escape back"))
}

test "Ctrl-Q quits from every screen" {
  var screen = Screen(orchestra_of(trio))
  _ = screen.press("1{each("", enter, "?", ctrl_x)}{ctrl_q}")
  expect screen.session.has_quit()
}

const some_keys: List<Text> = [
  "1",
  "5,,",
  "b3'",
  "1''",
  " 0 ",
  "_",
  "-",
  "~",
  "v",
  "|",
  "(",
  ")",
  "?",
  enter,
  tab,
  down,
  left,
  right,
  escape,
  backspace,
  ctrl_o,
  ctrl_t,
  ctrl_u,
  ctrl_x,
]

test "after any keys on a screen of any size, the list answers what's in the fields" (
  choices: List<u8>,
  columns: u8,
  rows: u8,
) {
  orchestra = orchestra_of(trio)
  var screen = Screen(orchestra, (columns / 2, rows / 4))
  for choice in choices.first_items(30) {
    _ = screen.press(some_keys[choice % some_keys.size])
    app = screen.app
    expect app.current == answer.to(app.fields, orchestra, app.octaves.max_shift, app.adds_breaths)
  }
}
