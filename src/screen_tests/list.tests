// The list's rows, and how they fit on the screen.
import extra/term_ui as ui
import server/scenarios
import ../fixtures { orchestra_of }
import ./against_model { shift_in_words }
import ./keyboard { backspace, ctrl_o, ctrl_t, ctrl_u, ctrl_x, down, enter, pasted, tab }
import ./program { as_written, on_machine, qudi, screen_after, start }
import ./session { Screen, frame_after, list_after, read_list, squeezed, without_borders }

test "the list starts with the whole orchestra" {
  expect list_after("") == [
    "3 instruments. Type a phrase to narrow the list.",
    "Qudi 曲笛 A4–B6",
    "Erhu D4–D6",
    "Gehu C2–A3",
  ]
}

test "a phrase of rests is treated as no phrase" with scenarios {
  on_machine(() => {
    program = start(qudi())
    screen = screen_after(program, as_written("0 - | 0"))
    expect screen.contains("1 instrument. Type a phrase to narrow the list.")
    expect screen_after(program, enter) == screen
    expect screen_after(program, ctrl_x).contains("Nobody is ruled out.")
  })
}

test "the list narrows with each key, and states shifts and awkward notes" {
  expect list_after("1 b3") == [
    "3 of 3 can play it",
    "Erhu as written",
    "Gehu 1 octave down",
    "Qudi 曲笛 1 octave up ! 1 awkward",
  ]
  expect list_after("1 b3 1'")[0] == "2 of 3 can play it"
  expect list_after("1 b3 1'{backspace}")[0] == "3 of 3 can play it"
}

test "pairs are listed with each player's notes and shift" {
  expect list_after("1,, 2,, 0 1'' 1'''{ctrl_o}") == [
    "Nobody can play it alone. 2 pairs can hand over at a rest.",
    "Gehu as written notes 1–2",
    "└ then Qudi 曲笛 1 octave down notes 3–4",
    "Gehu as written notes 1–2",
    "└ then Erhu 1 octave down notes 3–4",
  ]
  expect list_after("1,, 1'''")
    == ["Nobody can play it alone, and no pair can hand over at a rest."]
}

test "the arrows move through the list, and typing goes back to its top" {
  expect squeezed(ui.highlighted_text(frame_after("1{down}"))).starts_with("Qudi")
  expect squeezed(ui.highlighted_text(frame_after("1{down}2"))).starts_with("Erhu")
}

test "a narrow screen still states the shift" {
  expect frame_after("1'", (30, 12)).text().contains("2 octaves down")
}

test "every shift is stated in the list and once it's open, however long the name" {
  (shift, name) = (each(-9..=9), each("Erhu", "Second erhu 二胡, ".repeat(6).trim()))
  (written, sounding) = if shift > 0 { (0, shift) } else { (9, 9 + shift) }
  stated = shift_in_words(shift)
  var screen = Screen(orchestra_of("[{name}]; range: C{sounding}-C{sounding}"), (each(30, 80), 24))
  expect squeezed(screen.rows_after("1{tab}{ctrl_u}C{written}")[6]).ends_with(" {stated}")
  expect without_borders(screen.press(enter).text())
    .contains("plays note 1, {stated} (1=C{sounding}).")
}

test "a long name is cut off in the list, and shown in full once it's open" {
  name = "Qudi in D, the one with the new membrane and the red tassel"
  var screen = Screen(orchestra_of("[{name}]; range: A4-B6"))
  [row] = read_list(screen.rows_after("5")) else panic("the name has wrapped")
  expect row.starts_with("Qudi in D") and not row.contains("tassel")
  expect squeezed(screen.press(enter).text()).contains(name)
}

test "at 80 columns, nothing in a row but the name is cut off" {
  (half, count) = (each(3, 30, 10_000), each(1, 5))  // Five instruments need the scroll bar.
  settings = "range: C2-C3; awkward: D E; breath: 1 second; leap: 1 semitone; players: 2"
  names = List.filled_by(count, at => "[Great bass sheng {at}, the one with the red tassel]")
  var screen = Screen(orchestra_of(names.map(name => "{name}; {settings}").join(";")))
  rows = read_list(screen.rows_after(ctrl_t + pasted("{"1".repeat(half)}0{"2".repeat(half)}")))
  expect rows[0].contains("… 2 octaves down notes 1–{half} ! {half} awkward +{half - 1} breaths")
  expect rows[1].contains(
    "… 2 octaves down notes {half + 1}–{2 * half} ! {half} awkward +{half - 1} breaths"
  )
}
