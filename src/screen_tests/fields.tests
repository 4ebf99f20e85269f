// Typing the phrase, the key and the tempo, and the mistakes that can be made there.
import server/scenarios
import ../answer
import ../fixtures { orchestra_of }
import ./keyboard {
  backspace, ctrl_o, ctrl_t, ctrl_u, ctrl_x, down, enter, escape, left, pasted, right, set_tempo,
  tab,
}
import ./program { as_written, on_machine, qudi, qudi_with, screen_after, start }
import ./session { Screen, frame_after, list_after, trio }

test "Tab reaches the key and the tempo" {
  expect list_after("1{tab}{ctrl_u}C3")[1] == "Gehu as written"
  expect list_after("1_ 2_{set_tempo(121)}")[0] == "2 of 3 can play it"
}

test "a mistake takes the place of the list" {
  screen = frame_after("1 8").text()
  expect screen.contains("scale steps go from 1 to 7") and not screen.contains("Erhu")
}

test "an invisible character in a pasted phrase is named by its code" with scenarios {
  on_machine(() => {
    screen = screen_after(start(qudi_with("")), pasted("5 \u{200b}6"))
    expect screen.contains("At character 3,") and not screen.contains("Qudi")
    expect screen.contains("U+200B")
  })
}

test "full-width parentheses are a mistake, which Ctrl-X leaves on the screen" with scenarios {
  on_machine(() => {
    program = start(qudi())
    screen = screen_after(program, as_written("（5 6）"))
    expect screen.contains("At character 1, “（5 6）”: （ (U+FF08) isn't part of the notation.")
    expect screen_after(program, ctrl_x) == screen
  })
}

const some_keys: List<Text> = [
  "1",
  "5,,",
  "b3'",
  "1''",
  " 0 ",
  "_",
  "-",
  "~",
  "v",
  "|",
  "(",
  ")",
  "?",
  enter,
  tab,
  down,
  left,
  right,
  escape,
  backspace,
  ctrl_o,
  ctrl_t,
  ctrl_u,
  ctrl_x,
]

test "after any keys on a screen of any size, the list answers what's in the fields" (
  choices: List<u8>,
  columns: u8,
  rows: u8,
) {
  orchestra = orchestra_of(trio)
  var screen = Screen(orchestra, (columns / 2, rows / 4))
  for choice in choices.first_items(30) {
    _ = screen.press(some_keys[choice % some_keys.size])
    app = screen.app
    expect app.current == answer.to(app.fields, orchestra, app.octaves.max_shift, app.adds_breaths)
  }
}
