// The keys that work on every screen.
import server/scenarios
import ../fixtures { orchestra_of }
import ./keyboard { ctrl_o, ctrl_q, ctrl_r, ctrl_t, ctrl_x, enter, escape }
import ./program { on_machine, qudi_with, screen_after, start, write_orchestra }
import ./session { Screen, frame_after, list_after, trio }

test "Ctrl-O limits the shift" {
  expect list_after("1'")[0] == "3 of 3 can play it"
  expect list_after("1'{ctrl_o}")[0] == "2 of 3 can play it"
  expect list_after("1{ctrl_o}{ctrl_o}") == ["1 of 3 can play it", "Erhu as written"]
  expect list_after("1'{ctrl_o.repeat(3)}") == list_after("1'")
}

test "the screen says which Ctrl-O setting is in force" {
  (presses, label) = each((0, "any shift"), (1, "one at most"), (2, "as written"))
  expect frame_after(ctrl_o.repeat(presses)).text().contains("Octaves {label}")
}

test "? shows the notation, and isn't typed into the phrase" {
  expect frame_after("1?").text().contains("a breath mark")
  expect frame_after("1?{escape}").text() == frame_after("1").text()
}

test "the help has slurs and Ctrl-T, and all of it fits on the screen" {
  expect frame_after("?").text().contains(each("a slur", "Ctrl-T", "Ctrl-Q", "escape back"))
}

test "Ctrl-Q quits from every screen" {
  var screen = Screen(orchestra_of(trio))
  _ = screen.press("1{each("", enter, "?", ctrl_x)}{ctrl_q}")
  expect screen.session.has_quit()
}

// Every key in README.md's table that isn't for typing, choosing or quitting.
const commands: List<Text> = [ctrl_x, ctrl_o, ctrl_t, ctrl_r, "?"]

// The list, an open entry, the reasons at Ctrl-X and the help.
const keys_to_each_screen: List<Text> = ["", enter, ctrl_x, "?"]

test "a command does on every screen what it does at the list" with scenarios {
  (command, keys) = (each(commands), each(keys_to_each_screen))
  on_machine(() => {
    (at_list, elsewhere) = (start(qudi_with("")), start(qudi_with("")))
    before = screen_after(at_list, "b3'")
    _ = screen_after(elsewhere, "b3'{keys}")

    write_orchestra(qudi_with("missing: F"))
    expected = screen_after(at_list, command)
    expect expected != before
    expect screen_after(elsewhere, command) == expected
  })
}
