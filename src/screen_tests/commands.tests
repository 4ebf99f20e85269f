// The keys that work on every screen.
import server/scenarios
import ./keyboard { ctrl_o, ctrl_r, ctrl_t, ctrl_x, enter }
import ./program { on_machine, qudi_with, screen_after, start, write_orchestra }

// Every key in README.md's table that isn't for typing, choosing or quitting.
const commands: List<Text> = [ctrl_x, ctrl_o, ctrl_t, ctrl_r, "?"]

// The list, an open entry, the reasons at Ctrl-X and the help.
const keys_to_each_screen: List<Text> = ["", enter, ctrl_x, "?"]

test "a command does on every screen what it does at the list" with scenarios {
  (command, keys) = (each(commands), each(keys_to_each_screen))
  on_machine(() => {
    (at_list, elsewhere) = (start(qudi_with("")), start(qudi_with("")))
    before = screen_after(at_list, "b3'")
    _ = screen_after(elsewhere, "b3'{keys}")

    write_orchestra(qudi_with("missing: F"))
    expected = screen_after(at_list, command)
    expect expected != before
    expect screen_after(elsewhere, command) == expected
  })
}
