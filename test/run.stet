// Types into the built program, PROGRAM, on a terminal of its own, and checks what it draws.
//
// Keep this to starting, a key or two and quitting. Test whole screens with a ui.Session.
import exec
import file_details
import io
import net
import settings
import tasks
import extra/tui

// Plays the program's output on `screen`, which is a terminal emulator, until that shows `text`.
fn wait_for(terminal: net.Conn, edit screen: tui.Pane, text: Str) {
  while not screen.frame(0).text().contains(text) {
    output = tasks.limit_waits(10s, () => terminal.next()) catch _ { none }
    _ = screen.push(output else panic("it didn't show {text}, but {screen.frame(0).text()}"))
  }
}

fn main() {
  program = settings.program("PROGRAM") else panic("PROGRAM isn't set")
  options = exec.Start {
    input: :terminal,
    output: :terminal,
    rows: 24,
    columns: 80,
    input_permit: exec.any_input(),
  }

  io.save("orchestra.txt", "[Erhu]\nrange: D4-D7\n[Xiao]\nrange: D4-E6\n")
  :started(child) = exec.start("{program} orchestra.txt", options) else panic("it didn't start")
  terminal = Exec.stream(child, :input) else panic("it has no terminal")
  var screen = tui.Pane.new(80, 24, 0)
  wait_for(terminal, edit screen, "2 instruments")
  terminal.add("1 5''".bytes)
  wait_for(terminal, edit screen, "1 of 2 can play it")

  // Ctrl-R reads the file again, and the phrase is kept even if that fails.
  io.save("orchestra.txt", "[Erhu]\nrange: D4\n")
  terminal.add("\x12".bytes)
  wait_for(terminal, edit screen, "orchestra.txt: line 2: expected")
  io.save("orchestra.txt", "[Erhu]\nrange: D4-D7\n[Xiao]\nrange: D4-A6\n")
  terminal.add("\x12".bytes)
  wait_for(terminal, edit screen, "2 of 2 can play it")

  // Ctrl-R doesn't wait for someone to write to a pipe.
  io.remove("orchestra.txt")
  file_details.make_pipe("orchestra.txt", 0o600)
  terminal.add("\x12".bytes)
  wait_for(terminal, edit screen, "Can't read that yet")
  terminal.add("\x11".bytes)

  // Read to the end, since it can't end while the terminal's buffer is full.
  while tasks.limit_waits(10s, () => terminal.next()) is not none {}
  if not exec.wait_for_end(child) is :exited(0) { panic("it didn't end cleanly") }
}
