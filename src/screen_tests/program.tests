// Runs main as a process on a simulated machine, where the file can change as it runs.
import extra/tui
import server/scenarios { HostProcess, start_command, wait, write_file }
import ../main
import ./keyboard { no_shift, set_tempo }
import ./session { without_borders }

pub fn on_machine(scene: fn()) { scenarios.run(main.main, autostart: false, scene) }

pub fn write_orchestra(text: Str) { write_file("orchestra.txt", text) }

// Starts the program on a file that holds `orchestra`, and types the keys.
pub fn start(orchestra: Str, keys: Str = "") -> HostProcess {
  write_orchestra(orchestra)
  program = start_command("orchestra.txt", has_terminal: true)
  program.type_text(keys)
  program
}

// Types the keys, and returns what's then on the screen, with its spacing and sides removed.
pub fn screen_after(program: HostProcess, keys: Str) -> Text {
  program.type_text(keys)
  wait(1s)
  var pane = tui.Pane.new(80, 24, 0)
  _ = pane.push(program.terminal_output().bytes)
  without_borders(pane.frame(0).text())
}

// The keys that type a phrase and its tempo, and allow no shift. The key stays at D.
pub fn as_written(phrase: Str, tempo: Int = 60) -> Text { "{no_shift}{phrase}{set_tempo(tempo)}" }

// An entry for the file, which has no limits but its range and these lines.
pub fn qudi_with(lines: Str) -> Text { "[Qudi]\nrange: A4-B6\n{lines}\n" }

// `breath` and `inhale` are in seconds.
pub fn qudi(breath: Int = 6, inhale: Str = "0.25") -> Text {
  qudi_with("speed: 10 per second\nbreath: {breath} seconds\ninhale: {inhale} seconds")
}

pub fn xiao(breath: Int = 6) -> Text { "[Xiao]\nrange: D4-E6\nbreath: {breath} seconds\n" }

pub const sample_orchestra: Str = embed "../../orchestra.txt"

// The title of an empty list.
pub const nobody = "Nobody can play it alone, and no pair can hand over at a rest."
