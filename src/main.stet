// whoplays FILE
//
// Narrows the instruments in FILE to those that can play a phrase, as it's typed.
import cli
import file_details
import io
import screen_io { ScreenIo }
import system
import terminal
import extra/term_ui as ui
import ./app { App, Orchestra }
import ./instrument { Instrument }
import ./orchestra_file
import ./view

// Shows which of the instruments described in FILE can play a phrase in numbered notation.
data Options { file: cli.File }

Options is cli.Cli { file as "FILE" }

// How long the program has to finish after a signal such as SIGTERM.
const time_to_stop = 5s

type Unreadable { message: Text }

fn load(path: Path) -> List<Instrument> {
  text = io.read_text(path) catch e { fail Unreadable { message: "{e.unquoted()}" } }
  orchestra_file.parse(text) catch mistake {
    fail Unreadable { message: "{path.display()}: {mistake}" }
  }
}

// Only a regular file is read again, since no key is taken while a read waits for a pipe's writer.
fn reload(path: Path) -> List<Instrument> {
  _ = file_details.open_regular_file(path) catch e { fail Unreadable { message: "{e.unquoted()}" } }
  load(path)
}

// Like the view's own commands, this works on every screen.
fn reload_on_request(path: Path, edit app: App) {
  ui.intercept_keys(event => {
    if event is not :key(:char('r'), :ctrl) { return false }
    app.set_orchestra(Orchestra.loaded(reload(path)) catch e { :unreadable(e.message) })
    true
  })
}

// Takes over the terminal, runs the view until it ends, and then puts the terminal back.
fn run_on_screen(path: Path, edit app: App) -> ui.Ending {
  (ending, received) = terminal.full_screen(time_to_stop, screen => with ScreenIo = screen.io() {
    ui.run(edit app, (edit draft, edit provider) => with ui.View = edit provider {
      view.show(edit draft)
      reload_on_request(path, edit draft)
    })
  })

  // If a signal stopped the program, it exits by that signal once main has returned.
  if received is some(signal) { Signals.exit_with_signal(signal) }
  ending
}

fn main() -> u8 {
  options = cli.read<Options>("whoplays") catch e { return cli.report(e) }
  path = options.file.path()
  orchestra = load(path) catch e {
    return io.report(1, "whoplays: {system.unquoted_line(e.message)}")
  }

  var app = App.new(orchestra)
  ending = run_on_screen(path, edit app) catch e {
    return io.report(1, "whoplays: can't use the terminal: {e}")
  }

  match ending {
    :quit => 0
    :interrupted => 130  // as a shell reports Ctrl-C
  }
}
