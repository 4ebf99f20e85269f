// Runs the view with no terminal and no file. It can draw a screen of any size.
import extra/term_ui as ui
import extra/tui { Frame }
import ../app { App }
import ../fixtures { orchestra_of }
import ../instrument { Instrument }
import ../view

pub data Screen { app: App, session: ui.Session }

pub fn Screen.new(take orchestra: List<Instrument>, size: (Int, Int) = (80, 24)) -> Screen {
  Screen { app: App.new(orchestra), session: ui.Session.new(size) }
}

// Presses the keys, and returns what's then drawn.
pub fn Screen.press(edit self, keys: Str) -> Frame {
  @session.send_keys(keys, uses_alt: false)
  @session.render((edit provider) => with ui.View = edit provider { view.show(edit @app) })
}

pub fn Screen.rows_after(edit self, keys: Str) -> List<Text> {
  @press(keys).text().lines().map(row => Text(row))
}

// Leaves one space between words, wherever their lines wrap.
pub fn squeezed(text: Str) -> Text { text.words().list().join(" ") }

// This takes out the music's bar lines too, since they're drawn with the same character.
pub fn without_borders(text: Str) -> Text { squeezed(text.replace("│", " ")) }

// The list's rows, which lie between its title and the key help.
pub fn read_list(rows: [Text]) -> List<Text> {
  rows[6..rows.size - 1].map(row => squeezed(row)).filter(row => not row.is_empty())
}

// The functions below press their keys on a new screen, which has these three instruments.
pub const trio = """
  [Qudi 曲笛]; range: A4-B6; awkward: F (half hole); breath: 6 seconds
  [Erhu]; range: D4-D6; speed: 4 per second
  [Gehu]; range: C2-A3; leap: 7 semitones
  """

pub fn frame_after(keys: Str, size: (Int, Int) = (80, 24)) -> Frame {
  var screen = Screen(orchestra_of(trio), size)
  screen.press(keys)
}

// Returns the list's title, and then its rows.
pub fn list_after(keys: Str) -> List<Text> {
  var screen = Screen(orchestra_of(trio))
  rows = screen.rows_after(keys)
  [squeezed(rows[5])] + read_list(rows)
}

// Returns the rows inside the border of a screen that covers the list, apart from its key help.
pub fn overlay_after(keys: Str) -> List<Text> {
  rows = frame_after(keys, (80, 40)).text().lines()[1..38].map(without_borders)
  rows.filter(row => not row.is_empty() and not row.starts_with("───"))
}
