// The examples in README.md, which have to run as they're shown.
import ../fixtures { orchestra_of }
import ./keyboard { ctrl_t, ctrl_u, down, enter, escape }
import ./program { sample_orchestra }
import ./session { Screen, read_list, squeezed }

const readme: Str = embed "../../README.md"

// Returns the text from this heading to the next, without its indentation.
fn section(title: Str) -> Text {
  after = readme.cut_text("\n## {title}\n").1 else panic("there's no such heading")
  after.cut_text("\n## ").0.replace("\n    ", "\n")
}

// Returns the line under "Try it" that begins like this.
fn phrase(start: Str) -> Text {
  section("Try it").lines().first_where(line => line.starts_with(start)) else panic("it's gone")
}

fn is_pictured(rows: [Text]) -> Bool {
  section("Try it").contains(rows.map(row => row.trim_end()).join("\n"))
}

test "the first phrase gives the two screens that are pictured" {
  var screen = Screen(orchestra_of(sample_orchestra), (80, 20))
  expect is_pictured(screen.rows_after(phrase("3 3_5_")))

  screen.session.resize((80, 16))
  expect is_pictured(screen.rows_after(down.repeat(11) + enter))
}

test "the other phrases give the pairs and the added breaths that are described" {
  var screen = Screen(orchestra_of(sample_orchestra))
  _ = screen.press(phrase("3 3_5_") + enter + escape)
  pairs = read_list(screen.rows_after(ctrl_u + phrase("1,, ")))
  expect pairs[0].starts_with("Guzheng") and pairs[1].starts_with("└ then Bangdi")

  expect screen.press(ctrl_u + phrase("(3 5 6)")).text().contains("8 of 14 can play it")
  on = squeezed(screen.press(ctrl_t).text())
  expect on.contains("14 of 14 can play it") and on.count("+1 breath ") == 6
}

test "the example of an entry can be read" {
  paragraphs = section("Describe your own instruments").split_text("\n\n")
  entry = paragraphs.first_where(text => text.starts_with("#")) else panic("it's gone")
  expect orchestra_of(entry)[0].players == 2
}
