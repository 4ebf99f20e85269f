// Types the model's phrases, presses keys, and reads the screen back as the composer would.
import ../model { Settings, Turn, World }
import ./keyboard { ctrl_o, ctrl_t, ctrl_u, down, enter, escape, pasted, right, tab }
import ./session { Screen, read_list, squeezed }

const letters: List<Text> = ["C", "C#", "D", "Eb", "E", "F", "F#", "G", "Ab", "A", "Bb", "B"]

fn name_of(sounding: Int) -> Text { "{letters[sounding % 12]}{sounding / 12}" }

pub fn shift_in_words(shift: Int) -> Text {
  match shift {
    0 => "as written"
    1 => "1 octave up"
    -1 => "1 octave down"
    _ if shift > 0 => "{shift} octaves up"
    else => "{-shift} octaves down"
  }
}

fn notes_in_words(turn: Turn) -> Text {
  if turn.to == turn.from + 1 { "note {turn.to}" } else { "notes {turn.from + 1}–{turn.to}" }
}

fn expected_row(world: World, turn: Turn, is_shared: Bool) -> Text {
  awkward_count = world.awkward(turn).size
  squeezed(
    [
      if turn.from > 0 { "└ then" } else { "" },
      "P{turn.player} {shift_in_words(turn.shift)}",
      if is_shared { notes_in_words(turn) } else { "" },
      if awkward_count > 0 { "! {awkward_count} awkward" } else { "" },
      match turn.breaths.size {
        0 => ""
        1 => "+1 breath"
        else => "+{turn.breaths.size} breaths"
      },
    ].join(" ")
  )
}

// An open entry is compared as one line of words, so that it doesn't matter where its lines wrap. A
// column of music is one word, such as 5/G4/!3 for a digit, the pitch below it and its mark.
fn expected_opened(world: World, way: [Turn]) -> Text {
  summaries = way.map(turn => {
    lead = if turn.from > 0 { "After the rest," } else { "" }
    key = name_of(world.key.pitch + 12 * turn.shift)
    "{lead} P{turn.player} plays {notes_in_words(turn)}, {shift_in_words(turn.shift)} (1={key})."
  })

  parts = way.flat_map(turn => [
    "P{turn.player}",
    expected_music(world, turn),
    expected_breaths(turn),
    expected_short_marks(world, turn),
    expected_remarks(world, turn),
  ])

  squeezed((summaries + parts).join(" "))
}

fn expected_music(world: World, turn: Turn) -> Text {
  var columns = List<Text>()
  for at in turn.from..turn.to {
    event = world.events()[at]
    typed = world.signs(at, turn.breaths.has(at)).replace("_", "").replace("'", "").replace(",", "")
    printed = typed.replace("-", "–").replace("~", "⁀").replace("|", "│")
    if printed.starts_with("(") { columns.push("(") }
    (digit, others) = printed.trim_prefix("( ").cut(' ')
    mark = if world.awkward(turn).has(at) { "/!{at + 1}" } else { "" }
    columns.push("{digit}/{name_of(event.sounding(turn.shift))}{mark} {others else ""}")
  }

  columns.join(" ")
}

fn expected_breaths(turn: Turn) -> Text {
  match turn.breaths {
    [] => ""
    [only] => "Added breath after note {only + 1}."
    else => "Added breaths after notes {turn.breaths.map(at => "{at + 1}").join(", ")}."
  }
}

fn expected_short_marks(world: World, turn: Turn) -> Text {
  match world.short_marks(turn) {
    [] => ""
    [only] => "No time to breathe at v after note {only + 1}."
    several => "No time to breathe at v after notes {several.map(at => "{at + 1}").join(", ")}."
  }
}

fn expected_remarks(world: World, turn: Turn) -> Text {
  if world.awkward(turn).is_empty() { return "No awkward notes." }
  world.awkward(turn)
    .group_by(at => name_of(world.events()[at].sounding(turn.shift)))
    .map((name, indexes) => {
      marks = indexes.map(at => "!{at + 1}").join(" ")
      "{name} at {marks}: {if name.starts_with("C") { "breathy" } else { "awkward" }}"
    })
    .join(" ")
}

fn read_opened(rows: [Text]) -> Text {
  inside = rows[1..rows.size - 1].map(row => Text(row.trim_prefix("│").trim_suffix("│")))
  rule = inside.find_where(row => row.contains("──────────")) else panic("there's no separator")
  above_key_help = inside.find_last_where(row => row.is_blank()) else panic("the screen is full")
  blocks = inside[rule + 1..above_key_help].split_where(row => row.is_blank()).map(block => {
    words = squeezed(block.join(" "))
    if words.contains("Limits:") { return block[0] }
    if words.contains("awkward") or words.contains("breathy") { words } else { read_music(block) }
  })

  // A line may wrap inside "notes 2–3".
  summaries = squeezed(inside[..rule].join(" ")).replace("– ", "–")
  squeezed(([summaries] + blocks).join(" "))
}

// Reads down each column, leaving out the beams and the octave dots.
fn read_music(rows: [Text]) -> Text {
  var columns = Map<Int, List<Text>>()
  for row in rows {
    var column = 0
    for word in row.split(' ') {
      if not word.chars.all(char => "·:─═≡≣".contains("{char}")) {
        columns.get_or_insert(column, []).push(word)
      }

      column += word.char_count() + 1
    }
  }

  columns.entry_list().sorted_by(entry => entry.key).map(entry => entry.value.join("/")).join(" ")
}

// Tall enough that nothing has to be scrolled.
const height = 120

type Width = Int where 24 <= it <= 100

test "the screen shows the model's rows, shifts, pitches, marks and breaths" (
  drawn: World,
  width: Width,
) {
  (presses, max_shift) = each((0, 9), (1, 1), (2, 0))
  (world, adds_breaths) = each(
    (drawn, false),
    (drawn, true),
    (drawn.short_of_breath(), true),
    (drawn.in_even_notes(), true),
  )
  (fields, entries) = (world.fields(), world.entries(Settings { max_shift, adds_breaths }))
  var screen = Screen(world.orchestra(), (80, height))
  listed = screen.rows_after(
    "{pasted(fields.phrase)}{tab}{ctrl_u}{fields.key}{tab}{ctrl_u}{fields.tempo}{ctrl_o.repeat(presses)}{if adds_breaths { ctrl_t } else { "" }}"
  )
  expect read_list(listed) == entries.flat_map(
    entry => entry.best.map(turn => expected_row(world, turn, entry.best.size == 2))
  )

  screen.session.resize((width, height))
  for entry in entries {
    start = entry.ways.find(entry.best) else panic("the best is one of the ways")
    for step in 0..=entry.ways.size {
      opened = screen.rows_after(if step == 0 { enter } else { right })
      expect read_opened(opened)
        == expected_opened(world, entry.ways[(start + step) % entry.ways.size])
    }

    _ = screen.press("{escape}{down}")
  }
}
