// These tests type the model's phrases, press keys, and read the screen back as the composer would.
import ./fixtures { orchestra_of }
import ./model { Settings, Turn, World }
import ./screen_tests/keyboard { ctrl_o, ctrl_t, ctrl_u, down, enter, escape, pasted, right, tab }
import ./screen_tests/session { Screen, read_list, squeezed, without_borders }

const letters: List<Text> = ["C", "C#", "D", "Eb", "E", "F", "F#", "G", "Ab", "A", "Bb", "B"]

fn name_of(sounding: Int) -> Text { "{letters[sounding % 12]}{sounding / 12}" }

fn shift_in_words(turn: Turn) -> Text {
  match turn.shift {
    0 => "as written"
    1 => "1 octave up"
    -1 => "1 octave down"
    _ if turn.shift > 0 => "{turn.shift} octaves up"
    else => "{-turn.shift} octaves down"
  }
}

fn notes_in_words(turn: Turn) -> Text {
  if turn.to == turn.from + 1 { "note {turn.to}" } else { "notes {turn.from + 1}–{turn.to}" }
}

fn expected_row(world: World, turn: Turn, is_shared: Bool) -> Text {
  awkward_count = world.awkward(turn).size
  squeezed(
    [
      if turn.from > 0 { "└ then" } else { "" },
      "P{turn.player} {shift_in_words(turn)}",
      if is_shared { notes_in_words(turn) } else { "" },
      if awkward_count > 0 { "! {awkward_count} awkward" } else { "" },
      match turn.breaths.size {
        0 => ""
        1 => "+1 breath"
        else => "+{turn.breaths.size} breaths"
      },
    ].join(" ")
  )
}

// An open entry is compared as one line of words, so that it doesn't matter where its lines wrap. A
// column of music is one word, such as 5/G4/!3 for a digit, the pitch below it and its mark.
fn expected_opened(world: World, way: [Turn]) -> Text {
  summaries = way.map(turn => {
    lead = if turn.from > 0 { "After the rest," } else { "" }
    key = name_of(world.key.pitch + 12 * turn.shift)
    "{lead} P{turn.player} plays {notes_in_words(turn)}, {shift_in_words(turn)} (1={key})."
  })

  parts = way.flat_map(turn => [
    "P{turn.player}",
    expected_music(world, turn),
    expected_breaths(turn),
    expected_short_marks(world, turn),
    expected_remarks(world, turn),
  ])

  squeezed((summaries + parts).join(" "))
}

fn expected_music(world: World, turn: Turn) -> Text {
  var columns = List<Text>()
  for at in turn.from..turn.to {
    event = world.events()[at]
    typed = world.signs(at, turn.breaths.has(at)).replace("_", "").replace("'", "").replace(",", "")
    printed = typed.replace("-", "–").replace("~", "⁀").replace("|", "│")
    if printed.starts_with("(") { columns.push("(") }
    (digit, others) = printed.trim_prefix("( ").cut(' ')
    mark = if world.awkward(turn).has(at) { "/!{at + 1}" } else { "" }
    columns.push("{digit}/{name_of(event.sounding(turn.shift))}{mark} {others else ""}")
  }

  columns.join(" ")
}

fn expected_breaths(turn: Turn) -> Text {
  match turn.breaths {
    [] => ""
    [only] => "Added breath after note {only + 1}."
    else => "Added breaths after notes {turn.breaths.map(at => "{at + 1}").join(", ")}."
  }
}

fn expected_short_marks(world: World, turn: Turn) -> Text {
  match world.short_marks(turn) {
    [] => ""
    [only] => "No time to breathe at v after note {only + 1}."
    several => "No time to breathe at v after notes {several.map(at => "{at + 1}").join(", ")}."
  }
}

fn expected_remarks(world: World, turn: Turn) -> Text {
  if world.awkward(turn).is_empty() { return "No awkward notes." }
  world.awkward(turn)
    .group_by(at => name_of(world.events()[at].sounding(turn.shift)))
    .map((name, indexes) => {
      marks = indexes.map(at => "!{at + 1}").join(" ")
      "{name} at {marks}: {if name.starts_with("C") { "breathy" } else { "awkward" }}"
    })
    .join(" ")
}

fn read_opened(rows: [Text]) -> Text {
  inside = rows[1..rows.size - 1].map(row => Text(row.trim_prefix("│").trim_suffix("│")))
  rule = inside.find_where(row => row.contains("──────────")) else panic("there's no separator")
  above_key_help = inside.find_last_where(row => row.is_blank()) else panic("the screen is full")
  blocks = inside[rule + 1..above_key_help].split_where(row => row.is_blank()).map(block => {
    words = squeezed(block.join(" "))
    if words.contains("Limits:") { return block[0] }
    if words.contains("awkward") or words.contains("breathy") { words } else { read_music(block) }
  })

  // A line may wrap inside "notes 2–3".
  summaries = squeezed(inside[..rule].join(" ")).replace("– ", "–")
  squeezed(([summaries] + blocks).join(" "))
}

// Reads down each column, leaving out the beams and the octave dots.
fn read_music(rows: [Text]) -> Text {
  var columns = Map<Int, List<Text>>()
  for row in rows {
    var column = 0
    for word in row.split(' ') {
      if not word.chars.all(char => "·:─═≡≣".contains("{char}")) {
        columns.get_or_insert(column, []).push(word)
      }

      column += word.char_count() + 1
    }
  }

  columns.entry_list().sorted_by(entry => entry.key).map(entry => entry.value.join("/")).join(" ")
}

// Tall enough that nothing has to be scrolled.
const height = 120

type Width = Int where 24 <= it <= 100

test "the screen shows the model's rows, shifts, pitches, marks and breaths" (
  drawn: World,
  width: Width,
) {
  (presses, max_shift) = each((0, 9), (1, 1), (2, 0))
  (world, adds_breaths) = each(
    (drawn, false),
    (drawn, true),
    (drawn.short_of_breath(), true),
    (drawn.in_even_notes(), true),
  )
  (fields, entries) = (world.fields(), world.entries(Settings { max_shift, adds_breaths }))
  var screen = Screen(world.orchestra(), (80, height))
  listed = screen.rows_after(
    "{pasted(fields.phrase)}{tab}{ctrl_u}{fields.key}{tab}{ctrl_u}{fields.tempo}{ctrl_o.repeat(presses)}{if adds_breaths { ctrl_t } else { "" }}"
  )
  expect read_list(listed) == entries.flat_map(
    entry => entry.best.map(turn => expected_row(world, turn, entry.best.size == 2))
  )

  screen.session.resize((width, height))
  for entry in entries {
    start = entry.ways.find(entry.best) else panic("the best is one of the ways")
    for step in 0..=entry.ways.size {
      opened = screen.rows_after(if step == 0 { enter } else { right })
      expect read_opened(opened)
        == expected_opened(world, entry.ways[(start + step) % entry.ways.size])
    }

    _ = screen.press("{escape}{down}")
  }
}

test "every shift is stated in the list and once it's open, however long the name" {
  (shift, name) = (each(-9..=9), each("Erhu", "Second erhu 二胡, ".repeat(6).trim()))
  (written, sounding) = if shift > 0 { (0, shift) } else { (9, 9 + shift) }
  stated = shift_in_words(Turn { player: 0, from: 0, to: 1, shift })
  var screen = Screen(orchestra_of("[{name}]; range: C{sounding}-C{sounding}"), (each(30, 80), 24))
  expect squeezed(screen.rows_after("1{tab}{ctrl_u}C{written}")[6]).ends_with(" {stated}")
  expect without_borders(screen.press(enter).text())
    .contains("plays note 1, {stated} (1=C{sounding}).")
}

test "scrolling through a long phrase shows every mark, and keeps the shift in sight" {
  var screen = Screen(orchestra_of("[Qudi]; range: A4-B6; awkward: F5")), marked = Set<Text>()
  var rows = screen.rows_after(pasted("1 b3 b3' 5 | ".repeat(100)) + enter)
  for _ in 0..200 {
    expect rows[1].contains("1 octave up")

    // Only the music's rows count, and not the remark that lists the marks again.
    for at in 1..rows.size {
      if rows[at - 1].contains("D5") {
        marked.extend(
          rows[at].words().filter(word => word.starts_with("!")).map(word => Text(word))
        )
      }
    }

    rows = screen.rows_after(down)
  }

  expect marked == Set.of(List.filled_by(100, bar => "!{4 * bar + 2}"))
}

test "a long name is cut off in the list, and shown in full once it's open" {
  name = "Qudi in D, the one with the new membrane and the red tassel"
  var screen = Screen(orchestra_of("[{name}]; range: A4-B6"))
  [row] = read_list(screen.rows_after("5")) else panic("the name has wrapped")
  expect row.starts_with("Qudi in D") and not row.contains("tassel")
  expect squeezed(screen.press(enter).text()).contains(name)
}

test "at 80 columns, nothing in a row but the name is cut off" {
  (half, count) = (each(3, 30, 10_000), each(1, 5))  // Five instruments need the scroll bar.
  settings = "range: C2-C3; awkward: D E; breath: 1 second; leap: 1 semitone; players: 2"
  names = List.filled_by(count, at => "[Great bass sheng {at}, the one with the red tassel]")
  var screen = Screen(orchestra_of(names.map(name => "{name}; {settings}").join(";")))
  rows = read_list(screen.rows_after(ctrl_t + pasted("{"1".repeat(half)}0{"2".repeat(half)}")))
  expect rows[0].contains("… 2 octaves down notes 1–{half} ! {half} awkward +{half - 1} breaths")
  expect rows[1].contains(
    "… 2 octaves down notes {half + 1}–{2 * half} ! {half} awkward +{half - 1} breaths"
  )
}
