// The main screen and its keys: the fields, and below them the list that they narrow.
import extra/term_ui as ui
import extra/tui { Run, Style }
import ./answer { Results }
import ./app { App }
import ./help
import ./part_view
import ./pitch
import ./query { Part, Query }
import ./refusals { Refusal }
import ./styles
import ./wording

const example = "such as 3 3_5_ 6_1'_ 1'_6_ | 5 - 0"

// This runs again after every key, so change the state only inside a handler.
pub fn show(edit app: App) {
  is_entered = input_fields(edit app)
  match app.current {
    :results(results) => app.selected = result_list(results, app.selected)
    :mistake(message) => ui.panel("Can't read that yet", height: :fill, padding: (1, 0), () => {
      ui.text(message, style: styles.mistake)
    })
  }

  // Commands are intercepted, since a screen that covers the list would turn off a shortcut.
  ui.intercept_keys(event => {
    match event {
      :key(:char('?'), _) => app.show_help()
      :key(:char('x'), :ctrl) => app.show_why_not()
      :key(:char('o'), :ctrl) => app.cycle_octaves()
      :key(:char('t'), :ctrl) => app.toggle_breaths()
      :key(:char('q'), :ctrl) => ui.quit()
      else => return false
    }

    true
  })

  if is_entered { app.open_selected() }
  if app.overlay is none { key_help() }

  match (app.overlay, app.current) {
    (some(:opened(opened)), :results(results)) => part_view.show(edit app, results, opened)
    (some(:why_not(refused)), :results(results)) => why_not(edit app, results.query, refused)
    (some(:help), _) => help.show(edit app)
    else => {}
  }
}

const hints: List<(Text, Text)> = [
  ("?", "help"),
  ("ctrl+q", "quit"),
  ("enter", "open"),
  ("ctrl+x", "why not"),
  ("ctrl+o", "octaves"),
  ("ctrl+r", "reread"),
]

// ui.key_help would leave these out, since they're intercepted or the fields take them.
fn key_help() {
  var runs = List<Run>()
  for (key, action) in hints {
    runs.push(Run { text: "{key} " })
    runs.push(Run { text: "{action}  ", style: styles.muted })
  }

  ui.styled_text(runs)
}

fn why_not(edit app: App, query: Query, refused: [Refusal]) {
  ui.dialog(
    "why not",
    "Who can't play it alone, at their best octave",
    width: :fill,
    height: :fill,
    () => {
      if refused.is_empty() { ui.label("Nobody is ruled out.") }
      ui.scroll_list("refusals", refused.size, row => {
        ui.label(query.orchestra[refused[row].player].name, style: styles.heading)
        ui.column(padding: (2, 0), () => {
          for reason in wording.reasons(query, refused[row]) { ui.text(reason) }
        })
      })

      if ui.is_pressed(:escape, help: "back") { app.close() }
      ui.key_help()
    },
  )
}

// Returns true when Enter is pressed in any of them.
fn input_fields(edit app: App) -> Bool {
  var fields = app.fields, is_entered = false
  ui.autofocus("phrase")
  ui.panel("Who can play this phrase?", padding: (1, 0), () => {
    ui.row(gap: 1, () => {
      ui.label("Phrase", style: styles.muted)
      if ui.text_input("phrase", edit fields.phrase, placeholder: example) { is_entered = true }
    })

    ui.row(gap: 1, () => {
      ui.label("Key 1=", style: styles.muted)
      if ui.text_input("key", edit fields.key, width: :fixed(5)) { is_entered = true }
      ui.label("Tempo", style: styles.muted)
      if ui.text_input("tempo", edit fields.tempo, width: :fixed(5)) { is_entered = true }
      ui.label("Octaves", style: styles.muted)
      ui.label(app.octaves.label)
      ui.spacer()
      if app.current is :results(results) { ui.label(phrase_summary(results), style: styles.muted) }
    })

    breath_setting(app)
  })

  app.set_fields(fields)
  is_entered
}

fn breath_setting(app: App) {
  ui.row(gap: 1, () => {
    ui.label("Added breaths", style: styles.muted)
    ui.label(if app.adds_breaths { "on" } else { "off" })
    if app.current is :results(results) and results.hint is some(hint) {
      ui.label("  {wording.ctrl_t_hint(hint)}", style: styles.added_breath, width: :fill)
    }
  })
}

fn phrase_summary(results: Results) -> Text {
  phrase = results.query.phrase
  (lowest, highest) = phrase.compass() else return ""
  "{phrase.notes.size.with_noun("note", "notes")}, {pitch.name(lowest)}–{pitch.name(highest)}"
}

// Returns the selected row. The list takes Up and Down while the focus stays in a field.
fn result_list(results: Results, selected: Size) -> Size {
  ui.label(" {list_title(results)}", style: styles.heading)
  ui.list("results", results.found.size, selected, takes_focus: false, row => {
    for part in results.found[row].parts() { part_row(results.query, part) }
  })
}

fn list_title(results: Results) -> Text {
  (count, total) = (results.found.size, results.query.orchestra.size)
  if results.query.phrase.notes.is_empty() {
    return "{total.with_noun("instrument", "instruments")}. Type a phrase to narrow the list."
  }

  match results.found.first() {
    some(:solo(_)) => "{count} of {total} can play it"
    some(:shared(_)) =>
      "Nobody can play it alone. {count.with_noun("pair", "pairs")} can hand over at a rest."
    none => "Nobody can play it alone, and no pair can hand over at a rest."
  }
}

// A row is laid out for a screen of 80 columns. On any other, its name and its details keep their
// proportions.
const row_width = 80

// There's a column at each end, one in each of the two gaps, and one for the scroll bar.
const spacing_width = 5

// The longest shift, and a space. This is fixed, so that a long name or a narrow screen can't push
// the shift out of sight.
const shift_width = "9 octaves down ".size

const name_and_details_width = row_width - spacing_width - shift_width

// The name and the details usually get half each, but a pair with added breaths has more to say.
const usual_details_width = name_and_details_width / 2
const pair_with_breaths_width = "notes 10–20  ! 2 awkward  +2 breaths".char_count()

fn part_row(query: Query, part: Part) {
  (player, passage) = (query.orchestra[part.player], part.passage)
  is_shared = passage.to - passage.from < query.phrase.notes.size
  details = part_details(query, part, is_shared)

  // Rows line up at the usual width, but the name gives way to details that need more.
  usual_width = if is_shared and query.adds_breaths {
    pair_with_breaths_width
  } else {
    usual_details_width
  }

  details_width = max(usual_width, details.sum(run => run.text.char_count()))
  name_share: ui.Length = :weighted(u16(max(name_and_details_width - details_width, 1)))
  details_share: ui.Length = :weighted(u16(details_width))
  ui.row(gap: 1, padding: (1, 0), () => {
    ui.label(if passage.from > 0 { "└ then {player.name}" } else { player.name }, width: name_share)
    if query.phrase.notes.is_empty() {
      return ui.label(wording.range(player), width: details_share)
    }

    shift_style = if passage.shift == 0 { styles.plain } else { styles.shifted }
    colored_label(wording.shift(passage.shift), shift_style, width: :fixed(shift_width))
    ui.styled_text(details, wraps: false, width: details_share)
  })
}

// A player's notes, if they share the phrase, and their counts of awkward notes and added breaths.
fn part_details(query: Query, part: Part, is_shared: Bool) -> List<Run> {
  var details = List<Run>()
  if is_shared {
    widest = "notes {query.phrase.notes.size}–{query.phrase.notes.size}".char_count()
    details.push(Run { text: wording.notes(part.passage).pad_end(widest + 2) })
  }

  (awkward_count, breath_count) = (query.awkward_notes(part).size, query.added_breaths(part).size)
  if awkward_count > 0 {
    details.push(Run { text: "! {awkward_count} awkward", style: styles.awkward })
  }

  if awkward_count > 0 and breath_count > 0 { details.push(Run { text: "  " }) }
  if breath_count > 0 {
    details.push(Run { text: wording.breaths_label(breath_count), style: styles.added_breath })
  }

  details
}

// A styled ui.label colors its padding too, which shows as a block in the selected row.
fn colored_label(text: Str, style: Style, width: ui.Length) {
  ui.styled_text([Run { text, style }], wraps: false, width: width)
}
