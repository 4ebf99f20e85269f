// The screen for an arrangement that has been opened: each player's music, and what's awkward in
// it.
import extra/term_ui as ui
import extra/tui { Run, Style }
import ./answer { Results }
import ./app { App, Opened }
import ./engraving { Line }
import ./limits
import ./pitch
import ./query { Part, Query }
import ./styles
import ./wording

pub fn show(edit app: App, results: Results, opened: Opened) {
  arrangement = opened.choices[opened.shown]
  (title, choice) = match arrangement {
    :solo(_) => ("Solo", "octave")
    :shared(_) => ("Shared", "handover")
  }

  count = opened.choices.size
  position = if count > 1 { ", {choice} {opened.shown + 1} of {count}" } else { "" }
  ui.dialog("opened", title + position, width: :fill, height: :fill, () => {
    // These don't scroll, so the shift is always in sight.
    parts = arrangement.parts()
    for part in parts { ui.text(summary(results, part), style: styles.heading) }

    ui.separator()
    ui.with_size((columns, _) => {
      width = max(columns - 1, 0)  // The last column is for the scroll bar.
      lines = parts.flat_map(part => part_lines(results, part, width))
      ui.scroll_list("music", lines.size, row => ui.styled_text(lines[row], wraps: false))
    })

    if count > 1 and ui.is_pressed(:left, help: "previous {choice}") { app.step_choice(-1) }
    if count > 1 and ui.is_pressed(:right, help: "next {choice}") { app.step_choice(1) }
    if ui.is_pressed(:escape, help: "back") { app.close() }
    ui.key_help()
  })
}

fn summary(results: Results, part: Part) -> Text {
  (name, passage) = (results.query.orchestra[part.player].name, part.passage)
  lead = if passage.from > 0 { "After the rest, {name}" } else { name }
  key = pitch.name(results.key + pitch.octave * passage.shift)
  "{lead} plays {wording.notes(passage)}, {wording.shift(passage.shift)} (1={key})."
}

fn part_lines(results: Results, part: Part, width: Size) -> List<Line> {
  player = results.query.orchestra[part.player]
  var lines = paragraph(player.name, styles.heading, width)
  lines.append(paragraph(wording.limits_of(player), styles.muted, width))
  lines.append(engraving.draw(results.query, results.written, part, width))
  lines.push([])

  added = results.query.added_breaths(part)
  if not added.is_empty() {
    lines.append(paragraph(wording.added_breaths(added), styles.added_breath, width))
  }

  too_short = limits.marks_without_breath(player, results.query.phrase, part.passage)
  if not too_short.is_empty() {
    lines.append(paragraph(wording.marks_without_breath(too_short), styles.awkward, width))
  }

  remarks = awkward_remarks(results.query, part)
  if remarks.is_empty() {
    lines.append(paragraph("No awkward notes.", styles.plain, width))
  }

  for remark in remarks { lines.append(paragraph(remark, styles.awkward, width)) }
  lines.push([])
  lines
}

// Returns a remark for each awkward pitch, in the order that they first come up.
fn awkward_remarks(query: Query, part: Part) -> List<Text> {
  var numbers = Map<Int, List<Text>>()
  for at in query.awkward_notes(part) {
    sounding = limits.sounding_pitch(query.phrase.notes[at], part.passage.shift)
    numbers.get_or_insert(sounding, []).push("!{at + 1}")
  }

  numbers.map((sounding, marks) => {
    reason = query.orchestra[part.player].awkward.get(sounding) else panic("the note is awkward")
    "{pitch.name(sounding)} at {marks.join(" ")}: {if reason.is_empty() { "awkward" } else { reason }}"
  })
}

fn paragraph(text: Str, style: Style, width: Size) -> List<Line> {
  tui.wrap([Run { text, style }], width)
}
