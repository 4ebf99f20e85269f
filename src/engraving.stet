// Draws signs as numbered notation is printed, with octave dots above and below the digits and
// beams under short notes. Below each note is the pitch that it sounds at, and a mark if it's
// awkward.
import extra/tui { Run, Style }
import ./limits { Passage }
import ./pitch
import ./query { Part, Query }
import ./score { Written }
import ./signs { Figure, Sign }
import ./styles

pub type Line = List<Run>

// The rows that make up one line of music, from top to bottom.
type Layer = dots_above | digits | beams | dots_below | sounding | marks

// One sign, drawn as a column.
type Cell { sign: Sign, sounding: Text = "", mark: Text = "", is_added: Bool = false }

// Draws one player's part, wrapped to `width` columns.
pub fn draw(query: Query, written: [Written], part: Part, width: Size) -> List<Line> {
  cells = part_cells(query, written, part)
  var lines = List<Line>(), start = 0
  while start < cells.size {
    end = start + count_that_fit(cells[start..], width)
    lines.push([])
    for layer in Layer.all {
      if cells[start..end].any(cell => not cell.text(layer).is_empty()) {
        lines.push(cells[start..end].map(cell => cell.run(layer)))
      }
    }

    start = end
  }

  lines
}

fn cells_for(query: Query, shown: [Written], part: Part) -> List<Cell> {
  require part.player < query.orchestra.size, part.passage.to <= query.phrase.notes.size
  claim result.size == shown.size
    and every column, cell in result { cell.sign == shown[column].sign }

  // Below each of the player's notes is the pitch that it really sounds at, and a mark just if that
  // pitch is awkward. No other sign has either.
  claim every column, cell in result {
    if shown[column].role is :begins(at) {
      if part.passage.from <= at < part.passage.to {
        played = query.phrase.notes[at].pitch + 12 * part.passage.shift
        cell.sounding == pitch.name(played)
          and cell.mark.is_empty() != query.orchestra[part.player].awkward.has(played)
      }
    } else {
      cell.sounding.is_empty() and cell.mark.is_empty()
    }
  }

  awkward = Set.of(query.awkward_notes(part))
  shown.map(each_sign => {
    :begins(at) = each_sign.role else return Cell { sign: each_sign.sign }
    sounding = limits.sounding_pitch(query.phrase.notes[at], part.passage.shift)
    mark = if awkward.has(at) { "!{at + 1}" } else { "" }
    Cell { sign: each_sign.sign, sounding: pitch.name(sounding), mark }
  })
}

fn part_cells(query: Query, written: [Written], part: Part) -> List<Cell> {
  (start, end) = positions_of_passage(written, part.passage)
  shown = written[start..end]
  before_breath = last_signs(shown, query.added_breaths(part))
  cells = with_added_breaths(cells_for(query, shown, part), before_breath)
  with_own_slurs(cells, earlier: written[..start])
}

// Returns where a player's signs start and end. The rest at a handover goes with the one who stops.
fn positions_of_passage(written: [Written], passage: Passage) -> (Size, Size) {
  start = if passage.from == 0 { 0 } else { position_of_note(written, passage.from) }
  (start, position_of_note(written, passage.to))
}

// The note after the last one is at the end.
fn position_of_note(written: [Written], at: Size) -> Size {
  written.find_where(each_sign => each_sign.role == :begins(at)) else written.size
}

// Puts a +v after the cell at each of these positions.
fn with_added_breaths(take cells: List<Cell>, positions: Set<Size>) -> List<Cell> {
  var marked = List<Cell>()
  for position, cell in take cells {
    marked.push(cell)
    if positions.has(position) { marked.push(Cell { sign: :breath, is_added: true }) }
  }

  marked
}

// Returns the position of the last sign of each of these notes, or of the ) that follows it.
fn last_signs(written: [Written], notes: [Size]) -> Set<Size> {
  var positions = Map<Size, Size>(), note = 0
  for position, each_sign in written {
    match each_sign.role {
      :begins(at) | :continues(at) => note = at
      :no_note => if each_sign.sign is not :slur_end { continue }
    }

    positions[note] = position
  }

  Set.of(notes.map(at => positions.get(at) else panic("the note is among these signs")))
}

// A slur may open just before a handover, and its ( belongs to the player who starts there. So this
// takes out one that's the next player's, and brings in one that the earlier signs leave open.
fn with_own_slurs(take cells: List<Cell>, earlier: [Written]) -> List<Cell> {
  if cells.find_last_where(cell => is_parenthesis(cell.sign)) is some(position)
      and cells[position].sign is :slur_start {
    cells.remove(position)
  }

  if earlier.last_where(each_sign => is_parenthesis(each_sign.sign))?.sign is some(:slur_start) {
    cells.insert(0, Cell { sign: :slur_start })
  }

  cells
}

fn is_parenthesis(sign: Sign) -> Bool { sign is :slur_start | :slur_end }

// A line ends at a bar line if it can, and always has at least one cell.
fn count_that_fit(cells: [Cell], width: Size) -> Size {
  var used = 0, count_to_last_bar: Size? = none
  for count, cell in cells {
    used += cell.width()
    if used > width and count > 0 { return count_to_last_bar else count }
    if cell.sign is :bar { count_to_last_bar = count + 1 }
  }

  cells.size
}

// This includes the space that follows it.
fn Cell.width(self) -> Size {
  var widest = 0
  for layer in Layer.all { widest = max(widest, @text(layer).char_count()) }
  widest + 1
}

fn Cell.run(self, layer: Layer) -> Run {
  style: Style = match layer {
    _ if not @mark.is_empty() => styles.awkward
    _ if @is_added => styles.added_breath
    :sounding => styles.muted
    else => styles.plain
  }

  Run { text: @text(layer).pad_end(@width()), style }
}

fn Cell.text(self, layer: Layer) -> Text {
  match (layer, @sign) {
    (:sounding, _) => @sounding
    (:marks, _) => @mark
    (_, :figure(figure)) => figure_text(figure, layer)
    (:digits, :dash) => "–"
    (:digits, :tie) => "⁀"
    (:digits, :breath) => if @is_added { "+v" } else { "v" }
    (:digits, :bar) => "│"
    (:digits, :slur_start) => "("
    (:digits, :slur_end) => ")"
    else => ""
  }
}

const beams: List<Text> = ["", "─", "═", "≡", "≣"]

fn figure_text(figure: Figure, layer: Layer) -> Text {
  accidental = figure.accidental.symbol
  digits =
    "{accidental}{figure.step}{"·".repeat(figure.dots)}{if figure.is_triplet { "³" } else { "" }}"
  indent = " ".repeat(accidental.size)
  match layer {
    :digits => digits
    :beams => beams[figure.halvings].repeat(digits.char_count())
    :dots_above if figure.octaves > 0 => indent + octave_dots(figure.octaves)
    :dots_below if figure.octaves < 0 => indent + octave_dots(-figure.octaves)
    else => ""
  }
}

fn octave_dots(count: Int) -> Text { ":".repeat(count / 2) + "·".repeat(count % 2) }
