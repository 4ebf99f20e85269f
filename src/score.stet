// Turns what was typed into a phrase, and remembers which signs belong to which note.
import ./phrase { Note, Phrase, Tempo, ticks_per_beat }
import ./pitch { Pitch }
import ./signs { Figure, Mistake, Sign, Typed }

// What a sign does to the note at an index of the phrase. Rests and bar lines have no note.
pub type Role = begins(Size) | continues(Size) | no_note

pub data Written { sign: Sign, role: Role }
pub data Score { written: List<Written>, phrase: Phrase }

// `now` is the tick that the signs so far have reached.
type Reader { key: Pitch, notes: List<Note> = [], now: Size = 0, open_tie_column: Int? = none }

const tie_rule = "~ ties two notes of the same pitch, as in 5~5_"

// `key` is the pitch of scale step 1.
pub fn parse(text: Str, key: Pitch, tempo: Tempo) -> Score {
  var reader = Reader { key }
  written = signs.parse(text).map(typed => Written { sign: typed.sign, role: reader.add(typed) })
  reader.refuse_open_tie()
  Score { written, phrase: Phrase { notes: reader.notes, tempo } }
}

fn Reader.add(edit self, typed: Typed) -> Role {
  column = typed.column
  match typed.sign {
    :figure(figure) => @add_figure(figure, column)
    :bar => :no_note
    :dash => {
      @refuse_open_tie()
      if @now == 0 or @has_just_breathed() {
        fail Mistake { column, message: "- goes after the note or rest that it lengthens" }
      }

      @lengthen(ticks_per_beat)
    }
    :tie => {
      @refuse_open_tie()
      at = @held_note() else fail Mistake { column, message: tie_rule }
      @open_tie_column = column
      :continues(at)
    }
    :breath => {
      @refuse_open_tie()
      at = @held_note() else fail Mistake { column, message: "v goes just after a note" }
      @notes[at].has_breath_mark = true
      :continues(at)
    }
  }
}

fn Reader.add_figure(edit self, figure: Figure, column: Int) -> Role {
  semitones = figure.semitones_above_key() else {
    @refuse_open_tie()
    @now += figure.ticks()
    return :no_note
  }

  sounding = Pitch.of(@key + semitones)
    else fail Mistake { column, message: "that note is outside C0 to B9" }
  if @open_tie_column is not none and @notes.last()?.pitch == sounding {
    @open_tie_column = none
    return @lengthen(figure.ticks())
  }

  @refuse_open_tie()
  @notes.push(Note { pitch: sounding, start: @now, end: @now + figure.ticks() })
  @now += figure.ticks()
  :begins(@notes.size - 1)
}

// Lengthens the note that's being held, or else the rest.
fn Reader.lengthen(edit self, ticks: Int) -> Role {
  held = @held_note()
  @now += ticks
  at = held else return :no_note
  @notes[at].end = @now
  :continues(at)
}

// Returns the index of the last note, unless a rest or a breath mark has ended it.
fn Reader.held_note(self) -> Size? {
  last = try @notes.last()
  if last.end == @now and not last.has_breath_mark { @notes.size - 1 } else { none }
}

fn Reader.has_just_breathed(self) -> Bool {
  @notes.last() is some(last) and last.end == @now and last.has_breath_mark
}

fn Reader.refuse_open_tie(self) {
  if @open_tie_column is some(column) { fail Mistake { column, message: tie_rule } }
}
