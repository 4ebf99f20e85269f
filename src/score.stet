// Turns what was typed into a phrase, and remembers which signs belong to which note.
import ./notation
import ./phrase { Note, Phrase, Tempo, ticks_per_beat }
import ./pitch { Pitch }
import ./signs { Figure, Mistake, Sign, Typed }

// What a sign does to the note at an index of the phrase. Rests, bar lines and the ends of a
// slur have no note.
pub type Role = begins(Size) | continues(Size) | no_note

pub data Written { sign: Sign, role: Role }
pub data Score { written: List<Written>, phrase: Phrase }

// `now` is the tick that the signs so far have reached.
type Reader {
  key: Pitch,
  notes: List<Note> = [],
  bar_lines: List<Size> = [],
  now: Size = 0,
  open_tie_column: Int? = none,
  open_slur: Slur? = none,
}

type Slur { column: Int, holds: Contents = :nothing }

// A dash is enough for a slur to hold a note, but the slur can't end until it has a digit.
type Contents = nothing | only_dashes | digit

fn Slur.add(edit self, sign: Sign) {
  if sign is :figure(_) { @holds = :digit }
  if sign is :dash and @holds is :nothing { @holds = :only_dashes }
}

const tie_rule = "~ ties two notes of the same pitch, as in 5~5_"

// `key` is the pitch of scale step 1.
pub fn parse(text: Str, key: Pitch, tempo: Tempo) -> Score {
  claim if succeeds {
    signs.parse(text) returns row and is_score_of(result, row, key) and result.phrase.tempo == tempo
  }

  claim succeeds == (signs.parse(text) returns row and notation.has_no_mistake(row, key))

  from_signs(signs.parse(text), key, tempo)
}

// The notes have the pitches, times, breath marks and slurs that the signs call for, and each is
// numbered at the digit that begins it. Each bar line is at the time where it was typed.
spec fn is_score_of(score: Score, row: [Typed], key: Int) -> Bool {
  notation.are_same(score.phrase.notes, notation.tones(row, key))
    and notation.are_bar_lines_of(score.phrase.bar_lines, row)
    and score.written.size == row.size
    and every at, written in score.written {
      is_written_after(row[..at], row[at].sign, written, key)
    }
}

spec fn is_written_after(before: [Typed], sign: Sign, written: Written, key: Int) -> Bool {
  written.sign == sign
    and if written.role is :begins(at) {
      notation.begins_note(before, sign) and at == notation.tones(before, key).size
    } else {
      not notation.begins_note(before, sign)
    }
}

// Whether the reader is in the state that these signs lead to.
spec fn Reader.has_read(self, row: [Typed]) -> Bool {
  last_sign = notation.last_sign(row)
  notation.are_same(@notes, notation.tones(row, @key))
    and notation.are_bar_lines_of(@bar_lines, row)
    and @now == notation.total_length(row)
    and (@now == 0) == (last_sign is none)
    and last_sign is not some(:bar | :slur_start | :slur_end)
    and (@open_tie_column is not none) == (last_sign is some(:tie))
    and (@open_slur is not none) == notation.is_in_slur(row)
    and (@open_slur is some(slur) and slur.holds is :digit) == notation.is_in_slur_after_digit(row)
    and @is_slurring() == notation.is_in_slur_after_sound(row)
    and match notation.last_pitch(row, @key) {
      some(pitch) => @notes.last() is some(last)
        and last.pitch == pitch
        and last.end == @now
        and last.has_breath_mark == (last_sign is some(:breath))
      none => last_sign is not some(:tie | :breath)
        and (@notes.last() is none or @notes[@notes.size - 1].end < @now)
    }
}

fn from_signs(row: [Typed], key: Pitch, tempo: Tempo) -> Score {
  claim if succeeds {
    is_score_of(result, row, key) and result.phrase.tempo == tempo
  }

  claim succeeds == notation.has_no_mistake(row, key)

  var reader = Reader { key }, written = List<Written>()
  for at, typed in row {
    // The reader's running state always agrees with what the specification finds by looking back.
    invariant reader.key == key and reader.has_read(row[..at])
    invariant every done in 0..at { notation.can_follow(row[..done], row[done].sign, key) }

    written.push(Written { sign: typed.sign, role: reader.add(typed, proof_only(row[..at])) })
  }

  reader.refuse_open_tie()
  if reader.open_slur is some(slur) {
    fail Mistake { column: slur.column, message: "this ( has no ) to end its slur" }
  }

  Score { written, phrase: Phrase { notes: reader.notes, tempo, bar_lines: reader.bar_lines } }
}

fn Reader.add(edit self, typed: Typed, before: ProofOnly<List<Typed>>) -> Role {
  proved require @has_read(before)
  claim @key == old @key
  claim succeeds == notation.can_follow(before, typed.sign, @key)
  claim if succeeds { @has_read(before + [typed]) }
  claim if succeeds {
    is_written_after(before, typed.sign, Written { sign: typed.sign, role: result }, @key)
  }

  prove (before + [typed])[..before.size] == before
  column = typed.column
  role: Role = match typed.sign {
    :figure(figure) => @add_figure(figure, column)
    :dash => @add_dash(column)
    :tie => @add_tie(column)
    :breath => @add_breath_mark(column)
    :bar => @add_bar_line()
    :slur_start => @start_slur(column)
    :slur_end => @end_slur(column)
  }

  if edit @open_slur is some(slur) { slur.add(typed.sign) }
  role
}

fn Reader.add_figure(edit self, figure: Figure, column: Int) -> Role {
  semitones = figure.semitones_above_key() else {
    @refuse_open_tie()
    @refuse_in_slur("a rest", column)
    @now += figure.ticks()
    return :no_note
  }

  sounding = Pitch.of(@key + semitones)
    else fail Mistake { column, message: "that note is outside C0 to B9" }
  if @open_tie_column is not none and @notes.last()?.pitch == sounding {
    @open_tie_column = none
    return @lengthen(figure.ticks())
  }

  @refuse_open_tie()
  @notes.push(Note {
    pitch: sounding,
    start: @now,
    end: @now + figure.ticks(),
    continues_slur: @is_slurring(),
  })

  @now += figure.ticks()
  :begins(@notes.size - 1)
}

fn Reader.add_dash(edit self, column: Int) -> Role {
  @refuse_open_tie()
  if @now == 0 or @has_just_breathed() {
    fail Mistake { column, message: "- goes after the note or rest that it lengthens" }
  }

  if @held_note() is none { @refuse_in_slur("a rest", column) }
  @lengthen(ticks_per_beat)
}

fn Reader.add_tie(edit self, column: Int) -> Role {
  @refuse_open_tie()
  at = @held_note() else fail Mistake { column, message: tie_rule }
  @open_tie_column = column
  :continues(at)
}

fn Reader.add_breath_mark(edit self, column: Int) -> Role {
  @refuse_open_tie()
  @refuse_in_slur("a breath mark", column)
  at = @held_note() else fail Mistake { column, message: "v goes just after a note" }
  @notes[at].has_breath_mark = true
  :continues(at)
}

fn Reader.add_bar_line(edit self) -> Role {
  @bar_lines.push(@now)
  :no_note
}

fn Reader.start_slur(edit self, column: Int) -> Role {
  @refuse_in_slur("another slur", column)
  @open_slur = Slur { column }
  :no_note
}

fn Reader.end_slur(edit self, column: Int) -> Role {
  slur = @open_slur else fail Mistake { column, message: "this ) has no ( to begin its slur" }
  if slur.holds is not :digit {
    fail Mistake { column: slur.column, message: "a slur goes around notes, as in (5 6)" }
  }

  @open_slur = none
  :no_note
}

// Lengthens the note that's being held, or else the rest.
fn Reader.lengthen(edit self, ticks: Int) -> Role {
  held = @held_note()
  @now += ticks
  at = held else return :no_note
  @notes[at].end = @now
  :continues(at)
}

// Returns the index of the last note, unless a rest or a breath mark has ended it.
fn Reader.held_note(self) -> Size? {
  last = try @notes.last()
  if last.end == @now and not last.has_breath_mark { @notes.size - 1 } else { none }
}

fn Reader.has_just_breathed(self) -> Bool {
  @notes.last() is some(last) and last.end == @now and last.has_breath_mark
}

fn Reader.refuse_open_tie(self) {
  if @open_tie_column is some(column) { fail Mistake { column, message: tie_rule } }
}

// Whether a slur holds the last note, and will hold the next.
fn Reader.is_slurring(self) -> Bool { @open_slur is some(slur) and slur.holds is not :nothing }

fn Reader.refuse_in_slur(self, what: Str, column: Int) {
  if @open_slur is not none { fail Mistake { column, message: "a slur can't hold {what}" } }
}
