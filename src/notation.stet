// What a row of signs means, as README.md gives it. Only claims use this module, and it shares no
// logic with the reader that it judges. Lengths are in ticks, of which a beat has 192.
import ./phrase { Note }
import ./signs { Figure, Sign, Typed }

// A note, as the signs call for it.
pub spec data Tone { pitch: Int, start: Int, end: Int, has_breath_mark: Bool, continues_slur: Bool }

// Returns none for a rest.
pub spec fn pitch_of(figure: Figure, key: Int) -> Int? {
  natural = match figure.step {
    1 => 0
    2 => 2
    3 => 4
    4 => 5
    5 => 7
    6 => 9
    7 => 11
    else => return none
  }

  accidental = match figure.accidental {
    :natural => 0
    :sharp => 1
    :flat => -1
  }

  key + natural + accidental + 12 * figure.octaves
}

pub spec fn figure_length(figure: Figure) -> Int {
  opaque

  claim result > 0

  plain = [192, 96, 48, 24, 12][figure.halvings]
  dotted = [plain, plain * 3 / 2, plain * 7 / 4][figure.dots]
  if figure.is_triplet { dotted * 2 / 3 } else { dotted }
}

pub spec fn length_of(sign: Sign) -> Int {
  match sign {
    :figure(figure) => figure_length(figure)
    :dash => 192
    :tie | :breath | :bar | :slur_start | :slur_end => 0
  }
}

pub spec fn total_length(row: [Typed]) -> Int { row.sum(typed => length_of(typed.sign)) }

// Bar lines and slurs change no pitch or length, so this looks past them.
pub spec fn last_sign(row: [Typed]) -> Sign? {
  last = row.last() else return none
  if last.sign is :bar | :slur_start | :slur_end {
    last_sign(row[..row.size - 1])
  } else {
    last.sign
  }
}

// The pitch of the last digit, or none if that's a rest or there isn't one.
pub spec fn last_pitch(row: [Typed], key: Int) -> Int? {
  last = row.last() else return none
  if last.sign is :figure(figure) {
    pitch_of(figure, key)
  } else {
    last_pitch(row[..row.size - 1], key)
  }
}

// Whether the row ends between a slur's parentheses.
pub spec fn is_in_slur(row: [Typed]) -> Bool {
  last = row.last() else return false
  match last.sign {
    :slur_start => true
    :slur_end => false
    else => is_in_slur(row[..row.size - 1])
  }
}

// Whether the row ends inside a slur that already holds a digit.
pub spec fn is_in_slur_after_digit(row: [Typed]) -> Bool {
  last = row.last() else return false
  match last.sign {
    :slur_start | :slur_end => false
    :figure(_) => is_in_slur(row)
    else => is_in_slur_after_digit(row[..row.size - 1])
  }
}

// Whether the row ends inside a slur that already holds some of a note's time.
pub spec fn is_in_slur_after_sound(row: [Typed]) -> Bool {
  last = row.last() else return false
  if last.sign is :slur_start | :slur_end { return false }
  if length_of(last.sign) > 0 {
    is_in_slur(row)
  } else {
    is_in_slur_after_sound(row[..row.size - 1])
  }
}

pub spec fn can_follow(before: [Typed], sign: Sign, key: Int) -> Bool {
  is_after_time = last_sign(before) is some(:figure(_) | :dash)
  is_tied = last_sign(before) is some(:tie)
  match sign {
    :figure(figure) => match pitch_of(figure, key) {
      some(pitch) => 0 <= pitch <= 119 and (not is_tied or last_pitch(before, key) == pitch)
      none => not is_tied and not is_in_slur(before)
    }
    :dash => is_after_time and (last_pitch(before, key) is not none or not is_in_slur(before))
    :tie => is_after_time and last_pitch(before, key) is not none
    :breath => is_after_time and last_pitch(before, key) is not none and not is_in_slur(before)
    :bar => true
    :slur_start => not is_in_slur(before)
    :slur_end => is_in_slur_after_digit(before)
  }
}

pub spec fn has_no_mistake(row: [Typed], key: Int) -> Bool {
  (every at in 0..row.size { can_follow(row[..at], row[at].sign, key) })
    and last_sign(row) is not some(:tie)
    and not is_in_slur(row)
}

// Every digit but a rest begins a note, unless it's tied to the one before.
pub spec fn begins_note(before: [Typed], sign: Sign) -> Bool {
  sign is :figure(figure) and figure.step != 0 and last_sign(before) is not some(:tie)
}

// The notes of a row that has no mistake.
pub spec fn tones(row: [Typed], key: Int) -> [Tone] {
  last = row.last() else return []
  before = row[..row.size - 1]
  earlier = tones(before, key)
  pitch = last_pitch(row, key) else return earlier
  end = total_length(row)
  if begins_note(before, last.sign) {
    return earlier + [
      Tone {
        pitch,
        start: total_length(before),
        end,
        has_breath_mark: false,
        continues_slur: is_in_slur_after_sound(before),
      },
    ]
  }

  // Until the next digit, each sign belongs to the note that has begun.
  held = earlier.last() else return earlier
  earlier.with_item_at(earlier.size - 1, Tone {
    ..held,
    end,
    has_breath_mark: last_sign(row) is some(:breath),
  })
}

pub spec fn are_same(notes: [Note], called_for: [Tone]) -> Bool {
  notes.size == called_for.size and every at, note in notes {
    note.pitch == called_for[at].pitch
      and note.start == called_for[at].start
      and note.end == called_for[at].end
      and note.has_breath_mark == called_for[at].has_breath_mark
      and note.continues_slur == called_for[at].continues_slur
  }
}

// The time of each bar line.
pub spec fn bar_times(row: [Typed]) -> [Int] {
  last = row.last() else return []
  earlier = bar_times(row[..row.size - 1])
  if last.sign is :bar { earlier + [total_length(row)] } else { earlier }
}

pub spec fn are_bar_lines_of(lines: [Size], row: [Typed]) -> Bool {
  lines.size == bar_times(row).size and every at, line in lines { line == bar_times(row)[at] }
}
