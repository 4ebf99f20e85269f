// Chooses the breaths to add to one player's passage, and moves them back to bar lines.
import ./instrument { Instrument }
import ./limits { Passage }
import ./phrase { Phrase, ticks_per_beat }
import ./rules

// How many breaths are added after notes with under a beat of room, with under two, and with more.
// The smaller of two costs is heard less.
type Cost = (Int, Int, Int)

// A place to breathe, just before the note at `at`. The cost covers that breath and the best that
// can follow it, as far as the composer's own next breath.
data Stop { at: Size, cost: Cost = (0, 0, 0) }

// Returns the indexes of the notes that get a breath after them, in order, or none if no choice
// gives the player enough breath.
pub fn choose(player: Instrument, phrase: Phrase, passage: Passage) -> List<Size>? {
  require passage.to <= phrase.notes.size
  claim if result is some(added) {
    are_in_order(added) and are_enough(player, phrase, passage, added)
  }

  claim if rules.is_within_limits(player, phrase, passage.from, passage.to, passage.shift, true) {
    result is not none
  }

  next_breath = try best_next_breaths(player, phrase, passage)
  var added = List<Size>(), at = passage.from
  while at < passage.to {
    // The breaths so far are enough for the notes so far.
    invariant every last in passage.from..at {
      rules.has_breath_with(player, phrase, passage.from, passage.to, last, added)
    }

    spec (start, before) = (at, added)
    at = next_breath[at]
    if at < passage.to and not limits.can_breathe_before(player, phrase, at, false) {
      added.push(at - 1)
    }

    prove every last in passage.from..start {
      rules.has_breath_with(player, phrase, passage.from, passage.to, last, added)
    } by {
      more_breaths_do_no_harm(player, phrase, passage, last, before, added)
    }

    prove every last in start..at {
      rules.has_breath_with(player, phrase, passage.from, passage.to, last, added)
    } by {
      breath_covers_its_notes(player, phrase, passage, start, last, at, added)
    }
  }

  added
}

// For a breath that begins with each note of the passage, finds the note that had best begin the
// next one, or else the passage's end. It takes one pass, however many notes fit in a breath.
fn best_next_breaths(player: Instrument, phrase: Phrase, passage: Passage) -> List<Size>? {
  require passage.to <= phrase.notes.size
  claim if result is some(next) {
    next.size == passage.to and every at in passage.from..passage.to {
      is_stop(player, phrase, at, next[at], passage.to)
        and fits(player, phrase, at, next[at], passage.to)
    }
  }

  claim if rules.is_within_limits(player, phrase, passage.from, passage.to, passage.shift, true) {
    result is not none
  }

  var next_breath = List.filled(passage.to, passage.to)

  // These are the stops that could still be the best, from the latest to the earliest. None costs
  // less than the one before it, so the first that's in reach is the latest of the cheapest.
  var stops = Deque.of([Stop { at: passage.to }])
  for at in reverse passage.from..passage.to {
    invariant every done in at..passage.to {
      is_stop(player, phrase, done, next_breath[done], passage.to)
        and fits(player, phrase, done, next_breath[done], passage.to)
    }

    invariant every stop in stops { is_stop(player, phrase, at - 1, stop.at, passage.to) }
    invariant stops.last() is some(earliest) and every between in at..earliest.at {
      not rules.can_breathe_before(player, phrase, between, true)
    }

    // If the passage can be played, the nearest stop is in reach, so one is always left.
    spec is_playable =
      rules.is_within_limits(player, phrase, passage.from, passage.to, passage.shift, true)
    spec nearest = stops[stops.size - 1]

    while stops.first() is some(latest)
        and limits.outlasts_breath(
          player,
          phrase,
          at,
          latest.at - 1,
          then_breathes: latest.at < passage.to,
        ) {
      invariant every stop in stops { is_stop(player, phrase, at, stop.at, passage.to) }
      invariant if is_playable { not stops.is_empty() }
      invariant stops.is_empty() or stops.last() == nearest

      stops.pop_front()
    }

    best = try stops.first()
    next_breath[at] = best.at
    if at == passage.from { break }

    if limits.can_breathe_before(player, phrase, at, false) {
      // The composer's own breath is always taken, so nothing beyond it matters to earlier notes.
      stops.clear()
      stops.push_back(Stop { at })
    } else if limits.can_breathe_before(player, phrase, at, true) {
      cost = with_breath(best.cost, room_of(phrase, at - 1))
      while stops.last() is some(later) and later.cost > cost {
        invariant every stop in stops { is_stop(player, phrase, at, stop.at, passage.to) }

        stops.pop_back()
      }

      stops.push_back(Stop { at, cost })
    }
  }

  next_breath
}

// The ticks from the start of a note to the start of the next.
fn room_of(phrase: Phrase, at: Size) -> Int { phrase.notes[at + 1].start - phrase.notes[at].start }

// `room` is that of the note that the breath follows.
fn with_breath(cost: Cost, room: Int) -> Cost {
  (short, middling, long) = cost
  if room < ticks_per_beat { return (short + 1, middling, long) }
  if room < 2 * ticks_per_beat { (short, middling + 1, long) } else { (short, middling, long + 1) }
}

// Moves each chosen breath back to the line that begins its bar, if it may go there and the player
// can last from there to their next breath.
pub fn move_to_bar_lines(
  player: Instrument,
  phrase: Phrase,
  passage: Passage,
  chosen: [Size],
) -> List<Size> {
  proved require are_in_order(chosen) and are_enough(player, phrase, passage, chosen)
  claim are_in_order(result) and are_enough(player, phrase, passage, result)
  claim result.size == chosen.size
  claim every number, at in chosen {
    result[number] == at or rules.is_before_bar_of(phrase, at, result[number])
  }

  var added = copy chosen

  // This goes backward, since a breath that moves can let the one before it move too.
  for number, at in reverse chosen {
    invariant added.size == chosen.size and every left in 0..number { added[left] == chosen[left] }
    invariant are_in_order(added) and are_enough(player, phrase, passage, added)

    target = note_before_bar(phrase, at) else continue
    earliest = if number == 0 { passage.from } else { chosen[number - 1] + 1 }
    if target < earliest
        or room_of(phrase, target) < room_of(phrase, at)
        or phrase.notes[target + 1].continues_slur {
      continue
    }

    limit = added.get(number + 1) else passage.to - 1
    end = end_of_breath(player, phrase, at + 1, limit)
    if limits.outlasts_breath(
      player,
      phrase,
      target + 1,
      end,
      then_breathes: end + 1 < passage.to,
    ) {
      continue
    }

    // The moved breath lasts until `end`, and the player breathes or stops there.
    spec before = added
    added[number] = target
    prove at < end <= limit < passage.to
    prove fits(player, phrase, target + 1, end + 1, passage.to)
    prove end + 1 == passage.to or rules.can_breathe_before(player, phrase, end + 1, added.has(end))
    prove every last in passage.from..passage.to {
      rules.has_breath_with(player, phrase, passage.from, passage.to, last, added)
    } by {
      move_does_no_harm(player, phrase, passage, last, before, added, at, target, end)
    }
  }

  added
}

// For a breath after the note at `at`, returns the last note before the line that begins its bar.
// There's none if the breath is at a bar line already, or if that line is inside a note.
fn note_before_bar(phrase: Phrase, at: Size) -> Size? {
  claim if result is some(target) { rules.is_before_bar_of(phrase, at, target) }

  (notes, lines) = (phrase.notes, phrase.bar_lines)
  line = try lines[..lines.partition_point(line => line <= notes[at + 1].start)].last()
  before = try Size.of(notes.partition_point(note => note.start < line) - 1)
  if before < at and notes[before].end <= line { before } else { none }
}

// Returns the first note in `from..limit` that one of the composer's own breaths follows, or else
// `limit`.
fn end_of_breath(player: Instrument, phrase: Phrase, from: Size, limit: Size) -> Size {
  for at in from..limit {
    if limits.can_breathe_before(player, phrase, at + 1, false) { return at }
  }

  limit
}

spec fn are_in_order(added: [Size]) -> Bool {
  every later in 0..added.size {
    every earlier in 0..later { added[earlier] < added[later] }
  }
}

// Whether each of these breaths leaves its note long enough.
spec fn have_time(player: Instrument, phrase: Phrase, added: [Size]) -> Bool {
  every at in added {
    at + 1 < phrase.notes.size
      and rules.fits_note_and_breath(
        player,
        phrase.notes[at + 1].start - phrase.notes[at].start,
        phrase.tempo,
      )
  }
}

// Whether these breaths are allowed, can be taken, and are enough for the whole passage.
spec fn are_enough(player: Instrument, phrase: Phrase, passage: Passage, added: [Size]) -> Bool {
  rules.are_allowed_breaths(phrase, passage.from, passage.to, added)
    and have_time(player, phrase, added)
    and every last in passage.from..passage.to {
      rules.has_breath_with(player, phrase, passage.from, passage.to, last, added)
    }
}

// Whether a breath that begins with the note at `start` may stop before the one at `stop`.
spec fn is_stop(player: Instrument, phrase: Phrase, start: Int, stop: Int, end: Int) -> Bool {
  start < stop <= end and (stop == end or rules.can_breathe_before(player, phrase, stop, true))
}

// Whether one breath is enough for the notes in `start..stop`. Another follows, unless that's
// `end`.
spec fn fits(player: Instrument, phrase: Phrase, start: Int, stop: Int, end: Int) -> Bool {
  0 <= start < stop <= end <= phrase.notes.size
    and not rules.runs_out(player, phrase, start, stop - 1, stop < end)
}

proof fn more_breaths_do_no_harm(
  player: Instrument,
  phrase: Phrase,
  passage: Passage,
  last: Int,
  fewer: [Size],
  more: [Size],
) {
  require rules.has_breath_with(player, phrase, passage.from, passage.to, last, fewer),
    every at in fewer { more.has(at) }
  claim rules.has_breath_with(player, phrase, passage.from, passage.to, last, more)
}

proof fn breath_covers_its_notes(
  player: Instrument,
  phrase: Phrase,
  passage: Passage,
  start: Int,
  last: Int,
  stop: Int,
  added: [Size],
) {
  require passage.from <= start <= last < stop, fits(player, phrase, start, stop, passage.to)
  require start == passage.from
    or rules.can_breathe_before(player, phrase, start, added.has(start - 1))
  require stop == passage.to or rules.can_breathe_before(player, phrase, stop, added.has(stop - 1))
  claim rules.has_breath_with(player, phrase, passage.from, passage.to, last, added)

  prove every first in start..=last { phrase.notes[start].start <= phrase.notes[first].start }

  notes_are_in_order(phrase, last, stop - 1)
}

// The breath after `at` moves to `target`, and lasts from there until the one after `end`.
proof fn move_does_no_harm(
  player: Instrument,
  phrase: Phrase,
  passage: Passage,
  last: Int,
  before: [Size],
  after: [Size],
  at: Size,
  target: Size,
  end: Size,
) {
  require passage.from <= target < at < end < passage.to <= phrase.notes.size, last < passage.to
  require rules.has_breath_with(player, phrase, passage.from, passage.to, last, before)
  require after.has(target), every other in before { other == at or after.has(other) }
  require rules.can_breathe_before(player, phrase, target + 1, true)
  require fits(player, phrase, target + 1, end + 1, passage.to)
  require end + 1 == passage.to or rules.can_breathe_before(player, phrase, end + 1, after.has(end))
  claim rules.has_breath_with(player, phrase, passage.from, passage.to, last, after)

  prove every first in target + 1..=end {
    phrase.notes[target + 1].start <= phrase.notes[first].start
  }

  if 0 <= last <= end { notes_are_in_order(phrase, last, end) }
}

proof fn notes_are_in_order(phrase: Phrase, first: Int, last: Int) {
  require 0 <= first <= last < phrase.notes.size
  claim phrase.notes[first].start <= phrase.notes[last].start
    and phrase.notes[first].end <= phrase.notes[last].end

  if first < last { notes_are_in_order(phrase, first, last - 1) }
}
