// Chooses the breaths to add to one player's passage, and moves them back to bar lines.
import ./instrument { Instrument }
import ./limits { Passage }
import ./phrase { Phrase, ticks_per_beat }
import ./rules

// How many breaths are added after notes with under a beat of room, with under two, and with more.
// The smaller of two costs is heard less.
type Cost = (Int, Int, Int)

// A note that a breath could end with. The cost covers the breath that's taken after it and the
// best that can follow, as far as the composer's own next breath.
data BreathEnd { last: Size, cost: Cost = (0, 0, 0) }

// Returns the indexes of the notes that get a breath after them, in order, or none if no choice
// gives the player enough breath.
pub fn choose(player: Instrument, phrase: Phrase, passage: Passage) -> List<Size>? {
  require passage.to <= phrase.notes.size
  claim if result is some(added) {
    are_in_order(added) and are_enough(player, phrase, passage, added)
  }

  claim if is_playable_with_added_breaths(player, phrase, passage) { result is not none }

  if passage.from == passage.to { return [] }
  best_last = try best_last_notes(player, phrase, passage)
  var added = List<Size>(), first = passage.from
  while first < passage.to {
    // The breaths so far are enough for the notes so far.
    invariant every at in passage.from..first {
      rules.has_breath_with(player, phrase, passage.from, passage.to, at, added)
    }

    last = best_last[first]
    if last + 1 < passage.to and not limits.has_written_breath_after(player, phrase, last) {
      added.push(last)
    }

    prove every at in first..=last {
      rules.has_breath_with(player, phrase, passage.from, passage.to, at, added)
    } by {
      breath_covers_its_notes(player, phrase, passage, first, at, last, added)
    }

    first = last + 1
  }

  added
}

// For a breath that begins with each note of the passage, finds the note that it had best end with.
// It takes one pass, however many notes fit in a breath.
fn best_last_notes(player: Instrument, phrase: Phrase, passage: Passage) -> List<Size>? {
  require passage.from < passage.to <= phrase.notes.size
  claim if result is some(found) {
    found.size == passage.to and every first in passage.from..passage.to {
      may_end_breath(player, phrase, first, found[first], passage.to)
        and fits_in_one_breath(player, phrase, first, found[first], passage.to)
    }
  }

  claim if is_playable_with_added_breaths(player, phrase, passage) { result is not none }

  var best_last = List.filled(passage.to, Size(passage.to - 1))

  // These are the ends that could still be the best, from the latest to the earliest. None costs
  // less than the one before it, so the first that's in reach is the latest of the cheapest.
  var ends = Deque.of([BreathEnd { last: passage.to - 1 }])
  for first in reverse passage.from..passage.to {
    invariant every done in first..passage.to {
      may_end_breath(player, phrase, done, best_last[done], passage.to)
        and fits_in_one_breath(player, phrase, done, best_last[done], passage.to)
    }

    // The player may breathe after each of the ends, and after no note before the earliest.
    invariant every end in ends {
      may_end_breath(player, phrase, first - 1, end.last, passage.to)
    }

    invariant ends.last() is some(earliest) and every at in first - 1..earliest.last {
      not rules.can_breathe_after(player, phrase, at, is_added: true)
    }

    // If the passage can be played, the nearest end is in reach, so one is always left.
    spec is_playable = is_playable_with_added_breaths(player, phrase, passage)
    spec nearest = ends[ends.size - 1]

    while ends.first() is some(latest)
        and limits.outlasts_breath(
          player,
          phrase,
          first,
          latest.last,
          passage.to,
          adds_breaths: true,
        ) {
      invariant every end in ends { may_end_breath(player, phrase, first, end.last, passage.to) }
      invariant if is_playable { not ends.is_empty() }
      invariant ends.is_empty() or ends.last() == nearest

      ends.pop_front()
    }

    best = try ends.first()
    best_last[first] = best.last
    if first == passage.from { break }

    // The breath before this one would end with the note before.
    last = first - 1
    if limits.has_written_breath_after(player, phrase, last) {
      // The composer's own breath is always taken, so nothing beyond it matters to earlier notes.
      ends.clear()
      ends.push_back(BreathEnd { last })
    } else if limits.can_add_breath_after(player, phrase, last) {
      cost = with_breath(best.cost, room_of(phrase, last))
      while ends.last() is some(later) and later.cost > cost {
        invariant every end in ends { may_end_breath(player, phrase, first, end.last, passage.to) }

        ends.pop_back()
      }

      ends.push_back(BreathEnd { last, cost })
    }
  }

  best_last
}

// The ticks from the start of a note to the start of the next.
fn room_of(phrase: Phrase, at: Size) -> Int { phrase.notes[at + 1].start - phrase.notes[at].start }

// `room` is that of the note that the breath follows.
fn with_breath(cost: Cost, room: Int) -> Cost {
  (short, middling, long) = cost
  if room < ticks_per_beat { return (short + 1, middling, long) }
  if room < 2 * ticks_per_beat { (short, middling + 1, long) } else { (short, middling, long + 1) }
}

// Moves each chosen breath back to the line that begins its bar, if it may go there and the player
// can last from there to their next breath.
pub fn move_to_bar_lines(
  player: Instrument,
  phrase: Phrase,
  passage: Passage,
  chosen: [Size],
) -> List<Size> {
  proved require are_in_order(chosen) and are_enough(player, phrase, passage, chosen)
  claim are_in_order(result) and are_enough(player, phrase, passage, result)
  claim result.size == chosen.size
  claim every number, at in chosen {
    result[number] == at or rules.is_before_bar_of(phrase, at, result[number])
  }

  var added = copy chosen

  // This goes backward, since a breath that moves can let the one before it move too.
  for number, at in reverse chosen {
    invariant added.size == chosen.size and every left in 0..number { added[left] == chosen[left] }
    invariant are_in_order(added) and are_enough(player, phrase, passage, added)

    target = note_before_bar(phrase, at) else continue
    earliest = if number == 0 { passage.from } else { chosen[number - 1] + 1 }
    if target < earliest
        or room_of(phrase, target) < room_of(phrase, at)
        or phrase.notes[target + 1].continues_slur {
      continue
    }

    limit = added.get(number + 1) else passage.to - 1
    end = end_of_breath(player, phrase, at + 1, limit)
    if limits.outlasts_breath(player, phrase, target + 1, end, passage.to, adds_breaths: true) {
      continue
    }

    // The moved breath lasts until `end`, and the player breathes or stops there.
    spec before = added
    added[number] = target
    prove at < end <= limit < passage.to
    prove end + 1 == passage.to or rules.can_breathe_after(player, phrase, end, added.has(end))
    prove every last in passage.from..passage.to {
      rules.has_breath_with(player, phrase, passage.from, passage.to, last, added)
    } by {
      move_does_no_harm(player, phrase, passage, last, before, added, at, target, end)
    }
  }

  added
}

// For a breath after the note at `at`, returns the last note before the line that begins its bar.
// There's none if the breath is at a bar line already, or if that line is inside a note.
fn note_before_bar(phrase: Phrase, at: Size) -> Size? {
  claim if result is some(target) { rules.is_before_bar_of(phrase, at, target) }

  (notes, lines) = (phrase.notes, phrase.bar_lines)
  line = try lines[..lines.partition_point(line => line <= notes[at + 1].start)].last()
  before = try Size.of(notes.partition_point(note => note.start < line) - 1)
  if before < at and notes[before].end <= line { before } else { none }
}

// Returns the first note in `from..limit` that one of the composer's own breaths follows, or else
// `limit`.
fn end_of_breath(player: Instrument, phrase: Phrase, from: Size, limit: Size) -> Size {
  for at in from..limit {
    if limits.has_written_breath_after(player, phrase, at) { return at }
  }

  limit
}

spec fn is_playable_with_added_breaths(
  player: Instrument,
  phrase: Phrase,
  passage: Passage,
) -> Bool {
  (from, to) = (passage.from, passage.to)
  rules.is_within_limits(player, phrase, from, to, passage.shift, adds_breaths: true)
}

spec fn are_in_order(added: [Size]) -> Bool {
  every later in 0..added.size {
    every earlier in 0..later { added[earlier] < added[later] }
  }
}

// Whether each of these breaths leaves as much of its note as the player's speed asks.
spec fn leave_notes_long_enough(player: Instrument, phrase: Phrase, added: [Size]) -> Bool {
  every at in added {
    at + 1 < phrase.notes.size
      and rules.fits_note_and_breath(
        player,
        phrase.notes[at + 1].start - phrase.notes[at].start,
        phrase.tempo,
      )
  }
}

// Whether these breaths are allowed, can be taken, and are enough for the whole passage.
spec fn are_enough(player: Instrument, phrase: Phrase, passage: Passage, added: [Size]) -> Bool {
  rules.are_allowed_breaths(phrase, passage.from, passage.to, added)
    and leave_notes_long_enough(player, phrase, added)
    and every last in passage.from..passage.to {
      rules.has_breath_with(player, phrase, passage.from, passage.to, last, added)
    }
}

// Whether a breath that begins with the note at `first` may end with the one at `last`, in a
// passage that stops at `to`.
spec fn may_end_breath(player: Instrument, phrase: Phrase, first: Int, last: Int, to: Int) -> Bool {
  first <= last < to
    and (last + 1 == to or rules.can_breathe_after(player, phrase, last, is_added: true))
}

// Whether one breath is enough for the notes in `first..=last`. Another follows, unless the passage
// stops there.
spec fn fits_in_one_breath(
  player: Instrument,
  phrase: Phrase,
  first: Int,
  last: Int,
  to: Int,
) -> Bool {
  0 <= first <= last < to <= phrase.notes.size
    and not rules.runs_out(player, phrase, first, last, last + 1 < to)
}

proof fn breath_covers_its_notes(
  player: Instrument,
  phrase: Phrase,
  passage: Passage,
  first: Int,
  at: Int,
  last: Int,
  added: [Size],
) {
  require passage.from <= first <= at <= last
  require fits_in_one_breath(player, phrase, first, last, passage.to)
  require first == passage.from
    or rules.can_breathe_after(player, phrase, first - 1, added.has(first - 1))
  require last + 1 == passage.to or rules.can_breathe_after(player, phrase, last, added.has(last))
  claim rules.has_breath_with(player, phrase, passage.from, passage.to, at, added)

  prove every later in first..=at { phrase.notes[first].start <= phrase.notes[later].start }

  notes_are_in_order(phrase, at, last)
}

// The breath after `at` moves to `target`, and lasts from there until the one after `end`.
proof fn move_does_no_harm(
  player: Instrument,
  phrase: Phrase,
  passage: Passage,
  last: Int,
  before: [Size],
  after: [Size],
  at: Size,
  target: Size,
  end: Size,
) {
  require passage.from <= target < at < end < passage.to <= phrase.notes.size, last < passage.to
  require rules.has_breath_with(player, phrase, passage.from, passage.to, last, before)
  require after.has(target), every other in before { other == at or after.has(other) }
  require rules.can_breathe_after(player, phrase, target, is_added: true)
  require fits_in_one_breath(player, phrase, target + 1, end, passage.to)
  require end + 1 == passage.to or rules.can_breathe_after(player, phrase, end, after.has(end))
  claim rules.has_breath_with(player, phrase, passage.from, passage.to, last, after)

  prove every first in target + 1..=end {
    phrase.notes[target + 1].start <= phrase.notes[first].start
  }

  if 0 <= last <= end { notes_are_in_order(phrase, last, end) }
}

proof fn notes_are_in_order(phrase: Phrase, first: Int, last: Int) {
  require 0 <= first <= last < phrase.notes.size
  claim phrase.notes[first].start <= phrase.notes[last].start
    and phrase.notes[first].end <= phrase.notes[last].end

  if first < last { notes_are_in_order(phrase, first, last - 1) }
}
