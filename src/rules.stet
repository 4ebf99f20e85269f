// What it means for a passage to be within an instrument's limits. Only claims use this module, and
// it shares no logic with the code that it judges.
import ./instrument { Amount, Instrument, Thousandths }
import ./phrase { Note, Phrase }
import ./query { Arrangement, Pair, Part, Query }

pub spec fn is_sound(query: Query, arrangement: Arrangement) -> Bool {
  match arrangement {
    :solo(part) => is_solo(query, part)
    :shared(pair) => is_shared(query, pair)
  }
}

pub spec fn can_anyone_manage_alone(query: Query) -> Bool {
  any player in 0..query.orchestra.size {
    any shift: Int { can_take(query, player, 0, query.phrase.notes.size, shift) }
  }
}

pub spec fn is_playable(query: Query, part: Part) -> Bool {
  can_take(query, part.player, part.passage.from, part.passage.to, part.passage.shift)
}

pub spec fn can_take(query: Query, player: Int, from: Int, to: Int, shift: Int) -> Bool {
  0 <= player < query.orchestra.size
    and -query.max_shift <= shift <= query.max_shift
    and is_within_limits(query.orchestra[player], query.phrase, from, to, shift, query.adds_breaths)
}

pub spec fn is_solo(query: Query, part: Part) -> Bool {
  part.passage.from == 0 and part.passage.to == query.phrase.notes.size and is_playable(query, part)
}

pub spec fn is_shared(query: Query, pair: Pair) -> Bool {
  (first, second) = (pair.first.passage, pair.second.passage)
  first.from == 0
    and first.to == second.from
    and second.to == query.phrase.notes.size
    and follows_rest(query.phrase, second.from)
    and are_two_people(query, pair.first.player, pair.second.player)
    and is_playable(query, pair.first)
    and is_playable(query, pair.second)
}

// Whether some shifts let the first player hand over to the second just before the note at `at`.
pub spec fn can_share(query: Query, first: Int, second: Int, at: Int) -> Bool {
  follows_rest(query.phrase, at)
    and are_two_people(query, first, second)
    and (any shift: Int { can_take(query, first, 0, at, shift) })
    and (any shift: Int { can_take(query, second, at, query.phrase.notes.size, shift) })
}

// Whether these two players are among the pairs, if there's any way for them to share the phrase.
pub spec fn offers_if_possible(query: Query, pairs: [Pair], first: Int, second: Int) -> Bool {
  (every at: Int { not can_share(query, first, second, at) })
    or any pair in pairs { pair.first.player == first and pair.second.player == second }
}

// A smaller shift is better than a larger one, and going up is better than going as far down.
pub spec fn is_as_near(shift: Int, other: Int) -> Bool {
  shift.abs() < other.abs() or shift == other.abs() or shift == other
}

// Whether no better shift would let this player take these notes.
pub spec fn has_nearest_shift(query: Query, part: Part) -> Bool {
  every other: Int {
    if can_take(query, part.player, part.passage.from, part.passage.to, other) {
      is_as_near(part.passage.shift, other)
    }
  }
}

// Whether this is one of the ways for these two to share the phrase, of which a rest has one at
// most.
pub spec fn is_handover(query: Query, pair: Pair, first: Int, second: Int) -> Bool {
  pair.first.player == first
    and pair.second.player == second
    and is_shared(query, pair)
    and has_nearest_shift(query, pair.first)
    and has_nearest_shift(query, pair.second)
}

pub spec fn has_nearest_shifts(query: Query, arrangement: Arrangement) -> Bool {
  match arrangement {
    :solo(part) => has_nearest_shift(query, part)
    :shared(pair) => has_nearest_shift(query, pair.first) and has_nearest_shift(query, pair.second)
  }
}

// Whether `other` is a way for the chosen players to play the phrase: a soloist at any octave, or a
// pair at any rest.
pub spec fn is_alternative(query: Query, chosen: Arrangement, other: Arrangement) -> Bool {
  match (chosen, other) {
    (:solo(part), :solo(moved)) => moved.player == part.player and is_solo(query, moved)
    (:shared(pair), :shared(moved)) =>
      is_handover(query, moved, pair.first.player, pair.second.player)
    else => false
  }
}

pub spec fn pair_shifting(pair: Pair) -> Int {
  pair.first.passage.shift.abs() + pair.second.passage.shift.abs()
}

// How many notes the busier of the two plays.
pub spec fn longer_part(pair: Pair) -> Int {
  max(
    pair.first.passage.to - pair.first.passage.from,
    pair.second.passage.to - pair.second.passage.from,
  )
}

// The better handover needs less shifting, or else is more even, or else is earlier.
pub spec fn is_as_good(pair: Pair, other: Pair) -> Bool {
  if pair_shifting(pair) != pair_shifting(other) {
    return pair_shifting(pair) < pair_shifting(other)
  }

  if longer_part(pair) != longer_part(other) { return longer_part(pair) < longer_part(other) }
  pair.first.passage.to <= other.first.passage.to
}

// Whether the same two players have no better way to share the phrase, at any rest and any shifts.
pub spec fn has_best_handover(query: Query, pair: Pair) -> Bool {
  every other: Pair {
    if other.first.player == pair.first.player
        and other.second.player == pair.second.player
        and is_shared(query, other) {
      is_as_good(pair, other)
    }
  }
}

pub spec fn shifting(arrangement: Arrangement) -> Int {
  match arrangement {
    :solo(part) => part.passage.shift.abs()
    :shared(pair) => pair_shifting(pair)
  }
}

pub spec fn awkward_count(
  player: Instrument,
  phrase: Phrase,
  from: Int,
  to: Int,
  shift: Int,
) -> Int {
  range_list(from, to)
    .count(at => phrase.notes.get(at) is some(note) and player.awkward.has(note.pitch + 12 * shift))
}

pub spec fn part_awkwardness(query: Query, part: Part) -> Int {
  player = query.orchestra.get(part.player) else return 0
  awkward_count(player, query.phrase, part.passage.from, part.passage.to, part.passage.shift)
}

pub spec fn awkwardness(query: Query, arrangement: Arrangement) -> Int {
  match arrangement {
    :solo(part) => part_awkwardness(query, part)
    :shared(pair) => part_awkwardness(query, pair.first) + part_awkwardness(query, pair.second)
  }
}

pub spec fn is_pair_earlier_in_file(pair: Pair, other: Pair) -> Bool {
  pair.first.player < other.first.player
    or (pair.first.player == other.first.player and pair.second.player < other.second.player)
}

pub spec fn is_earlier_in_file(arrangement: Arrangement, other: Arrangement) -> Bool {
  match (arrangement, other) {
    (:solo(part), :solo(other_part)) => part.player < other_part.player
    (:shared(pair), :shared(other_pair)) => is_pair_earlier_in_file(pair, other_pair)
    else => false
  }
}

// The list puts the least shifted first, then the least awkward, then the one with the fewest added
// breaths, and then follows the file.
pub spec fn goes_above(
  query: Query,
  upper: Arrangement,
  lower: Arrangement,
  upper_breaths: Int,
  lower_breaths: Int,
) -> Bool {
  if shifting(upper) != shifting(lower) { return shifting(upper) < shifting(lower) }
  if awkwardness(query, upper) != awkwardness(query, lower) {
    return awkwardness(query, upper) < awkwardness(query, lower)
  }

  if upper_breaths != lower_breaths { return upper_breaths < lower_breaths }
  is_earlier_in_file(upper, lower)
}

pub spec fn follows_rest(phrase: Phrase, at: Int) -> Bool {
  0 < at < phrase.notes.size and phrase.notes[at - 1].end < phrase.notes[at].start
}

pub spec fn are_two_people(query: Query, first: Int, second: Int) -> Bool {
  first != second or (0 <= first < query.orchestra.size and query.orchestra[first].players >= 2)
}

pub spec fn has_note(part: Part, at: Int) -> Bool { part.passage.from <= at < part.passage.to }

// This covers the notes in `from..to`, all moved by the same number of octaves. With
// `adds_breaths`, a breath is added wherever a slur doesn't forbid it.
pub spec fn is_within_limits(
  player: Instrument,
  phrase: Phrase,
  from: Int,
  to: Int,
  shift: Int,
  adds_breaths: Bool,
) -> Bool {
  has_notes_and_moves(player, phrase, from, to, shift)
    and (every last in from..to { has_breath_for(player, phrase, from, to, last, adds_breaths) })
}

// Whether the note at `at` is within the limits, as one of those in `from..to`.
pub spec fn can_play_note(
  player: Instrument,
  phrase: Phrase,
  from: Int,
  to: Int,
  at: Int,
  shift: Int,
  adds_breaths: Bool,
) -> Bool {
  0 <= from <= at < to <= phrase.notes.size
    and has_pitch(player, phrase.notes[at].pitch + 12 * shift)
    and (at == from
      or can_move(player, phrase.tempo, phrase.notes[at - 1], phrase.notes[at], shift))
    and has_breath_for(player, phrase, from, to, at, adds_breaths)
}

// This covers every limit but breath.
pub spec fn has_notes_and_moves(
  player: Instrument,
  phrase: Phrase,
  from: Int,
  to: Int,
  shift: Int,
) -> Bool {
  0 <= from <= to <= phrase.notes.size
    and (every at in from..to { has_pitch(player, phrase.notes[at].pitch + 12 * shift) })
    and (every at in from + 1..to {
      can_move(player, phrase.tempo, phrase.notes[at - 1], phrase.notes[at], shift)
    })
}

pub spec fn has_pitch(player: Instrument, pitch: Int) -> Bool {
  player.lowest <= pitch <= player.highest and not player.missing.has(pitch)
}

pub spec fn can_move(
  player: Instrument,
  tempo: Int,
  first: Note,
  second: Note,
  shift: Int,
) -> Bool {
  is_awkward =
    player.awkward.has(first.pitch + 12 * shift) or player.awkward.has(second.pitch + 12 * shift)
  is_within_speed(player.speed, second.start - first.start, tempo)
    and (not is_awkward or is_within_speed(player.awkward_speed, second.start - first.start, tempo))
    and can_leap(player, tempo, first, second)
}

// A minute has 192 * tempo ticks, and an Amount's units are thousandths.
pub spec fn is_within_speed(limit: Amount?, ticks_apart: Int, tempo: Int) -> Bool {
  if limit is some(per_second) {
    192 * tempo * 1000 <= per_second.units * 60 * ticks_apart
  } else {
    true
  }
}

pub spec fn is_longer(ticks: Int, tempo: Int, seconds: Thousandths) -> Bool {
  ticks * 60 * 1000 > seconds.units * 192 * tempo
}

pub spec fn is_long_enough_rest(ticks: Int, tempo: Int, seconds: Amount) -> Bool {
  ticks > 0 and ticks * 60 * 1000 >= seconds.units * 192 * tempo
}

pub spec fn can_leap(player: Instrument, tempo: Int, first: Note, second: Note) -> Bool {
  widest = player.leap else return true
  -widest <= second.pitch - first.pitch <= widest
    or (player.reset is some(reset) and is_long_enough_rest(second.start - first.end, tempo, reset))
}

// A breath mark lets the player take the time from the note before it, and so does an added breath.
pub spec fn can_breathe_between(
  player: Instrument,
  tempo: Int,
  first: Note,
  second: Note,
  adds_breaths: Bool,
) -> Bool {
  is_marked = first.has_breath_mark or (adds_breaths and not second.continues_slur)
  is_long_enough_rest(second.start - first.end, tempo, player.inhale)
    or (is_marked and fits_note_and_breath(player, second.start - first.start, tempo))
}

// Whether the ticks, less `inhale`, last for at least the shortest note that `speed` allows.
pub spec fn fits_note_and_breath(player: Instrument, ticks: Int, tempo: Int) -> Bool {
  per_second = player.speed else return is_longer(ticks, tempo, player.inhale)

  // This is ticks * 60 / (192 * tempo) >= inhale + 1 / speed, multiplied out.
  ticks * 60 * 1000 * per_second.units
    >= (player.inhale.units * per_second.units + 1000 * 1000) * 192 * tempo
}

// `is_added` says whether a breath is added after the note at `at`, unless a slur forbids it.
pub spec fn can_breathe_after(player: Instrument, phrase: Phrase, at: Int, is_added: Bool) -> Bool {
  0 <= at < phrase.notes.size - 1
    and can_breathe_between(player, phrase.tempo, phrase.notes[at], phrase.notes[at + 1], is_added)
}

// Whether the player is still playing the note at `last` when a breath that began with the one at
// `first` runs out. If they breathe after it, they stop at its end or `inhale` before the next note
// starts, whichever comes first.
pub spec fn runs_out(
  player: Instrument,
  phrase: Phrase,
  first: Int,
  last: Int,
  then_breathes: Bool,
) -> Bool {
  longest = player.breath else return false
  notes = phrase.notes
  0 <= first <= last < notes.size
    and is_longer(notes[last].end - notes[first].start, phrase.tempo, longest)
    and if then_breathes and last + 1 < notes.size {
      is_longer(notes[last + 1].start - notes[first].start, phrase.tempo, longest + player.inhale)
    }
}

// Any stretch of `from..to` that ends with the note at `last`, and is too long for one breath, has
// a place to breathe inside it. Nobody breathes after the last note of their passage.
pub spec fn has_breath_for(
  player: Instrument,
  phrase: Phrase,
  from: Int,
  to: Int,
  last: Int,
  adds_breaths: Bool,
) -> Bool {
  then_breathes = last + 1 < to and can_breathe_after(player, phrase, last, adds_breaths)
  0 <= from <= last < phrase.notes.size and every first in from..=last {
    if runs_out(player, phrase, first, last, then_breathes) {
      any at in first..last { can_breathe_after(player, phrase, at, adds_breaths) }
    }
  }
}

// Whether the player can take these notes on the composer's breaths, and those that are added after
// the notes in `added`.
pub spec fn can_take_with(
  query: Query,
  player: Int,
  from: Int,
  to: Int,
  shift: Int,
  added: [Size],
) -> Bool {
  0 <= player < query.orchestra.size
    and -query.max_shift <= shift <= query.max_shift
    and (query.adds_breaths or added.is_empty())
    and has_notes_and_moves(query.orchestra[player], query.phrase, from, to, shift)
    and are_allowed_breaths(query.phrase, from, to, added)
    and every last in from..to {
      has_breath_with(query.orchestra[player], query.phrase, from, to, last, added)
    }
}

// Each goes between two notes of the passage, which no slur joins.
pub spec fn are_allowed_breaths(phrase: Phrase, from: Int, to: Int, added: [Size]) -> Bool {
  to <= phrase.notes.size and every at in added {
    from <= at < to - 1 and not phrase.notes[at + 1].continues_slur
  }
}

// Whether `target` is the last note before the line that begins the bar of a breath after the note
// at `at`. That line isn't inside a note, and the breath isn't at a bar line already.
pub spec fn is_before_bar_of(phrase: Phrase, at: Int, target: Int) -> Bool {
  notes = phrase.notes
  0 <= target < at < notes.size - 1
    and (any line in phrase.bar_lines { notes[target].end <= line <= notes[target + 1].start })
    and (every line in phrase.bar_lines {
      line <= notes[target + 1].start or line > notes[at + 1].start
    })
}

// This is `has_breath_for`, with breaths added after just the notes in `added`.
pub spec fn has_breath_with(
  player: Instrument,
  phrase: Phrase,
  from: Int,
  to: Int,
  last: Int,
  added: [Size],
) -> Bool {
  then_breathes = last + 1 < to and can_breathe_after(player, phrase, last, added.has(last))
  0 <= from <= last < phrase.notes.size and every first in from..=last {
    if runs_out(player, phrase, first, last, then_breathes) {
      any at in first..last { can_breathe_after(player, phrase, at, added.has(at)) }
    }
  }
}

// The search claims to leave out nobody who `can_take` their notes. That covers anyone who could
// manage them with some choice of added breaths.
pub proof fn no_choice_is_overlooked(
  query: Query,
  player: Int,
  from: Int,
  to: Int,
  shift: Int,
  added: [Size],
) {
  claim if can_take_with(query, player, from, to, shift, added) {
    can_take(query, player, from, to, shift)
  }
}
