// Finds pairs of players who can share the phrase, by handing over at a rest.
import ./limits { Passage }
import ./pitch { Shift }
import ./query { Pair, Part, Query }
import ./rules

// How much of the phrase one player can manage at one shift. Playing from its start, they get as
// far as the note at `first_fault`, and they can take any ending that begins at `ending_start` or
// later.
data Reach { shift: Shift, first_fault: Size, ending_start: Size }

// What a player can take of the phrase. Working this out once saves checking the notes again for
// every partner and every rest.
data Candidate {
  player: Size,
  // One for each shift at which they may manage something, the smallest shift first.
  reaches: List<Reach>,
  // For each note, whether they have the breath to end an opening with it.
  can_end_with: List<Bool>,
}

// Returns the smallest shift at which they can play from the start through the note at `last`, and
// stop there.
fn Candidate.shift_for_opening(self, last: Size) -> Shift? {
  if not @can_end_with[last] { return none }
  (try @reaches.first_where(reach => last < reach.first_fault)).shift
}

// Returns the smallest shift at which they can play from the note at `first` to the end.
fn Candidate.shift_for_ending(self, first: Size) -> Shift? {
  (try @reaches.first_where(reach => first >= reach.ending_start)).shift
}

// Returns each pair of players who can share the phrase, with their best handover.
pub fn find(query: Query) -> List<Pair> {
  claim every pair in result {
    rules.is_handover(query, pair, pair.first.player, pair.second.player)
  }

  claim every pair in result { rules.has_best_handover(query, pair) }
  claim every later, pair in result {
    every earlier in result[..later] { rules.is_pair_earlier_in_file(earlier, pair) }
  }

  claim every first in 0..query.orchestra.size {
    every second in 0..query.orchestra.size {
      rules.offers_if_possible(query, result, first, second)
    }
  }

  candidates = List.filled_by(query.orchestra.size, player => candidate(query, player))
  var found = List<Pair>()
  for first in 0..candidates.size { found.append(partners_for(query, candidates, first)) }

  found
}

fn partners_for(query: Query, candidates: [Candidate], first: Size) -> List<Pair> {
  require first < candidates.size
  proved require every player, each_one in candidates {
    each_one.player == player and is_candidate(query, each_one)
  }

  claim every pair in result { rules.is_handover(query, pair, first, pair.second.player) }
  claim every pair in result { rules.has_best_handover(query, pair) }
  claim every later, pair in result {
    every earlier in result[..later] { rules.is_pair_earlier_in_file(earlier, pair) }
  }

  claim every second in 0..candidates.size {
    rules.offers_if_possible(query, result, first, second)
  }

  var found = List<Pair>()
  for second in 0..candidates.size {
    invariant every pair in found { pair.first.player == first and pair.second.player < second }

    if best_handover(query, candidates[first], candidates[second]) is some(best) {
      found.push(best)
    }
  }

  found
}

fn best_handover(query: Query, first: Candidate, second: Candidate) -> Pair? {
  proved require is_candidate(query, first), is_candidate(query, second)
  claim if result is some(best) {
    rules.is_handover(query, best, first.player, second.player)
      and rules.has_best_handover(query, best)
  } else {
    every at: Int { not rules.can_share(query, first.player, second.player, at) }
  }

  handovers(query, first, second).min_by(pair => handover_cost(pair))
}

// Returns every way for these two to share the phrase, in the order of its rests.
pub fn at_each_rest(query: Query, first: Size, second: Size) -> List<Pair> {
  require first < query.orchestra.size, second < query.orchestra.size
  claim every pair in result { rules.is_handover(query, pair, first, second) }
  claim every pair: Pair {
    if rules.is_handover(query, pair, first, second) { result.has(pair) }
  }

  claim every at: Int {
    if rules.can_share(query, first, second, at) {
      any pair in result { pair.first.passage.to == at }
    }
  }

  handovers(query, candidate(query, first), candidate(query, second))
}

// The best handover needs the least shifting, and then divides the notes most evenly.
fn handover_cost(pair: Pair) -> (Int, Int) {
  (first, second) = (pair.first.passage, pair.second.passage)
  (first.shift.abs() + second.shift.abs(), (first.to - (second.to - second.from)).abs())
}

fn handovers(query: Query, first: Candidate, second: Candidate) -> List<Pair> {
  proved require is_candidate(query, first), is_candidate(query, second)
  claim every pair in result { rules.is_handover(query, pair, first.player, second.player) }
  claim every later, pair in result {
    every earlier in result[..later] { earlier.first.passage.to < pair.first.passage.to }
  }

  claim every at: Int {
    if rules.can_share(query, first.player, second.player, at) {
      any pair in result { pair.first.passage.to == at }
    }
  }

  var found = List<Pair>()
  if first.player == second.player and query.orchestra[first.player].players < 2 { return found }
  notes = query.phrase.notes
  for at in 1..notes.size {
    invariant every done in 1..at {
      if rules.can_share(query, first.player, second.player, done) {
        any pair in found { pair.first.passage.to == done }
      }
    }

    follows_rest = notes[at - 1].end < notes[at].start
    if not follows_rest { continue }
    opening_shift = first.shift_for_opening(last: at - 1) else continue
    ending_shift = second.shift_for_ending(first: at) else continue
    found.push(Pair {
      first: Part {
        player: first.player,
        passage: Passage { from: 0, to: at, shift: opening_shift },
      },
      second: Part {
        player: second.player,
        passage: Passage { from: at, to: notes.size, shift: ending_shift },
      },
    })
  }

  found
}

spec fn is_candidate(query: Query, found: Candidate) -> Bool {
  size = query.phrase.notes.size
  found.player < query.orchestra.size
    and found.can_end_with.size == size
    and (every shift in -query.max_shift..=query.max_shift {
      (any reach in found.reaches { reach.shift == shift }) or every at in 1..size {
        not rules.can_take(query, found.player, 0, at, shift)
          and not rules.can_take(query, found.player, at, size, shift)
      }
    })
    and (every later, reach in found.reaches {
      every nearer in found.reaches[..later] { rules.is_as_near(nearer.shift, reach.shift) }
    })
    and every reach in found.reaches {
      every last in 0..size {
        rules.can_take(query, found.player, 0, last + 1, reach.shift)
            == (last < reach.first_fault and found.can_end_with[last])
          and rules.can_take(query, found.player, last + 1, size, reach.shift)
            == (last + 1 >= reach.ending_start)
      }
    }
}

fn candidate(query: Query, player: Size) -> Candidate {
  require player < query.orchestra.size
  claim result.player == player and is_candidate(query, result)

  var reaches = query.shifts().map(shift => Reach {
    shift,
    first_fault: first_fault(query, player, shift),
    ending_start: ending_start(query, player, shift),
  })

  // Most shifts are out of range altogether, and would be tried in vain at every rest.
  reaches.retain(reach => reach.first_fault > 0 or reach.ending_start < query.phrase.notes.size)

  can_end_with = limits.can_end_with(query.orchestra[player], query.phrase, query.adds_breaths)
  Candidate { player, reaches, can_end_with }
}

// Returns the index of the first note that they can't play, or else the phrase's size. No opening
// gets past it. One that ends sooner can still fail, since its last note has to be played in full.
fn first_fault(query: Query, player: Size, shift: Shift) -> Size {
  require player < query.orchestra.size, shift.abs() <= query.max_shift
  claim every last in 0..query.phrase.notes.size {
    rules.can_take(query, player, 0, last + 1, shift)
      == (last < result
        and rules.has_breath_for(
          query.orchestra[player],
          query.phrase,
          0,
          last + 1,
          last,
          query.adds_breaths,
        ))
  }

  passage = query.whole_phrase(player, shift).passage
  limits.first_fault(query.orchestra[player], query.phrase, passage, query.adds_breaths)
}

// This can search by halves because any ending of a playable passage is playable. That isn't so of
// an opening, whose last note may have been cut short by a breath.
fn ending_start(query: Query, player: Size, shift: Shift) -> Size {
  require player < query.orchestra.size, shift.abs() <= query.max_shift
  claim every at in 0..=query.phrase.notes.size {
    rules.can_take(query, player, at, query.phrase.notes.size, shift) == (at >= result)
  }

  size = query.phrase.notes.size
  var low = 0, high = size
  while low < high {
    // The ending that begins at `high` is playable, and none that begins before `low` is.
    invariant rules.can_take(query, player, high, size, shift)

    middle = (low + high) / 2
    passage = Passage { from: middle, to: size, shift }
    if query.can_play(Part { player, passage }) { high = middle } else { low = middle + 1 }
  }

  high
}
