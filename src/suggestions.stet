// The answer to a query: the instruments that can play the phrase, or failing that, the pairs.
import ./limits
import ./pairs
import ./query { Arrangement, Part, Query }
import ./rules
import ./solos

// The arrangements that need the least shifting come first, and among those, the ones with the
// fewest awkward notes, and then the fewest added breaths. Ties keep the order of the composer's
// file.
pub fn find(query: Query) -> List<Arrangement> {
  // Everything that's offered is within the composer's limits.
  claim every offered in result { rules.is_sound(query, offered) }

  // Every player, alone or in a pair, has the smallest shift that suits their notes.
  claim every offered in result { rules.has_nearest_shifts(query, offered) }

  // A pair is listed with its best handover.
  claim every offered in result {
    if offered is :shared(pair) { rules.has_best_handover(query, pair) }
  }

  // No note is dropped or doubled.
  claim every offered in result {
    every at in 0..query.phrase.notes.size {
      match offered {
        :solo(part) => rules.has_note(part, at)
        :shared(pair) => rules.has_note(pair.first, at) != rules.has_note(pair.second, at)
      }
    }
  }

  // Nobody who can play it alone is left out, or is shifted further than they need to be.
  claim every player in 0..query.orchestra.size {
    every shift: Int {
      if rules.can_take(query, player, 0, query.phrase.notes.size, shift) {
        any offered in result {
          offered is :solo(part)
            and part.player == player
            and part.passage.shift.abs() <= shift.abs()
        }
      }
    }
  }

  // Pairs are offered only if nobody can, and then no pair is left out.
  claim every offered in result {
    (offered is :solo(_)) == rules.can_anyone_manage_alone(query)
  }

  claim if not rules.can_anyone_manage_alone(query) {
    every first in 0..query.orchestra.size {
      every second in 0..query.orchestra.size {
        every at: Int {
          if rules.can_share(query, first, second, at) {
            any offered in result {
              offered is :shared(pair)
                and pair.first.player == first
                and pair.second.player == second
            }
          }
        }
      }
    }
  }

  // The rows are in order.
  claim every row, lower in result {
    every upper in result[..row] {
      if breath_count(query, upper) returns above and breath_count(query, lower) returns below {
        rules.goes_above(query, upper, lower, above, below)
      }
    }
  }

  alone = solos.find(query)
  found = if alone.is_empty() {
    pairs.find(query).map(pair => Arrangement.shared(pair))
  } else {
    alone.map(part => Arrangement.solo(part))
  }

  ranked(query, found)
}

fn ranked(query: Query, found: [Arrangement]) -> List<Arrangement> {
  proved require every row, lower in found {
    every upper in found[..row] { rules.is_earlier_in_file(upper, lower) }
  }

  claim every row, lower in result {
    every upper in result[..row] {
      if breath_count(query, upper) returns above and breath_count(query, lower) returns below {
        rules.goes_above(query, upper, lower, above, below)
      }
    }
  }

  claim every arrangement in result { found.has(arrangement) }
  claim every arrangement in found { result.has(arrangement) }

  counts = count_each_part(query, found)
  var costed = found.map(arrangement => (cost(query, counts, arrangement), arrangement))
  costed.sort_by(entry => entry.0)
  costed.map(entry => entry.1)
}

data Counts { awkward_notes: Size, added_breaths: Size }

// Counting takes a pass over the part, so it's done once, however many pairs have that part.
fn count_each_part(query: Query, found: [Arrangement]) -> Map<Part, Counts> {
  claim every part, counted in result {
    counted.awkward_notes == rules.part_awkwardness(query, part)
      and counted.added_breaths == query.added_breaths(part).size
  }

  var counts = Map<Part, Counts>()
  for part in found.flat_map(arrangement => arrangement.parts()) {
    if counts.has(part) { continue }
    counts[part] = Counts {
      awkward_notes: query.awkward_notes(part).size,
      added_breaths: query.added_breaths(part).size,
    }
  }

  counts
}

fn cost(query: Query, counts: Map<Part, Counts>, arrangement: Arrangement) -> (Int, Int, Int) {
  proved require every part, counted in counts {
    counted.awkward_notes == rules.part_awkwardness(query, part)
      and counted.added_breaths == query.added_breaths(part).size
  }

  claim result.0 == rules.shifting(arrangement)
    and result.1 == rules.awkwardness(query, arrangement)
  claim if breath_count(query, arrangement) returns count { result.2 == count }

  parts = arrangement.parts()
  counted = parts.map(part => counts.get(part) else panic("every part was counted"))
  (
    parts.sum(part => part.passage.shift.abs()),
    counted.sum(each_part => each_part.awkward_notes),
    counted.sum(each_part => each_part.added_breaths),
  )
}

// This is for the claims: the count that the row shows, without the saved counts.
fn breath_count(query: Query, arrangement: Arrangement) -> Int {
  match arrangement {
    :solo(part) => query.added_breaths(part).size
    :shared(pair) => query.added_breaths(pair.first).size + query.added_breaths(pair.second).size
  }
}

// Returns all the ways for the same players to play the phrase: a soloist at each octave from low
// to high, or a pair at each rest.
pub fn alternatives(query: Query, chosen: Arrangement) -> List<Arrangement> {
  proved require rules.is_sound(query, chosen)
  claim never panics except [limits.time_over, limits.is_too_fast]
  claim every offered in result { rules.is_sound(query, offered) }
  claim every other: Arrangement {
    result.has(other) == rules.is_alternative(query, chosen, other)
  }

  // `find` claims this condition of all that it lists.
  claim if rules.has_nearest_shifts(query, chosen) { result.has(chosen) }

  match chosen {
    :solo(part) => solos.at_each_octave(query, part.player)
      .sorted_by(other => other.passage.shift)
      .map(other => Arrangement.solo(other))
    :shared(pair) => pairs.at_each_rest(query, pair.first.player, pair.second.player)
      .map(other => Arrangement.shared(other))
  }
}
