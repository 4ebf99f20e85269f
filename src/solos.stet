// Finds the instruments that can play the whole phrase alone.
import ./pitch { Shift }
import ./query { Part, Query }
import ./rules

// Returns a part for each such instrument, at the smallest shift that suits it.
pub fn find(query: Query) -> List<Part> {
  claim every part in result {
    rules.is_solo(query, part) and rules.has_nearest_shift(query, part)
  }

  claim every later, part in result {
    every earlier in result[..later] { earlier.player < part.player }
  }

  claim every player in 0..query.orchestra.size {
    every shift: Int {
      if rules.can_take(query, player, 0, query.phrase.notes.size, shift) {
        any part in result {
          part.player == player and part.passage.shift.abs() <= shift.abs()
        }
      }
    }
  }

  var found = List<Part>()
  for player in 0..query.orchestra.size {
    // Players are added in the file's order.
    invariant every part in found { part.player < player }

    if at_each_octave(query, player).first() is some(nearest) { found.push(nearest) }
  }

  found
}

// Returns every way for this player to play it, with the smallest shift first.
pub fn at_each_octave(query: Query, player: Size) -> List<Part> {
  require player < query.orchestra.size
  claim every part in result { part.player == player and rules.is_solo(query, part) }
  claim every part: Part {
    if part.player == player and rules.is_solo(query, part) { result.has(part) }
  }

  claim every shift: Int {
    if rules.can_take(query, player, 0, query.phrase.notes.size, shift) {
      result.size > 0 and rules.is_as_near(result[0].passage.shift, shift)
    }
  }

  playable_shifts(query, player).map(shift => query.whole_phrase(player, shift))
}

fn playable_shifts(query: Query, player: Size) -> List<Shift> {
  require player < query.orchestra.size
  claim every shift: Shift {
    result.has(shift) == rules.can_take(query, player, 0, query.phrase.notes.size, shift)
  }

  claim every shift in result { rules.is_as_near(result[0], shift) }

  query.shifts().filter(shift => query.can_play(query.whole_phrase(player, shift)))
}

// Whether this player can play it at some shift that's allowed.
pub fn can_manage(query: Query, player: Size) -> Bool {
  query.shifts().any(shift => query.can_play(query.whole_phrase(player, shift)))
}
