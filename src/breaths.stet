// Chooses the breaths to add to one player's passage.
import ./instrument { Instrument }
import ./limits { Passage }
import ./phrase { Phrase, ticks_per_beat }

// How many breaths are added after notes with under a beat of room, with under two, and with more.
// The smaller of two costs is heard less.
type Cost = (Int, Int, Int)

// A place to breathe, just before the note at `at`. The cost covers that breath and the best that
// can follow it, as far as the composer's own next breath.
data Stop { at: Size, cost: Cost = (0, 0, 0) }

// Returns the indexes of the notes that get a breath after them, in order, or none if no choice
// gives the player enough breath.
pub fn choose(player: Instrument, phrase: Phrase, passage: Passage) -> List<Size>? {
  require passage.to <= phrase.notes.size

  next_breath = try best_next_breaths(player, phrase, passage)
  var added = List<Size>(), at = passage.from
  while at < passage.to {
    at = next_breath[at]
    if at < passage.to and not limits.can_breathe_before(player, phrase, at, false) {
      added.push(at - 1)
    }
  }

  added
}

// For a breath that begins with each note of the passage, finds the note that had best begin the
// next one, or else the passage's end. It takes one pass, however many notes fit in a breath.
fn best_next_breaths(player: Instrument, phrase: Phrase, passage: Passage) -> List<Size>? {
  require passage.to <= phrase.notes.size

  var next_breath = List.filled(passage.to, passage.to)

  // These are the stops that could still be the best, from the latest to the earliest. None costs
  // less than the one before it, so the first that's in reach is the latest of the cheapest.
  var stops = Deque.of([Stop { at: passage.to }])
  for at in reverse passage.from..passage.to {
    while stops.first() is some(latest)
        and limits.outlasts_breath(player, phrase, at, latest.at - 1) {
      stops.pop_front()
    }

    best = try stops.first()
    next_breath[at] = best.at
    if at == passage.from { break }

    if limits.can_breathe_before(player, phrase, at, false) {
      // The composer's own breath is always taken, so nothing beyond it matters to earlier notes.
      stops.clear()
      stops.push_back(Stop { at })
    } else if limits.can_breathe_before(player, phrase, at, true) {
      cost = with_breath(best.cost, phrase.notes[at].start - phrase.notes[at - 1].start)
      while stops.last() is some(later) and later.cost > cost { stops.pop_back() }
      stops.push_back(Stop { at, cost })
    }
  }

  next_breath
}

// `room` is the ticks from the start of the note that the breath follows to the start of the next.
fn with_breath(cost: Cost, room: Int) -> Cost {
  (short, middling, long) = cost
  if room < ticks_per_beat { return (short + 1, middling, long) }
  if room < 2 * ticks_per_beat { (short, middling + 1, long) } else { (short, middling, long + 1) }
}
