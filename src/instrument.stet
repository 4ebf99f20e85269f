// An instrument, with the limits that the composer has set for it.
import ./pitch { Pitch }

pub type Thousandths = Decimal(3)

// A number of seconds, or of notes a second.
pub type Amount = Thousandths where 0 <= it <= 1000

// Every pitch is as it sounds. A limit that's none doesn't apply.
pub data Instrument {
  name: Text,
  lowest: Pitch,
  highest: Pitch,
  players: Int = 1,
  // Notes inside the range that can't be played at all.
  missing: Set<Int> = Set(),
  // Notes that can be played with some trouble, and the reason for each, which may be empty.
  awkward: Map<Int, Text> = Map(),
  // The most notes a second.
  speed: Amount? = none,
  // The most notes a second just before or after an awkward note.
  awkward_speed: Amount? = none,
  // The widest leap, in semitones.
  leap: Int? = none,
  // After a rest of this many seconds, any leap is allowed.
  reset: Amount? = none,
  // The most seconds of playing on one breath.
  breath: Amount? = none,
  // The seconds that it takes to breathe in.
  inhale: Amount = 0,
}
