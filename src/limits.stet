// Checks a passage against an instrument's limits. Here and in breaths.stet, the place of a breath
// is always given by the note that it follows.
import ./instrument { Amount, Instrument, Thousandths }
import ./phrase { Note, Phrase, Tempo, ticks_per_beat }
import ./pitch { Shift, octave }
import ./rules

// The notes in `from..to` of a phrase, all moved by `shift`.
pub data Passage { from: Size, to: Size, shift: Shift } where from <= to

// Why a note can't be played. A fault of speed or leap belongs to the later of its two notes.
pub type Fault =
  | too_low
  | too_high
  | missing
  | too_fast
  | too_fast_for_awkward_note
  | leap_too_wide
  | out_of_breath

pub fn sounding_pitch(note: Note, shift: Shift) -> Int { note.pitch + octave * shift }

// With `adds_breaths`, the player breathes at every place where they may. A breath never costs them
// another limit, so if that doesn't work, no choice of added breaths does.
pub fn can_play(player: Instrument, phrase: Phrase, passage: Passage, adds_breaths: Bool) -> Bool {
  require passage.to <= phrase.notes.size
  claim result
    == rules.is_within_limits(player, phrase, passage.from, passage.to, passage.shift, adds_breaths)

  // Whatever is allowed at rests and breath marks, nobody holds one note for longer than a breath,
  claim if result and player.breath is some(longest) {
    every at in passage.from..passage.to {
      (phrase.notes[at].end - phrase.notes[at].start) * 60_000
          - most_cut_from(player, phrase, passage, at, adds_breaths)
        <= longest.units * ticks_per_beat * phrase.tempo
    }
  }

  // or goes straight from one note to another that's beyond their widest leap.
  claim if result and player.leap is some(widest) {
    every at in passage.from + 1..passage.to {
      phrase.notes[at - 1].end < phrase.notes[at].start
        or (phrase.notes[at].pitch - phrase.notes[at - 1].pitch).abs() <= widest
    }
  }

  // If two notes are too long for one breath, and there's no room to breathe between them, then
  // cutting the first short by the time to inhale leaves a note that's within the player's speed.
  claim if result and player.breath is some(longest) and player.speed is some(fastest) {
    every at in passage.from + 1..passage.to {
      (first, second) = (phrase.notes[at - 1], phrase.notes[at])
      ticks_per_minute = ticks_per_beat * phrase.tempo

      // These three are in 60,000ths of a tick.
      inhale = player.inhale.units * ticks_per_minute
      played = (second.start - first.start) * 60_000 - inhale
      both = (second.end - first.start) * 60_000
        - most_cut_from(player, phrase, passage, at, adds_breaths)
      if both > longest.units * ticks_per_minute and (second.start - first.end) * 60_000 < inhale {
        played * fastest.units >= 1000 * 1000 * ticks_per_minute
      }
    }
  }

  first_fault(player, phrase, passage, adds_breaths) == passage.to
}

// Returns the index of the first note that can't be played, or else the passage's end.
pub fn first_fault(
  player: Instrument,
  phrase: Phrase,
  passage: Passage,
  adds_breaths: Bool,
) -> Size {
  require passage.to <= phrase.notes.size
  claim passage.from <= result <= passage.to
  claim every at in passage.from..result {
    rules.can_play_note(player, phrase, passage.from, passage.to, at, passage.shift, adds_breaths)
  }

  claim result == passage.to
    or not rules.can_play_note(
      player, phrase, passage.from, passage.to, result, passage.shift, adds_breaths,
    )

  var walk = Walk(player, phrase, passage, adds_breaths)
  while not walk.is_done() and walk.fault() is none { walk.step() }

  walk.at
}

// Returns the index of each note that can't be played, and why.
pub fn faults(
  player: Instrument,
  phrase: Phrase,
  passage: Passage,
  adds_breaths: Bool,
) -> List<(Size, Fault)> {
  require passage.to <= phrase.notes.size

  var found = List<(Size, Fault)>(), walk = Walk(player, phrase, passage, adds_breaths)
  while not walk.is_done() {
    if walk.fault() is some(fault) { found.push((walk.at, fault)) }
    walk.step()
  }

  found
}

// For each note, whether someone who begins the phrase has the breath to end their passage with it.
// They then play all of it, even if it's marked.
pub fn can_end_with(player: Instrument, phrase: Phrase, adds_breaths: Bool) -> List<Bool> {
  claim result.size == phrase.notes.size
  claim every at, can_end in result {
    can_end == rules.has_breath_for(player, phrase, 0, at + 1, at, adds_breaths)
  }

  whole_phrase = Passage { from: 0, to: phrase.notes.size, shift: 0 }
  var found = List<Bool>(), walk = Walk(player, phrase, whole_phrase, adds_breaths)
  while not walk.is_done() {
    found.push(not walk.is_out_of_breath(to: walk.at + 1))
    walk.step()
  }

  found
}

// Returns the indexes in the phrase of the notes that are awkward at the pitch they're played at.
pub fn awkward_notes(player: Instrument, phrase: Phrase, passage: Passage) -> List<Size> {
  require passage.to <= phrase.notes.size
  claim every at in result { passage.from <= at < passage.to }
  claim every at in passage.from..passage.to {
    result.has(at) == player.awkward.has(phrase.notes[at].pitch + 12 * passage.shift)
  }

  claim result.size == rules.awkward_count(player, phrase, passage.from, passage.to, passage.shift)

  var found = List<Size>()
  for at in passage.from..passage.to {
    if is_awkward(player, phrase.notes[at], passage.shift) { found.push(at) }
  }

  found
}

// Returns the indexes of the marked notes, apart from the passage's last, after which neither the
// mark nor a rest gives the player a breath.
pub fn marks_without_breath(player: Instrument, phrase: Phrase, passage: Passage) -> List<Size> {
  require passage.to <= phrase.notes.size
  claim every at in result { passage.from <= at < passage.to - 1 }
  claim every at in passage.from..passage.to - 1 {
    result.has(at)
      == (phrase.notes[at].has_breath_mark
        and not rules.can_breathe_after(player, phrase, at, is_added: false))
  }

  var found = List<Size>()
  for at in passage.from..passage.to - 1 {
    if phrase.notes[at].has_breath_mark and not has_written_breath_after(player, phrase, at) {
      found.push(at)
    }
  }

  found
}

// The most that inhaling could take from the note at `at`, in 60,000ths of a tick.
spec fn most_cut_from(
  player: Instrument,
  phrase: Phrase,
  passage: Passage,
  at: Int,
  adds_breaths: Bool,
) -> Int {
  (some(note), some(next)) = (phrase.notes.get(at), phrase.notes.get(at + 1)) else return 0
  if at + 1 >= passage.to or not (note.has_breath_mark or adds_breaths) { return 0 }
  max(player.inhale.units * ticks_per_beat * phrase.tempo - (next.start - note.end) * 60_000, 0)
}

// Follows a player through a passage, a note at a time. `breath_start` is the first note that's
// played on the same breath as the one at `at`.
type Walk {
  player: read Instrument,
  phrase: read Phrase,
  passage: Passage,
  adds_breaths: Bool,
  at: Size,
  breath_start: Size,
}
  claim @passage.from <= @breath_start <= @at <= @passage.to <= @phrase.notes.size
  claim @breath_start == @passage.from
    or rules.can_breathe_after(@player, @phrase, @breath_start - 1, @adds_breaths)
  claim if @at < @passage.to {
    every earlier in @breath_start..@at {
      @phrase.notes[@breath_start].start <= @phrase.notes[earlier + 1].start
        and not rules.can_breathe_after(@player, @phrase, earlier, @adds_breaths)
    }
  }

fn Walk.new(player: Instrument, phrase: Phrase, passage: Passage, adds_breaths: Bool) -> Walk {
  proved require passage.to <= phrase.notes.size

  Walk { player, phrase, passage, adds_breaths, at: passage.from, breath_start: passage.from }
}

fn Walk.is_done(self) -> Bool { @at == @passage.to }

fn Walk.step(edit self) {
  proved require @at < @passage.to

  if breathes_after(@player, @phrase, @at, @passage.to, @adds_breaths) { @breath_start = @at + 1 }
  @at += 1
}

// Why the note that the walk has reached can't be played. It's inline because a search spends most
// of its time here.
inline fn Walk.fault(self) -> Fault? {
  proved require @at < @passage.to

  (note, shift) = (@phrase.notes[@at], @passage.shift)
  if pitch_fault(@player, sounding_pitch(note, shift)) is some(fault) { return fault }
  if @at > @passage.from
      and move_fault(@player, @phrase.tempo, @phrase.notes[@at - 1], note, shift) is some(fault) {
    return fault
  }

  if @is_out_of_breath(@passage.to) { :out_of_breath } else { none }
}

// Whether the breath runs out during that note, if the player's passage stops at `to`.
fn Walk.is_out_of_breath(self, to: Size) -> Bool {
  proved require @at < to <= @passage.to

  outlasts_breath(@player, @phrase, @breath_start, @at, to, @adds_breaths)
}

// Whether the notes in `first..=last` are too long for one breath, in a passage that stops at `to`.
// If the player breathes after the last, they stop playing at its end, or `inhale` before the next
// starts if that's sooner.
pub fn outlasts_breath(
  player: Instrument,
  phrase: Phrase,
  first: Size,
  last: Size,
  to: Size,
  adds_breaths: Bool,
) -> Bool {
  proved require first <= last < to <= phrase.notes.size

  longest = player.breath else return false
  (notes, start) = (phrase.notes, phrase.notes[first].start)
  time_over(notes[last].end - start, phrase.tempo, longest) > 0
    and (last + 1 >= to
      or time_over(notes[last + 1].start - start, phrase.tempo, longest + player.inhale) > 0
      or not breathes_after(player, phrase, last, to, adds_breaths))
}

fn pitch_fault(player: Instrument, sounding: Int) -> Fault? {
  if sounding < player.lowest { return :too_low }
  if sounding > player.highest { return :too_high }
  if player.missing.has(sounding) { :missing } else { none }
}

fn move_fault(
  player: Instrument,
  tempo: Tempo,
  previous: Note,
  note: Note,
  shift: Shift,
) -> Fault? {
  ticks_apart = note.start - previous.start
  if is_too_fast(ticks_apart, tempo, player.speed) { return :too_fast }
  if is_too_fast(ticks_apart, tempo, player.awkward_speed)
      and (is_awkward(player, previous, shift) or is_awkward(player, note, shift)) {
    return :too_fast_for_awkward_note
  }

  is_wide = player.leap is some(widest) and (note.pitch - previous.pitch).abs() > widest
  has_reset = player.reset is some(reset) and rests_for(previous, note, tempo, reset)
  if is_wide and not has_reset { :leap_too_wide } else { none }
}

fn is_awkward(player: Instrument, note: Note, shift: Shift) -> Bool {
  player.awkward.has(sounding_pitch(note, shift))
}

// `to` is the end of the passage, whose last note has no breath after it.
fn breathes_after(
  player: Instrument,
  phrase: Phrase,
  at: Size,
  to: Size,
  adds_breaths: Bool,
) -> Bool {
  at + 1 < to
    and (has_written_breath_after(player, phrase, at)
      or (adds_breaths and can_add_breath_after(player, phrase, at)))
}

// Whether one of the composer's own rests or marks gives the player a breath there.
pub fn has_written_breath_after(player: Instrument, phrase: Phrase, at: Size) -> Bool {
  (note, next) = (phrase.notes[at], phrase.notes[at + 1])
  rests_for(note, next, phrase.tempo, player.inhale)
    or (note.has_breath_mark
      and has_time_to_play_and_inhale(player, next.start - note.start, phrase.tempo))
}

pub fn can_add_breath_after(player: Instrument, phrase: Phrase, at: Size) -> Bool {
  (note, next) = (phrase.notes[at], phrase.notes[at + 1])
  not next.continues_slur
    and has_time_to_play_and_inhale(player, next.start - note.start, phrase.tempo)
}

// What's left after breathing in has to last for the shortest note that the player's speed allows.
fn has_time_to_play_and_inhale(player: Instrument, ticks: Int, tempo: Tempo) -> Bool {
  left = time_over(ticks, tempo, player.inhale)
  per_second = player.speed else return left > 0
  i128(left) * per_second.units >= 1000 * 1000 * ticks_per_beat * tempo
}

fn rests_for(previous: Note, note: Note, tempo: Tempo, seconds: Amount) -> Bool {
  note.start > previous.end and time_over(note.start - previous.end, tempo, seconds) >= 0
}

// Times are compared by multiplying out, so that no rounding can let a note past a limit.
const ms_per_minute = 60_000

// Returns how much longer the ticks last than the seconds, in 60,000ths of a tick.
fn time_over(ticks: Int, tempo: Tempo, seconds: Thousandths) -> Int {
  ticks * ms_per_minute - seconds.units * ticks_per_beat * tempo
}

fn is_too_fast(ticks_apart: Int, tempo: Tempo, limit: Amount?) -> Bool {
  limit is some(per_second) and per_second.units * 60 * ticks_apart < 1000 * ticks_per_beat * tempo
}
