import ./fixtures { phrase_of, player_with }

fn plays(
  settings: Str,
  text: Str,
  shift: Shift = 0,
  tempo: Tempo = 60,
  adds_breaths: Bool = false,
) -> Bool {
  phrase = phrase_of(text, tempo)
  can_play(
    player_with(settings),
    phrase,
    Passage { from: 0, to: phrase.notes.size, shift },
    adds_breaths,
  )
}

test "the range includes both of its ends" {
  expect plays("", "1 1''")
  expect not plays("", each("1 b1", "#1'' 1"))
}

test "a shift moves every note" {
  expect plays("", "1, 1'", shift: 1) and not plays("", "1, 2'", shift: 1)
  expect not plays("missing: F5", "4", shift: 1) and plays("missing: F5", "4")
}

test "an awkward note can be played, and a missing one can't" {
  expect plays("awkward: F4", "3 4 5") and not plays("missing: F4", "3 4 5")
}

test "a speed that's exactly the limit is allowed" {
  expect plays("speed: 8 per second", "1__ 2__ 3__", tempo: 120)
  expect not plays("speed: 8 per second", "1__ 2__ 3__", tempo: 121)
  expect plays("speed: 3 per second", "1_t 2_t") and not plays("speed: 2.999 per second", "1_t 2_t")
}

test "speed is measured from the start of one note to the start of the next" {
  expect plays("speed: 2 per second", "1__ 0__ 2 3____")
  expect not plays("speed: 2 per second", "1 2__ 3")
}

test "the speed for awkward notes applies on both sides of one, after any shift" {
  settings = "awkward: F4; awkward speed: 2 per second"
  expect plays(settings, "1__ 2__ 3_ 4_ 5__ 6")
  expect not plays(settings, each("3__ 4", "4__ 5"))
  expect plays(settings, "3__ 4", shift: 1) and not plays(settings, "3'__ 4'", shift: -1)
}

test "a leap is limited in both directions" {
  expect plays("leap: 7 semitones", "1 5 1")
  expect not plays("leap: 7 semitones", each("1 #5", "#5 1"))
}

test "only a rest as long as the reset excuses a leap" {
  expect not plays("leap: 7 semitones", "1 0 - - - 1'")
  expect plays("leap: 7 semitones; reset: 0.5 seconds", "1 0_ 1'")
  expect not plays("leap: 7 semitones; reset: 0.5 seconds", each("1 0__. 1'", "1 v 1'"))
  expect not plays("leap: 7 semitones; reset: 0 seconds", "1 1'")
}

test "a breath lasts until a rest or a breath mark" {
  expect plays("breath: 3 seconds", each("1 2 3", "0 1 - - 0____ 1 2 3 0", "1 2 3 v 1 2 3"))
  expect not plays("breath: 3 seconds", each("1 2 3 4____", "1 - - -", "1 0 1 - | 1 -"))
}

test "a rest or a marked note that's too short gives no breath" {
  settings = "breath: 3 seconds; inhale: 0.5 seconds"
  expect plays(settings, each("1 - 0_ 1 -", "1 - 2_. v 1 -"))
  expect not plays(settings, each("1 - 0__ 1", "1 - 2_ v 1 -"))
}

test "a marked note isn't too short for lack of rounding, or too long to work out" {
  // A third of a second is left, which no number of milliseconds is.
  settings = "breath: 2 seconds; inhale: 1 second; speed:"
  expect plays("{settings} 3 per second", "1~1_t v 1 -")
  expect not plays("{settings} 2.999 per second", "1~1_t v 1 -")

  notes = [
    Note { pitch: 48, start: 0, end: 1_000_000 * ticks_per_beat, has_breath_mark: true },
    Note { pitch: 48, start: 1_000_000 * ticks_per_beat, end: 1_000_001 * ticks_per_beat },
  ]
  passage = Passage { from: 0, to: 2, shift: 0 }
  expect can_play(
    player_with("speed: 1000 per second"),
    Phrase { notes, tempo: 60 },
    passage,
    adds_breaths: false,
  )
}

test "a breath may be added after any note that has time for it, but not inside a slur" {
  settings = "breath: 2 seconds; inhale: 0.5 seconds"
  expect not plays(settings, "1 2 3") and plays(settings, "1 2 3", adds_breaths: true)
  expect plays(settings, each("(1 2)(3 4)", "1_ 2_ 3_ 0____ 4_ 5_"), adds_breaths: true)
  expect not plays(
    settings,
    each("(1 2 3)", "(1 2_)~(2_ 3)", "1 - -", "1~1~1", "1_ 2_ 3_ 4_ 5_"),
    adds_breaths: true,
  )
}

test "a passage starts afresh, whatever came before it" {
  player = player_with("breath: 2 seconds; leap: 2 semitones; speed: 1 per second")
  expect can_play(
    player,
    phrase_of("1, - - 1__ 5 6 1"),
    Passage { from: 2, to: 4, shift: 0 },
    adds_breaths: false,
  )
}

test "awkward notes are found in the passage, at their shifted pitch" {
  (player, phrase) = (player_with("awkward: F5"), phrase_of("4 4' 4 5 4"))
  expect awkward_notes(player, phrase, Passage { from: 0, to: 5, shift: 0 }) == [1]
  expect awkward_notes(player, phrase, Passage { from: 1, to: 4, shift: 1 }) == [2]
}

test "a note may be written longer than a breath, if a mark cuts it short enough" {
  settings = "breath: 2 seconds; inhale: 0.5 seconds"
  expect plays(settings, "1 -~1_ v 2") and plays(settings, "1 -~1_ 2", adds_breaths: true)
  expect not plays(settings, each("1 -~1_ 2", "1 -~1_ v", "1 -~1_ v 0____ 2", "1 -~1_~1____ v 2"))
}
