// The reasons that Ctrl-X gives for those who can't play the phrase alone.
import server/scenarios
import ../orchestra_file
import ./keyboard { ctrl_t, ctrl_x, escape, page_down }
import ./program { as_written, on_machine, qudi, sample_orchestra, screen_after, start }
import ./session { list_after, overlay_after }

test "Ctrl-X says why the others were left out" {
  expect overlay_after("1 1'{ctrl_x}")
    == ["Gehu", "2 octaves down: note 2, D3, is a leap of over 7 semitones"]
  expect overlay_after("1{ctrl_x}") == ["Nobody is ruled out."]
  expect list_after("1 1'{ctrl_x}{escape}") == list_after("1 1'")
}

test "Ctrl-X counts only the notes that an added breath can't help" with scenarios {
  on_machine(() => {
    program = start(qudi(breath: 4), as_written("(5 6 5 6 5) 6") + ctrl_t)
    reason = "note 5, A4, runs past a breath of 4 s"
    on = screen_after(program, ctrl_x)
    expect on.contains(reason) and not on.contains("more note")
    expect screen_after(program, "{ctrl_t}{ctrl_x}").contains("{reason} (and 1 more note)")
  })
}

test "Ctrl-X gives the span only if it's more than the range's" with scenarios {
  (phrase, reason) = each(
    (
      "5 #6''",
      "the phrase spans 27 semitones, and its range only 26 as written: note 2, C7, is above",
    ),
    ("#4 #5''", "as written: note 1, Ab4, is below"),
  )
  on_machine(() => {
    expect screen_after(start(qudi(), as_written(phrase)), ctrl_x)
      .contains("Qudi {reason} its range")
  })
}

test "a missing note at the end of a range doesn't make the range narrower" with scenarios {
  (phrase, reasons) = each(
    ("5 6''", "as written: note 2, B6, is missing from the instrument escape"),
    ("5 #6''", "the phrase spans 27 semitones, and its range only 26 as written:"),
  )
  on_machine(() => {
    program = start(qudi() + "missing: B6", as_written(phrase))
    expect screen_after(program, ctrl_x).contains("Qudi {reasons}")
  })
}

test "Ctrl-X tells every instrument of the sample that a wide phrase is beyond it" with scenarios {
  on_machine(() => {
    program = start(sample_orchestra)
    var screens = screen_after(program, "1,, 5,, 1, 0 | 5' 6' 1'' 2'' | 5'' -{ctrl_x}")
    for _ in 0..3 { screens.add(screen_after(program, page_down)) }

    // The scroll bar is taken out.
    read = screens.replace(" ┃", "")
    for player in orchestra_file.parse(sample_orchestra) {
      expect read.contains("{player.name} the phrase spans 55 semitones, and its range only ")
    }

    expect read.contains("古筝 the phrase spans 55 semitones, and its range only 48 ")
      and read.contains(
        "革胡 the phrase spans 55 semitones, and its range only 33 2 octaves down: note 1, D0, is below"
      )
  })
}
