// The orchestra's file, as it's read at the start and again at Ctrl-R.
import server/scenarios
import ../fixtures { orchestra_of }
import ./keyboard { ctrl_o, ctrl_r, ctrl_t, ctrl_x, enter, no_shift }
import ./program {
  as_written, nobody, on_machine, qudi, qudi_with, screen_after, start, write_orchestra,
}
import ./session { Screen, trio }

test "a reason may hold parentheses, and a note that it mentions isn't marked" with scenarios {
  on_machine(() => {
    program = start(qudi_with("awkward: F (half hole (left hand), like C)"))
    expect screen_after(program, "b3' b7'").contains("Qudi as written ! 1 awkward")
    opened = screen_after(program, enter)
    expect opened.contains("F5 at !1: half hole (left hand), like C") and not opened.contains("!2")
  })
}

test "full-width parentheses may enclose a reason" with scenarios {
  on_machine(() => {
    program = start(qudi_with("awkward: F C （半孔 (left hand)）"))
    expect screen_after(program, "{no_shift}5 b7").contains("Qudi as written ! 1 awkward")
    opened = screen_after(program, enter)
    expect opened.contains("C5 at !2: 半孔 (left hand) ") and not opened.contains("!1")
  })
}

test "anything after a reason stops the program from starting" with scenarios {
  line = each(
    "missing: F5 (no hole) C6 (no hole)",
    "awkward: F (half hole), G6-B6 (hard to play softly)",
    "awkward: F (half hole) G6-B6",
    "awkward: F (half hole) (slow)",
    "awkward: F (half hole))",
  )
  on_machine(() => {
    program = start(qudi_with(line))
    expect program.wait_for_exit(1s) == 1
    expect program.terminal_output().contains(
      "line 3: the reason ends at its ), so other notes and reasons need a line of their own"
    )
  })
}

test "a reason that's never closed stops the program from starting" with scenarios {
  on_machine(() => {
    program = start(qudi_with("awkward: F (half hole G6-B6 (shrill)"))
    expect program.wait_for_exit(1s) == 1
    expect program.terminal_output().contains("line 3: a ( has no ) to match it")
  })
}

test "parentheses of mixed widths can't hide a missing note" with scenarios {
  line = each(
    "missing: F5 （no hole) C6 (no hole）",
    "missing: F5 (no hole） C6 （no hole)",
    "missing: F5 （no hole)",
    "missing: F5 （no hole） C6",
  )
  on_machine(() => {
    program = start(qudi_with(line))
    expect program.wait_for_exit(1s) == 1
    expect program.terminal_output().contains("line 3: ")
  })
}

const two_missing_notes = "missing: F5 (no hole)\nmissing: C6 (no hole)"

test "missing notes on lines of their own all take effect" with scenarios {
  phrase = each("1' b7'", "1' b3' 1''")
  on_machine(() => {
    expect screen_after(start(qudi_with(two_missing_notes)), phrase).contains(nobody)
  })
}

test "a note that's both missing and awkward is missing, at that octave alone" with scenarios {
  on_machine(() => {
    program = start(qudi() + "missing: C5\nawkward: C (half hole)", as_written("5 b7"))
    expect screen_after(program, "").contains(nobody)
    expect screen_after(program, ctrl_x).contains("note 2, C5, is missing")
    expect screen_after(program, ctrl_o).contains("Qudi 1 octave up ! 1 awkward")
    expect screen_after(program, enter).contains("C6 at !2: half hole")
  })
}

test "notes after a reason are refused at Ctrl-R, and the phrase is kept" with scenarios {
  on_machine(() => {
    program = start(qudi_with(two_missing_notes))
    listed = screen_after(program, "1' 2'")
    expect listed.contains("1' 2'") and listed.contains("Qudi as written")

    write_orchestra(qudi_with("missing: F5 (no hole) C6 (no hole)"))
    refused = screen_after(program, ctrl_r)
    expect refused.contains("line 3") and not refused.contains("Qudi")

    write_orchestra(qudi_with(two_missing_notes))
    expect screen_after(program, ctrl_r) == listed
  })
}

test "a flat step in the file is refused, at the start and at Ctrl-R" with scenarios {
  line = each("missing: b7", "awkward: b3 b7 (half hole)", "missing: g5-b5")
  on_machine(() => {
    refused = start(qudi_with(line))
    expect refused.wait_for_exit(1s) == 1
    expect refused.terminal_output().contains("line 3: ")

    program = start(qudi_with(""))
    expect screen_after(program, "5 b7").contains("Qudi as written")
    write_orchestra(qudi_with(line))
    screen = screen_after(program, ctrl_r)
    expect screen.contains("line 3: ") and not screen.contains("Qudi")
    expect screen.contains("takes pitches and not steps, and the note B needs a capital here")
  })
}

test "other small letters are pitches, and a reason may mention a step" with scenarios {
  (phrase, shown) = each(("5 6", "Qudi as written"), ("5 6'", nobody))
  on_machine(() => {
    program = start("[Qudi]\nrange: a4-b6\nmissing: B5 bb4 eb6 (not b7)")
    expect screen_after(program, "{no_shift}{phrase}").contains(shown)
  })
}

test "Ctrl-R reads the file again while an instrument is open" with scenarios {
  on_machine(() => {
    program = start(qudi_with(""))
    expect screen_after(program, "b3'{enter}").contains("Qudi plays note 1, as written")

    write_orchestra(qudi_with("missing: F"))
    expect screen_after(program, ctrl_r).contains("Nobody can play it alone")
  })
}

test "Ctrl-R leaves added breaths on" with scenarios {
  on_machine(() => {
    expect screen_after(start(qudi(breath: 4), as_written("5 6 5 6 5 6") + ctrl_t), ctrl_r)
      .contains("+1 breath")
  })
}

test "nobody is listed while the file can't be read" {
  var screen = Screen(orchestra_of(trio))
  screen.app.set_orchestra(:unreadable("line 2 is wrong"))
  shown = screen.press("1 2").text()
  expect shown.contains("line 2 is wrong") and not shown.contains("Erhu")

  screen.app.set_orchestra(:loaded(orchestra_of("[Xiao]; range: D4-E6")))
  expect screen.press("").text().contains("1 of 1 can play it")
}
