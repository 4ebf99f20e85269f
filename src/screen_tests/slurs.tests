// Slurs, which keep added breaths out.
import server/scenarios
import ./keyboard { ctrl_t, enter }
import ./program { as_written, nobody, on_machine, qudi, screen_after, start }

test "a slur that opens on a dash holds that dash's note" with scenarios {
  phrase = each("(5 6 5 6) 5 (- 6 5 6 5 6)", "(5 6 5 6) (- 5 6)")
  on_machine(() => {
    expect screen_after(start(qudi()), as_written(phrase) + ctrl_t).contains(nobody)
  })
}

test "a held note gets its breath outside the slur" with scenarios {
  (phrase, music) = each(
    ("5 6 5 6 5 (- 6) 5", "5 6 5 6 +v 5 ( – 6 ) 5"),
    ("(5 6 5 6) - (5 6)", "( 5 6 5 6 ) – +v ( 5 6 )"),
  )
  on_machine(() => {
    opened = screen_after(start(qudi(), as_written(phrase) + ctrl_t), enter)
    expect opened.contains(music) and opened.contains("Added breath after note 4.")
  })
}

test "a mistake in a slur takes the place of the list, with added breaths on or off"
    with scenarios {
  phrase = each("(5 6", "5 6)", "5 () 6", "(5 (6 5) 6)", "(5 0 6)", "(5v 6)")
  on_machine(() => {
    program = start(qudi(breath: 4), as_written(phrase) + ctrl_t)
    for keys in ["", ctrl_t] {
      screen = screen_after(program, keys)
      expect screen.contains("At character") and not screen.contains("Qudi")
    }
  })
}

test "a slur can't hold a rest's dash, or nothing but a dash" with scenarios {
  (phrase, message) =
    each(("0 (- 5 6)", "a slur can't hold a rest"), ("5 (-) 6", "a slur goes around notes"))
  on_machine(() => {
    program = start(qudi(), as_written(phrase) + ctrl_t)
    for keys in ["", ctrl_t] {
      screen = screen_after(program, keys)
      expect screen.contains(message) and not screen.contains("Qudi")
    }
  })
}
