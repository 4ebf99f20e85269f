// The line that says what Ctrl-T would add to the list.
import server/scenarios
import ./keyboard { ctrl_o, ctrl_t, end_key, enter }
import ./program { as_written, nobody, on_machine, qudi, screen_after, start, xiao }
import ./session { frame_after, list_after, without_borders }

fn breath_setting_after(keys: Str) -> Text { without_borders(frame_after(keys).text().lines()[3]) }

test "Ctrl-T turns added breaths on and off, and the screen says what it would gain" {
  long = "5 6 5 6 5 6 5 6 5"
  expect breath_setting_after(each("", "5 6", "8", "5 - - - - - - - -")) == "Added breaths off"
  expect breath_setting_after(long) == "Added breaths off Ctrl-T would list 1 more soloist"
  expect list_after(long)[0] == "2 of 3 can play it"
  expect breath_setting_after("{long}{ctrl_t}") == "Added breaths on"
  expect list_after(each("{long}{ctrl_t}", "{ctrl_t}{long}{ctrl_o.repeat(3)}"))[0]
    == "3 of 3 can play it"
  expect frame_after("{long}{ctrl_t}{ctrl_t}").text() == frame_after(long).text()
}

test "an empty list says how many pairs Ctrl-T would find" with scenarios {
  phrase = "1 2 1 2 | 1 2 1 0 | 5' 6' 5'' 6' | 5' 6' 5' 6'"
  (gaohu, zhonghu) = ("[Gaohu]\nrange: G4-E7\n", "[Zhonghu]\nrange: G3-A5\n")
  (others, hint, list) = each(
    ("", "Ctrl-T would list 1 pair ", nobody),
    (gaohu, "Ctrl-T would list 2 pairs ", nobody),
    (
      gaohu + zhonghu,
      "",
      "1 pair can hand over at a rest. Zhonghu as written notes 1–7 └ then Gaohu",
    ),
  )
  on_machine(() => {
    program = start(xiao() + others + qudi(), as_written(phrase))
    screen = screen_after(program, "")
    expect screen.contains("Added breaths off {hint}╰") and screen.contains(list)
    expect screen_after(program, ctrl_t).contains("Added breaths on ╰")
  })
}

test "an empty list counts the soloists that Ctrl-T would find, and not their pairs"
    with scenarios {
  (phrase, hint) = each(
    ("5 6 5 6 5 6 5 0 5 6 5 6 5 6 5", "Ctrl-T would list 2 more soloists "),
    ("5 0 5 - - - - - -", ""),
  )
  on_machine(() => {
    screen = screen_after(start(xiao() + qudi()), as_written(phrase))
    expect screen.contains("Added breaths off {hint}╰") and screen.contains(nobody)
  })
}

test "the hint counts only the shifts that Ctrl-O allows" with scenarios {
  on_machine(() => {
    program = start(qudi())
    unshifted = screen_after(program, as_written("1 2 1 2 1 2 1 2"))
    expect unshifted.contains(nobody) and unshifted.contains("Added breaths off ╰")

    shifted = screen_after(program, ctrl_o.repeat(2))
    expect shifted.contains("Octaves one at most") and shifted.contains(nobody)
    expect shifted.contains("Ctrl-T would list 1 more soloist ")
  })
}

test "the hint counts an instrument as its own partner only if it has two players" with scenarios {
  keys = as_written("5 6 5 6 | 5 6 5 0 | 5'' 3'' 5'' 3'' | 5'' 3'' 5'' 3''")
  one_player = qudi() + "leap: 12 semitones\n"
  on_machine(() => {
    alone = screen_after(start(one_player), keys)
    expect alone.contains(nobody) and alone.contains("Added breaths off ╰")

    program = start(one_player + "players: 2")
    expect screen_after(program, keys).contains("Ctrl-T would list 1 pair ")
    expect screen_after(program, ctrl_t).contains(
      "rest. Qudi as written notes 1–7 +1 breath └ then Qudi as written notes 8–15 +1 breath ? help"
    )
    opened = screen_after(program, enter) + screen_after(program, end_key)
    expect opened.contains("breath after note 4.") and opened.contains("breath after note 11.")
  })
}
