// The composer's own breath marks: when one gives a breath, and what she's told if it doesn't.
import server/scenarios
import ./keyboard { ctrl_t, ctrl_x, enter }
import ./program { as_written, nobody, on_machine, qudi, qudi_with, screen_after, start, xiao }

const marked_half_beat = "5 - - - 6_ 5_v 5 - - -"
const lungs = "breath: 4 seconds\ninhale: 0.25 seconds"

test "a breath mark gives no breath if it would leave its note too short" with scenarios {
  (tempo, shown) = each((85, "Qudi as written"), (86, nobody), (116, nobody))
  on_machine(() => {
    program = start(qudi_with("speed: 10 per second\n{lungs}"))
    expect screen_after(program, as_written(marked_half_beat, tempo)).contains(shown)
    if tempo == 116 {
      expect screen_after(program, ctrl_x).contains("note 4, A4, runs past a breath of 4 s")
    }
  })
}

test "with no speed line, any time that a breath mark leaves is enough" with scenarios {
  keys = as_written(marked_half_beat, tempo: each(85, 86, 116))
  on_machine(() => {
    expect screen_after(start(qudi_with(lungs)), keys).contains("Qudi as written")
  })
}

test "a marked note may be left exactly as short as speed allows, even if it's awkward"
    with scenarios {
  awkward = each("", "awkward: B4\nawkward speed: 2 per second")
  (inhale, shown) = each(("0.4", "Qudi as written"), ("0.401", nobody))
  on_machine(() => {
    program = start(
      qudi_with("speed: 10 per second\nbreath: 2 seconds\ninhale: {inhale} seconds\n{awkward}")
    )
    expect screen_after(program, as_written("5 - 6v 5 - -", tempo: 120)).contains(shown)
  })
}

test "a rest after a marked note adds to its time, or gives the breath by itself" with scenarios {
  (phrase, shown) = each(
    ("5 - 6___v 0_ 5 - -", "Qudi as written"),
    ("5 - 6___ 0_ 5 - -", "Qudi as written"),
    ("5 - 6_v 0__ 5 - -", "Qudi as written"),
    ("5 - 6__v 0__. 5 - -", nobody),
  )
  on_machine(() => {
    program = start(qudi_with("speed: 10 per second\nbreath: 2 seconds\ninhale: 0.25 seconds"))
    expect screen_after(program, as_written(phrase, tempo: 120)).contains(shown)
  })
}

test "both players of a pair need a breath that leaves their marked note long enough"
    with scenarios {
  (tempo, shown) = each((85, "1 pair can hand over"), (86, nobody))
  phrase = each("{marked_half_beat} 0 1,", "1, 0 {marked_half_beat}")
  on_machine(() => {
    program = start(qudi_with("speed: 10 per second\n{lungs}\n[Gehu]\nrange: C2-D3"))
    expect screen_after(program, as_written(phrase, tempo)).contains(shown)
  })
}

test "the time that a mark takes from its note doesn't count as playing" with scenarios {
  (inhale, phrase, shown) = each(
    ("0.25", "5 6 5 6 5 6~6__ v 5 6", "Qudi as written"),
    ("0.25", "5 6 5 6 5 6~6___ v 0___ 5 6", "Qudi as written"),
    ("0.249", "5 6 5 6 5 6~6__ v 5 6", nobody),
    ("0.25", "5 6 5 6 5 6~6__ v", nobody),
    ("0.25", "5 6 5 6 5 6~6__ v 0___ 5 6", nobody),
    ("0.25", "5 6 5 6 5 6~6__ v 0 5 6", nobody),
    ("0.25", "5 6 5 6 5 6 5__ v 6", nobody),
  )
  on_machine(() => {
    program = start(qudi(inhale: inhale), as_written(phrase))
    expect screen_after(program, "").contains(shown)
    expect screen_after(program, ctrl_x).contains("runs past a breath of 6 s") == (shown == nobody)
  })
}

test "a mark takes nothing off the note before a handover" with scenarios {
  (orchestra, opening) = (qudi() + "[Gaohu]\nrange: D5-E7", "5 6 5 6 5 6~6___ v 0___")
  on_machine(() => {
    program = start(orchestra)
    off = screen_after(program, as_written("{opening} 1' 1'''"))
    expect off.contains(nobody) and off.contains("Ctrl-T would list 1 pair ")
    expect screen_after(program, ctrl_t).contains(
      "rest. Qudi as written notes 1–6 +1 breath └ then Gaohu as written notes 7–8 ? help"
    )
    expect screen_after(program, enter).contains("Added breath after note 5.")

    // The Qudi can play on past that rest, and hand over at the next.
    later = start(orchestra)
    expect screen_after(later, as_written("{opening} 1' 0 1'''"))
      .contains("rest. Qudi as written notes 1–7 └ then Gaohu as written note 8 ? help")
    opened = screen_after(later, enter)
    expect opened.contains("Qudi plays notes 1–7") and not opened.contains("handover")
  })
}

test "a mark that gives no breath is pointed out, with added breaths on or off" with scenarios {
  (phrase, below_music) = each(
    ("5 6__v 5 6__v 5v 6__v", "B4 No time to breathe at v after notes 2, 4. No awkward"),
    ("5 6__v 0__ 5", "A4 No awkward"),
  )
  keys = each(enter, "{ctrl_t}{enter}")
  on_machine(() => {
    expect screen_after(start(qudi(), as_written(phrase)), keys).contains(below_music)
  })
}

test "a mark that gives no breath is pointed out even to a player with no breath line"
    with scenarios {
  on_machine(() => {
    program = start(qudi_with("speed: 10 per second\ninhale: 0.25 seconds"))
    listed = screen_after(program, as_written("5 6__v 5 6 5 6 5 6 5 6") + ctrl_t)
    expect listed.contains("Qudi as written ? help")
    expect screen_after(program, enter).contains("No time to breathe at v after note 2.")
  })
}

test "each player of a pair is told of their own marks that give no breath" with scenarios {
  on_machine(() => {
    program = start(xiao() + qudi(), as_written("1 2__v 1 0 5' 6'__v 5''"))
    expect screen_after(program, "").contains(
      "1 pair can hand over at a rest. Xiao as written notes 1–3 └ then Qudi as written notes 4–6"
    )
    (first_part, some(second_part)) =
      screen_after(program, enter).cut_text("Limits: A4") else panic("the Qudi's part isn't shown")
    expect first_part.contains("No awkward notes.") and not first_part.contains("No time")
    expect second_part.contains("No time to breathe at v after note 5.")
  })
}
