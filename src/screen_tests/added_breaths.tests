// Who is listed with added breaths on, and where those breaths are chosen.
import server/scenarios
import ./keyboard { ctrl_t, down, end_key, enter, escape, set_tempo }
import ./program {
  as_written, nobody, on_machine, qudi, sample_orchestra, screen_after, start, xiao,
}

test "a soloist is opened with the breaths that are heard least" with scenarios {
  (inhale, phrase, row, line) = each(
    ("0.25", "5 6 5 6 5 6", "+1 breath", "note 4."),
    ("0.25", "5 6_ 5_ 6_ 5_ 6_ 5_ 6_ 5_", "+1 breath", "note 1."),
    ("0.25", "5 - 6 6 5 - 6 6", "+2 breaths", "notes 1, 4."),
    ("0.4", "5_ 6_ 5_ 6_ 5_ 6_ 5_ 6_ 5_ 6_", "+1 breath", "note 8."),
    ("0.401", "5_ 6_ 5_ 0___ 6_ 5_ 6_ 5_ 6_ 5_ 6_", "+1 breath", "note 3."),
    ("0.25", "5 6 (5 6 | 5) 6", "+1 breath", "note 2."),
    ("0.25", "5 (6 5 6) - 5", "+2 breaths", "notes 1, 4."),
    ("0.25", "5 6~(6 5 6) 5", "+2 breaths", "notes 1, 4."),
  )
  on_machine(() => {
    program = start(qudi(breath: 4, inhale: inhale), as_written(phrase) + ctrl_t)
    listed = screen_after(program, "")
    expect listed.contains("Qudi as written {row} ") and listed.contains("Phrase {phrase} Key")
    opened = screen_after(program, enter)
    expect opened.contains("after {line}") and opened.count("+v") == line.count(",") + 1
  })
}

test "a soloist who needs no added breath gets none, and is listed with them off" with scenarios {
  phrase = each("5 6 5 6", "5 6 5 6v 5 6", "(5 6 5 6)v 5 6")
  on_machine(() => {
    program = start(qudi(breath: 4), as_written(phrase) + ctrl_t)
    for keys in ["", ctrl_t] {
      expect screen_after(program, keys).contains("Qudi as written ? help")
      expect not screen_after(program, enter).contains("+v")
    }
  })
}

test "nobody is listed if no choice of breaths is enough" with scenarios {
  (inhale, phrase) = each(
    ("0.25", "5 - - - -"),
    ("0.401", "5_ 6_ 5_ 6_ 5_ 6_ 5_ 6_ 5_ 6_"),
    ("0.25", "(5 6 5 6 5) 6"),
  )
  on_machine(() => {
    expect screen_after(start(qudi(breath: 4, inhale: inhale)), as_written(phrase) + ctrl_t)
      .contains(nobody)
  })
}

test "the time that an added breath takes from its note doesn't count as playing" with scenarios {
  (phrase, note) =
    each(("(5 6 5 6 5 6~6__) 5 6", 6), ("5 6 5 6 5 6~6__ 5 6", 6), ("5 6 5 6 5 6~6__", 5))
  on_machine(() => {
    opened = screen_after(start(qudi(), as_written(phrase) + ctrl_t), enter)
    expect opened.contains("Added breath after note {note}.")
  })
}

test "a breath is added after a mark that gives none" with scenarios {
  on_machine(() => {
    expect screen_after(start(qudi(), as_written("5 6 5 6__v 5 6 5 6") + ctrl_t), enter)
      .contains("Added breath after note 7. No time to breathe at v after note 4.")
  })
}

test "the soloist with fewer added breaths comes first" with scenarios {
  on_machine(() => {
    program = start(xiao(breath: 3) + qudi(breath: 4), as_written("5 6 5 6 5 6 5") + ctrl_t)
    expect screen_after(program, "")
      .contains("Qudi as written +1 breath Xiao as written +2 breaths")
    expect screen_after(program, enter).contains("after note 4.")
    _ = screen_after(program, escape)
    expect screen_after(program, "{down}{enter}").contains("after notes 3, 6.")
  })
}

test "a soloist with an added breath takes the place of the pairs" with scenarios {
  on_machine(() => {
    program = start(xiao(breath: 3) + qudi(breath: 4), as_written("1 2 1 0 5 6 5 6") + ctrl_t)
    expect screen_after(program, "").contains("1 of 2 can play it Xiao as written +1 breath ? help")
    expect screen_after(program, enter).contains("after note 6.")

    off = screen_after(program, ctrl_t)
    expect off.contains("Xiao as written notes 1–3 └ then Qudi as written notes 4–7 ? help")
    expect off.contains("1 pair can") and off.contains("Ctrl-T would list 1 more soloist ")
  })
}

test "each player of a pair gets breaths for their own passage" with scenarios {
  on_machine(() => {
    program =
      start(xiao(breath: 3) + qudi(breath: 4), as_written("1 2 1 2 0 5' 6' 5'' 6' 5'") + ctrl_t)
    expect screen_after(program, "").contains(
      "rest. Xiao as written notes 1–4 +1 breath └ then Qudi as written notes 5–9 +1 breath ? help"
    )
    opened = screen_after(program, enter) + screen_after(program, end_key)
    expect opened.contains("after note 3.") and opened.contains("after note 8.")

    off = screen_after(program, ctrl_t)
    expect off.contains(nobody) and off.contains("Ctrl-T would list 1 pair ")
  })
}

const jasmine_bars = "3 3_5_ 6_1'_ 1'_6_ | 5 5_6_ 5 - | "
const jasmine_end = "5 5 5 3_5_ | 6 6 5 - | 3 2_3_ 5 3_2_ | 1 1_2_ 1 -"

// The list's order with added breaths on, and whether each is a wind.
const jasmine_players: List<(Text, Bool)> = [
  ("Pipa", false),
  ("Guzheng", false),
  ("Erhu", false),
  ("Zhonghu", false),
  ("Xiao in G", true),
  ("Soprano sheng", true),
  ("Zhongruan", false),
  ("Gaohu", false),
  ("Gehu", false),
  ("Bangdi in G", true),
  ("Qudi in D", true),
  ("Qudi in C", true),
  ("Suona in D", true),
  ("Bangdi in A", true),
]

test "the winds can play eight bars of Mo Li Hua on three added breaths" with scenarios {
  on_machine(() => {
    program = start(sample_orchestra)
    off = screen_after(program, "{jasmine_bars.repeat(2)}{jasmine_end}{set_tempo(66)}")
    expect off.contains("7 of 14 can play it") and off.contains("Ctrl-T would list 7 more soloists")

    on = screen_after(program, ctrl_t)
    expect on.contains("14 of 14 can play it") and on.count("+3 breaths") == 7
    for (name, is_wind) in jasmine_players {
      opened = screen_after(program, enter)
      expect off.contains(name) != is_wind and opened.contains("Limits:") and opened.contains(name)

      // The breaths' numbers are below the music.
      at_end = screen_after(program, end_key)
      expect at_end.contains("Added breaths after notes 11, 22, 30.") == is_wind
      _ = screen_after(program, escape)
      _ = screen_after(program, down)
    }
  })
}
