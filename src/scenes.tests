// These tests run main as a process on a simulated machine, where the file can change as it runs.
import server/scenarios
import ./orchestra_file
import ./screen_tests/keyboard {
  ctrl_o, ctrl_r, ctrl_t, ctrl_x, down, end_key, enter, escape, no_shift, page_down, pasted,
  set_tempo,
}
import ./screen_tests/program {
  as_written, nobody, on_machine, qudi, qudi_with, sample_orchestra, screen_after, start,
  write_orchestra, xiao,
}

test "anything after a reason stops the program from starting" with scenarios {
  line = each(
    "missing: F5 (no hole) C6 (no hole)",
    "awkward: F (half hole), G6-B6 (hard to play softly)",
    "awkward: F (half hole) G6-B6",
    "awkward: F (half hole) (slow)",
    "awkward: F (half hole))",
  )
  on_machine(() => {
    program = start(qudi_with(line))
    expect program.wait_for_exit(1s) == 1
    expect program.terminal_output().contains(
      "line 3: the reason ends at its ), so other notes and reasons need a line of their own"
    )
  })
}

test "a reason that's never closed stops the program from starting" with scenarios {
  on_machine(() => {
    program = start(qudi_with("awkward: F (half hole G6-B6 (shrill)"))
    expect program.wait_for_exit(1s) == 1
    expect program.terminal_output().contains("line 3: a ( has no ) to match it")
  })
}

test "a reason may hold parentheses, and a note that it mentions isn't marked" with scenarios {
  on_machine(() => {
    program = start(qudi_with("awkward: F (half hole (left hand), like C)"))
    expect screen_after(program, "b3' b7'").contains("Qudi as written ! 1 awkward")
    opened = screen_after(program, enter)
    expect opened.contains("F5 at !1: half hole (left hand), like C") and not opened.contains("!2")
  })
}

const two_missing_notes = "missing: F5 (no hole)\nmissing: C6 (no hole)"

test "missing notes on lines of their own all take effect" with scenarios {
  phrase = each("1' b7'", "1' b3' 1''")
  on_machine(() => {
    expect screen_after(start(qudi_with(two_missing_notes)), phrase).contains(nobody)
  })
}

test "notes after a reason are refused at Ctrl-R, and the phrase is kept" with scenarios {
  on_machine(() => {
    program = start(qudi_with(two_missing_notes))
    listed = screen_after(program, "1' 2'")
    expect listed.contains("1' 2'") and listed.contains("Qudi as written")

    write_orchestra(qudi_with("missing: F5 (no hole) C6 (no hole)"))
    refused = screen_after(program, ctrl_r)
    expect refused.contains("line 3") and not refused.contains("Qudi")

    write_orchestra(qudi_with(two_missing_notes))
    expect screen_after(program, ctrl_r) == listed
  })
}

test "Ctrl-R reads the file again while an instrument is open" with scenarios {
  on_machine(() => {
    program = start(qudi_with(""))
    expect screen_after(program, "b3'{enter}").contains("Qudi plays note 1, as written")

    write_orchestra(qudi_with("missing: F"))
    expect screen_after(program, ctrl_r).contains("Nobody can play it alone")
  })
}

// Every key in README.md's table that isn't for typing, choosing or quitting.
const commands: List<Text> = [ctrl_x, ctrl_o, ctrl_t, ctrl_r, "?"]

// The list, an open entry, the reasons at Ctrl-X and the help.
const keys_to_each_screen: List<Text> = ["", enter, ctrl_x, "?"]

test "a command does on every screen what it does at the list" with scenarios {
  (command, keys) = (each(commands), each(keys_to_each_screen))
  on_machine(() => {
    (at_list, elsewhere) = (start(qudi_with("")), start(qudi_with("")))
    before = screen_after(at_list, "b3'")
    _ = screen_after(elsewhere, "b3'{keys}")

    write_orchestra(qudi_with("missing: F"))
    expected = screen_after(at_list, command)
    expect expected != before
    expect screen_after(elsewhere, command) == expected
  })
}

test "a flat step in the file is refused, at the start and at Ctrl-R" with scenarios {
  line = each("missing: b7", "awkward: b3 b7 (half hole)", "missing: g5-b5")
  on_machine(() => {
    refused = start(qudi_with(line))
    expect refused.wait_for_exit(1s) == 1
    expect refused.terminal_output().contains("line 3: ")

    program = start(qudi_with(""))
    expect screen_after(program, "5 b7").contains("Qudi as written")
    write_orchestra(qudi_with(line))
    screen = screen_after(program, ctrl_r)
    expect screen.contains("line 3: ") and not screen.contains("Qudi")
    expect screen.contains("takes pitches and not steps, and the note B needs a capital here")
  })
}

test "other small letters are pitches, and a reason may mention a step" with scenarios {
  (phrase, shown) = each(("5 6", "Qudi as written"), ("5 6'", nobody))
  on_machine(() => {
    program = start("[Qudi]\nrange: a4-b6\nmissing: B5 bb4 eb6 (not b7)")
    expect screen_after(program, "{no_shift}{phrase}").contains(shown)
  })
}

const marked_half_beat = "5 - - - 6_ 5_v 5 - - -"
const lungs = "breath: 4 seconds\ninhale: 0.25 seconds"

test "a breath mark gives no breath if it would leave its note too short" with scenarios {
  (tempo, shown) = each((85, "Qudi as written"), (86, nobody), (116, nobody))
  on_machine(() => {
    program = start(qudi_with("speed: 10 per second\n{lungs}"))
    expect screen_after(program, as_written(marked_half_beat, tempo)).contains(shown)
    if tempo == 116 {
      expect screen_after(program, ctrl_x).contains("note 4, A4, runs past a breath of 4 s")
    }
  })
}

test "with no speed line, any time that a breath mark leaves is enough" with scenarios {
  keys = as_written(marked_half_beat, tempo: each(85, 86, 116))
  on_machine(() => {
    expect screen_after(start(qudi_with(lungs)), keys).contains("Qudi as written")
  })
}

test "a marked note may be left exactly as short as speed allows, even if it's awkward"
    with scenarios {
  awkward = each("", "awkward: B4\nawkward speed: 2 per second")
  (inhale, shown) = each(("0.4", "Qudi as written"), ("0.401", nobody))
  on_machine(() => {
    program = start(
      qudi_with("speed: 10 per second\nbreath: 2 seconds\ninhale: {inhale} seconds\n{awkward}")
    )
    expect screen_after(program, as_written("5 - 6v 5 - -", tempo: 120)).contains(shown)
  })
}

test "a rest after a marked note adds to its time, or gives the breath by itself" with scenarios {
  (phrase, shown) = each(
    ("5 - 6___v 0_ 5 - -", "Qudi as written"),
    ("5 - 6___ 0_ 5 - -", "Qudi as written"),
    ("5 - 6_v 0__ 5 - -", "Qudi as written"),
    ("5 - 6__v 0__. 5 - -", nobody),
  )
  on_machine(() => {
    program = start(qudi_with("speed: 10 per second\nbreath: 2 seconds\ninhale: 0.25 seconds"))
    expect screen_after(program, as_written(phrase, tempo: 120)).contains(shown)
  })
}

test "both players of a pair need a breath that leaves their marked note long enough"
    with scenarios {
  (tempo, shown) = each((85, "1 pair can hand over"), (86, nobody))
  phrase = each("{marked_half_beat} 0 1,", "1, 0 {marked_half_beat}")
  on_machine(() => {
    program = start(qudi_with("speed: 10 per second\n{lungs}\n[Gehu]\nrange: C2-D3"))
    expect screen_after(program, as_written(phrase, tempo)).contains(shown)
  })
}

test "full-width parentheses may enclose a reason" with scenarios {
  on_machine(() => {
    program = start(qudi_with("awkward: F C （半孔 (left hand)）"))
    expect screen_after(program, "{no_shift}5 b7").contains("Qudi as written ! 1 awkward")
    opened = screen_after(program, enter)
    expect opened.contains("C5 at !2: 半孔 (left hand) ") and not opened.contains("!1")
  })
}

test "parentheses of mixed widths can't hide a missing note" with scenarios {
  line = each(
    "missing: F5 （no hole) C6 (no hole）",
    "missing: F5 (no hole） C6 （no hole)",
    "missing: F5 （no hole)",
    "missing: F5 （no hole） C6",
  )
  on_machine(() => {
    program = start(qudi_with(line))
    expect program.wait_for_exit(1s) == 1
    expect program.terminal_output().contains("line 3: ")
  })
}

test "an invisible character in a pasted phrase is named by its code" with scenarios {
  on_machine(() => {
    screen = screen_after(start(qudi_with("")), pasted("5 \u{200b}6"))
    expect screen.contains("At character 3,") and not screen.contains("Qudi")
    expect screen.contains("U+200B")
  })
}

const jasmine_bars = "3 3_5_ 6_1'_ 1'_6_ | 5 5_6_ 5 - | "
const jasmine_end = "5 5 5 3_5_ | 6 6 5 - | 3 2_3_ 5 3_2_ | 1 1_2_ 1 -"

// The list's order with added breaths on, and whether each is a wind.
const jasmine_players: List<(Text, Bool)> = [
  ("Pipa", false),
  ("Guzheng", false),
  ("Erhu", false),
  ("Zhonghu", false),
  ("Xiao in G", true),
  ("Soprano sheng", true),
  ("Zhongruan", false),
  ("Gaohu", false),
  ("Gehu", false),
  ("Bangdi in G", true),
  ("Qudi in D", true),
  ("Qudi in C", true),
  ("Suona in D", true),
  ("Bangdi in A", true),
]

test "the winds can play eight bars of Mo Li Hua on three added breaths" with scenarios {
  on_machine(() => {
    program = start(sample_orchestra)
    off = screen_after(program, "{jasmine_bars.repeat(2)}{jasmine_end}{set_tempo(66)}")
    expect off.contains("7 of 14 can play it") and off.contains("Ctrl-T would list 7 more soloists")

    on = screen_after(program, ctrl_t)
    expect on.contains("14 of 14 can play it") and on.count("+3 breaths") == 7
    for (name, is_wind) in jasmine_players {
      opened = screen_after(program, enter)
      expect off.contains(name) != is_wind and opened.contains("Limits:") and opened.contains(name)

      // The breaths' numbers are below the music.
      at_end = screen_after(program, end_key)
      expect at_end.contains("Added breaths after notes 11, 22, 30.") == is_wind
      _ = screen_after(program, escape)
      _ = screen_after(program, down)
    }
  })
}

test "a soloist is opened with the breaths that are heard least" with scenarios {
  (inhale, phrase, row, line) = each(
    ("0.25", "5 6 5 6 5 6", "+1 breath", "note 4."),
    ("0.25", "5 6_ 5_ 6_ 5_ 6_ 5_ 6_ 5_", "+1 breath", "note 1."),
    ("0.25", "5 - 6 6 5 - 6 6", "+2 breaths", "notes 1, 4."),
    ("0.4", "5_ 6_ 5_ 6_ 5_ 6_ 5_ 6_ 5_ 6_", "+1 breath", "note 8."),
    ("0.401", "5_ 6_ 5_ 0___ 6_ 5_ 6_ 5_ 6_ 5_ 6_", "+1 breath", "note 3."),
    ("0.25", "5 6 (5 6 | 5) 6", "+1 breath", "note 2."),
    ("0.25", "5 (6 5 6) - 5", "+2 breaths", "notes 1, 4."),
    ("0.25", "5 6~(6 5 6) 5", "+2 breaths", "notes 1, 4."),
  )
  on_machine(() => {
    program = start(qudi(breath: 4, inhale: inhale), as_written(phrase) + ctrl_t)
    listed = screen_after(program, "")
    expect listed.contains("Qudi as written {row} ") and listed.contains("Phrase {phrase} Key")
    opened = screen_after(program, enter)
    expect opened.contains("after {line}") and opened.count("+v") == line.count(",") + 1
  })
}

test "a soloist who needs no added breath gets none, and is listed with them off" with scenarios {
  phrase = each("5 6 5 6", "5 6 5 6v 5 6", "(5 6 5 6)v 5 6")
  on_machine(() => {
    program = start(qudi(breath: 4), as_written(phrase) + ctrl_t)
    for keys in ["", ctrl_t] {
      expect screen_after(program, keys).contains("Qudi as written ? help")
      expect not screen_after(program, enter).contains("+v")
    }
  })
}

test "nobody is listed if no choice of breaths is enough" with scenarios {
  (inhale, phrase) = each(
    ("0.25", "5 - - - -"),
    ("0.401", "5_ 6_ 5_ 6_ 5_ 6_ 5_ 6_ 5_ 6_"),
    ("0.25", "(5 6 5 6 5) 6"),
  )
  on_machine(() => {
    expect screen_after(start(qudi(breath: 4, inhale: inhale), as_written(phrase) + ctrl_t), "")
      .contains(nobody)
  })
}

test "Ctrl-X counts only the notes that an added breath can't help" with scenarios {
  on_machine(() => {
    (program, reason) = (
      start(qudi(breath: 4), as_written("(5 6 5 6 5) 6") + ctrl_t),
      "note 5, A4, runs past a breath of 4 s",
    )
    on = screen_after(program, ctrl_x)
    expect on.contains(reason) and not on.contains("more note")
    expect screen_after(program, "{ctrl_t}{ctrl_x}").contains("{reason} (and 1 more note)")
  })
}

test "a mistake in a slur takes the place of the list, with added breaths on or off"
    with scenarios {
  phrase = each("(5 6", "5 6)", "5 () 6", "(5 (6 5) 6)", "(5 0 6)", "(5v 6)")
  on_machine(() => {
    program = start(qudi(breath: 4), as_written(phrase) + ctrl_t)
    for keys in ["", ctrl_t] {
      screen = screen_after(program, keys)
      expect screen.contains("At character") and not screen.contains("Qudi")
    }
  })
}

test "the soloist with fewer added breaths comes first" with scenarios {
  on_machine(() => {
    program = start(xiao(breath: 3) + qudi(breath: 4), as_written("5 6 5 6 5 6 5") + ctrl_t)
    expect screen_after(program, "")
      .contains("Qudi as written +1 breath Xiao as written +2 breaths")
    expect screen_after(program, enter).contains("after note 4.")
    _ = screen_after(program, escape)
    expect screen_after(program, "{down}{enter}").contains("after notes 3, 6.")
  })
}

test "a soloist with an added breath takes the place of the pairs" with scenarios {
  on_machine(() => {
    program = start(xiao(breath: 3) + qudi(breath: 4), as_written("1 2 1 0 5 6 5 6") + ctrl_t)
    expect screen_after(program, "").contains("1 of 2 can play it Xiao as written +1 breath ? help")
    expect screen_after(program, enter).contains("after note 6.")

    off = screen_after(program, ctrl_t)
    expect off.contains("Xiao as written notes 1–3 └ then Qudi as written notes 4–7 ? help")
    expect off.contains("1 pair can") and off.contains("Ctrl-T would list 1 more soloist ")
  })
}

test "each player of a pair gets breaths for their own passage" with scenarios {
  on_machine(() => {
    program =
      start(xiao(breath: 3) + qudi(breath: 4), as_written("1 2 1 2 0 5' 6' 5'' 6' 5'") + ctrl_t)
    expect screen_after(program, "").contains(
      "rest. Xiao as written notes 1–4 +1 breath └ then Qudi as written notes 5–9 +1 breath ? help"
    )
    opened = screen_after(program, enter) + screen_after(program, end_key)
    expect opened.contains("after note 3.") and opened.contains("after note 8.")

    off = screen_after(program, ctrl_t)
    expect off.contains(nobody) and off.contains("Ctrl-T would list 1 pair ")
  })
}

test "Ctrl-R leaves added breaths on" with scenarios {
  on_machine(() => {
    expect screen_after(start(qudi(breath: 4), as_written("5 6 5 6 5 6") + ctrl_t), ctrl_r)
      .contains("+1 breath")
  })
}

const even_bars =
  "3_ 5_ 6_ 1'_ 6_ 5_ 3_ 2_ | 1_ 2_ 3_ 5_ 3_ 2_ 1_ 6,_ | 1_ 2_ 3_ 5_ 6_ 5_ 3_ 5_ | 2_ 3_ 2_ 6,_ 1 -"

// The list's order, and the note that each player's added breath follows.
const even_bars_players: List<(Text, Int?)> = [
  ("Pipa", none),
  ("Guzheng", none),
  ("Zhonghu", none),
  ("Soprano sheng", 24),
  ("Zhongruan", none),
  ("Gaohu", none),
  ("Erhu", none),
  ("Gehu", none),
  ("Qudi in D", 16),
  ("Qudi in C", 16),
  ("Bangdi in A", 24),
  ("Bangdi in G", 24),
]

test "the winds breathe at a bar line in a run of even notes" with scenarios {
  on_machine(() => {
    program = start(sample_orchestra)
    listed = screen_after(program, "{even_bars}{set_tempo(66)}{ctrl_t}")
    expect listed.contains("12 of 14 can play it") and listed.count("+1 breath ") == 5
    for (name, breath) in even_bars_players {
      opened = screen_after(program, enter)
      expect opened.contains(name) and opened.contains("Limits:")
      if breath is some(note) {
        expect opened.contains("Added breath after note {note}.") and opened.count("+v") == 1
      } else {
        expect not opened.contains("Added breath") and not opened.contains("+v")
      }

      _ = screen_after(program, escape)
      _ = screen_after(program, down)
    }
  })
}

test "a soloist is opened with their breaths where they end up" with scenarios {
  (breath, phrase, music, line) = each(
    (6, "5 6 5 6 | 5 6 5 6", "5 6 5 6 +v 5 6 5 6", "note 4."),
    (6, "5 6 5 6 5 6 5 6", "5 6 5 6 5 6 +v 5 6", "note 6."),
    (6, "| 5 6 5 6 5 6 5 6", "5 6 5 6 5 6 +v 5 6", "note 6."),
    (6, "5 6 5 6 5 6 5 | 6", "5 6 5 6 5 6 +v 5 6", "note 6."),
    (6, "5 6 5 | 6 5 6 | 5 6", "5 6 5 6 5 6 +v 5 6", "note 6."),
    (6, "5 6 5_ 6. | 5 6 5 6", "5 6 5 6· +v 5 6 5 6", "note 4."),
    (6, "5 6 5 6_ 5_ | 6 5 6 5", "5 6 5 6 5 6 5 +v 6 5", "note 7."),
    (6, "5 6 5 6 | 5 - 6 5", "5 6 5 6 5 – +v 6 5", "note 5."),
    (6, "5 6 5 6_ 5_~ | 5_ 6_ 5 6 5", "5 6 5 6 5 ⁀ 5 6 5 +v 6 5", "note 7."),
    (6, "5 6 5 6 5 6 | 5 6 5 6 5 6 5 6", "5 6 5 6 5 6 +v 5 6 5 6 5 6 +v 5 6", "notes 6, 12."),
    (5, "5 6 5 6 | 5 6 5 6 | 5 6 5 6", "5 6 5 6 +v 5 6 5 6 +v 5 6 5 6", "notes 4, 8."),
    (6, "5 6v 5 6 | 5 6 5 6 5 6", "5 6 v 5 6 +v 5 6 5 6 5 6", "note 4."),
  )
  on_machine(() => {
    program = start(qudi(breath: breath), as_written(phrase) + ctrl_t)
    expect screen_after(program, "").contains("Qudi as written +{music.count("+v")} breath")
    opened = screen_after(program, enter)
    expect opened.contains(music) and opened.contains("after {line}")
  })
}

test "each player of a pair has their breath moved within their own passage" with scenarios {
  (last_bar_line, note) = each(("|", 11), ("", 13))
  phrase = "1 2 1 2 | 1 2 1 0 | 5' 6' 5'' 6' {last_bar_line} 5' 6' 5' 6'"
  on_machine(() => {
    program = start(xiao() + qudi(), as_written(phrase) + ctrl_t)
    expect screen_after(program, "").contains(
      "rest. Xiao as written notes 1–7 +1 breath └ then Qudi as written notes 8–15 +1 breath ? help"
    )
    opened = screen_after(program, enter) + screen_after(program, end_key)
    expect opened.contains("after note 4.") and opened.contains("after note {note}.")
  })
}

test "a slur that opens on a dash holds that dash's note" with scenarios {
  phrase = each("(5 6 5 6) 5 (- 6 5 6 5 6)", "(5 6 5 6) (- 5 6)")
  on_machine(() => {
    expect screen_after(start(qudi(), as_written(phrase) + ctrl_t), "").contains(nobody)
  })
}

test "a held note gets its breath outside the slur" with scenarios {
  (phrase, music) = each(
    ("5 6 5 6 5 (- 6) 5", "5 6 5 6 +v 5 ( – 6 ) 5"),
    ("(5 6 5 6) - (5 6)", "( 5 6 5 6 ) – +v ( 5 6 )"),
  )
  on_machine(() => {
    opened = screen_after(start(qudi(), as_written(phrase) + ctrl_t), enter)
    expect opened.contains(music) and opened.contains("Added breath after note 4.")
  })
}

test "a slur can't hold a rest's dash, or nothing but a dash" with scenarios {
  (phrase, message) =
    each(("0 (- 5 6)", "a slur can't hold a rest"), ("5 (-) 6", "a slur goes around notes"))
  on_machine(() => {
    program = start(qudi(), as_written(phrase) + ctrl_t)
    for keys in ["", ctrl_t] {
      screen = screen_after(program, keys)
      expect screen.contains(message) and not screen.contains("Qudi")
    }
  })
}

test "the time that a mark takes from its note doesn't count as playing" with scenarios {
  (inhale, phrase, shown) = each(
    ("0.25", "5 6 5 6 5 6~6__ v 5 6", "Qudi as written"),
    ("0.25", "5 6 5 6 5 6~6___ v 0___ 5 6", "Qudi as written"),
    ("0.249", "5 6 5 6 5 6~6__ v 5 6", nobody),
    ("0.25", "5 6 5 6 5 6~6__ v", nobody),
    ("0.25", "5 6 5 6 5 6~6__ v 0___ 5 6", nobody),
    ("0.25", "5 6 5 6 5 6~6__ v 0 5 6", nobody),
    ("0.25", "5 6 5 6 5 6 5__ v 6", nobody),
  )
  on_machine(() => {
    program = start(qudi(inhale: inhale), as_written(phrase))
    expect screen_after(program, "").contains(shown)
    expect screen_after(program, ctrl_x).contains("runs past a breath of 6 s") == (shown == nobody)
  })
}

test "the time that an added breath takes from its note doesn't count as playing" with scenarios {
  (phrase, note) =
    each(("(5 6 5 6 5 6~6__) 5 6", 6), ("5 6 5 6 5 6~6__ 5 6", 6), ("5 6 5 6 5 6~6__", 5))
  on_machine(() => {
    opened = screen_after(start(qudi(), as_written(phrase) + ctrl_t), enter)
    expect opened.contains("Added breath after note {note}.")
  })
}

test "a mark that gives no breath is pointed out, with added breaths on or off" with scenarios {
  (phrase, below_music) = each(
    ("5 6__v 5 6__v 5v 6__v", "B4 No time to breathe at v after notes 2, 4. No awkward"),
    ("5 6__v 0__ 5", "A4 No awkward"),
  )
  keys = each(enter, "{ctrl_t}{enter}")
  on_machine(() => {
    expect screen_after(start(qudi(), as_written(phrase)), keys).contains(below_music)
  })
}

test "a breath is added after a mark that gives none" with scenarios {
  on_machine(() => {
    expect screen_after(start(qudi(), as_written("5 6 5 6__v 5 6 5 6") + ctrl_t), enter)
      .contains("Added breath after note 7. No time to breathe at v after note 4.")
  })
}

test "each player of a pair is told of their own marks that give no breath" with scenarios {
  on_machine(() => {
    program = start(xiao() + qudi(), as_written("1 2__v 1 0 5' 6'__v 5''"))
    expect screen_after(program, "").contains(
      "1 pair can hand over at a rest. Xiao as written notes 1–3 └ then Qudi as written notes 4–6"
    )
    (first_part, some(second_part)) =
      screen_after(program, enter).cut_text("Limits: A4") else panic("the Qudi's part isn't shown")
    expect first_part.contains("No awkward notes.") and not first_part.contains("No time")
    expect second_part.contains("No time to breathe at v after note 5.")
  })
}

test "an empty list says how many pairs Ctrl-T would find" with scenarios {
  phrase = "1 2 1 2 | 1 2 1 0 | 5' 6' 5'' 6' | 5' 6' 5' 6'"
  (gaohu, zhonghu) = ("[Gaohu]\nrange: G4-E7\n", "[Zhonghu]\nrange: G3-A5\n")
  (others, hint, list) = each(
    ("", "Ctrl-T would list 1 pair ", nobody),
    (gaohu, "Ctrl-T would list 2 pairs ", nobody),
    (
      gaohu + zhonghu,
      "",
      "1 pair can hand over at a rest. Zhonghu as written notes 1–7 └ then Gaohu",
    ),
  )
  on_machine(() => {
    program = start(xiao() + others + qudi(), as_written(phrase))
    screen = screen_after(program, "")
    expect screen.contains("Added breaths off {hint}╰") and screen.contains(list)
    expect screen_after(program, ctrl_t).contains("Added breaths on ╰")
  })
}

test "an empty list counts the soloists that Ctrl-T would find, and not their pairs"
    with scenarios {
  (phrase, hint) = each(
    ("5 6 5 6 5 6 5 0 5 6 5 6 5 6 5", "Ctrl-T would list 2 more soloists "),
    ("5 0 5 - - - - - -", ""),
  )
  on_machine(() => {
    screen = screen_after(start(xiao() + qudi(), as_written(phrase)), "")
    expect screen.contains("Added breaths off {hint}╰") and screen.contains(nobody)
  })
}

test "Ctrl-X tells every instrument of the sample that a wide phrase is beyond it" with scenarios {
  on_machine(() => {
    program = start(sample_orchestra)
    var screens = screen_after(program, "1,, 5,, 1, 0 | 5' 6' 1'' 2'' | 5'' -{ctrl_x}")
    for _ in 0..3 { screens.add(screen_after(program, page_down)) }

    // The scroll bar is taken out.
    read = screens.replace(" ┃", "")
    for player in orchestra_file.parse(sample_orchestra) {
      expect read.contains("{player.name} the phrase spans 55 semitones, and its range only ")
    }

    expect read.contains("古筝 the phrase spans 55 semitones, and its range only 48 ")
      and read.contains(
        "革胡 the phrase spans 55 semitones, and its range only 33 2 octaves down: note 1, D0, is below"
      )
  })
}

test "Ctrl-X gives the span only if it's more than the range's" with scenarios {
  (phrase, reason) = each(
    (
      "5 #6''",
      "the phrase spans 27 semitones, and its range only 26 as written: note 2, C7, is above",
    ),
    ("#4 #5''", "as written: note 1, Ab4, is below"),
  )
  on_machine(() => {
    expect screen_after(start(qudi(), as_written(phrase)), ctrl_x)
      .contains("Qudi {reason} its range")
  })
}
