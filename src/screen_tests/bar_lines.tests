// Moving added breaths back to bar lines.
import server/scenarios
import ./keyboard { ctrl_t, down, end_key, enter, escape, set_tempo }
import ./program { as_written, on_machine, qudi, sample_orchestra, screen_after, start, xiao }

test "a soloist is opened with their breaths where they end up" with scenarios {
  (breath, phrase, music, line) = each(
    (6, "5 6 5 6 | 5 6 5 6", "5 6 5 6 +v 5 6 5 6", "note 4."),
    (6, "5 6 5 6 5 6 5 6", "5 6 5 6 5 6 +v 5 6", "note 6."),
    (6, "| 5 6 5 6 5 6 5 6", "5 6 5 6 5 6 +v 5 6", "note 6."),
    (6, "5 6 5 6 5 6 5 | 6", "5 6 5 6 5 6 +v 5 6", "note 6."),
    (6, "5 6 5 | 6 5 6 | 5 6", "5 6 5 6 5 6 +v 5 6", "note 6."),
    (6, "5 6 5_ 6. | 5 6 5 6", "5 6 5 6· +v 5 6 5 6", "note 4."),
    (6, "5 6 5 6_ 5_ | 6 5 6 5", "5 6 5 6 5 6 5 +v 6 5", "note 7."),
    (6, "5 6 5 6 | 5 - 6 5", "5 6 5 6 5 – +v 6 5", "note 5."),
    (6, "5 6 5 6_ 5_~ | 5_ 6_ 5 6 5", "5 6 5 6 5 ⁀ 5 6 5 +v 6 5", "note 7."),
    (6, "5 6 5 6 5 6 | 5 6 5 6 5 6 5 6", "5 6 5 6 5 6 +v 5 6 5 6 5 6 +v 5 6", "notes 6, 12."),
    (5, "5 6 5 6 | 5 6 5 6 | 5 6 5 6", "5 6 5 6 +v 5 6 5 6 +v 5 6 5 6", "notes 4, 8."),
    (6, "5 6v 5 6 | 5 6 5 6 5 6", "5 6 v 5 6 +v 5 6 5 6 5 6", "note 4."),
  )
  on_machine(() => {
    program = start(qudi(breath: breath), as_written(phrase) + ctrl_t)
    expect screen_after(program, "").contains("Qudi as written +{music.count("+v")} breath")
    opened = screen_after(program, enter)
    expect opened.contains(music) and opened.contains("after {line}")
  })
}

test "each player of a pair has their breath moved within their own passage" with scenarios {
  (last_bar_line, note) = each(("|", 11), ("", 13))
  phrase = "1 2 1 2 | 1 2 1 0 | 5' 6' 5'' 6' {last_bar_line} 5' 6' 5' 6'"
  on_machine(() => {
    program = start(xiao() + qudi(), as_written(phrase) + ctrl_t)
    expect screen_after(program, "").contains(
      "rest. Xiao as written notes 1–7 +1 breath └ then Qudi as written notes 8–15 +1 breath ? help"
    )
    opened = screen_after(program, enter) + screen_after(program, end_key)
    expect opened.contains("after note 4.") and opened.contains("after note {note}.")
  })
}

const even_bars =
  "3_ 5_ 6_ 1'_ 6_ 5_ 3_ 2_ | 1_ 2_ 3_ 5_ 3_ 2_ 1_ 6,_ | 1_ 2_ 3_ 5_ 6_ 5_ 3_ 5_ | 2_ 3_ 2_ 6,_ 1 -"

// The list's order, and the note that each player's added breath follows.
const even_bars_players: List<(Text, Int?)> = [
  ("Pipa", none),
  ("Guzheng", none),
  ("Zhonghu", none),
  ("Soprano sheng", 24),
  ("Zhongruan", none),
  ("Gaohu", none),
  ("Erhu", none),
  ("Gehu", none),
  ("Qudi in D", 16),
  ("Qudi in C", 16),
  ("Bangdi in A", 24),
  ("Bangdi in G", 24),
]

test "the winds breathe at a bar line in a run of even notes" with scenarios {
  on_machine(() => {
    program = start(sample_orchestra)
    listed = screen_after(program, "{even_bars}{set_tempo(66)}{ctrl_t}")
    expect listed.contains("12 of 14 can play it") and listed.count("+1 breath ") == 5
    for (name, breath) in even_bars_players {
      opened = screen_after(program, enter)
      expect opened.contains(name) and opened.contains("Limits:")
      if breath is some(note) {
        expect opened.contains("Added breath after note {note}.") and opened.count("+v") == 1
      } else {
        expect not opened.contains("Added breath") and not opened.contains("+v")
      }

      _ = screen_after(program, escape)
      _ = screen_after(program, down)
    }
  })
}
