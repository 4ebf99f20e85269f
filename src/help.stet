// The reminder of the notation and the keys.
import extra/term_ui as ui
import ./app { App }
import ./styles

const entries: List<(Text, Text)> = [
  ("1 to 7", "steps of the major scale, a beat each"),
  ("0", "a rest, where a player can breathe or hand over"),
  ("1'  5,", "an octave up, an octave down (repeat for more)"),
  ("#4  b7", "sharp, flat (for that note alone)"),
  ("5_  5__", "half a beat, a quarter of a beat"),
  ("5.  5_t", "dotted, one note of a triplet"),
  ("5 -", "a beat longer"),
  ("5~5_", "tied into one note"),
  ("v  |", "a breath mark (takes time to inhale from its note), a bar line"),
  ("(5 6 1')", "a slur: no breath is added in it, and 5 (- 6) slurs both notes"),
  ("", ""),
  ("Tab", "go to the key (D, Bb, G3) or the tempo (beats a minute)"),
  ("Up  Down", "choose from the list"),
  ("Enter", "open it, to see awkward notes (!) and any v that's too short"),
  ("Ctrl-X", "see why the others can't play the phrase"),
  ("Ctrl-O", "allow any octave shift, one at most, or none"),
  ("Ctrl-T", "turn added breaths on or off (+v marks one in a part)"),
  ("Ctrl-R", "read the orchestra's file again"),
  ("Ctrl-U", "clear the field up to the cursor"),
  ("Ctrl-Q", "quit"),
]

pub fn show(edit app: App) {
  ui.dialog("help", "Notation and keys", width: :fill, height: :fill, () => {
    for (typed, meaning) in entries {
      ui.row(() => {
        ui.label(typed, style: styles.heading, width: :fixed(11))
        ui.text(meaning, width: :fill)
      })
    }

    if ui.is_pressed(:escape, help: "back") { app.close() }
    ui.key_help()
  })
}
