// Instruments and phrases for tests, written as the composer would write them.
import ./instrument { Instrument }
import ./orchestra_file
import ./phrase { Phrase, Tempo }
import ./score

// Semicolons stand for line breaks.
pub fn orchestra_of(lines: Str) -> List<Instrument> {
  orchestra_file.parse(lines.replace(";", "\n")) catch mistake { panic("{mistake}") }
}

// The key is C4. At the usual tempo, a beat is a second.
pub fn phrase_of(text: Str, tempo: Tempo = 60) -> Phrase {
  (score.parse(text, 48, tempo) catch mistake { panic("{mistake.message}") }).phrase
}

// Every row of this many signs in which the parentheses take turns. Many have some other mistake.
pub fn slurred_phrases(size: Size) -> List<Text> {
  var texts: List<Text> = [""]
  for _ in 0..size {
    texts = texts.flat_map(text => {
      parenthesis = if text.count("(") > text.count(")") { ")" } else { "(" }
      ["5", "-", "~", "0", "|", parenthesis].map(sign => "{text}{sign}")
    })
  }

  texts
}
