// Instruments and phrases for tests, written as the composer would write them.
import ./instrument { Instrument }
import ./orchestra_file
import ./phrase { Phrase, Tempo }
import ./query { MaxShift, Query }
import ./score

// Semicolons stand for line breaks.
pub fn orchestra_of(lines: Str) -> List<Instrument> {
  orchestra_file.parse(lines.replace(";", "\n")) catch mistake { panic("{mistake}") }
}

// The instrument's range is C4 to C6, which is from 1 to 1''.
pub fn player_with(settings: Str) -> Instrument {
  orchestra_of("[Flute]; range: C4-C6; {settings}")[0]
}

// The key is C4. At the usual tempo, a beat is a second.
pub fn phrase_of(text: Str, tempo: Tempo = 60) -> Phrase {
  (score.parse(text, 48, tempo) catch mistake { panic("{mistake.message}") }).phrase
}

// As in the program, any shift is allowed at first, and added breaths are off.
pub fn query_of(
  instruments: Str,
  text: Str,
  max_shift: MaxShift = 9,
  adds_breaths: Bool = false,
) -> Query {
  Query { orchestra: orchestra_of(instruments), phrase: phrase_of(text), max_shift, adds_breaths }
}

// Every row of this many signs in which the parentheses take turns. Many have some other mistake.
pub fn slurred_phrases(size: Size) -> List<Text> {
  var texts: List<Text> = [""]
  for _ in 0..size {
    texts = texts.flat_map(text => {
      parenthesis = if text.count("(") > text.count(")") { ")" } else { "(" }
      ["5", "-", "~", "0", "|", parenthesis].map(sign => "{text}{sign}")
    })
  }

  texts
}
