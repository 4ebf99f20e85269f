// Answers what the composer has typed into the screen's three fields.
import ./hint { Hint }
import ./instrument { Instrument }
import ./phrase { Tempo }
import ./pitch { Pitch }
import ./query { Arrangement, MaxShift, Query }
import ./rules
import ./score { Written }
import ./suggestions

pub data Fields { key: Text = "D", tempo: Text = "80", phrase: Text = "" }

pub type Results {
  pub readonly key: Pitch,
  pub readonly written: List<Written>,
  pub readonly query: Query,
  pub readonly found: List<Arrangement>,
  pub readonly hint: Hint?,
}
  // The list is the search's whole answer to this query, in its order.
  claim @found == suggestions.find(@query)
  claim every offered in @found {
    rules.is_sound(@query, offered) and rules.has_nearest_shifts(@query, offered)
  }

pub type Answer = results(Results) | mistake(Text)

// A mistake quotes this many characters of the phrase, to make the place easy to find.
const quoted_chars = 8

pub fn to(
  fields: Fields,
  orchestra: [Instrument],
  max_shift: MaxShift,
  adds_breaths: Bool,
) -> Answer {
  // There's a list only if all three fields can be read, and it's for what they were read as.
  claim if result is :results(results) {
    identical(results.query.orchestra, orchestra)
      and results.query.max_shift == max_shift
      and results.query.adds_breaths == adds_breaths
      and pitch.parse_key(fields.key.trim()) == results.key
      and fields.tempo.trim().to_int() == results.query.phrase.tempo
      and score.parse(fields.phrase, results.key, results.query.phrase.tempo) returns parsed
      and parsed.phrase == results.query.phrase
      and parsed.written == results.written
  }

  // Fields that can be read are never called a mistake.
  claim if pitch.parse_key(fields.key.trim()) is some(read_key)
      and fields.tempo.trim().to_int() is some(beats)
      and 1 <= beats <= 999
      and score.parse(fields.phrase, read_key, beats) succeeds {
    result is :results(_)
  }

  key = pitch.parse_key(fields.key.trim())
    else return :mistake("The key is a note, such as D, Bb or G3.")
  tempo = parse_tempo(fields.tempo)
    else return :mistake("The tempo is a whole number of beats a minute, from 1 to 999.")
  parsed = score.parse(fields.phrase, key, tempo) catch mistake {
    chars = fields.phrase.char_list()[mistake.column - 1..]
      .first_items(quoted_chars)
      .map(char => "{char}")
    return :mistake("At character {mistake.column}, “{chars.join("")}”: {mistake.message}.")
  }

  query = Query { orchestra, phrase: parsed.phrase, max_shift, adds_breaths }
  found = suggestions.find(query)
  :results(Results { key, written: parsed.written, query, found, hint: hint.find(query, found) })
}

fn parse_tempo(text: Str) -> Tempo? { Tempo.of(try text.trim().to_int()) }
