import ./fixtures { orchestra_of }

fn answer_to(fields: Fields) -> Answer {
  to(fields, orchestra_of("[Xiao]; range: D4-E6; speed: 2 per second"), 0, false)
}

fn is_playable(fields: Fields) -> Bool {
  :results(results) = answer_to(fields) else panic("there's a mistake")
  not results.found.is_empty()
}

test "the key and the tempo decide what the phrase asks of a player" {
  expect is_playable(Fields { key: " D ", tempo: " 60", phrase: "1_ 2_" })
  expect not is_playable(Fields { key: each("C", "D3"), tempo: "60", phrase: "1_ 2_" })
  expect not is_playable(Fields { key: "D", tempo: "61", phrase: "1_ 2_" })
}

test "a mistake in any field gives no results" {
  expect answer_to(Fields { key: each("", "H") })
    == :mistake("The key is a note, such as D, Bb or G3.")
  expect answer_to(Fields { tempo: each("", "0", "1000", "7.5", "99999999999999999999") })
    == :mistake("The tempo is a whole number of beats a minute, from 1 to 999.")
  expect answer_to(Fields { phrase: "♯1 9 1 2 3 4 5" })
    == :mistake("At character 4, “9 1 2 3 ”: scale steps go from 1 to 7.")
}

test "nothing that's typed causes a panic" (phrase: Text) { _ = answer_to(Fields { phrase }) }
