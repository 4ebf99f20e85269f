import ./answer
import ./fixtures { query_of }
import ./model { Entry, Settings, Turn, World }
import ./refusals

fn names_for(instruments: Str, text: Str) -> List<Text> {
  query = query_of(instruments, text)
  find(query).map(found => found.parts().map(part => query.orchestra[part.player].name).join("+"))
}

test "the least shifted come first, and then the least awkward" {
  instruments =
    "[A]; range: C5-C6; [B]; range: C4-C5; awkward: D; [C]; range: C4-C5; [D]; range: C4-C5"
  expect names_for(instruments, "1 2") == ["C", "D", "B", "A"]
}

test "fewer added breaths come first, but after the shift and the awkward notes" {
  instruments = """
    [A]; range: C5-C6; [B]; range: C4-C5; awkward: D
    [C]; range: C4-C5; breath: 1 second; [D]; range: C4-C5; breath: 2 seconds
    """
  query = query_of(instruments, "1 2 3", adds_breaths: true)
  expect find(query).map(found => found.parts()[0].player) == [3, 2, 1, 0]
}

test "pairs are offered only when nobody can manage alone" {
  narrow = "[Low]; range: C3-G3; [High]; range: C5-G5"
  expect names_for(narrow, "1, 0 1'") == ["Low+High", "High+Low"]
  expect names_for("{narrow}; [Wide]; range: C0-C2", "1, 0 1'") == ["Wide"]
}

test "with no notes, everyone is listed" {
  expect names_for("[A]; range: C5-C6; [B]; range: C4-C4", each("", "0 -")) == ["A", "B"]
}

fn turns_of(query: Query, arrangement: Arrangement) -> List<Turn> {
  arrangement.parts().map(part => {
    Turn {
      player: part.player,
      from: part.passage.from,
      to: part.passage.to,
      shift: part.passage.shift,
      breaths: query.added_breaths(part).map(at => Int(at)),
    }
  })
}

fn expect_to_match_model(world: World) {
  for max_shift in [9, 1, 0] {
    for adds_breaths in [false, true] {
      :results(results) = answer.to(world.fields(), world.orchestra(), max_shift, adds_breaths)
        else panic("there's a mistake")
      (query, settings) = (results.query, Settings { max_shift, adds_breaths })
      entries = results.found.map(best => {
        Entry {
          best: turns_of(query, best),
          ways: alternatives(query, best).map(way => turns_of(query, way)),
        }
      })

      expect entries == world.entries(settings)
      expect refusals.find(query).map(refusal => Int(refusal.player)) == world.refused(settings)

      more_soloists = if results.hint is some(:more_soloists(count)) { count } else { 0 }
      more_pairs = if results.hint is some(:pairs(count)) { count } else { 0 }
      expect more_soloists
        == world.refused(settings).size
          - world.refused(Settings { max_shift, adds_breaths: true }).size

      gained = if entries.is_empty() {
        world.entries(Settings { max_shift, adds_breaths: true })
      } else {
        []
      }

      expect more_pairs == gained.count(entry => entry.best.size == 2)
    }
  }
}

test "the list, its order and each row's alternatives match the model" (world: World) {
  expect_to_match_model(each(world, world.short_of_breath(), world.in_even_notes()))
}
