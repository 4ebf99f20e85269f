// Works out what the list would gain if Ctrl-T turned added breaths on.
import ./pairs
import ./query { Arrangement, Query }
import ./solos

pub type Count = Size where it > 0
pub type Hint = more_soloists(Count) | pairs(Count)

// `listed` is the answer to the query. Soloists come first, as they do in the list, and pairs are
// counted only if there's now nobody.
pub fn find(query: Query, listed: [Arrangement]) -> Hint? {
  if query.adds_breaths { return none }
  with_breaths = Query { ..query, adds_breaths: true }

  var soloists = 0
  for player in 0..query.orchestra.size {
    if not solos.can_manage(query, player) and solos.can_manage(with_breaths, player) {
      soloists += 1
    }
  }

  if Count.of(soloists) is some(count) { return :more_soloists(count) }
  if not listed.is_empty() { return none }
  :pairs(try Count.of(pairs.find(with_breaths).size))
}
