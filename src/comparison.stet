// Compares the old ranking of a query with the new one.
import ./catalog { Number }
import ./index { Index }
import ./ranking { Found, Hit }
import ./scoring { Score, Settings, compatible }

// An article's rank, counting from 1, and the score that gave it.
pub data Place { rank: Int, score: Score }

pub data Move { number: Number, before: Place, after: Place }

// `riser` came after `faller`, and now comes before it.
pub data Swap { riser: Move, faller: Move }

pub data Comparison { found: Found, settings: Settings, moves: List<Move> }

// The compatibility settings didn't give the old module's ranking.
pub data Disagreement { query: Text }

pub fn Comparison.of(index: Index, query: Str, settings: Settings) -> Comparison {
  claim if succeeds {
    every move in result.moves { index.catalog.has_live(move.number) }
  }

  found = index.find(query)
  old_hits = index.old_hits(query)

  // Old scores are explained with the compatibility settings, which is only honest if they agree.
  if found.rank(compatible) != old_hits { fail Disagreement { query } }
  all_moves = moves(old_hits, found.rank(settings))
  Comparison { found, settings, moves: all_moves }
}

// Takes two rankings of the same articles, and returns their moves in the new order.
fn moves(old_hits: [Hit], new_hits: [Hit]) -> List<Move> {
  claim result.size == new_hits.size
  claim every position, move in result { is_move(move, position, old_hits, new_hits) }

  var old_positions = Map<Number, Size>()
  for position, hit in old_hits {
    invariant every number, at in old_positions { at < position and old_hits[at].number == number }

    old_positions[hit.number] = position
  }

  var found = List<Move>()
  for position, hit in new_hits {
    old_position = old_positions.get(hit.number) else panic("both rankings have the same articles")
    found.push(Move {
      number: hit.number,
      before: Place { rank: old_position + 1, score: old_hits[old_position].score },
      after: Place { rank: position + 1, score: hit.score },
    })
  }

  found
}

// The move has the ranks and scores of the article that's at this position in the new ranking.
spec fn is_move(move: Move, position: Int, old_hits: [Hit], new_hits: [Hit]) -> Bool {
  move.after.rank == position + 1
    and is_at(new_hits, move.number, move.after)
    and is_at(old_hits, move.number, move.before)
}

spec fn is_at(hits: [Hit], number: Int, place: Place) -> Bool {
  1 <= place.rank <= hits.size
    and hits[place.rank - 1].number == number
    and hits[place.rank - 1].score == place.score
}

pub fn Move.is_shown(self, top: Int) -> Bool { @before.rank <= top or @after.rank <= top }

// Finds the swaps that someone who reads the first `top` results would notice: an article that's
// among them now has passed one that was among them before.
pub fn swaps(all_moves: [Move], top: Int) -> List<Swap> {
  claim every swap in result {
    all_moves.has(swap.riser)
      and all_moves.has(swap.faller)
      and is_noticed(swap.riser, swap.faller, top)
  }

  claim every riser in all_moves { has_swaps(result, riser, all_moves, top) }

  fallers = all_moves.filter(move => move.before.rank <= top)
  var found = List<Swap>()
  for position, riser in all_moves {
    if riser.after.rank > top { continue }
    for at, faller in fallers {
      invariant every done in all_moves[..position] { has_swaps(found, done, fallers, top) }
      invariant has_swaps(found, riser, fallers[..at], top)

      if riser.has_passed(faller) { found.push(Swap { riser, faller }) }
    }
  }

  found
}

spec fn has_swaps(found: [Swap], riser: Move, fallers: [Move], top: Int) -> Bool {
  every faller in fallers {
    if is_noticed(riser, faller, top) { found.has(Swap { riser, faller }) }
  }
}

spec fn is_noticed(riser: Move, faller: Move, top: Int) -> Bool {
  faller.before.rank < riser.before.rank
    and riser.after.rank < faller.after.rank
    and faller.before.rank <= top
    and riser.after.rank <= top
}

pub fn Comparison.changes_top(self, top: Int) -> Bool {
  @moves.any(move => move.is_shown(top) and move.before.rank != move.after.rank)
}

fn Move.has_passed(self, other: Move) -> Bool {
  @before.rank > other.before.rank and @after.rank < other.after.rank
}
