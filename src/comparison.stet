// Compares the old ranking of a query with the new one.
import ./catalog { Number }
import ./index { Disagreement, Index, is_listed, looked_up }
import ./ranking { Found, Hit }
import ./scoring { Score, Settings, compatible }

// An article's rank, counting from 1, and the score that gave it.
pub data Place { rank: Int, score: Score }

pub data Move { number: Number, before: Place, after: Place }

// `riser` came after `faller`, and now comes before it.
pub data Swap { riser: Move, faller: Move }

pub type Comparison {
  pub readonly found: Found,
  pub readonly settings: Settings,
  pub readonly moves: List<Move>,
}
  // Each article has one move, and the moves are in the new order.
  claim @moves.all_distinct(move => move.number)
  claim every position, move in @moves { move.after.rank == position + 1 }

  // Both ranks go by falling score, and then by article number.
  claim every move in @moves {
    every other in @moves {
      in_rank_order(move.number, move.after, other.number, other.after)
        and in_rank_order(move.number, move.before, other.number, other.before)
    }
  }

spec fn in_rank_order(number: Int, place: Place, other_number: Int, other: Place) -> Bool {
  (place.rank < other.rank)
    == (place.score > other.score or (place.score == other.score and number < other_number))
}

pub fn Comparison.of(index: Index, query: Str, settings: Settings) -> Comparison {
  claim if succeeds {
    every move in result.moves { index.catalog.has_live(move.number) }
  }

  // It has the same articles as a search.
  claim looked_up(query)
  claim if succeeds {
    every position, article in index.catalog.live {
      result.moves.any(move => move.number == article.number) == is_listed(position)
    }
  }

  // The old places are the old module's own, and the compatibility settings gave just the same.
  claim if succeeds {
    any Index.old_hits(_, asked) returned hits {
      asked == query
        and hits == result.found.rank(compatible)
        and hits.size == result.moves.size
        and every move in result.moves { is_at(hits, move.number, move.before) }
    }
  }

  claim if fails {
    any Index.find(_, _) returned found {
      any Index.old_hits(_, _) returned hits { found.rank(compatible) != hits }
    }
  }

  // The scores are those that `explanation.shares` adds up to.
  claim if succeeds {
    identical(result.settings, settings) and every article in result.found.matches {
      any move in result.moves {
        move.number == article.number
          and move.before.score == result.found.hit(article, compatible).score
          and move.after.score == result.found.hit(article, settings).score
      }
    }
  }

  found = index.find(query)
  old_hits = index.old_hits(query)

  // Old scores are explained with the compatibility settings, which is only honest if they agree.
  if found.rank(compatible) != old_hits { fail Disagreement { query } }
  new_hits = found.rank(settings)
  all_moves = moves(old_hits, new_hits)
  prove every position, hit in new_hits { all_moves[position].number == hit.number }
  prove every article in found.matches { all_moves.any(move => move.number == article.number) }
  Comparison { found, settings, moves: all_moves }
}

// Takes two rankings of the same articles, and returns their moves in the new order.
fn moves(old_hits: [Hit], new_hits: [Hit]) -> List<Move> {
  claim result.size == new_hits.size
  claim every position, move in result { is_move(move, position, old_hits, new_hits) }

  var old_positions = Map<Number, Size>()
  for position, hit in old_hits {
    invariant every number, at in old_positions { at < position and old_hits[at].number == number }

    old_positions[hit.number] = position
  }

  var found = List<Move>()
  for position, hit in new_hits {
    old_position = old_positions.get(hit.number) else panic("both rankings have the same articles")
    found.push(Move {
      number: hit.number,
      before: Place { rank: old_position + 1, score: old_hits[old_position].score },
      after: Place { rank: position + 1, score: hit.score },
    })
  }

  found
}

// The move has the ranks and scores of the article that's at this position in the new ranking.
spec fn is_move(move: Move, position: Int, old_hits: [Hit], new_hits: [Hit]) -> Bool {
  move.after.rank == position + 1
    and is_at(new_hits, move.number, move.after)
    and is_at(old_hits, move.number, move.before)
}

spec fn is_at(hits: [Hit], number: Int, place: Place) -> Bool {
  1 <= place.rank <= hits.size
    and hits[place.rank - 1].number == number
    and hits[place.rank - 1].score == place.score
}

pub fn Move.is_shown(self, top: Int) -> Bool { @before.rank <= top or @after.rank <= top }

// Finds the swaps that someone who reads the first `top` results would notice: an article that's
// among them now has passed one that was among them before.
pub fn swaps(all_moves: [Move], top: Int) -> List<Swap> {
  proved require all_moves.all_distinct(move => move.number)

  claim every swap in result {
    all_moves.has(swap.riser)
      and all_moves.has(swap.faller)
      and is_noticed(swap.riser, swap.faller, top)
  }

  claim every riser in all_moves { has_swaps(result, riser, all_moves, top) }
  claim result.all_distinct(swap => (swap.riser.number, swap.faller.number))

  fallers = all_moves.filter(move => move.before.rank <= top)
  var found = List<Swap>()
  for position, riser in all_moves {
    if riser.after.rank > top { continue }
    for at, faller in fallers {
      // What's found is all the swaps of the pairs tried so far, so this pair can't be there yet.
      invariant every done in all_moves[..position] { has_swaps(found, done, fallers, top) }
      invariant has_swaps(found, riser, fallers[..at], top)
      invariant every swap in found {
        all_moves[..position].has(swap.riser)
          or (swap.riser == riser and fallers[..at].has(swap.faller))
      }

      if riser.has_passed(faller) { found.push(Swap { riser, faller }) }
    }
  }

  found
}

spec fn has_swaps(found: [Swap], riser: Move, fallers: [Move], top: Int) -> Bool {
  every faller in fallers {
    if is_noticed(riser, faller, top) { found.has(Swap { riser, faller }) }
  }
}

spec fn is_noticed(riser: Move, faller: Move, top: Int) -> Bool {
  faller.before.rank < riser.before.rank
    and riser.after.rank < faller.after.rank
    and faller.before.rank <= top
    and riser.after.rank <= top
}

pub fn Comparison.changes_top(self, top: Int) -> Bool {
  @moves.any(move => move.is_shown(top) and move.before.rank != move.after.rank)
}

fn Move.has_passed(self, other: Move) -> Bool {
  @before.rank > other.before.rank and @after.rank < other.after.rank
}
