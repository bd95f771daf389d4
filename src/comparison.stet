// Compares the old ranking of a query with the new one.
import ./catalog { Number }
import ./index { Checked, Index, is_listed, looked_up }
import ./ranking { Found, Hit, Rank }
import ./scoring { Score, Settings, compatible }

// An article's rank, and the score that gave it.
pub data Standing { rank: Rank, score: Score }

pub data Move { number: Number, before: Standing, after: Standing }

// `riser` came after `faller`, and now comes before it.
pub data Swap { riser: Move, faller: Move }

pub type Comparison {
  pub readonly found: Found,
  pub readonly settings: Settings,
  pub readonly moves: List<Move>,
}
  // Each article has one move, and the moves are in the new order.
  claim @moves.all_distinct(move => move.number)
  claim every position, move in @moves { move.after.rank == position + 1 }

  // Both ranks go by falling score, and then by article number.
  claim every move in @moves {
    every other in @moves {
      in_rank_order(move.number, move.after, other.number, other.after)
        and in_rank_order(move.number, move.before, other.number, other.before)
    }
  }

spec fn in_rank_order(number: Int, standing: Standing, other_number: Int, other: Standing) -> Bool {
  (standing.rank < other.rank)
    == (standing.score > other.score or (standing.score == other.score and number < other_number))
}

pub fn Comparison.of(index: Index, query: Str, settings: Settings) -> Comparison {
  claim if succeeds {
    every move in result.moves { index.catalog.has_live(move.number) }
  }

  // It has the same articles as a search.
  claim looked_up(query)
  claim if succeeds {
    every position, article in index.catalog.live {
      result.moves.any(move => move.number == article.number) == is_listed(position)
    }
  }

  // The old ranks and scores are the old module's own, and the compatibility settings agreed.
  claim fails == (Index.checked_find failed _)
  claim if succeeds {
    any Index.checked_find(_, asked) returned checked {
      asked == query
        and checked.old_hits == result.found.rank(compatible)
        and checked.old_hits.size == result.moves.size
        and every move in result.moves { is_at(checked.old_hits, move.number, move.before) }
    }
  }

  // The scores are those that `explanation.shares` adds up to.
  claim if succeeds {
    identical(result.settings, settings) and every article in result.found.matches {
      any move in result.moves {
        move.number == article.number
          and move.before.score == result.found.hit(article, compatible).score
          and move.after.score == result.found.hit(article, settings).score
      }
    }
  }

  // Old scores are explained with the compatibility settings, which is only honest if they agree.
  Checked { found, old_hits } = take index.checked_find(query)
  new_hits = found.rank(settings)
  all_moves = moves(old_hits, new_hits)
  prove every position, hit in new_hits { all_moves[position].number == hit.number }
  prove every article in found.matches { all_moves.any(move => move.number == article.number) }
  Comparison { found, settings, moves: all_moves }
}

// Takes two rankings of the same articles, and returns their moves in the new order.
fn moves(old_hits: [Hit], new_hits: [Hit]) -> List<Move> {
  claim result.size == new_hits.size
  claim every position, move in result { is_move(move, position, old_hits, new_hits) }

  var old_positions = Map<Number, Size>()
  for position, hit in old_hits {
    invariant every number, at in old_positions { at < position and old_hits[at].number == number }

    old_positions[hit.number] = position
  }

  var found = List<Move>()
  for position, hit in new_hits {
    old_position = old_positions.get(hit.number) else panic("both rankings have the same articles")
    found.push(Move {
      number: hit.number,
      before: Standing { rank: old_position + 1, score: old_hits[old_position].score },
      after: Standing { rank: position + 1, score: hit.score },
    })
  }

  found
}

// The move has the ranks and scores of the article that's at this position in the new ranking.
spec fn is_move(move: Move, position: Int, old_hits: [Hit], new_hits: [Hit]) -> Bool {
  move.after.rank == position + 1
    and is_at(new_hits, move.number, move.after)
    and is_at(old_hits, move.number, move.before)
}

spec fn is_at(hits: [Hit], number: Int, standing: Standing) -> Bool {
  1 <= standing.rank <= hits.size
    and hits[standing.rank - 1].number == number
    and hits[standing.rank - 1].score == standing.score
}

pub fn Move.is_shown(self, top: Int) -> Bool { @before.rank <= top or @after.rank <= top }

// Finds the swaps that someone who reads the first `top` results would notice: an article that's
// among them now has passed one that was among them before. There can be far more swaps than
// articles, so it gives those of one riser at a time, and skips the pairs that didn't swap.
pub type SwapFinder {
  pub readonly moves: [Move],
  pub readonly top: Int,
  pub readonly done: Size,  // How many of the moves have had their turn as the riser.
  waiting: List<Move>,      // The old top results that haven't, with the best old rank last.
}
  claim every position, move in @moves { move.after.rank == position + 1 }
  claim @done <= @moves.size
  claim every move in @waiting {
    @moves.has(move) and move.before.rank <= @top and move.after.rank > @done
  }

  claim every move in @moves {
    if move.before.rank <= @top and move.after.rank > @done { @waiting.has(move) }
  }

  claim @waiting.all_distinct(move => move.after.rank)
  claim every later in 0..@waiting.size {
    every earlier in 0..later { @waiting[earlier].before.rank >= @waiting[later].before.rank }
  }

pub fn SwapFinder.new(all_moves: [Move], top: Int) -> SwapFinder {
  proved require every position, move in all_moves { move.after.rank == position + 1 }

  claim result.moves == all_moves and result.top == top and result.done == 0

  var waiting = all_moves.filter(move => move.before.rank <= top)
  waiting.sort_with((first, second) => first.before.rank > second.before.rank)
  SwapFinder { moves: all_moves, top, done: 0, waiting }
}

// Returns the next riser's swaps, in the new order, or none after the last of the top results.
pub fn SwapFinder.next_swaps(edit self) -> List<Swap>? {
  claim @moves == old @moves and @top == old @top
  claim (result is none) == (old @done >= min(@top, @moves.size))
  claim @done == if result is none { old @done } else { old @done + 1 }
  claim if result is some(swaps) { are_swaps_of(swaps, @moves[old @done], @moves, @top) }

  if @done >= min(@top, @moves.size) { return none }
  riser = @moves[@done]

  // Only the riser itself and those that it has passed are taken out.
  cut = @waiting.partition_point(move => move.before.rank > riser.before.rank)
  taken = @waiting.split_off(cut)
  @waiting.append(taken.filter(move => move.after.rank > riser.after.rank))
  @done += 1

  swaps_with(riser, taken)
}

// Returns a swap for each of the others that the riser has passed, in the new order.
fn swaps_with(riser: Move, others: [Move]) -> List<Swap> {
  proved require others.all_distinct(move => move.after.rank)

  claim result.all_distinct(swap => swap.faller.after.rank)
  claim every swap in result {
    swap.riser == riser and others.has(swap.faller) and riser.has_passed(swap.faller)
  }

  claim every faller in others {
    if riser.has_passed(faller) { result.has(Swap { riser, faller }) }
  }

  var passed = others.filter(move => riser.has_passed(move))
  passed.sort_with((first, second) => first.after.rank < second.after.rank)
  passed.map(faller => Swap { riser, faller })
}

// These are all of the riser's swaps, once each, and nothing else.
pub spec fn are_swaps_of(swaps: [Swap], riser: Move, all_moves: [Move], top: Int) -> Bool {
  swaps.all_distinct(swap => swap.faller.after.rank)
    and (every swap in swaps {
      swap.riser == riser and all_moves.has(swap.faller) and is_noticed(riser, swap.faller, top)
    })
    and (every faller in all_moves {
      if is_noticed(riser, faller, top) { swaps.has(Swap { riser, faller }) }
    })
}

pub spec fn is_noticed(riser: Move, faller: Move, top: Int) -> Bool {
  faller.before.rank < riser.before.rank
    and riser.after.rank < faller.after.rank
    and faller.before.rank <= top
    and riser.after.rank <= top
}

// Takes good answers whose best rank has fallen. Returns the swap between the one that had the best
// old rank, and the article with the best new rank among those that passed it.
pub fn Comparison.swap_behind_fall(self, good: [Number]) -> Swap {
  claim @moves.has(result.faller) and good.has(result.faller.number)
  claim every move in @moves {
    if good.has(move.number) { result.faller.before.rank <= move.before.rank }
  }

  claim @moves.has(result.riser)
    and result.faller.before.rank < result.riser.before.rank
    and result.riser.after.rank < result.faller.after.rank
  claim every move in @moves {
    if result.faller.before.rank < move.before.rank { result.riser.after.rank <= move.after.rank }
  }

  numbers = Set.of(good)
  answers = @moves.filter(move => numbers.has(move.number))
  faller = answers.min_by(move => move.before.rank) else panic("an answer that fell has a rank")
  riser = @moves.first_where(move => move.has_passed(faller)) else panic("it fell by being passed")
  Swap { riser, faller }
}

pub fn Comparison.changes_top(self, top: Int) -> Bool {
  @moves.any(move => move.is_shown(top) and move.before.rank != move.after.rank)
}

fn Move.has_passed(self, other: Move) -> Bool {
  @before.rank > other.before.rank and @after.rank < other.after.rank
}
