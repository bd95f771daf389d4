// Compares the old ranking of a query with the new one.
import ./catalog { Number }
import ./index { Index }
import ./ranking { Found, Hit }
import ./scoring { Score, Settings, compatible }

// An article's rank, counting from 1, and the score that gave it.
pub data Place { rank: Int, score: Score }

pub data Move { number: Number, before: Place, after: Place }

// `riser` came after `faller`, and now comes before it.
pub data Swap { riser: Move, faller: Move }

pub data Comparison { found: Found, settings: Settings, moves: List<Move> }

// The compatibility settings didn't give the old module's ranking.
pub data Disagreement { query: Text }

pub fn Comparison.of(index: Index, query: Str, settings: Settings) -> Comparison {
  found = index.find(query)
  old_hits = index.old_hits(query)

  // Old scores are explained with the compatibility settings, which is only honest if they agree.
  if found.rank(compatible) != old_hits { fail Disagreement { query } }
  all_moves = moves(old_hits, found.rank(settings))
  Comparison { found, settings, moves: all_moves }
}

// Takes two rankings of the same articles, and returns their moves in the new order.
fn moves(old_hits: [Hit], new_hits: [Hit]) -> List<Move> {
  var old_positions = Map<Number, Size>()
  for position, hit in old_hits { old_positions[hit.number] = position }

  var found = List<Move>()
  for position, hit in new_hits {
    old_position = old_positions.get(hit.number) else panic("both rankings have the same articles")
    found.push(Move {
      number: hit.number,
      before: Place { rank: old_position + 1, score: old_hits[old_position].score },
      after: Place { rank: position + 1, score: hit.score },
    })
  }

  found
}

pub fn Move.is_shown(self, top: Int) -> Bool { @before.rank <= top or @after.rank <= top }

// Finds the swaps that someone who reads the first `top` results would notice: an article that's
// among them now has passed one that was among them before.
pub fn swaps(all_moves: [Move], top: Int) -> List<Swap> {
  fallers = all_moves.filter(move => move.before.rank <= top)
  var found = List<Swap>()
  for riser in all_moves {
    if riser.after.rank > top { continue }
    for faller in fallers {
      if riser.has_passed(faller) { found.push(Swap { riser, faller }) }
    }
  }

  found
}

pub fn Comparison.changes_top(self, top: Int) -> Bool {
  @moves.any(move => move.is_shown(top) and move.before.rank != move.after.rank)
}

fn Move.has_passed(self, other: Move) -> Bool {
  @before.rank > other.before.rank and @after.rank < other.after.rank
}
