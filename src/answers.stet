// Says what became of the articles that are known to answer a query.
import ./catalog { Catalog, Number }
import ./comparison { Move }
import ./ranking { Rank }

pub type Verdict =
  | up(from: Rank, to: Rank)
  | down(from: Rank, to: Rank)
  | same(rank: Rank)
  | unranked(Reason)

pub table Reason | description: Str {
  unmatched      | "has none of the words"
  archived       | "is archived"
  unknown        | "isn't among the articles"
}

// The ranks are among all matches, so an answer can move up without reaching the top results.
pub fn verdict(answer: Number, moves: [Move], catalog: Catalog) -> Verdict {
  claim match result {
    :up(from, to) => to < from and has_move(moves, answer, from, to)
    :down(from, to) => to > from and has_move(moves, answer, from, to)
    :same(rank) => has_move(moves, answer, rank, rank)
    :unranked(_) => every move in moves { move.number != answer }
  }

  claim if result is :unranked(reason) {
    (reason is :unmatched) == catalog.has_live(answer)
      and (reason is :unknown) == (catalog.status(answer) is none)
  }

  move = moves.first_where(other => other.number == answer)
    else return :unranked(match catalog.status(answer) {
      some(:live(_)) => :unmatched
      some(:archived) => :archived
      none => :unknown
    })

  if move.after.rank < move.before.rank { return :up(move.before.rank, move.after.rank) }
  if move.after.rank > move.before.rank { return :down(move.before.rank, move.after.rank) }
  :same(move.after.rank)
}

spec fn has_move(moves: [Move], number: Int, from: Rank, to: Rank) -> Bool {
  any move in moves {
    move.number == number and move.before.rank == from and move.after.rank == to
  }
}
