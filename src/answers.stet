// Says what became of the articles that are known to answer a query.
import ./catalog { Catalog, Number }
import ./comparison { Move }

pub type Verdict =
  | up(from: Int, to: Int)
  | down(from: Int, to: Int)
  | same(rank: Int)
  | unranked(Reason)

pub table Reason | description: Str {
  unmatched      | "has none of the words"
  archived       | "is archived"
  unknown        | "isn't among the articles"
}

// The ranks are among all matches, so an answer can move up without reaching the top results.
pub fn verdict(answer: Number, moves: [Move], catalog: Catalog) -> Verdict {
  move = moves.first_where(other => other.number == answer)
    else return :unranked(match catalog.status(answer) {
      some(:live(_)) => :unmatched
      some(:archived) => :archived
      none => :unknown
    })

  if move.after.rank < move.before.rank { return :up(move.before.rank, move.after.rank) }
  if move.after.rank > move.before.rank { return :down(move.before.rank, move.after.rank) }
  :same(move.after.rank)
}
