import ./comparison { Standing }
import ./samples { archived, article }

fn moved(number: Number, from: Rank, to: Rank) -> Move {
  Move { number, before: Standing { rank: from, score: 1 }, after: Standing { rank: to, score: 1 } }
}

test "each kind of verdict" {
  var catalog = Catalog.new()
  for number in 1..=4 { catalog.add(article(number, "", "")) }
  catalog.add(archived(5, "", ""))
  moves = [moved(1, 3, 1), moved(2, 2, 2), moved(3, 1, 3)]

  expect verdict(1, moves, catalog) == :up(3, 1)
  expect verdict(2, moves, catalog) == :same(2)
  expect verdict(3, moves, catalog) == :down(1, 3)
  expect verdict(4, moves, catalog) == :unranked(:unmatched)
  expect verdict(5, moves, catalog) == :unranked(:archived)
  expect verdict(6, moves, catalog) == :unranked(:unknown)
}
