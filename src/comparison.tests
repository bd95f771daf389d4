import ./index { Disagreement }
import ./old_search { OldHit, OldIndex, OldSearch }
import ./samples { Draft, Word, article, articles_of, index_of, text_of }

fn ranking(numbers: [Number]) -> List<Hit> { numbers.map(number => Hit { number, score: 1 }) }

fn swapped(before: [Number], after: [Number], top: Int) -> List<(Number, Number)> {
  all_moves = moves(ranking(before), ranking(after))
  var finder = SwapFinder.new(all_moves, top), found = List<Swap>()
  while finder.next_swaps() is some(swaps) { found.append(swaps) }
  found.map(swap => (swap.riser.number, swap.faller.number))
}

test "a move has both ranks and both scores" {
  before = [Hit { number: 7, score: 4 }, Hit { number: 8, score: 3 }]
  after = [Hit { number: 8, score: 2 }, Hit { number: 7, score: 1 }]
  expect moves(before, after) == [
    Move {
      number: 8,
      before: Standing { rank: 2, score: 3 },
      after: Standing { rank: 1, score: 2 },
    },
    Move {
      number: 7,
      before: Standing { rank: 1, score: 4 },
      after: Standing { rank: 2, score: 1 },
    },
  ]
}

test "an article swaps with each one that it passes" {
  expect swapped([], [], 10).is_empty()
  expect swapped([1, 2, 3], [1, 2, 3], 10).is_empty()
  expect swapped([1, 2, 3], [3, 1, 2], 10) == [(3, 1), (3, 2)]
}

test "swaps below the top results are left out" {
  expect swapped([1, 2, 3, 4], [1, 2, 4, 3], 2).is_empty()
  expect swapped([1, 2, 3, 4], [1, 4, 3, 2], 2) == [(4, 2)]

  // 4 has passed 3 too, but neither was in the old top 2.
  expect swapped([1, 2, 3, 4], [4, 3, 2, 1], 2) == [(4, 2), (4, 1), (3, 2), (3, 1)]
}

test "there's a swap exactly when the top results change" (keys: List<u8>, top: u8) {
  before = List.filled_by(keys.size, position => Number(position))
  after = before.sorted_by(number => keys[number])
  expect swapped(before, after, top).is_empty()
    == (before.first_items(top) == after.first_items(top))
}

test "a query isn't compared if the old module ranks it differently" {
  index = index_of([article(1, "", "vpn")])
  expect Comparison.of(index, "vpn", Settings {}).moves[0].before.score == 0.287682

  OldIndex.search.answer_next([OldHit { number: 1, millionths: 287683 }])
  expect Comparison.of(index, "vpn", Settings {}) fails Disagreement { query: "vpn" }
}

test "a comparison's moves are the old and the new search's results" (
  drafts: List<Draft>,
  query: List<Word>,
  settings: Settings,
  top: u8,
) {
  index = index_of(articles_of(drafts))
  old_hits = index.old_hits(text_of(query))
  new_hits = index.search(text_of(query), settings)
  compared = Comparison.of(index, text_of(query), settings)

  in_old_order = compared.moves.sorted_by(move => move.before.rank)
  expect in_old_order.map(move => Hit { number: move.number, score: move.before.score }) == old_hits
  expect compared.moves.map(move => Hit { number: move.number, score: move.after.score })
    == new_hits

  old_top = old_hits.first_items(top).map(hit => hit.number)
  new_top = new_hits.first_items(top).map(hit => hit.number)
  expect compared.changes_top(top) == (old_top != new_top)
}
