import ./samples { Draft, Word, archived, article, articles_of, index_of, text_of }
import ./scoring { compatible }

test "the best rank is that of the first wanted article, with ties going by number" {
  tied = [4, 2, 3].map(number => article(number, "", "vpn"))
  found = index_of(tied + [archived(1, "", "vpn"), article(5, "", "reset")]).find("vpn")
  expect found.best_ranks([4, 3, 4], [Settings {}, compatible]) == [2, 2]
  expect found.best_ranks([1, 4], [compatible]) == [3]
  expect found.best_ranks([1, 5, 99], [compatible]) == [none]
  expect found.best_ranks([], [compatible]) == [none]
}

test "the best rank among hits is that of the first wanted one" {
  hits = [4, 2, 3].map(number => Hit { number, score: 1 })
  expect best_rank(hits, [3, 2, 3]) == 2
  expect best_rank(hits, [1, 99]) is none and best_rank([], [1]) is none
}

test "best ranks are the ones that a search gives" (
  drafts: List<Draft>,
  query: List<Word>,
  wanted: List<u8>,
  all_settings: List<Settings>,
) {
  index = index_of(articles_of(drafts))
  numbers = wanted.map(number => Number(number))
  ranks = index.find(text_of(query)).best_ranks(numbers, all_settings)
  expect ranks.size == all_settings.size
  for at, settings in all_settings {
    first = index.search(text_of(query), settings).find_where(hit => numbers.has(hit.number))
    expect ranks[at] == first.map(position => Rank(position + 1))
  }
}
