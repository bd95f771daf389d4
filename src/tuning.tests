import ./index { Disagreement }
import ./old_search { OldIndex, OldSearch }
import ./samples { article, index_of }

test "candidates are every mix, once each, in the order that settles ties" {
  mixes = candidates(none, none, [3.0, 1.5, 3.0])
  expect mixes.map(mix => "{mix.lengths.name} {mix.fields.name} {mix.title_weight}") == [
    "exact combined 3",
    "exact combined 1.5",
    "exact separate 3",
    "exact separate 1.5",
    "coded combined 3",
    "coded combined 1.5",
    "coded separate 3",
    "coded separate 1.5",
  ]
  expect candidates(:coded, none, [3.0, 1.5]) == mixes[4..]
  expect candidates(:exact, :separate, [3.0, 1.5]) == mixes[2..4]
}

// With a low title weight, 2 passes 1 for "vpn", and 4 passes 3 for "reset".
fn tuned(judged: [SavedQuery], weights: [TitleWeight]) -> Tuning {
  index = index_of([
    article(1, "vpn", "x"),
    article(2, "x", "vpn"),
    article(3, "reset", "x"),
    article(4, "x", "reset"),
  ])
  Tuning.of(index, judged, candidates(:exact, :combined, weights), 10)
}

const helped = SavedQuery { query: "vpn", good: [2], times: 2 }
const hurt = SavedQuery { query: "reset", good: [3] }

test "rows go by falling quality, then fewer worse, then the weights' order" {
  rows = tuned([helped, hurt], [8.0, 0.5, 4.0, 0.25]).rows
  expect rows.map(row => "{row.settings.title_weight}") == ["0.5", "0.25", "8", "4"]

  tied = tuned([SavedQuery { ..helped, times: 1 }, hurt], [0.5, 8.0]).rows
  expect tied.map(row => "{row.settings.title_weight} {row.tally.quality}")
    == ["8 0.750000", "0.5 0.750000"]
}

test "the best has to beat the old search, and break nothing" {
  expect tuned([helped, hurt], [8.0, 0.5]).best()?.settings == Settings { title_weight: 0.5 }
  expect tuned([helped, hurt], [8.0]).best() is none
  expect tuned([helped, SavedQuery { ..hurt, is_must: true }], [8.0, 0.5]).best() is none
}

test "the old module is asked about each query once, however many candidates there are" {
  _ = tuned([helped, hurt], usual_weights)
  expect OldIndex.postings.calls.size == 2 and OldIndex.search.calls.size == 2
}

test "nothing is tuned if the old module ranks a query differently" {
  OldIndex.search.answer_next([])
  expect tuned([helped, hurt], [8.0]) fails Disagreement { query: "vpn" }
}
