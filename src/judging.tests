fn moved(before: Rank?, after: Rank?, times: Times = 1, is_must: Bool = false) -> Outcome {
  Outcome { times, is_must, before, after }
}

test points {
  1, 10                => 1
  3, 3                 => 0.333333
  6, 10                => 0.166667
  128, 200             => 0.007813
  2_000_000, 3_000_000 => 0.000001
  2_000_001, 3_000_000 => 0
  4, 3                 => 0
  none, 10             => 0
}

test "quality is a weighted mean of the rounded points, with a half going up" {
  expect quality([moved(1, 1, times: 127), moved(none, none)], 10) == 0.992188
  expect quality([moved(1, 1), moved(none, none, times: 127)], 10) == 0.007813

  // Without rounding the points first, this would be 0.083333.
  expect quality([moved(1, 6), moved(1, 11)], 10) == 0.083334
}

test "misses are all equal, and worse than any place" {
  expect Tally.of([moved(4, 9, is_must: true), moved(9, 4), moved(none, none)], 3)
    == Tally { quality: 0, found: 0, better: 0, worse: 0, broken: 0 }
  expect Tally.of([moved(3, 4, is_must: true), moved(1, 2), moved(4, 2), moved(2, 2)], 3)
    == Tally { quality: 0.375, found: 3, better: 1, worse: 2, broken: 1 }
}

test "a lower place is worse even if its points round to the same" {
  expect points(2000, 5000) == points(2001, 5000)
  expect Tally.of([moved(2000, 2001, is_must: true)], 5000).broken == 1
}

test "worse outcomes go by must, then by points lost times how often, then as they came" {
  outcomes = [
    moved(1, 2),
    moved(2, 3, times: 3),  // The points are rounded, so this loses 0.500001.
    moved(2, 1, is_must: true),
    moved(2, 4),  // A miss loses all of its points.
    moved(2, 3, is_must: true),
    moved(4, 9, times: 1_000_000),
    moved(1, 3, is_must: true),
  ]
  expect worst_first(outcomes, 3) == [6, 4, 1, 0, 3]
}
