// Why a lead of 0.000002 in quality can't come from rounding.
part of judging

// The lead that the claims ask of the best, in millionths. It's kept apart from `least_lead`, so
// that a slip in that can't change them too.
const claimed_lead = 2

pub spec fn has_lead(first: Tally, second: Tally) -> Bool {
  first.quality.units >= second.quality.units + claimed_lead
}

// The first outcomes have the higher mean of 1/place, with nothing rounded.
pub spec fn beats_unrounded(first: [Outcome], second: [Outcome], top: Int) -> Bool {
  is_above(exact_mean(first, top), exact_mean(second, top))
}

spec fn exact_mean(outcomes: [Outcome], top: Int) -> Fraction {
  total = exact_total(outcomes, top)
  Fraction { ..total, denominator: total.denominator * outcomes.sum(outcome => outcome.times) }
}

spec fn exact_total(outcomes: [Outcome], top: Int) -> Fraction {
  last = outcomes.last() else return Fraction { numerator: 0, denominator: 1 }
  plus(exact_total(outcomes[..outcomes.size - 1], top), exact_points(last, top))
}

spec fn exact_points(outcome: Outcome, top: Int) -> Fraction {
  if outcome.after is some(rank) and rank <= top {
    Fraction { numerator: outcome.times, denominator: rank }
  } else {
    Fraction { numerator: 0, denominator: 1 }
  }
}

// A spec type's Ints can be any size.
spec data Fraction { numerator: Int, denominator: Int }

spec fn plus(first: Fraction, second: Fraction) -> Fraction {
  Fraction {
    numerator: first.numerator * second.denominator + second.numerator * first.denominator,
    denominator: first.denominator * second.denominator,
  }
}

spec fn is_above(first: Fraction, second: Fraction) -> Bool {
  first.numerator * second.denominator > second.numerator * first.denominator
}

pub proof fn lead_survives_rounding(
  first: [Outcome],
  first_tally: Tally,
  second: [Outcome],
  second_tally: Tally,
  top: Int,
) {
  require is_tally(first_tally, first, top), is_tally(second_tally, second, top)
  require has_lead(first_tally, second_tally)

  claim beats_unrounded(first, second, top)

  // Each quality is within a millionth of its exact mean, so the two means can't meet.
  quality_is_close(first, first_tally, top)
  quality_is_close(second, second_tally, top)
  means_stay_apart(
    exact_mean(first, top),
    first_tally.quality.units,
    exact_mean(second, top),
    second_tally.quality.units,
  )
}

// The millionths are at most one above the mean, and less than one below it.
spec fn is_close(millionths: Int, mean: Fraction) -> Bool {
  mean.denominator > 0
    and (millionths - 1) * mean.denominator
      <= 1_000_000 * mean.numerator
      < (millionths + 1) * mean.denominator
}

proof fn means_stay_apart(high: Fraction, high_rounded: Int, low: Fraction, low_rounded: Int) {
  require is_close(high_rounded, high), is_close(low_rounded, low)
  require high_rounded >= low_rounded + claimed_lead

  claim is_above(high, low)
}

// Rounding the points moves the mean by up to half a millionth, and so does rounding the mean.
proof fn quality_is_close(outcomes: [Outcome], tally: Tally, top: Int) {
  require is_tally(tally, outcomes, top)

  claim is_close(tally.quality.units, exact_mean(outcomes, top))

  total_is_close(outcomes, top)
}

// The rounded total is off by at most half a millionth for each time that a query is asked.
spec fn is_close_total(millionths: Int, asked: Int, total: Fraction) -> Bool {
  asked >= 0
    and total.denominator > 0
    and (2 * millionths - asked) * total.denominator
      <= 2_000_000 * total.numerator
      <= (2 * millionths + asked) * total.denominator
}

proof fn total_is_close(outcomes: [Outcome], top: Int) {
  claim is_close_total(
    outcomes.sum(outcome => points(outcome.after, top).units * outcome.times),
    outcomes.sum(outcome => outcome.times),
    exact_total(outcomes, top),
  )

  if outcomes.last() is some(last) {
    spec earlier = outcomes[..outcomes.size - 1]
    total_is_close(earlier, top)
    sum_is_close(
      earlier.sum(outcome => points(outcome.after, top).units * outcome.times),
      earlier.sum(outcome => outcome.times),
      exact_total(earlier, top),
      points(last.after, top).units * last.times,
      last.times,
      exact_points(last, top),
    )
  }
}

proof fn sum_is_close(
  rounded: Int,
  asked: Int,
  exact: Fraction,
  more_rounded: Int,
  more_asked: Int,
  more_exact: Fraction,
) {
  require is_close_total(rounded, asked, exact),
    is_close_total(more_rounded, more_asked, more_exact)

  claim is_close_total(rounded + more_rounded, asked + more_asked, plus(exact, more_exact))
}
