// Judges one choice of settings by where it puts the saved queries' good answers.
import ./input { Times }
import ./ranking { Rank }

part proofs/judging

// What a query earns. Quality is a mean of these.
pub type Points = Decimal(6)

// The best rank of a query's good answers in the old search and in a new one, among all matches.
// It's none if no good answer matches.
pub data Outcome { times: Times, is_must: Bool, before: Rank?, after: Rank? }

// A place is a rank that's within `top`. Any other is a miss, for which this returns none.
pub fn place(rank: Rank?, top: Int) -> Rank? {
  if rank is some(found) and found <= top { found } else { none }
}

// Misses are all equal, and worse than any place.
fn is_ahead(rank: Rank?, other: Rank?, top: Int) -> Bool {
  own = place(rank, top) else return false
  other_place = place(other, top) else return true
  own < other_place
}

fn points(rank: Rank?, top: Int) -> Points {
  claim if not is_within(rank, top) { result == 0 }
  claim if rank is some(found) and found <= top { is_rounded(result.units, 1_000_000, found) }

  Points(1).div(place(rank, top) else return 0, :half_up)
}

pub spec fn is_within(rank: Rank?, limit: Int) -> Bool { rank is some(found) and found <= limit }

// It's the whole number nearest to the fraction, or the higher of two.
spec fn is_rounded(whole: Int, numerator: Int, denominator: Int) -> Bool {
  (2 * whole - 1) * denominator <= 2 * numerator < (2 * whole + 1) * denominator
}

// A good answer was among the top results, and now you'd have to read further to find one.
pub spec fn has_fallen(from: Rank?, to: Rank?, top: Int) -> Bool {
  from is some(rank) and rank <= top and not is_within(to, rank)
}

fn Outcome.is_worse(self, top: Int) -> Bool { is_ahead(@before, @after, top) }

// Returns the positions of the worse outcomes: `must` ones first, and then those that lose most.
pub fn worst_first(outcomes: [Outcome], top: Int) -> List<Size> {
  claim result.all_distinct(position => position)
  claim every position in result { position < outcomes.size }
  claim every position, outcome in outcomes {
    result.has(position) == has_fallen(outcome.before, outcome.after, top)
  }

  var positions = List<Size>()
  for position, outcome in outcomes {
    if outcome.is_worse(top) { positions.push(position) }
  }

  positions.sort_by(at => (not outcomes[at].is_must, -outcomes[at].loss(top).units))
  positions
}

fn Outcome.loss(self, top: Int) -> Points { (points(@before, top) - points(@after, top)) * @times }

pub data Tally { quality: Points, found: Size, better: Size, worse: Size, broken: Size }

pub fn Tally.of(outcomes: [Outcome], top: Int) -> Tally {
  require not outcomes.is_empty()

  claim is_tally(result, outcomes, top)

  Tally {
    quality: quality(outcomes, top),
    found: outcomes.count(outcome => place(outcome.after, top) is not none),
    better: outcomes.count(outcome => is_ahead(outcome.after, outcome.before, top)),
    worse: outcomes.count(outcome => outcome.is_worse(top)),
    broken: outcomes.count(outcome => outcome.is_must and outcome.is_worse(top)),
  }
}

pub spec fn is_tally(tally: Tally, outcomes: [Outcome], top: Int) -> Bool {
  tally.found == outcomes.count(outcome => is_within(outcome.after, top))
    and tally.better == outcomes.count(outcome => has_fallen(outcome.after, outcome.before, top))
    and tally.worse == outcomes.count(outcome => has_fallen(outcome.before, outcome.after, top))
    and tally.broken == outcomes.count(
      outcome => outcome.is_must and has_fallen(outcome.before, outcome.after, top)
    )
    and is_rounded(
      tally.quality.units,
      outcomes.sum(outcome => points(outcome.after, top).units * outcome.times),
      outcomes.sum(outcome => outcome.times),
    )
}

// The points are rounded and then their mean is, so a quality can be 0.000001 too high, or nearly
// that much too low. A smaller lead than this could be rounding alone. proofs/judging.stet shows
// that this one can't.
const least_lead: Points = 0.000002

pub fn Tally.beats(self, other: Tally) -> Bool { @quality - other.quality >= least_lead }

// The order of the candidates in the table.
pub fn Tally.is_before(self, other: Tally) -> Bool {
  @quality > other.quality or (@quality == other.quality and @worse < other.worse)
}

// The sums are i128s, since ten million queries could overflow an Int.
fn quality(outcomes: [Outcome], top: Int) -> Points {
  earned = outcomes.sum(outcome => i128(points(outcome.after, top).units) * outcome.times)
  asked = outcomes.sum(outcome => i128(outcome.times))
  Points.units(Int(earned.div_round(asked, :half_up) else panic("some query is judged")))
}
