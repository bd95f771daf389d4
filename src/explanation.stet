// Explains a swap: what each word gave the two articles, and which change to the scoring did it.
import ./comparison { Swap }
import ./old_search { Counts }
import ./ranking { Found, Match, Term, Use }
import ./scoring { Score, Settings, compatible }

// All that a report says about one swap.
pub data Explanation {
  swap: Swap,
  causes: List<Change>,
  terms: [Term],  // The query's words, which the breakdown's rows refer to.
  breakdown: Breakdown,
  // The articles' true lengths, and the scores that they were ranked by. It isn't a sum of rows.
  whole: Effect,
}

// What one word of the query adds to one article's old and new scores.
pub data Share { counts: Counts, before: Score, after: Score }

// Returns a share for each of the query's terms, in their order.
pub fn shares(found: Found, article: Match, settings: Settings) -> List<Share> {
  // No part of either score is left unexplained.
  claim result.size == found.terms.size
  claim if found.hit(article, compatible) returns hit {
    result.sum(share => share.before) == hit.score
  }

  claim if found.hit(article, settings) returns hit {
    result.sum(share => share.after) == hit.score
  }

  // Nor is any of it put down to the wrong word.
  claim every term, share in result {
    share.before.units == part_of(found, article, article.uses, term, compatible)
      and share.after.units == part_of(found, article, article.uses, term, settings)
  }

  absent = Share { counts: Counts { title: 0, body: 0 }, before: 0, after: 0 }
  var by_term = List.filled(found.terms.size, absent)
  for position, use in article.uses {
    invariant by_term.sum(share => share.before)
      == article.uses[..position].sum(done => found.word_score(article, done, compatible))
    invariant by_term.sum(share => share.after)
      == article.uses[..position].sum(done => found.word_score(article, done, settings))
    invariant every term, share in by_term {
      share.before.units == part_of(found, article, article.uses[..position], term, compatible)
        and share.after.units == part_of(found, article, article.uses[..position], term, settings)
    }

    share = by_term[use.term]
    by_term[use.term] = Share {
      counts: use.counts,
      before: share.before + found.word_score(article, use, compatible),
      after: share.after + found.word_score(article, use, settings),
    }
  }

  by_term
}

// What these uses of one term add to the article's score.
spec fn part_of(found: Found, article: Match, uses: [Use], term: Int, settings: Settings) -> Int {
  uses.sum(use => if use.term == term { found.word_score(article, use, settings).units } else { 0 })
}

// What one word, or several together, gave the two articles of a swap.
pub data Effect { riser: Share, faller: Share }

// How much it added to the riser's lead, or took from it.
pub fn Effect.gain(self) -> Score {
  (@riser.after - @faller.after) - (@riser.before - @faller.before)
}

fn Effect.has_score(self) -> Bool {
  @riser.before != 0 or @riser.after != 0 or @faller.before != 0 or @faller.after != 0
}

// The effect of the query's term at this index.
pub data WordRow { term: Size, effect: Effect }

// The rows of a swap's table. `other` is the total of the words that aren't listed, so that the
// rows still add up to the scores. It's none if those words scored nothing.
pub data Breakdown { listed: List<WordRow>, other: Effect? }

pub type WordLimit = Int where it >= 1, "must be at least 1"

// Takes each article's shares. With a limit, it lists that many words, by the size of their gains.
// Without one, it lists them all in the query's order.
pub fn Breakdown.of(riser: [Share], faller: [Share], word_limit: WordLimit?) -> Breakdown {
  require riser.size == faller.size

  // Each row is a different word's, with that word's own shares.
  claim result.listed.size == min(word_limit else riser.size, riser.size)
  claim result.listed.all_distinct(row => row.term)
  claim every row in result.listed {
    row.term < riser.size
      and row.effect.riser == riser[row.term]
      and row.effect.faller == faller[row.term]
  }

  claim if word_limit is none {
    result.other is none and every position, row in result.listed { row.term == position }
  }

  // With a limit, a word outranks those below it, and all that are left out.
  claim if word_limit is not none {
    every later in 0..result.listed.size {
      every earlier in 0..later {
        outranks(riser, faller, result.listed[earlier].term, result.listed[later].term)
      }
    }
  }

  claim every term in 0..riser.size {
    result.listed.any(row => row.term == term)
      or every row in result.listed { outranks(riser, faller, row.term, term) }
  }

  // Whatever is left out, no part of a score goes missing.
  claim result.listed.sum(row => row.effect.riser.before) + (result.other?.riser.before else 0)
    == riser.sum(share => share.before)
  claim result.listed.sum(row => row.effect.riser.after) + (result.other?.riser.after else 0)
    == riser.sum(share => share.after)
  claim result.listed.sum(row => row.effect.faller.before) + (result.other?.faller.before else 0)
    == faller.sum(share => share.before)
  claim result.listed.sum(row => row.effect.faller.after) + (result.other?.faller.after else 0)
    == faller.sum(share => share.after)

  // There's no `other` where the listed words add up by themselves.
  claim if result.other is some(rest) {
    [rest.riser, rest.faller].any(share => share.before != 0 or share.after != 0)
  }

  var listed = List.filled_by(riser.size, term => WordRow {
    term,
    effect: Effect { riser: riser[term], faller: faller[term] },
  })

  limit = word_limit else return Breakdown { listed, other: none }
  listed.sort_by(row => (-row.effect.gain().abs(), row.term))
  left_out = listed.split_off(min(limit, listed.size))
  other = Effect {
    riser: total(left_out.map(row => row.effect.riser)),
    faller: total(left_out.map(row => row.effect.faller)),
  }

  Breakdown { listed, other: if other.has_score() { other } else { none } }
}

// The term has a larger gain than the other, up or down, or as large a one and comes first.
spec fn outranks(riser: [Share], faller: [Share], term: Int, other: Int) -> Bool {
  require riser.size == faller.size, 0 <= term < riser.size, 0 <= other < riser.size

  excess = gain_size(riser[term], faller[term]) - gain_size(riser[other], faller[other])
  excess > 0 or (excess == 0 and term < other)
}

spec fn gain_size(riser: Share, faller: Share) -> Int {
  riser_rise = riser.after.units - riser.before.units
  faller_rise = faller.after.units - faller.before.units
  max(riser_rise - faller_rise, faller_rise - riser_rise)
}

fn total(parts: [Share]) -> Share {
  Share {
    counts: Counts {
      title: u32(parts.sum(part => part.counts.title)),
      body: u32(parts.sum(part => part.counts.body)),
    },
    before: parts.sum(part => part.before),
    after: parts.sum(part => part.after),
  }
}

// A way in which the new settings may differ from the old.
pub table Change | description: Str {
  lengths        | "true lengths"
  fields         | "combined fields"
  title_weight   | "the title weight"
}

// Returns the old settings, with just this one taken from the new.
fn Change.alone(self, settings: Settings) -> Settings {
  match self {
    :lengths => Settings { ..compatible, lengths: settings.lengths }
    :fields => Settings { ..compatible, fields: settings.fields }
    :title_weight => Settings { ..compatible, title_weight: settings.title_weight }
  }
}

// Returns each change that would cause this swap by itself. There may be none.
pub fn causes(found: Found, riser: Match, faller: Match, settings: Settings) -> List<Change> {
  claim result.has(:lengths)
    == leads(found, riser, faller, Settings { ..compatible, lengths: settings.lengths })
  claim result.has(:fields)
    == leads(found, riser, faller, Settings { ..compatible, fields: settings.fields })
  claim result.has(:title_weight)
    == leads(found, riser, faller, Settings { ..compatible, title_weight: settings.title_weight })

  Change.all.filter(change => {
    trial = change.alone(settings)
    found.hit(riser, trial).is_before(found.hit(faller, trial))
  })
}

spec fn leads(found: Found, riser: Match, faller: Match, settings: Settings) -> Bool {
  lead = found.hit(riser, settings).score.units - found.hit(faller, settings).score.units
  lead > 0 or (lead == 0 and riser.number < faller.number)
}
