// Explains a swap: what each word gave the two articles, and which change to the scoring did it.
import ./old_search { Counts }
import ./ranking { Found, Match, Use }
import ./scoring { Score, Settings, compatible }

// What one word of the query adds to one article's old and new scores.
pub data Share { counts: Counts, before: Score, after: Score }

// Returns a share for each of the query's terms, in their order.
pub fn shares(found: Found, article: Match, settings: Settings) -> List<Share> {
  // No part of either score is left unexplained.
  claim result.size == found.terms.size
  claim if found.hit(article, compatible) returns hit {
    result.sum(share => share.before) == hit.score
  }

  claim if found.hit(article, settings) returns hit {
    result.sum(share => share.after) == hit.score
  }

  // Nor is any of it put down to the wrong word.
  claim every term, share in result {
    share.before.units == part_of(found, article, article.uses, term, compatible)
      and share.after.units == part_of(found, article, article.uses, term, settings)
  }

  absent = Share { counts: Counts { title: 0, body: 0 }, before: 0, after: 0 }
  var by_term = List.filled(found.terms.size, absent)
  for position, use in article.uses {
    invariant by_term.sum(share => share.before)
      == article.uses[..position].sum(done => found.word_score(article, done, compatible))
    invariant by_term.sum(share => share.after)
      == article.uses[..position].sum(done => found.word_score(article, done, settings))
    invariant every term, share in by_term {
      share.before.units == part_of(found, article, article.uses[..position], term, compatible)
        and share.after.units == part_of(found, article, article.uses[..position], term, settings)
    }

    share = by_term[use.term]
    by_term[use.term] = Share {
      counts: use.counts,
      before: share.before + found.word_score(article, use, compatible),
      after: share.after + found.word_score(article, use, settings),
    }
  }

  by_term
}

// What these uses of one term add to the article's score.
spec fn part_of(found: Found, article: Match, uses: [Use], term: Int, settings: Settings) -> Int {
  uses.sum(use => if use.term == term { found.word_score(article, use, settings).units } else { 0 })
}

// A way in which the new settings may differ from the old.
pub table Change | description: Str {
  lengths        | "true lengths"
  fields         | "combined fields"
  title_weight   | "the title weight"
}

// Returns the old settings, with just this one taken from the new.
fn Change.alone(self, settings: Settings) -> Settings {
  match self {
    :lengths => Settings { ..compatible, lengths: settings.lengths }
    :fields => Settings { ..compatible, fields: settings.fields }
    :title_weight => Settings { ..compatible, title_weight: settings.title_weight }
  }
}

// Returns each change that would cause this swap by itself. There may be none.
pub fn causes(found: Found, riser: Match, faller: Match, settings: Settings) -> List<Change> {
  claim result.has(:lengths)
    == leads(found, riser, faller, Settings { ..compatible, lengths: settings.lengths })
  claim result.has(:fields)
    == leads(found, riser, faller, Settings { ..compatible, fields: settings.fields })
  claim result.has(:title_weight)
    == leads(found, riser, faller, Settings { ..compatible, title_weight: settings.title_weight })

  Change.all.filter(change => {
    trial = change.alone(settings)
    found.hit(riser, trial).is_before(found.hit(faller, trial))
  })
}

spec fn leads(found: Found, riser: Match, faller: Match, settings: Settings) -> Bool {
  lead = found.hit(riser, settings).score.units - found.hit(faller, settings).score.units
  lead > 0 or (lead == 0 and riser.number < faller.number)
}
