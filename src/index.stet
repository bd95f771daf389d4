// Searches the live articles, with the word counts that the old module makes of them.
import ./catalog { Catalog }
import ./old_search { Counts, OldIndex, OldSearch, Posting }
import ./ranking { Found, Hit, Match, Term, Use, is_ranked }
import ./scoring { Averages, Rarity, Score, Settings, compatible }

pub type Index {
  pub readonly catalog: Catalog,
  counted: OldIndex,
  lengths: List<Counts>,  // These are in the order of `catalog.live`.
  averages: Averages,
}
  claim identical(@averages, averages_of(@lengths))

pub fn Index.new(take catalog: Catalog) -> Index {
  // The old module counts only live articles, so no other can affect a rarity or an average.
  claim before OldIndex.add(_, added) { not added.is_archived }
  claim OldIndex.add.calls.map(call => call.args.article) == (old catalog).live
  claim before OldIndex.true_lengths(_) { OldIndex.add.calls.size == (old catalog).live.size }
  claim last OldIndex.true_lengths returned lengths and result.lengths == lengths
  claim identical(result.catalog, old catalog)

  var counted = OldIndex.new()
  for article in catalog.live { counted.add(article) }

  lengths = counted.true_lengths()
  averages = averages_of(lengths)
  Index { catalog, counted, lengths, averages }
}

fn averages_of(lengths: [Counts]) -> Averages {
  Averages {
    title: average(lengths, length => length.title),
    body: average(lengths, length => length.body),
  }
}

fn average(lengths: [Counts], field: fn(Counts) -> Int) -> F64 {
  if lengths.is_empty() { 0.0 } else { F64(lengths.sum(field)) / F64(lengths.size) }
}

// Finds each live article that has any of the query's words. A repeated word counts once.
pub fn Index.find(self, query: Str) -> Found {
  claim every matched in result.matches { @catalog.has_live(matched.number) }
  claim result.matches.all_distinct(matched => matched.number)
  claim looked_up(query)
  claim every position, article in @catalog.live {
    result.matches.any(matched => matched.number == article.number) == is_listed(position)
  }

  // A rarity comes from the old module's counts of the word and the number of live articles, and
  // an average from their lengths.
  claim every term in result.terms {
    any OldIndex.postings(_, word) returned postings {
      word == term.word
        and any Rarity.of(holders, article_count) returned rarity {
          holders == postings.map(posting => posting.counts)
            and article_count == @catalog.live.size
            and identical(term.rarity, rarity)
        }
    }
  }

  claim identical(result.averages, @averages)

  // An article is scored by its own length and its own counts.
  claim every matched in result.matches {
    any position, article in @catalog.live {
      article.number == matched.number
        and @lengths.get(position) == matched.lengths
        and are_counted(matched.uses, position, result.terms)
    }
  }

  var terms = List<Term>()
  var uses = List.filled(@catalog.live.size, List<Use>())
  words = Set.of(OldSearch.words(query)).keys()
  for done, word in words {
    invariant every earlier in words[..done] {
      any OldIndex.postings(_, asked) returned _ { asked == earlier }
    }

    invariant every OldIndex.postings(_, asked) returned _ { words.has(asked) }
    invariant every position, own in uses { (own.size > 0) == is_listed(position) }
    invariant every position, own in uses { are_counted(own, position, terms) }

    spec earlier_uses = uses
    postings = @counted.postings(word)
    for at, posting in postings {
      invariant uses.size == earlier_uses.size
      invariant every position, own in uses {
        every use in own {
          earlier_uses[position].has(use)
            or (use.term == terms.size and has_posting(postings, position, use.counts))
        }
      }

      invariant every position, own in uses {
        (own.size > 0)
          == (earlier_uses[position].size > 0
            or postings[..at].any(seen => seen.position == position))
      }

      uses[posting.position].push(Use { term: terms.size, counts: posting.counts })
    }

    rarity = Rarity.of(postings.map(posting => posting.counts), @catalog.live.size)
    terms.push(Term { word, rarity })
  }

  Found { terms, averages: @averages, matches: @matches(uses) }
}

// Takes each live article's uses of the terms, and keeps the articles that have some.
fn Index.matches(self, take uses: List<List<Use>>) -> List<Match> {
  proved require uses.size == @catalog.live.size

  claim every matched in result { @catalog.has_live(matched.number) }
  claim result.all_distinct(matched => matched.number)
  claim every position, article in @catalog.live {
    result.any(matched => matched.number == article.number) == ((old uses)[position].size > 0)
  }

  claim every matched in result {
    any position, article in @catalog.live {
      article.number == matched.number
        and @lengths.get(position) == matched.lengths
        and matched.uses == (old uses)[position]
    }
  }

  var matches = List<Match>()
  for position, article in @catalog.live {
    if uses[position].is_empty() { continue }
    own_uses = replace(edit uses[position], [])
    matches.push(Match { number: article.number, lengths: @lengths[position], uses: own_uses })
  }

  matches
}

// The compatibility settings didn't give the old module's ranking.
pub data Disagreement { query: Text }

// What was found for a query, with the old module's own ranking of it.
pub data Checked { found: Found, old_hits: List<Hit> }

// Finds the articles as `find` does, but fails unless the compatibility settings give them exactly
// the old module's order and scores. Whatever shows or judges an old rank has to start here.
pub fn Index.checked_find(self, query: Str) -> Checked {
  claim any Index.find(_, asked) returned found {
    any Index.old_hits(_, also_asked) returned hits {
      asked == query
        and also_asked == query
        and fails == (found.rank(compatible) != hits)
        and if succeeds { identical(result.found, found) and result.old_hits == hits }
    }
  }

  found = @find(query)
  old_hits = @old_hits(query)
  if found.rank(compatible) != old_hits { fail Disagreement { query } }
  Checked { found, old_hits }
}

pub fn Index.search(self, query: Str, settings: Settings) -> List<Hit> {
  claim if succeeds { is_ranked(result) }
  claim if succeeds {
    every hit in result { @catalog.has_live(hit.number) }
  }

  // The results are the articles that the old module lists for the query's words, once each.
  claim if succeeds { result.all_distinct(hit => hit.number) }
  claim looked_up(query)
  claim if succeeds {
    every position, article in @catalog.live {
      result.any(hit => hit.number == article.number) == is_listed(position)
    }
  }

  // They're scored by the settings that were asked for.
  claim if succeeds {
    any Index.find(_, asked) returned found { asked == query and result == found.rank(settings) }
  }

  // The compatibility settings never give any ranking but the old module's.
  claim fails == (Index.checked_find failed _)
  claim if succeeds and settings == compatible {
    any Index.checked_find(_, asked) returned checked {
      asked == query and result == checked.old_hits
    }
  }

  // Other settings don't pay for that check.
  claim if settings != compatible { Index.checked_find never called }

  if settings == compatible { @checked_find(query).old_hits } else { @find(query).rank(settings) }
}

// The old module was asked about each of the query's words, and about no other.
pub spec fn looked_up(query: Str) -> Bool {
  any OldSearch.words(text) returned words {
    text == query
      and (every word in words {
        any OldIndex.postings(_, asked) returned _ { asked == word }
      })
      and (every OldIndex.postings(_, asked) returned _ { words.has(asked) })
  }
}

// It listed the live article at this position for one of them.
pub spec fn is_listed(position: Int) -> Bool {
  any OldIndex.postings(_, _) returned postings {
    any posting in postings { posting.position == position }
  }
}

// Each of these uses is one that it listed for the live article at this position.
spec fn are_counted(uses: [Use], position: Int, terms: [Term]) -> Bool {
  every use in uses {
    use.term < terms.size
      and any OldIndex.postings(_, word) returned postings {
        word == terms[use.term].word and has_posting(postings, position, use.counts)
      }
  }
}

spec fn has_posting(postings: [Posting], position: Int, counts: Counts) -> Bool {
  any posting in postings { posting.position == position and posting.counts == counts }
}

// Returns the old module's own ranking.
pub fn Index.old_hits(self, query: Str) -> List<Hit> {
  claim any OldIndex.search(_, asked) returned hits {
    asked == query and result.size == hits.size and every position, hit in hits {
      result[position].number == hit.number and result[position].score.units == hit.millionths
    }
  }

  @counted.search(query).map(hit => Hit { number: hit.number, score: Score.units(hit.millionths) })
}
