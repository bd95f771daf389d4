// Searches the live articles, with the word counts that the old module makes of them.
import ./catalog { Catalog }
import ./old_search { Counts, OldIndex, OldSearch }
import ./ranking { Found, Hit, Match, Term, Use, is_ranked }
import ./scoring { Averages, Rarity, Score, Settings }

pub type Index {
  pub readonly catalog: Catalog,
  counted: OldIndex,
  lengths: List<Counts>,  // These are in the order of `catalog.live`.
  averages: Averages,
}
  claim identical(@averages, averages_of(@lengths))

pub fn Index.new(take catalog: Catalog) -> Index {
  // The old module counts only live articles, so no other can affect a rarity or an average.
  claim before OldIndex.add(_, added) { not added.is_archived }
  claim OldIndex.add.calls.map(call => call.args.article) == (old catalog).live
  claim before OldIndex.true_lengths(_) { OldIndex.add.calls.size == (old catalog).live.size }
  claim last OldIndex.true_lengths returned lengths and result.lengths == lengths
  claim identical(result.catalog, old catalog)

  var counted = OldIndex.new()
  for article in catalog.live { counted.add(article) }

  lengths = counted.true_lengths()
  averages = averages_of(lengths)
  Index { catalog, counted, lengths, averages }
}

fn averages_of(lengths: [Counts]) -> Averages {
  Averages {
    title: average(lengths, length => length.title),
    body: average(lengths, length => length.body),
  }
}

fn average(lengths: [Counts], field: fn(Counts) -> Int) -> F64 {
  if lengths.is_empty() { 0.0 } else { F64(lengths.sum(field)) / F64(lengths.size) }
}

// Finds each live article that has any of the query's words. A repeated word counts once.
pub fn Index.find(self, query: Str) -> Found {
  claim every matched in result.matches { @catalog.has_live(matched.number) }

  // A rarity comes from the old module's counts of the word and the number of live articles, and
  // an average from their lengths.
  claim every term in result.terms {
    any OldIndex.postings(_, word) returned postings {
      word == term.word
        and identical(
          term.rarity,
          Rarity.of(postings.map(posting => posting.counts), @catalog.live.size),
        )
    }
  }

  claim identical(result.averages, @averages)

  var terms = List<Term>()
  var uses = List.filled(@catalog.live.size, List<Use>())
  for word in Set.of(OldSearch.words(query)) {
    postings = @counted.postings(word)
    for posting in postings {
      uses[posting.position].push(Use { term: terms.size, counts: posting.counts })
    }

    rarity = Rarity.of(postings.map(posting => posting.counts), @catalog.live.size)
    terms.push(Term { word, rarity })
  }

  var matches = List<Match>()
  for position, article in @catalog.live {
    if uses[position].is_empty() { continue }
    own_uses = replace(edit uses[position], [])
    matches.push(Match { number: article.number, lengths: @lengths[position], uses: own_uses })
  }

  Found { terms, averages: @averages, matches }
}

pub fn Index.search(self, query: Str, settings: Settings) -> List<Hit> {
  claim is_ranked(result)
  claim every hit in result { @catalog.has_live(hit.number) }

  @find(query).rank(settings)
}

// Returns the old module's own ranking.
pub fn Index.old_hits(self, query: Str) -> List<Hit> {
  @counted.search(query).map(hit => Hit { number: hit.number, score: Score.units(hit.millionths) })
}
