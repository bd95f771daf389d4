// Scores the articles that match a query, and puts them in order.
import ./catalog { Number }
import ./old_search { Counts }
import ./scoring { Averages, Rarity, Score, Settings }

// One of a query's words.
pub data Term { word: Text, rarity: Rarity }

// How often an article has the term at this index.
pub data Use { term: Size, counts: Counts }

// An article that has at least one of the terms.
pub data Match { number: Number, lengths: Counts, uses: List<Use> }

// All that's needed to score one query, under any settings.
pub data Found { terms: List<Term>, averages: Averages, matches: List<Match> }

pub data Hit { number: Number, score: Score }

pub fn Found.word_score(self, article: Match, use: Use, settings: Settings) -> Score {
  settings.word_score(use.counts, article.lengths, @terms[use.term].rarity, @averages)
}

pub fn Found.hit(self, article: Match, settings: Settings) -> Hit {
  score = article.uses.sum(use => @word_score(article, use, settings))
  Hit { number: article.number, score }
}

pub fn Found.rank(self, settings: Settings) -> List<Hit> {
  claim is_ranked(result)
  claim result.size == @matches.size
  claim is_permutation(result, @matches.map(article => @hit(article, settings)))
  claim every hit in result {
    any article in @matches { hit.number == article.number }
  }

  claim every article in @matches { result.has(@hit(article, settings)) }
  claim if @matches.all_distinct(article => article.number) {
    result.all_distinct(hit => hit.number)
  }

  in_order(@matches.map(article => @hit(article, settings)))
}

// A position in a ranking, counting from 1.
pub type Rank = Int where it >= 1

// Returns the rank of the first wanted article among the hits, or none if there isn't one.
pub fn best_rank(hits: [Hit], wanted: [Number]) -> Rank? {
  claim is_best_rank(result, hits, wanted)

  numbers = Set.of(wanted)
  1 + try hits.find_where(hit => numbers.has(hit.number))
}

// For each of the settings, returns the best rank among the wanted articles, or none if they don't
// match. It only counts the articles that are ahead, which is much quicker than sorting them all.
pub fn Found.best_ranks(self, wanted: [Number], all_settings: [Settings]) -> List<Rank?> {
  claim result.size == all_settings.size
  claim every at, settings in all_settings { @has_best_rank(settings, wanted, result[at]) }

  numbers = Set.of(wanted)
  matched = @matches.filter(article => numbers.has(article.number))
  var ranks = List<Rank?>()
  for done, settings in all_settings {
    invariant ranks.size == done
    invariant every at, own in ranks { @has_best_rank(all_settings[at], wanted, own) }

    hits = in_order(matched.map(article => @hit(article, settings)))
    rank: Rank? = if hits.first() is some(best) { @rank_of(best, settings) } else { none }

    prove if @rank(settings) returns ranked { is_best_rank(rank, ranked, wanted) } by {
      prove every hit in hits { @rank(settings).has(hit) and wanted.has(hit.number) }
      prove every hit in @rank(settings) {
        if wanted.has(hit.number) { hits.has(hit) }
      }
    }

    ranks.push(rank)
  }

  ranks
}

pub spec fn Found.has_best_rank(self, settings: Settings, wanted: [Number], rank: Rank?) -> Bool {
  if @rank(settings) returns ranked { is_best_rank(rank, ranked, wanted) }
}

// It's where someone who reads down the hits first meets a wanted article.
spec fn is_best_rank(rank: Rank?, hits: [Hit], wanted: [Number]) -> Bool {
  match rank {
    none => every hit in hits { not wanted.has(hit.number) }
    some(best) => best <= hits.size
      and wanted.has(hits[best - 1].number)
      and every earlier in 0..best - 1 { not wanted.has(hits[earlier].number) }
  }
}

// Returns the rank of a hit that `rank` would list.
fn Found.rank_of(self, hit: Hit, settings: Settings) -> Rank {
  spec ranked = @rank(settings)
  claim if ranked.has(hit) {
    result <= ranked.size
      and ranked[result - 1] == hit
      and every earlier in 0..result - 1 { ranked[earlier].is_before(hit) }
  }

  ahead = @matches.count(article => @hit(article, settings).is_before(hit))
  proof if ranked.has(hit) { count_is_position(ranked, hit) }
  1 + ahead
}

// In a ranking, a hit comes right after those that are before it.
proof fn count_is_position(hits: [Hit], best: Hit) {
  require is_ranked(hits), hits.has(best)

  spec ahead = hits.count(hit => hit.is_before(best))
  claim ahead < hits.size and hits[ahead] == best
  claim every earlier in 0..ahead { hits[earlier].is_before(best) }
}

pub fn Hit.is_before(self, other: Hit) -> Bool {
  @score > other.score or (@score == other.score and @number < other.number)
}

fn in_order(take hits: List<Hit>) -> List<Hit> {
  claim is_permutation(result, old hits)
  claim is_ranked(result)

  hits.sort_with((first, second) => first.is_before(second))
  hits
}

// Higher scores come first, and equal scores are in order of article number.
pub spec fn is_ranked(hits: [Hit]) -> Bool {
  every later in 0..hits.size {
    every earlier in 0..later {
      hits[earlier].score >= hits[later].score
        and if hits[earlier].score == hits[later].score {
          hits[earlier].number <= hits[later].number
        }
    }
  }
}
