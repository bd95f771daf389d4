// Scores the articles that match a query, and puts them in order.
import ./catalog { Number }
import ./old_search { Counts }
import ./scoring { Averages, Rarity, Score, Settings }

// One of a query's words.
pub data Term { word: Text, rarity: Rarity }

// How often an article has the term at this index.
pub data Use { term: Size, counts: Counts }

// An article that has at least one of the terms.
pub data Match { number: Number, lengths: Counts, uses: List<Use> }

// All that's needed to score one query, under any settings.
pub data Found { terms: List<Term>, averages: Averages, matches: List<Match> }

pub data Hit { number: Number, score: Score }

pub fn Found.word_score(self, article: Match, use: Use, settings: Settings) -> Score {
  settings.word_score(use.counts, article.lengths, @terms[use.term].rarity, @averages)
}

pub fn Found.hit(self, article: Match, settings: Settings) -> Hit {
  score = article.uses.sum(use => @word_score(article, use, settings))
  Hit { number: article.number, score }
}

pub fn Found.rank(self, settings: Settings) -> List<Hit> {
  claim is_ranked(result)
  claim result.size == @matches.size
  claim every hit in result {
    any article in @matches { hit.number == article.number }
  }

  claim every article in @matches { result.has(@hit(article, settings)) }
  claim if @matches.all_distinct(article => article.number) {
    result.all_distinct(hit => hit.number)
  }

  in_order(@matches.map(article => @hit(article, settings)))
}

// A position in a ranking, counting from 1.
pub type Rank = Int where it >= 1

// For each of the settings, returns the best rank among the wanted articles, or none if they don't
// match. It only counts the articles that are ahead, which is much quicker than sorting them all.
pub fn Found.best_ranks(self, wanted: [Number], all_settings: [Settings]) -> List<Rank?> {
  numbers = Set.of(wanted)
  matched = @matches.filter(article => numbers.has(article.number))
  all_settings.map(settings => @best_rank(matched, settings))
}

fn Found.best_rank(self, articles: [Match], settings: Settings) -> Rank? {
  hits = in_order(articles.map(article => @hit(article, settings)))
  best = try hits.first()
  1 + @matches.count(article => @hit(article, settings).is_before(best))
}

pub fn Hit.is_before(self, other: Hit) -> Bool {
  @score > other.score or (@score == other.score and @number < other.number)
}

fn in_order(take hits: List<Hit>) -> List<Hit> {
  claim is_permutation(result, old hits)
  claim is_ranked(result)

  hits.sort_with((first, second) => first.is_before(second))
  hits
}

// Higher scores come first, and equal scores are in order of article number.
pub spec fn is_ranked(hits: [Hit]) -> Bool {
  every later in 0..hits.size {
    every earlier in 0..later {
      hits[earlier].score >= hits[later].score
        and if hits[earlier].score == hits[later].score {
          hits[earlier].number <= hits[later].number
        }
    }
  }
}
