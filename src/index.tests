import ./catalog { Article }
import ./samples { Draft, Word, archived, article, articles_of, index_of, text_of }

fn search(articles: [Article], query: Str, settings: Settings = Settings {}) -> List<Hit> {
  index_of(articles).search(query, settings)
}

fn numbers(hits: [Hit]) -> List<Int> { hits.map(hit => Int(hit.number)) }

// The old module gets every article here, and skips the archived ones by itself.
fn expect_old_ranking(articles: [Article], queries: [Text]) {
  var old_index = OldIndex.new()
  for added in articles { old_index.add(added) }

  index = index_of(articles)
  for query in queries {
    hits = index.find(query).rank(compatible)
    expect hits.map(hit => (hit.number, hit.score.units))
      == old_index.search(query).map(hit => (hit.number, hit.millionths))
    expect hits == index.old_hits(query)
  }
}

test "the compatibility settings give the old order and scores" (
  drafts: List<Draft>,
  queries: List<List<Word>>,
) {
  expect_old_ranking(articles_of(drafts), queries.map(query => text_of(query)) + ["vpn the pad"])
}

test "the compatibility settings give the old ranking at every length up to 1,100 words" {
  articles = List.filled_by(1100, size => {
    article(size * 7 % 1100, "vpn" + " x".repeat(size % 50), "vpn" + " x".repeat(size))
  })

  expect_old_ranking(articles, ["vpn", "x", "X, vpn vpn!", "absent", ""])
}

// This is BM25 over one text in which the title is repeated. It counts the words itself.
fn model_score(articles: [Article], scored: Article, query: [Word], title_weight: Int) -> F64 {
  texts = articles.filter(other => not other.is_archived).map(other => joined(other, title_weight))
  own = joined(scored, title_weight)
  average = F64(texts.sum(text => text.size)) / F64(texts.size)
  var score = 0.0
  for word in Word.all {
    if not query.has(word) { continue }
    count = F64(own.count(own_word => own_word == word.name))
    holders = F64(texts.count(text => text.any(other => other == word.name)))
    rarity = ((F64(texts.size) + 1.0) / (holders + 0.5)).ln()
    score += rarity * count * 2.2 / (count + 0.3 + 0.9 * F64(own.size) / average)
  }

  score
}

fn joined(source: Article, title_weight: Int) -> List<Text> {
  text = "{source.title} ".repeat(title_weight) + source.body
  text.words().map(word => "{word}")
}

test "the new scores are those of a plain BM25" (drafts: List<Draft>, query: List<Word>) {
  articles = articles_of(drafts)
  weight = each(1, 3)
  hits = search(articles, text_of(query), Settings { title_weight: F64(weight) })
  for scored in articles {
    hit = hits.first_where(found => found.number == scored.number)
    words = joined(scored, 1)
    matches = query.any(word => words.any(own => own == word.name))
    expect (hit is not none) == (matches and not scored.is_archived)
    if hit is some(found) {
      // Each of four words is off by at most half a millionth, and by its rarity's rounding.
      expect (F64(found.score.units) - 1e6 * model_score(articles, scored, query, weight)).abs()
        < 4.0
    }
  }
}

test "archived articles, and the order of articles and words, change nothing" (
  drafts: List<Draft>,
  query: List<Word>,
  settings: Settings,
) {
  articles = articles_of(drafts)
  live = articles.filter(kept => not kept.is_archived).reversed()
  expect search(articles, text_of(query), settings)
    == search(live, text_of(query.reversed()), settings)
}

test "archiving articles makes their words rarer" {
  live = [article(1, "", "vpn"), article(2, "", "reset")]
  expect numbers(search(live + [article(3, "", "vpn")], "vpn reset")) == [2, 1, 3]
  expect search(live + [archived(3, "", "vpn")], "vpn reset")
    == [Hit { number: 1, score: 0.693147 }, Hit { number: 2, score: 0.693147 }]
}

test "equal scores are in order of number, and not of the file or the digits" {
  articles = [10, 9, 100, 2].map(number => article(number, "VPN", "help"))
  expect numbers(search(articles, "vpn", each(Settings {}, compatible))) == [2, 9, 10, 100]
}

test "true lengths put the shorter of two articles first, where the code had them tied" {
  articles = [article(1, "", "vpn" + " x".repeat(1022)), article(2, "", "vpn" + " x".repeat(959))]
  expect numbers(search(articles, "vpn", compatible)) == [1, 2]
  expect numbers(search(articles, "vpn")) == [2, 1]
}

test "nothing is found in no articles, or in empty or archived ones" {
  expect search([], "vpn").is_empty()
  expect search([article(1, "", ""), archived(2, "vpn", "vpn")], "vpn").is_empty()
}
