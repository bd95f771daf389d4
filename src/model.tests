// A slow, plain version of both commands, written from README.md and NOTES.md. It counts words
// itself, and mustn't share any code with the program or the Go module.
import json { Json }
import unicode
import ./catalog { Article }

pub data Rules { is_coded: Bool, is_separate: Bool, title_weight: F64 }

pub const old_rules = Rules { is_coded: true, is_separate: true, title_weight: 2.0 }

pub data Query { query: Text, good: List<Int> }

pub Query is Json

// A live article, as lists of words.
data Page { number: Int, heading: Text, title: List<Text>, body: List<Text> }

// The tests' texts have only lower-case words and spaces.
fn words_of(text: Str) -> List<Text> { text.words().map(word => "{word}") }

fn pages_of(articles: [Article]) -> List<Page> {
  articles.filter(article => not article.is_archived).map(article => Page {
    number: article.number,
    heading: article.title,
    title: words_of(article.title),
    body: words_of(article.body),
  })
}

fn uses_in(text: [Text], word: Str) -> Int { text.count(other => other == word) }

fn coded(length: Int) -> Int {
  if length < 16 { length } else { 2 * coded(length / 2) }
}

// One word's BM25 score, in a field that's made of so much of the title and so much of the body.
fn bm25(pages: [Page], page: Page, word: Str, is_coded: Bool, title: F64, body: F64) -> F64 {
  count = title * F64(uses_in(page.title, word)) + body * F64(uses_in(page.body, word))
  if count == 0.0 { return 0.0 }

  holders = pages.count(other => {
    (title > 0.0 and other.title.has(word)) or (body > 0.0 and other.body.has(word))
  })

  rarity = F64(F32(((F64(pages.size) + 1.0) / (F64(holders) + 0.5)).ln()))
  length = title * F64(if is_coded { coded(page.title.size) } else { page.title.size })
    + body * F64(if is_coded { coded(page.body.size) } else { page.body.size })
  total = title * F64(pages.sum(other => other.title.size))
    + body * F64(pages.sum(other => other.body.size))
  rarity * count * 2.2 / (count + 0.3 + 0.9 * length * F64(pages.size) / total)
}

fn millionths(score: F64) -> Int { (score * 1e6).round().to_int() else panic("it's finite") }

fn score_of(pages: [Page], page: Page, words: [Text], rules: Rules) -> Int {
  words.sum(word => if rules.is_separate {
    millionths(rules.title_weight * bm25(pages, page, word, rules.is_coded, 1.0, 0.0))
      + millionths(bm25(pages, page, word, rules.is_coded, 0.0, 1.0))
  } else {
    millionths(bm25(pages, page, word, rules.is_coded, rules.title_weight, 1.0))
  })
}

fn ranking(pages: [Page], words: [Text], rules: Rules) -> List<Page> {
  pages
    .filter(page => words.any(word => page.title.has(word) or page.body.has(word)))
    .sorted_by(page => (-score_of(pages, page, words, rules), page.number))
}

// This is 0 for an article that isn't in the ranking.
fn rank_in(ranked: [Page], number: Int) -> Int {
  (ranked.find_where(page => page.number == number) else -1) + 1
}

fn query_words(query: Str) -> List<Text> {
  var words = List<Text>()
  for word in words_of(query) { words.push_unique(word) }
  words
}

fn shown(score: Int) -> Text { "{score / 1_000_000}.{(score % 1_000_000).zero_pad(6)}" }

pub fn search_report(articles: [Article], query: Str, rules: Rules, top: Int) -> Text {
  pages = pages_of(articles)
  words = query_words(query)
  ranked = ranking(pages, words, rules)
  if ranked.is_empty() { return "No article matches.\n" }

  var rows: List<List<Text>> = [["rank", "score", "article", "title"]]
  for page in ranked.first_items(top) {
    score = shown(score_of(pages, page, words, rules))
    rows.push(["{rank_in(ranked, page.number)}", score, "#{page.number}", page.heading])
  }

  unicode.format_table(rows, [:right, :right, :right])
}

pub fn compare_report(
  articles: [Article],
  queries: [Query],
  rules: Rules,
  top: Int,
  is_brief: Bool,
) -> Text {
  pages = pages_of(articles)
  var report = "", changed = 0, outcomes = List<Text>()
  for saved in queries {
    words = query_words(saved.query)
    before = ranking(pages, words, old_rules)
    after = ranking(pages, words, rules)
    if before.first_items(top) != after.first_items(top) { changed += 1 }
    report.add("== {saved.query}\n{rank_table(pages, words, rules, top)}")

    for position, number in saved.good {
      if saved.good[..position].has(number) { continue }
      outcome = outcome_of(articles, number, rank_in(before, number), rank_in(after, number))
      report.add("Good answer #{number} {outcome}.\n")
      outcomes.push(outcome)
    }

    for riser in after.first_items(top) {
      for faller in after[rank_in(after, riser.number)..] {
        old_rank = rank_in(before, faller.number)
        if is_brief or old_rank > top or old_rank > rank_in(before, riser.number) { continue }
        report.add(swap_text(pages, words, rules, riser, faller))
      }
    }

    report.add("\n")
  }

  noun = if queries.size == 1 { "query" } else { "queries" }
  report + "The top {top} changed for {changed} of {queries.size} {noun}.\n" + tally(outcomes)
}

fn rank_table(pages: [Page], words: [Text], rules: Rules, top: Int) -> Text {
  before = ranking(pages, words, old_rules)
  after = ranking(pages, words, rules)
  if after.is_empty() { return "No article matches.\n" }

  var rows: List<List<Text>> = [["old", "new", "old score", "new score", "article", "title"]]
  for page in after {
    if not before.first_items(top).has(page) and not after.first_items(top).has(page) { continue }
    rows.push([
      "{rank_in(before, page.number)}",
      "{rank_in(after, page.number)}",
      shown(score_of(pages, page, words, old_rules)),
      shown(score_of(pages, page, words, rules)),
      "#{page.number}",
      page.heading,
    ])
  }

  unicode.format_table(rows, [:right, :right, :right, :right, :right])
}

fn outcome_of(articles: [Article], number: Int, from: Int, to: Int) -> Text {
  article =
    articles.first_where(other => other.number == number) else return "isn't among the articles"
  if article.is_archived { return "is archived" }
  if to == 0 { return "has none of the words" }
  if to == from { return "stayed at {to}" }
  "moved {if to < from { "up" } else { "down" }} from {from} to {to}"
}

fn tally(outcomes: [Text]) -> Text {
  if outcomes.is_empty() { return "" }
  up = outcomes.count(outcome => outcome.starts_with("moved up"))
  down = outcomes.count(outcome => outcome.starts_with("moved down"))
  stayed = outcomes.count(outcome => outcome.starts_with("stayed"))
  rest = outcomes.size - up - down - stayed
  "Good answers: {up} moved up, {down} moved down, {stayed} stayed, {rest} not found.\n"
}

fn swap_text(pages: [Page], words: [Text], rules: Rules, riser: Page, faller: Page) -> Text {
  trials = [
    ("true lengths", Rules { ..old_rules, is_coded: rules.is_coded }),
    ("combined fields", Rules { ..old_rules, is_separate: rules.is_separate }),
    ("the title weight", Rules { ..old_rules, title_weight: rules.title_weight }),
  ]
  causes = trials.filter_map(((name, trial)) => {
    ranked = ranking(pages, words, trial)
    if rank_in(ranked, riser.number) < rank_in(ranked, faller.number) { name } else { none }
  })

  blame: Text = if causes.is_empty() {
    "No one change is enough for that"
  } else {
    "Enough alone: {causes.join(", or ")}"
  }

  (up, down) = ("#{riser.number}", "#{faller.number}")
  var rows: List<List<Text>> = [
    ["word", "in {up}", "in {down}", "old {up}", "old {down}", "new {up}", "new {down}", "gain"],
  ]
  pair: List<Page> = [riser, faller]
  for word in words {
    counts = pair.map(page => "{uses_in(page.title, word)}+{uses_in(page.body, word)}")
    rows.push(concat_row(word, counts, score_cells(pages, pair, [word], rules)))
  }

  lengths = pair.map(page => "{page.title.size}+{page.body.size}")
  rows.push(concat_row("(all)", lengths, score_cells(pages, pair, words, rules)))
  codes = pair.map(page => "{coded(page.title.size)}+{coded(page.body.size)}")
  rows.push(concat_row("(coded)", codes, []))
  table = unicode.format_table(rows, [unicode.Align.left] + List.filled(7, unicode.Align.right))
  "\n{up} passed {down}. {blame}.\n" + table.lines().map(line => "  {line}\n").join("")
}

fn concat_row(label: Str, counts: [Text], scores: [Text]) -> List<Text> {
  ["{label}"] + counts + scores
}

// What these words give a pair of articles, before and after, and how the first one's lead grew.
fn score_cells(pages: [Page], pair: [Page], words: [Text], rules: Rules) -> List<Text> {
  before = pair.map(page => score_of(pages, page, words, old_rules))
  after = pair.map(page => score_of(pages, page, words, rules))
  gain = (after[0] - before[0]) - (after[1] - before[1])
  sign = if gain > 0 { "+" } else if gain < 0 { "-" } else { "" }
  (before + after).map(score => shown(score)) + ["{sign}{shown(gain.abs())}"]
}
