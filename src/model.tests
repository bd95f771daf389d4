// A slow, plain version of the commands, written from README.md and NOTES.md. It counts words
// itself, and mustn't share any code with the program or the Go module.
import json { Json }
import unicode
import ./catalog { Article }

pub data Rules { is_coded: Bool, is_separate: Bool, title_weight: F64 }

pub const old_rules = Rules { is_coded: true, is_separate: true, title_weight: 2.0 }

pub data Query {
  query: Text,
  good: List<Int>,
  times: Int = 1,
  is_must: Bool = false,
  follows_blank: Bool = false,  // Whether there's a blank line above it in the file.
}

pub Query is Json {
  is_must as "must"
  skip follows_blank
}

// A live article, as lists of words.
data Page { number: Int, heading: Text, title: List<Text>, body: List<Text> }

// The tests' texts have only lower-case words and spaces.
fn words_of(text: Str) -> List<Text> { text.words().map(word => "{word}") }

fn pages_of(articles: [Article]) -> List<Page> {
  articles.filter(article => not article.is_archived).map(article => Page {
    number: article.number,
    heading: article.title,
    title: words_of(article.title),
    body: words_of(article.body),
  })
}

fn uses_in(text: [Text], word: Str) -> Int { text.count(other => other == word) }

fn coded(length: Int) -> Int {
  if length < 16 { length } else { 2 * coded(length / 2) }
}

// One word's BM25 score, in a field that's made of so much of the title and so much of the body.
fn bm25(pages: [Page], page: Page, word: Str, is_coded: Bool, title: F64, body: F64) -> F64 {
  count = title * F64(uses_in(page.title, word)) + body * F64(uses_in(page.body, word))
  if count == 0.0 { return 0.0 }

  holders = pages.count(other => {
    (title > 0.0 and other.title.has(word)) or (body > 0.0 and other.body.has(word))
  })

  rarity = F64(F32(((F64(pages.size) + 1.0) / (F64(holders) + 0.5)).ln()))
  length = title * F64(if is_coded { coded(page.title.size) } else { page.title.size })
    + body * F64(if is_coded { coded(page.body.size) } else { page.body.size })
  total = title * F64(pages.sum(other => other.title.size))
    + body * F64(pages.sum(other => other.body.size))
  rarity * count * 2.2 / (count + 0.3 + 0.9 * length * F64(pages.size) / total)
}

fn millionths(score: F64) -> Int { (score * 1e6).round().to_int() else panic("it's finite") }

fn score_of(pages: [Page], page: Page, words: [Text], rules: Rules) -> Int {
  words.sum(word => if rules.is_separate {
    millionths(rules.title_weight * bm25(pages, page, word, rules.is_coded, 1.0, 0.0))
      + millionths(bm25(pages, page, word, rules.is_coded, 0.0, 1.0))
  } else {
    millionths(bm25(pages, page, word, rules.is_coded, rules.title_weight, 1.0))
  })
}

fn ranking(pages: [Page], words: [Text], rules: Rules) -> List<Page> {
  pages
    .filter(page => words.any(word => page.title.has(word) or page.body.has(word)))
    .sorted_by(page => (-score_of(pages, page, words, rules), page.number))
}

// This is 0 for an article that isn't in the ranking.
fn rank_in(ranked: [Page], number: Int) -> Int {
  (ranked.find_where(page => page.number == number) else -1) + 1
}

fn query_words(query: Str) -> List<Text> {
  var words = List<Text>()
  for word in words_of(query) { words.push_unique(word) }
  words
}

fn shown(score: Int) -> Text { "{score / 1_000_000}.{(score % 1_000_000).zero_pad(6)}" }

pub fn search_report(articles: [Article], query: Str, rules: Rules, top: Int) -> Text {
  pages = pages_of(articles)
  words = query_words(query)
  ranked = ranking(pages, words, rules)
  if ranked.is_empty() { return "No article matches.\n" }

  var rows: List<List<Text>> = [["rank", "score", "article", "title"]]
  for page in ranked.first_items(top) {
    score = shown(score_of(pages, page, words, rules))
    rows.push(["{rank_in(ranked, page.number)}", score, "#{page.number}", page.heading])
  }

  unicode.format_table(rows, [:right, :right, :right])
}

pub fn compare_report(
  articles: [Article],
  queries: [Query],
  rules: Rules,
  top: Int,
  is_brief: Bool,
  word_limit: Int? = none,
) -> Text {
  pages = pages_of(articles)
  var report = "", changed = 0, outcomes = List<Text>()
  for saved in queries {
    words = query_words(saved.query)
    before = ranking(pages, words, old_rules)
    after = ranking(pages, words, rules)
    if before.first_items(top) != after.first_items(top) { changed += 1 }
    report.add("== {saved.query}\n{rank_table(pages, words, rules, top)}")

    for position, number in saved.good {
      if saved.good[..position].has(number) { continue }
      outcome = outcome_of(articles, number, rank_in(before, number), rank_in(after, number))
      report.add("Good answer #{number} {outcome}.\n")
      outcomes.push(outcome)
    }

    for riser in after.first_items(top) {
      for faller in after[rank_in(after, riser.number)..] {
        old_rank = rank_in(before, faller.number)
        if is_brief or old_rank > top or old_rank > rank_in(before, riser.number) { continue }
        report.add(swap_text(pages, words, rules, riser, faller, word_limit))
      }
    }

    report.add("\n")
  }

  noun = if queries.size == 1 { "query" } else { "queries" }
  report + "The top {top} changed for {changed} of {queries.size} {noun}.\n" + tally(outcomes)
}

fn rank_table(pages: [Page], words: [Text], rules: Rules, top: Int) -> Text {
  before = ranking(pages, words, old_rules)
  after = ranking(pages, words, rules)
  if after.is_empty() { return "No article matches.\n" }

  var rows: List<List<Text>> = [["old", "new", "old score", "new score", "article", "title"]]
  for page in after {
    if not before.first_items(top).has(page) and not after.first_items(top).has(page) { continue }
    rows.push([
      "{rank_in(before, page.number)}",
      "{rank_in(after, page.number)}",
      shown(score_of(pages, page, words, old_rules)),
      shown(score_of(pages, page, words, rules)),
      "#{page.number}",
      page.heading,
    ])
  }

  unicode.format_table(rows, [:right, :right, :right, :right, :right])
}

fn outcome_of(articles: [Article], number: Int, from: Int, to: Int) -> Text {
  article =
    articles.first_where(other => other.number == number) else return "isn't among the articles"
  if article.is_archived { return "is archived" }
  if to == 0 { return "has none of the words" }
  if to == from { return "stayed at {to}" }
  "moved {if to < from { "up" } else { "down" }} from {from} to {to}"
}

fn tally(outcomes: [Text]) -> Text {
  if outcomes.is_empty() { return "" }
  up = outcomes.count(outcome => outcome.starts_with("moved up"))
  down = outcomes.count(outcome => outcome.starts_with("moved down"))
  stayed = outcomes.count(outcome => outcome.starts_with("stayed"))
  rest = outcomes.size - up - down - stayed
  "Good answers: {up} moved up, {down} moved down, {stayed} stayed, {rest} not found.\n"
}

fn swap_text(
  pages: [Page],
  words: [Text],
  rules: Rules,
  riser: Page,
  faller: Page,
  word_limit: Int?,
) -> Text {
  trials = [
    ("true lengths", Rules { ..old_rules, is_coded: rules.is_coded }),
    ("combined fields", Rules { ..old_rules, is_separate: rules.is_separate }),
    ("the title weight", Rules { ..old_rules, title_weight: rules.title_weight }),
  ]
  causes = trials.filter_map(((name, trial)) => {
    ranked = ranking(pages, words, trial)
    if rank_in(ranked, riser.number) < rank_in(ranked, faller.number) { name } else { none }
  })

  blame: Text = if causes.is_empty() {
    "No one change is enough for that"
  } else {
    "Enough alone: {causes.join(", or ")}"
  }

  (up, down) = ("#{riser.number}", "#{faller.number}")
  var rows: List<List<Text>> = [
    ["word", "in {up}", "in {down}", "old {up}", "old {down}", "new {up}", "new {down}", "gain"],
  ]
  pair: List<Page> = [riser, faller]
  listed = listed_words(pages, pair, words, rules, word_limit)
  for word in listed {
    rows.push(concat_row(word, count_cells(pair, [word]), score_cells(pages, pair, [word], rules)))
  }

  // One more row is needed if the listed words don't add up to the whole scores.
  if score_cells(pages, pair, listed, rules) != score_cells(pages, pair, words, rules) {
    rest = words.filter(word => not listed.has(word))
    rows.push(concat_row("(other)", count_cells(pair, rest), score_cells(pages, pair, rest, rules)))
  }

  lengths = pair.map(page => "{page.title.size}+{page.body.size}")
  rows.push(concat_row("(all)", lengths, score_cells(pages, pair, words, rules)))
  codes = pair.map(page => "{coded(page.title.size)}+{coded(page.body.size)}")
  rows.push(concat_row("(coded)", codes, []))
  table = unicode.format_table(rows, [unicode.Align.left] + List.filled(7, unicode.Align.right))
  "\n{up} passed {down}. {blame}.\n" + table.lines().map(line => "  {line}\n").join("")
}

// With a limit, it keeps taking the first word that no remaining one outdoes.
fn listed_words(
  pages: [Page],
  pair: [Page],
  words: [Text],
  rules: Rules,
  limit: Int?,
) -> List<Text> {
  count = limit else return words
  var left = words.map(word => (word, gain_of(pages, pair, [word], rules).abs()))
  var listed = List<Text>()
  while listed.size < count {
    at = left.find_where(own => left.all(other => other.1 <= own.1)) else break
    listed.push(left.remove(at).0)
  }

  listed
}

fn gain_of(pages: [Page], pair: [Page], words: [Text], rules: Rules) -> Int {
  rises = pair.map(page => {
    score_of(pages, page, words, rules) - score_of(pages, page, words, old_rules)
  })

  rises[0] - rises[1]
}

fn count_cells(pair: [Page], words: [Text]) -> List<Text> {
  pair.map(page => {
    "{page.title.count(word => words.has(word))}+{page.body.count(word => words.has(word))}"
  })
}

fn concat_row(label: Str, counts: [Text], scores: [Text]) -> List<Text> {
  ["{label}"] + counts + scores
}

// What these words give a pair of articles, before and after, and how the first one's lead grew.
fn score_cells(pages: [Page], pair: [Page], words: [Text], rules: Rules) -> List<Text> {
  before = pair.map(page => score_of(pages, page, words, old_rules))
  after = pair.map(page => score_of(pages, page, words, rules))
  gain = gain_of(pages, pair, words, rules)
  sign = if gain > 0 { "+" } else if gain < 0 { "-" } else { "" }
  (before + after).map(score => shown(score)) + ["{sign}{shown(gain.abs())}"]
}

// The best rank of a query's good answers, or 0 if none matches.
fn best_rank(pages: [Page], saved: Query, rules: Rules) -> Int {
  ranked = ranking(pages, query_words(saved.query), rules)
  (ranked.find_where(page => saved.good.has(page.number)) else -1) + 1
}

// Every miss has the place after the last one.
fn place_of(pages: [Page], saved: Query, rules: Rules, top: Int) -> i128 {
  rank = best_rank(pages, saved, rules)
  if 1 <= rank <= top { rank } else { i128(top) + 1 }
}

fn half_up(numerator: Int, denominator: Int) -> Int {
  (2 * numerator + denominator) / (2 * denominator)
}

// What one query did under some rules. `earned` is its points, in millionths, multiplied by
// `times`.
data Mark { saved: Query, place: i128, earned: Int }

data Line { rules: Rules, marks: List<Mark>, quality: Int, better: Int, worse: Int, broken: Int }

fn line_of(pages: [Page], judged: [Query], rules: Rules, old_marks: [Mark], top: Int) -> Line {
  marks = judged.map(saved => mark_of(pages, saved, rules, top))
  var better = 0, worse = 0, broken = 0
  for at, mark in marks {
    if mark.place < old_marks[at].place { better += 1 }
    if mark.place > old_marks[at].place { worse += 1 }
    if mark.place > old_marks[at].place and mark.saved.is_must { broken += 1 }
  }

  quality = half_up(marks.sum(mark => mark.earned), judged.sum(saved => saved.times))
  Line { rules, marks, quality, better, worse, broken }
}

fn mark_of(pages: [Page], saved: Query, rules: Rules, top: Int) -> Mark {
  place = place_of(pages, saved, rules, top)
  points = if place > top { 0 } else { half_up(1_000_000, Int(place)) }
  Mark { saved, place, earned: points * saved.times }
}

fn Line.cells(self, top: Int, options: Str) -> List<Text> {
  found = @marks.count(mark => mark.place <= top)
  [shown(@quality), "{found}", "{@better}", "{@worse}", "{@broken}", options]
}

fn options_of(rules: Rules) -> Text {
  lengths = if rules.is_coded { "coded" } else { "exact" }
  fields = if rules.is_separate { "separate" } else { "combined" }
  "--lengths {lengths} --fields {fields} --title-weight {rules.title_weight}"
}

// Returns the exit code and the report. `weights` has no repeats.
pub fn tune_report(
  articles: [Article],
  queries: [Query],
  weights: [F64],
  top: Int,
  word_limit: Int?,
) -> (u8, Text) {
  pages = pages_of(articles)
  judged = queries.filter(saved => pages.any(page => saved.good.has(page.number)))
  if judged.is_empty() or queries.any(saved => saved.is_must and not judged.has(saved)) {
    return (2, "")
  }

  old_marks = judged.map(saved => mark_of(pages, saved, old_rules, top))
  old_line = line_of(pages, judged, old_rules, old_marks, top)
  var lines = List<Line>()
  for title_weight in weights {
    for (is_coded, is_separate) in [(true, true), (false, true), (true, false), (false, false)] {
      lines.push(
        line_of(pages, judged, Rules { is_coded, is_separate, title_weight }, old_marks, top)
      )
    }
  }

  lines.sort_by(line => (-line.quality, line.worse, line.rules.is_coded, line.rules.is_separate))
  var rows: List<List<Text>> = [["quality", "found", "better", "worse", "broken", "options"]]
  rows.push(old_line.cells(top, "--compat"))
  for line in lines { rows.push(line.cells(top, options_of(line.rules))) }

  winner = lines.find_where(line => line.broken == 0 and line.quality >= old_line.quality + 2)
  chosen = lines[winner else 0]
  var report = "Queries: {judged.size} judged, {queries.size - judged.size} skipped.\n"
  report.add(warning_lines(pages, queries, top))
  report.add(unicode.format_table(rows, [:right, :right, :right, :right, :right]))
  report.add(if winner is none { "Best: --compat\n" } else { "Best: {options_of(chosen.rules)}\n" })

  order = List
    .filled_by(judged.size, at => at)
    .sorted_by(at => (not judged[at].is_must, chosen.marks[at].earned - old_marks[at].earned, at))
  for at in order {
    if chosen.marks[at].place <= old_marks[at].place { continue }
    report.add(fall_text(pages, judged[at], chosen.rules, word_limit))
  }

  (if winner is none { 4 } else { 0 }, report)
}

fn warning_lines(pages: [Page], queries: [Query], top: Int) -> Text {
  var text = "", line = 0
  for saved in queries {
    line += if saved.follows_blank { 2 } else { 1 }
    for position, number in saved.good {
      if saved.good[..position].has(number) or pages.any(page => page.number == number) { continue }
      text.add("Line {line}: good answer #{number} isn't a live article.\n")
    }

    if saved.is_must and place_of(pages, saved, old_rules, top) > top {
      text.add("Line {line}: this must query is already a miss, so it isn't protected.\n")
    }
  }

  text
}

fn fall_text(pages: [Page], saved: Query, rules: Rules, word_limit: Int?) -> Text {
  words = query_words(saved.query)
  from = best_rank(pages, saved, old_rules)
  before = ranking(pages, words, old_rules)
  riser = ranking(pages, words, rules).first_where(page => rank_in(before, page.number) > from)
    else panic("something passed it")
  "\n== {saved.query}\nFell from {from} to {best_rank(pages, saved, rules)}.\n"
    + swap_text(pages, words, rules, riser, before[from - 1], word_limit)
}
