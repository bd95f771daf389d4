const averages = Averages { title: 4.0, body: 1000.0 }
const rare = Rarity { title: 3.0, body: 2.0, article: 1.5 }

fn counts(title: u32, body: u32) -> Counts { Counts { title, body } }

expect coded_length(0) == 0 and coded_length(16) == 16 and coded_length(17) == 16
expect coded_length(1023) == 960 and coded_length(1024) == 1024
expect coded_length(0xffff_ffff) == 0xf000_0000

test "rarity is counted for each field, and for whole articles" {
  found = Rarity.of([counts(1, 5), counts(0, 1), counts(2, 0), counts(0, 1)], 10)
  expect found.title.to_fixed(5) == "1.48160"    // ln(11 / 2.5)
  expect found.body.to_fixed(5) == "1.14513"     // ln(11 / 3.5)
  expect found.article.to_fixed(5) == "0.89382"  // ln(11 / 4.5)
}

test "combined fields are weighted before BM25 is applied" {
  // The count is 2 * 1 + 3, and the length is twice the average: 1.5 * 5 * 2.2 / (5 + 1.2 * 1.75).
  expect Settings {}.word_score(counts(1, 3), counts(8, 2000), rare, averages) == 2.323944
}

test "separate fields are weighted after BM25 is applied" {
  // The title gives 2 * 3, and the body 2 * 3 * 2.2 / (3 + 1.2 * (0.25 + 0.75 * 960 / 1000)).
  expect compatible.word_score(counts(1, 3), counts(4, 1023), rare, averages) == 9.170029
}

test "true lengths tell apart articles that share a code" (fields: Fields) {
  exact = Settings { fields }
  coded = Settings { fields, lengths: :coded }
  expect exact.word_score(counts(0, 1), counts(4, 960), rare, averages)
    > exact.word_score(counts(0, 1), counts(4, 1023), rare, averages)
  expect coded.word_score(counts(0, 1), counts(4, 960), rare, averages)
    == coded.word_score(counts(0, 1), counts(4, 1023), rare, averages)
}

test "more uses never cost an article, and more padding never helps it" (
  settings: Settings,
  uses: (u8, u8),
  padding: (u16, u16),
  more: (u8, u8),
) {
  few = counts(uses.0, uses.1)
  many = counts(few.title + more.0, few.body + more.1)
  short = counts(many.title + padding.0, many.body + padding.1)
  long = counts(short.title + more.0, short.body + more.1)
  score = settings.word_score(few, short, rare, averages)
  expect settings.word_score(many, short, rare, averages) >= score
  expect 0 <= settings.word_score(few, long, rare, averages) <= score
}

test "a word is worth something, and less for each article that has it" (some_of: u16, rest: u16) {
  holders = Int(some_of) + 1
  articles = holders + rest
  expect rarity(holders - 1, articles) > rarity(holders, articles) > 0.0
}
