// These tests run the real main, and the real Go module, on a simulated machine.
import json
import random
import server/scenarios { CommandResult, run_command }
import ./catalog { Article }
import ./model { Query, Rules }
import ./samples { Draft, Word, archived, article, articles_of, text_of }
import ./command_tests/harness { articles_file, demo, printed, run_on, swap_lines, write_inputs }

pub fn with_tool(scene: fn()) { scenarios.run(main, autostart: false, scene) }

fn queries_file(queries: [Query]) -> Text {
  queries
    .map(saved => (if saved.follows_blank { "\n" } else { "" }) + json.encode(saved))
    .join("\n")
}

// Each way to choose the scoring, with what README.md says that it means.
const scorings: List<(Text, Rules)> = [
  ("", Rules { is_coded: false, is_separate: false, title_weight: 2.0 }),
  ("--compat", model.old_rules),
  ("--lengths coded", Rules { is_coded: true, is_separate: false, title_weight: 2.0 }),
  ("--fields separate", Rules { is_coded: false, is_separate: true, title_weight: 2.0 }),
  ("--title-weight 0.001", Rules { is_coded: false, is_separate: false, title_weight: 0.001 }),
  (
    "--lengths coded --fields separate --title-weight 1000",
    Rules { is_coded: true, is_separate: true, title_weight: 1000.0 },
  ),
  (
    "--lengths exact --fields combined --title-weight 0.7",
    Rules { is_coded: false, is_separate: false, title_weight: 0.7 },
  ),
]

// A generated query has at most four different words.
type FewWords = Int where 1 <= it <= 5

fn expect_model_output(
  listed: [Article],
  queries: [Query],
  scoring: Size,
  top: Int?,
  word_limit: FewWords,
) {
  (chosen, rules) = scorings[scoring]
  options = if top is some(count) { "{chosen} --top {count}" } else { chosen }
  write_inputs(articles_file(listed), queries_file(queries))
  for saved in queries {
    // Each word is an operand of its own. The empty one lets a query have no words.
    expect run_command("search articles '' {saved.query} {options}")
      == CommandResult { stdout: model.search_report(listed, saved.query, rules, top else 10) }
  }

  brief = model.compare_report(listed, queries, rules, top else 10, is_brief: true)
  expect run_command("compare articles queries --brief {options}")
    == CommandResult { stdout: brief }
  whole = model.compare_report(listed, queries, rules, top else 10, is_brief: false)
  expect run_command("compare articles queries {options}") == CommandResult { stdout: whole }
  cut = model.compare_report(listed, queries, rules, top else 10, is_brief: false, word_limit)
  expect run_command("compare articles queries --words {word_limit} {options}")
    == CommandResult { stdout: cut }
}

// The words and good answers of a few queries. Each query costs a run of the program.
type Asked = List<(List<Word>, List<u8>)> where it.size <= 3

test "both commands print what a plain model does" (
  drafts: List<Draft>,
  asked: Asked,
  choice: u8,
  top: Top?,
  word_limit: FewWords,
) with scenarios {
  queries = asked.map(((words, good)) => Query {
    query: text_of(words),
    good: good.map(number => Int(number)),
  })

  scoring = each(0..scorings.size)
  with_tool(() => {
    _ = expect_model_output(articles_of(drafts), queries, scoring, top, word_limit)
  })
}

// Generated lists are mostly too short for a swap to cross the tenth place.
test "they do when there are more matches than --top, and many swaps and ties" with scenarios {
  var rng = random.new(1)
  drafts = List.filled_by(24, position => Draft {
    number: u8(position * 7 % 24),
    title: rng.sample(Word.all, rng.below(3)),
    body: List.filled_by(rng.below(5), _ => Word.all[rng.below(4)]),
    title_padding: 17 * rng.below(2),
    body_padding: 32 + rng.below(8),
    is_archived: position % 6 == 0,
  })

  twins = drafts[..4].map(draft => Draft { ..draft, number: 60 - draft.number })
  good = List.filled_by(26, number => number)
  queries = ["vpn", "the leave reset the", "pad absent"].map(query => Query { query, good })
  listed = articles_of(twins + drafts)

  // The sample is only of use if each --top below lets in more swaps.
  swap_counts = [3, 10, 12].map(top => {
    swap_lines(model.compare_report(listed, queries, scorings[0].1, top, is_brief: false)).size
  })

  expect 0 < swap_counts[0] < swap_counts[1] < swap_counts[2]

  scoring = each(0..scorings.size)
  top: Int? = each(none, 3, 12)
  with_tool(() => expect_model_output(listed, queries, scoring, top, FewWords(1 + scoring % 3)))
}

fn none_won(lines: Str) -> CommandResult { CommandResult { ..printed(lines), exit_code: 4 } }

test "tune tries twenty candidates, and names the best" with scenarios {
  queries = """
    \{"query": "reset password", "good": [103, 105]}
    \{"query": "parental leave", "good": [107]}
    \{"query": "expenses", "good": [109]}
    \{"query": "vpn", "good": [101]}
    \{"query": "fax", "good": [112]}
    """
  with_tool(() => {
    expect run_on(demo, queries, "tune") == printed("""
      Queries: 4 judged, 1 skipped.
      Line 1: good answer #105 isn't a live article.
      Line 5: good answer #112 isn't a live article.
       quality  found  better  worse  broken  options
      0.750000      4       0      0       0  --compat
      1.000000      4       2      0       0  --lengths exact --fields combined --title-weight 2
      1.000000      4       2      0       0  --lengths exact --fields combined --title-weight 4
      1.000000      4       2      0       0  --lengths exact --fields combined --title-weight 8
      0.875000      4       1      0       0  --lengths coded --fields combined --title-weight 2
      0.875000      4       1      0       0  --lengths coded --fields combined --title-weight 4
      0.875000      4       1      0       0  --lengths coded --fields combined --title-weight 8
      0.875000      4       2      1       0  --lengths exact --fields combined --title-weight 1
      0.875000      4       2      1       0  --lengths exact --fields combined --title-weight 0.5
      0.750000      4       0      0       0  --lengths exact --fields separate --title-weight 2
      0.750000      4       0      0       0  --lengths coded --fields separate --title-weight 2
      0.750000      4       1      1       0  --lengths exact --fields separate --title-weight 1
      0.750000      4       1      1       0  --lengths exact --fields separate --title-weight 0.5
      0.750000      4       1      1       0  --lengths coded --fields combined --title-weight 1
      0.750000      4       1      1       0  --lengths coded --fields combined --title-weight 0.5
      0.750000      4       1      1       0  --lengths coded --fields separate --title-weight 1
      0.750000      4       1      1       0  --lengths coded --fields separate --title-weight 0.5
      0.708333      4       0      1       0  --lengths exact --fields separate --title-weight 4
      0.708333      4       0      1       0  --lengths exact --fields separate --title-weight 8
      0.708333      4       0      1       0  --lengths coded --fields separate --title-weight 4
      0.708333      4       0      1       0  --lengths coded --fields separate --title-weight 8
      Best: --lengths exact --fields combined --title-weight 2
      """)
  })
}

test "tune passes over a candidate that breaks a must query, and explains what the best one costs"
    with scenarios {
  queries = """
    \{"query": "reset", "good": [103], "times": 9}
    \{"query": "expenses", "good": [109], "must": true}
    \{"query": "password", "good": [103], "times": 3}
    \{"query": "reset password", "good": [102]}
    \{"query": "leave"}
    """
  with_tool(() => {
    expect run_on(demo, queries, "tune --lengths exact --fields combined --weights 0.50,1,2.0,1")
      == printed("""
        Queries: 4 judged, 1 skipped.
         quality  found  better  worse  broken  options
        0.571429      4       0      0       0  --compat
        0.928571      4       2      2       1  --lengths exact --fields combined --title-weight 0.5
        0.857143      4       1      1       0  --lengths exact --fields combined --title-weight 2
        0.821429      4       1      2       1  --lengths exact --fields combined --title-weight 1
        Best: --lengths exact --fields combined --title-weight 2

        == reset password
        Fell from 1 to 2.

        #103 passed #102. Enough alone: combined fields.
          word      in #103  in #102  old #103  old #102  new #103  new #102       gain
          reset         0+3      0+0  3.039547  0.000000  2.221377  0.000000  -0.818170
          password      0+2      1+1  1.959844  6.310402  1.916220  2.423626  +3.843152
          (all)        5+26     2+20  4.999391  6.310402  4.137597  2.423626  +3.024982
          (coded)      5+26     2+20
        """)
  })
}

test "tune explains the first candidate if none won, with ranks beyond --top" with scenarios {
  queries = """
    \{"query": "leave days", "good": [106, 107]}
    \{"query": "vpn", "good": [108]}
    \{"query": "twenty days", "good": [107]}
    \{"query": "expenses", "good": [109], "times": 2}
    \{"query": "fax", "good": [112, 999]}
    """
  with_tool(() => {
    expect run_on(demo, queries, "tune --lengths exact --fields combined --title-weight 1 --top 3")
      == none_won("""
        Queries: 4 judged, 1 skipped.
        Line 5: good answer #112 isn't a live article.
        Line 5: good answer #999 isn't a live article.
         quality  found  better  worse  broken  options
        0.500000      2       0      0       0  --compat
        0.200000      1       0      2       0  --lengths exact --fields combined --title-weight 1
        Best: --compat

        == expenses
        Fell from 1 to 2.

        #110 passed #109. Enough alone: the title weight.
          word      in #110  in #109  old #110  old #109  new #110  new #109       gain
          expenses      0+2      1+0  2.837601  4.750425  2.084374  1.667132  +2.330066
          (all)        3+21     2+17  2.837601  4.750425  2.084374  1.667132  +2.330066
          (coded)      3+20     2+16

        == leave days
        Fell from 2 to 4.

        #109 passed #106. Enough alone: the title weight.
          word     in #109  in #106  old #109  old #106  new #109  new #106       gain
          leave        0+0      1+0  0.000000  2.107392  0.000000  0.965118  +1.142274
          days         0+1      0+0  1.304265  0.000000  1.288526  0.000000  -0.015739
          (all)       2+17     4+34  1.304265  2.107392  1.288526  0.965118  +1.126535
          (coded)     2+16     4+32
        """)
  })
}

test "tune lists must queries first, then by points lost, then in the file's order" with scenarios {
  queries = """
    \{"query": "screen", "good": [104]}
    \{"query": "expenses", "good": [109]}
    \{"query": "leave days", "good": [106], "times": 2}
    \{"query": "parental leave", "good": [106], "must": true}
    \{"query": "reset password", "good": [103], "times": 1000000}
    """
  with_tool(() => {
    expect run_on(demo, queries, "tune --lengths exact --fields combined --weights 0.5 --brief")
      == none_won("""
        Queries: 5 judged, 0 skipped.
         quality  found  better  worse  broken  options
        0.500001      5       0      0       0  --compat
        0.999997      5       1      4       1  --lengths exact --fields combined --title-weight 0.5
        Best: --compat

        == parental leave
        Fell from 1 to 2.

        == leave days
        Fell from 2 to 5.

        == screen
        Fell from 1 to 2.

        == expenses
        Fell from 1 to 2.
        """)
  })
}

test "tune keeps the old search if no candidate beats it" with scenarios {
  queries = """
    \{"query": "vpn", "good": [101], "times": 127}
    \{"query": "vpn", "good": [108], "times": 1}
    """
  with_tool(() => {
    expect run_on(demo, queries, "tune --fields separate --weights 2") == none_won("""
      Queries: 2 judged, 0 skipped.
       quality  found  better  worse  broken  options
      0.992188      1       0      0       0  --compat
      0.992188      1       0      0       0  --lengths exact --fields separate --title-weight 2
      0.992188      1       0      0       0  --lengths coded --fields separate --title-weight 2
      Best: --compat
      """)
  })
}

// The places go from 3 and 3 to 2 and 6, so both means are exactly 1/3.
test "tune keeps the old search if a candidate only leads by rounding" with scenarios {
  listed = List.filled_by(9, at => {
    length = [64, 66, 65, 64, 64, 65, 64, 64, 64][at]
    article(at + 1, "", (if at < 3 { "a" } else { "b" }) + " x".repeat(length - 1))
  })

  queries = """
    \{"query": "a", "good": [3]}
    \{"query": "b", "good": [6]}
    """
  with_tool(() => {
    expect run_on(articles_file(listed), queries, "tune --weights 2") == none_won("""
      Queries: 2 judged, 0 skipped.
       quality  found  better  worse  broken  options
      0.333333      2       0      0       0  --compat
      0.333334      2       1      1       0  --lengths exact --fields combined --title-weight 2
      0.333334      2       1      1       0  --lengths exact --fields separate --title-weight 2
      0.333333      2       0      0       0  --lengths coded --fields combined --title-weight 2
      0.333333      2       0      0       0  --lengths coded --fields separate --title-weight 2
      Best: --compat

      == b
      Fell from 3 to 6.

      #7 passed #6. Enough alone: true lengths.
        word     in #7  in #6    old #7    old #6    new #7    new #6       gain
        b          0+1    0+1  0.432002  0.432002  0.432002  0.429269  +0.002733
        (all)     0+64   0+65  0.432002  0.432002  0.432002  0.429269  +0.002733
        (coded)   0+64   0+64
      """)
  })
}

test "a lead of 0.000002 is enough" with scenarios {
  queries = """
    \{"query": "reset", "good": [103], "times": 4}
    \{"query": "vpn", "good": [101], "times": 999996}
    """
  with_tool(() => {
    expect run_on(demo, queries, "tune --lengths exact --fields combined --title-weight 2")
      == printed("""
        Queries: 2 judged, 0 skipped.
         quality  found  better  worse  broken  options
        0.999998      2       0      0       0  --compat
        1.000000      2       1      0       0  --lengths exact --fields combined --title-weight 2
        Best: --lengths exact --fields combined --title-weight 2
        """)
  })
}

test "tune names a mistyped good answer, even with --brief" with scenarios {
  queries = """
    \{"query": "password", "good": [103]}
    \{"query": "expenses", "good": [1090], "times": 5}
    """
  with_tool(() => {
    expect run_on(demo, queries, "tune --brief") == printed("""
      Queries: 1 judged, 1 skipped.
      Line 2: good answer #1090 isn't a live article.
       quality  found  better  worse  broken  options
      0.500000      1       0      0       0  --compat
      1.000000      1       1      0       0  --lengths exact --fields combined --title-weight 0.5
      1.000000      1       1      0       0  --lengths coded --fields combined --title-weight 0.5
      0.500000      1       0      0       0  --lengths exact --fields combined --title-weight 2
      0.500000      1       0      0       0  --lengths exact --fields combined --title-weight 1
      0.500000      1       0      0       0  --lengths exact --fields combined --title-weight 4
      0.500000      1       0      0       0  --lengths exact --fields combined --title-weight 8
      0.500000      1       0      0       0  --lengths exact --fields separate --title-weight 2
      0.500000      1       0      0       0  --lengths exact --fields separate --title-weight 1
      0.500000      1       0      0       0  --lengths exact --fields separate --title-weight 4
      0.500000      1       0      0       0  --lengths exact --fields separate --title-weight 0.5
      0.500000      1       0      0       0  --lengths exact --fields separate --title-weight 8
      0.500000      1       0      0       0  --lengths coded --fields combined --title-weight 2
      0.500000      1       0      0       0  --lengths coded --fields combined --title-weight 1
      0.500000      1       0      0       0  --lengths coded --fields combined --title-weight 4
      0.500000      1       0      0       0  --lengths coded --fields combined --title-weight 8
      0.500000      1       0      0       0  --lengths coded --fields separate --title-weight 2
      0.500000      1       0      0       0  --lengths coded --fields separate --title-weight 1
      0.500000      1       0      0       0  --lengths coded --fields separate --title-weight 4
      0.500000      1       0      0       0  --lengths coded --fields separate --title-weight 0.5
      0.500000      1       0      0       0  --lengths coded --fields separate --title-weight 8
      Best: --lengths exact --fields combined --title-weight 0.5
      """)
  })
}

test "tune names archived and unknown answers alike, once for each query" with scenarios {
  queries = """
    \{"query": "leave"}

    \{"query": "reset password", "good": [999, 103, 105, 999]}
    \{"query": "fax", "good": [112]}
    \{"query": "vpn", "good": [101]}
    \{"query": "password ticket", "good": [105, 102]}
    """
  expected = printed("""
    Queries: 3 judged, 2 skipped.
    Line 3: good answer #999 isn't a live article.
    Line 3: good answer #105 isn't a live article.
    Line 4: good answer #112 isn't a live article.
    Line 6: good answer #105 isn't a live article.
     quality  found  better  worse  broken  options
    0.833333      3       0      0       0  --compat
    1.000000      3       1      0       0  --lengths exact --fields combined --title-weight 2
    Best: --lengths exact --fields combined --title-weight 2
    """)
  options = "--lengths exact --fields combined --title-weight 2"
  with_tool(() => {
    expect run_on(demo, queries, "tune {options}") == expected

    lines = demo.utf8_lossy().lines().map(line => "{line}")
    live = lines.filter(line => line.contains(`"archived": false`)).join("\n")
    expect run_on(live, queries, "tune {options}") == expected
  })
}

test "tune names each must query that's already a miss, after its good answers" with scenarios {
  queries = """
    \{"query": "reset password", "good": [103]}
    \{"query": "reset a password", "good": [104], "must": true}
    \{"query": "vpn", "good": [101], "must": true}
    \{"query": "vpn", "good": [111]}
    \{"query": "vpn", "good": [108, 112], "must": true}
    \{"query": "fax", "good": [112]}
    """
  with_tool(() => {
    expect run_on(demo, queries, "tune --top 1 --title-weight 2{each("", " --brief")}")
      == printed("""
        Queries: 5 judged, 1 skipped.
        Line 2: this must query is already a miss, so it isn't protected.
        Line 5: good answer #112 isn't a live article.
        Line 5: this must query is already a miss, so it isn't protected.
        Line 6: good answer #112 isn't a live article.
         quality  found  better  worse  broken  options
        0.200000      1       0      0       0  --compat
        0.400000      2       1      0       0  --lengths exact --fields combined --title-weight 2
        0.400000      2       1      0       0  --lengths coded --fields combined --title-weight 2
        0.200000      1       0      0       0  --lengths exact --fields separate --title-weight 2
        0.200000      1       0      0       0  --lengths coded --fields separate --title-weight 2
        Best: --lengths exact --fields combined --title-weight 2
        """)
  })
}

test "a weight is printed in its shortest plain form, and a repeat counts once" with scenarios {
  with_tool(() => {
    weights = "1e3,1e-3,+02.50,1000,.001,2.5,0.30000000000000004"
    outcome = run_on(
      demo,
      `{"query": "abroad", "good": [111]}`,
      "tune --lengths exact --fields combined --weights {weights}",
    )
    expect outcome.stdout.lines().filter_map(line => line.cut_text("--title-weight ").1)
      == ["1000", "0.001", "2.5", "0.30000000000000004"]
  })
}

// `Options` names files, so a test can't parse one. These are its scoring options.
data ScoringOptions { lengths: Lengths, fields: Fields, title_weight: TitleWeight }

ScoringOptions is cli.Cli { lengths as "--lengths", fields as "--fields" }

test "a row's options are read back as its own settings" (settings: Settings, divisor: u16) {
  // Most of these weights need all of their digits.
  title_weight = each(settings.title_weight, TitleWeight(1000.0 / (F64(divisor) + 1.1)))
  text = report.options_text(Settings { ..settings, title_weight })
  expect cli.parse<ScoringOptions>("truelengths", text.words().list())
    == ScoringOptions { lengths: settings.lengths, fields: settings.fields, title_weight }
}

// A generated query. Its good answers are positions among the articles, so most of them exist.
data Judgment {
  words: List<Word>,
  good: List<u8>,
  times: input.Times,
  is_must: Bool,
  follows_blank: Bool,
}

type Judgments = List<Judgment> where it.size <= 6

// Writes both files, and returns what tune makes of them, which has to be what the model does.
fn tune_as_model(
  listed: [Article],
  queries: [Query],
  top: Int,
  word_limit: Int? = none,
) -> CommandResult {
  write_inputs(articles_file(listed), queries_file(queries))
  words: Text = if word_limit is some(count) { " --words {count}" } else { "" }
  outcome = run_command("tune articles queries --weights 3,0.25,3,1.5 --top {top}{words}")
  expect (outcome.exit_code, outcome.stdout)
    == model.tune_report(listed, queries, [3.0, 0.25, 1.5], top, word_limit)
  outcome
}

test "tune prints what the model does, with or without the archived articles" (
  drafts: List<Draft>,
  judgments: Judgments,
  top: Top,
  word_limit: FewWords,
) with scenarios {
  listed = articles_of(drafts)
  queries = judgments.map(judgment => Query {
    query: text_of(judgment.words),
    good: judgment.good.map(at => Int(listed.get(Int(at) % (listed.size + 1))?.number else 999)),
    times: judgment.times,
    is_must: judgment.is_must,
    follows_blank: judgment.follows_blank,
  })

  with_tool(() => {
    expect tune_as_model(listed, queries, top)
      == tune_as_model(listed.filter(kept => not kept.is_archived), queries, top)
    _ = tune_as_model(listed, queries, top, word_limit)
  })
}

type SmallTop = Int where 1 <= it <= 4

// The test above seldom judges a `must` query. Here each one has a live answer, which may be within
// --top, beyond it or unmatched, and which the new settings may move either way.
test "tune warns as the model does" (judgments: Judgments, top: SmallTop) with scenarios {
  listed = [
    article(0, "vpn", "ask for help"),
    article(1, "leave", "vpn vpn vpn vpn" + " x".repeat(13)),
    article(2, "reset", "the vpn" + " x".repeat(100)),
    article(3, "the leave", "reset reset"),
    archived(4, "vpn reset", "the leave"),
  ]
  queries = judgments.map(judgment => Query {
    query: text_of(judgment.words),
    good: judgment.good.map(number => Int(number % 7)),
    times: judgment.times,
    is_must: judgment.is_must and judgment.good.any(number => number % 7 < 4),
    follows_blank: judgment.follows_blank,
  })

  with_tool(() => { _ = tune_as_model(listed, queries, top) })
}

// Generated lists are mostly too short for many queries to get worse.
test "it does when answers rise and fall, and its swaps are ones that compare prints"
    with scenarios {
  var rng = random.new(each(1, 2, 3))
  listed = articles_of(List.filled_by(18, position => Draft {
    number: u8(position * 7 % 18),
    title: rng.sample(Word.all, rng.below(3)),
    body: List.filled_by(rng.below(5), _ => Word.all[rng.below(4)]),
    title_padding: rng.below(3),
    body_padding: 32 + rng.below(8),
    is_archived: position % 6 == 0,
  }))

  queries = List.filled_by(12, position => Query {
    query: text_of(rng.sample(Word.all, 1 + rng.below(2))),
    good: [listed[1 + rng.below(5)].number, rng.below(20)],
    times: 1 + rng.below(3),
    is_must: position % 6 == 5,
    follows_blank: position % 5 == 0,
  })

  live = listed.filter(kept => not kept.is_archived)
  with_tool(() => {
    var swap_count = 0
    for top in [4, 10] {
      outcome = tune_as_model(listed, queries, top)
      expect outcome == tune_as_model(live, queries, top)
      expect tune_as_model(listed, queries, top, 1) == tune_as_model(live, queries, top, 1)

      lines = outcome.stdout.lines().filter(line => not line.starts_with("Line "))
      first_options = lines[3][lines[1].size - "options".size..]
      options = if outcome.exit_code == 0 { lines[15].trim_prefix("Best: ") } else { first_options }
      compared = run_command("compare articles queries --top {top} {options}").stdout
      swaps = outcome.stdout.split_text("\n\n").filter(part => part.contains(" passed "))
      expect swaps.all(swap => compared.contains(swap))
      swap_count += swaps.size
    }

    expect swap_count > 0  // Otherwise the sample is of no use.
  })
}
