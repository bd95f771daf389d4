// Compares all that each command prints with the plain model in src/model.tests.
import json
import random
import server/scenarios { CommandResult, run_command }
import ../catalog { Article }
import ../input { Times }
import ../main { with_tool }
import ../model { Query, Rules }
import ../samples { Draft, Word, archived, article, articles_of, text_of }
import ./harness { articles_file, swap_lines, write_inputs }

fn queries_file(queries: [Query]) -> Text {
  queries
    .map(saved => (if saved.follows_blank { "\n" } else { "" }) + json.encode(saved))
    .join("\n")
}

// Each way to choose the scoring, with what README.md says that it means.
const scorings: List<(Text, Rules)> = [
  ("", Rules { is_coded: false, is_separate: false, title_weight: 2.0 }),
  ("--compat", model.old_rules),
  ("--lengths coded", Rules { is_coded: true, is_separate: false, title_weight: 2.0 }),
  ("--fields separate", Rules { is_coded: false, is_separate: true, title_weight: 2.0 }),
  ("--title-weight 0.001", Rules { is_coded: false, is_separate: false, title_weight: 0.001 }),
  (
    "--lengths coded --fields separate --title-weight 1000",
    Rules { is_coded: true, is_separate: true, title_weight: 1000.0 },
  ),
  (
    "--lengths exact --fields combined --title-weight 0.7",
    Rules { is_coded: false, is_separate: false, title_weight: 0.7 },
  ),
]

// A generated query has at most four different words.
type FewWords = Int where 1 <= it <= 5

// The words and good answers of a few queries. Each query costs a run of the program.
type Asked = List<(List<Word>, List<u8>)> where it.size <= 3

// A generated query. Its good answers are positions among the articles, so most of them exist.
data Judgment {
  words: List<Word>,
  good: List<u8>,
  times: Times,
  is_must: Bool,
  follows_blank: Bool,
}

type Judgments = List<Judgment> where it.size <= 6

type Top = Int where it >= 1
type SmallTop = Int where 1 <= it <= 4

// Runs `search` and `compare` with one of the `scorings`, and expects what the model prints.
fn expect_model_output(
  listed: [Article],
  queries: [Query],
  scoring: Size,
  top: Int?,
  word_limit: FewWords,
) {
  (chosen, rules) = scorings[scoring]
  options = if top is some(count) { "{chosen} --top {count}" } else { chosen }
  write_inputs(articles_file(listed), queries_file(queries))
  for saved in queries {
    // Each word is an operand of its own. The empty one lets a query have no words.
    expect run_command("search articles '' {saved.query} {options}")
      == CommandResult { stdout: model.search_report(listed, saved.query, rules, top else 10) }
  }

  brief = model.compare_report(listed, queries, rules, top else 10, is_brief: true)
  expect run_command("compare articles queries --brief {options}")
    == CommandResult { stdout: brief }
  whole = model.compare_report(listed, queries, rules, top else 10, is_brief: false)
  expect run_command("compare articles queries {options}") == CommandResult { stdout: whole }
  cut = model.compare_report(listed, queries, rules, top else 10, is_brief: false, word_limit)
  expect run_command("compare articles queries --words {word_limit} {options}")
    == CommandResult { stdout: cut }
}

// Writes both files, and returns what tune makes of them, which has to be what the model does.
fn tune_as_model(
  listed: [Article],
  queries: [Query],
  top: Int,
  word_limit: Int? = none,
) -> CommandResult {
  write_inputs(articles_file(listed), queries_file(queries))
  words: Text = if word_limit is some(count) { " --words {count}" } else { "" }
  outcome = run_command("tune articles queries --weights 3,0.25,3,1.5 --top {top}{words}")
  expect (outcome.exit_code, outcome.stdout)
    == model.tune_report(listed, queries, [3.0, 0.25, 1.5], top, word_limit)
  outcome
}

// `tune` explains the falls under the best candidate, or under the first one if none won.
fn explained_options(tuned: CommandResult) -> Text {
  marker = if tuned.exit_code == 0 { "Best: " } else { "--lengths" }
  line = tuned.stdout.lines().first_where(printed => printed.contains(marker))
    else panic("a report has a candidate and a best")
  line[line.find_bytes("--lengths") else panic("a candidate's options start so")..]
}

test "search and compare print what the model does" (
  drafts: List<Draft>,
  asked: Asked,
  top: Top?,
  word_limit: FewWords,
) with scenarios {
  queries = asked.map(((words, good)) => Query {
    query: text_of(words),
    good: good.map(number => Int(number)),
  })

  scoring = each(0..scorings.size)
  with_tool(() => {
    _ = expect_model_output(articles_of(drafts), queries, scoring, top, word_limit)
  })
}

// Generated lists are mostly too short for a swap to cross the tenth place.
test "search and compare match the model with more matches than --top, and many swaps and ties"
    with scenarios {
  var rng = random.new(1)
  drafts = List.filled_by(24, position => Draft {
    number: u8(position * 7 % 24),
    title: rng.sample(Word.all, rng.below(3)),
    body: List.filled_by(rng.below(5), _ => Word.all[rng.below(4)]),
    title_padding: 17 * rng.below(2),
    body_padding: 32 + rng.below(8),
    is_archived: position % 6 == 0,
  })

  twins = drafts[..4].map(draft => Draft { ..draft, number: 60 - draft.number })
  good = List.filled_by(26, number => number)
  queries = ["vpn", "the leave reset the", "pad absent"].map(query => Query { query, good })
  listed = articles_of(twins + drafts)

  // The sample is only of use if each --top below lets in more swaps.
  swap_counts = [3, 10, 12].map(top => {
    swap_lines(model.compare_report(listed, queries, scorings[0].1, top, is_brief: false)).size
  })

  expect 0 < swap_counts[0] < swap_counts[1] < swap_counts[2]

  scoring = each(0..scorings.size)
  top: Int? = each(none, 3, 12)
  with_tool(() => expect_model_output(listed, queries, scoring, top, FewWords(1 + scoring % 3)))
}

test "tune prints what the model does, with or without the archived articles" (
  drafts: List<Draft>,
  judgments: Judgments,
  top: Top,
  word_limit: FewWords,
) with scenarios {
  listed = articles_of(drafts)
  queries = judgments.map(judgment => Query {
    query: text_of(judgment.words),
    good: judgment.good.map(at => Int(listed.get(Int(at) % (listed.size + 1))?.number else 999)),
    times: judgment.times,
    is_must: judgment.is_must,
    follows_blank: judgment.follows_blank,
  })

  with_tool(() => {
    expect tune_as_model(listed, queries, top)
      == tune_as_model(listed.filter(kept => not kept.is_archived), queries, top)
    _ = tune_as_model(listed, queries, top, word_limit)
  })
}

// With generated articles, a `must` query is seldom judged. Here each one has a live answer, which
// may be within --top, beyond it or unmatched, and which the new settings may move either way.
test "tune warns as the model does" (judgments: Judgments, top: SmallTop) with scenarios {
  listed = [
    article(0, "vpn", "ask for help"),
    article(1, "leave", "vpn vpn vpn vpn" + " x".repeat(13)),
    article(2, "reset", "the vpn" + " x".repeat(100)),
    article(3, "the leave", "reset reset"),
    archived(4, "vpn reset", "the leave"),
  ]
  queries = judgments.map(judgment => Query {
    query: text_of(judgment.words),
    good: judgment.good.map(number => Int(number % 7)),
    times: judgment.times,
    is_must: judgment.is_must and judgment.good.any(number => number % 7 < 4),
    follows_blank: judgment.follows_blank,
  })

  with_tool(() => { _ = tune_as_model(listed, queries, top) })
}

// Generated lists are mostly too short for many queries to get worse.
test "tune matches the model as answers rise and fall, and its swaps are ones that compare prints"
    with scenarios {
  var rng = random.new(each(1, 2, 3))
  listed = articles_of(List.filled_by(18, position => Draft {
    number: u8(position * 7 % 18),
    title: rng.sample(Word.all, rng.below(3)),
    body: List.filled_by(rng.below(5), _ => Word.all[rng.below(4)]),
    title_padding: rng.below(3),
    body_padding: 32 + rng.below(8),
    is_archived: position % 6 == 0,
  }))

  queries = List.filled_by(12, position => Query {
    query: text_of(rng.sample(Word.all, 1 + rng.below(2))),
    good: [listed[1 + rng.below(5)].number, rng.below(20)],
    times: 1 + rng.below(3),
    is_must: position % 6 == 5,
    follows_blank: position % 5 == 0,
  })

  live = listed.filter(kept => not kept.is_archived)
  with_tool(() => {
    var swap_count = 0
    for top in [4, 10] {
      outcome = tune_as_model(listed, queries, top)
      expect outcome == tune_as_model(live, queries, top)
      expect tune_as_model(listed, queries, top, 1) == tune_as_model(live, queries, top, 1)

      options = explained_options(outcome)
      compared = run_command("compare articles queries --top {top} {options}").stdout
      swaps = outcome.stdout.split_text("\n\n").filter(part => part.contains(" passed "))
      expect swaps.all(swap => compared.contains(swap))
      swap_count += swaps.size
    }

    expect swap_count > 0  // Otherwise the sample is of no use.
  })
}
