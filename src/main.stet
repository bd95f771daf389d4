// truelengths search ARTICLES WORD...
// truelengths compare ARTICLES QUERIES
// truelengths tune ARTICLES QUERIES
//
// Searches a knowledge base with the new scorer, compares it with the old one, or chooses its
// settings.
import cli
import io
import system
import ./answers { Verdict }
import ./comparison { Comparison }
import ./explainer { Explainer }
import ./explanation { WordLimit }
import ./index { Disagreement, Index }
import ./input { BadInput }
import ./judging
import ./report
import ./scoring { Fields, Lengths, Settings, TitleWeight }
import ./tuning { Tuning }
import ./warnings

// Searches a knowledge base with BM25 over combined, weighted fields and true lengths.
data Options {
  top: Top = 10,               // look at the first N results
  lengths: Lengths?,           // use exact lengths (the default), or the old one-byte code
  fields: Fields?,             // score title and body combined (the default), or separately
  title_weight: TitleWeight?,  // count a word in the title X times (default: 2)
  compat: Bool,                // use all of the old module's settings
  command: Command,
}
  where not compat or (lengths is none and fields is none and title_weight is none),
    "--compat can't be used with --lengths, --fields or --title-weight",
    not (compat and command is :tune(_, _, _)), "--compat can't be used with tune",
    not (title_weight is not none and command is :tune(_, _, own) and own.weights is not none),
    "--weights can't be used with --title-weight"

type Top = Int where it >= 1, "must be at least 1"
type Words = List<Text> where it.size > 0

type Command =
  | search(articles: cli.File, words: Words)  // rank the articles for one query
  // explain what changes for saved queries
  | compare(articles: cli.File, queries: cli.File, CompareOptions)
  // choose the best settings, trying each scoring option that isn't given
  | tune(articles: cli.File, queries: cli.File, TuneOptions)

data CompareOptions {
  words: WordLimit?,  // list only the N words with the largest gain, up or down, in each swap
  brief: Bool,        // don't explain the swaps
}

CompareOptions is cli.Cli { words as "--words N" }

data TuneOptions {
  weights: Weights?,  // try these title weights (default: 2,1,4,0.5,8)
  words: WordLimit?,  // list only the N words with the largest gain, up or down, in each swap
  brief: Bool,        // don't explain the swaps
}

TuneOptions is cli.Cli { weights as "--weights X,Y", words as "--words N" }

data Weights { listed: List<TitleWeight> }

Weights is Shown {
  fn text(self) -> Text { @listed.map(weight => "{weight}").join(",") }
}

Weights is FromText {
  misfit = "must be numbers from 0.001 to 1000, with commas between them"

  fn read(text: Str) -> Weights? {
    var listed = List<TitleWeight>()
    for part in text.split(',') { listed.push(try TitleWeight.of(try part.to_float())) }
    Weights { listed }
  }
}

Options is cli.Cli {
  top as "--top N",
  lengths as "--lengths",
  fields as "--fields",
  title_weight as "--title-weight X",
  command as "COMMAND"
}

fn Options.settings(self) -> Settings {
  claim if @compat {
    result == Settings { lengths: :coded, fields: :separate, title_weight: 2.0 }
  }

  claim if not @compat {
    result.lengths == (@lengths else :exact)
      and result.fields == (@fields else :combined)
      and result.title_weight == (@title_weight else 2.0)
  }

  base = if @compat { scoring.compatible } else { Settings {} }
  Settings {
    lengths: @lengths else base.lengths,
    fields: @fields else base.fields,
    title_weight: @title_weight else base.title_weight,
  }
}

fn Options.candidates(self, weights: Weights?) -> List<Settings> {
  if @title_weight is some(fixed) { return tuning.candidates(@lengths, @fields, [fixed]) }
  tuning.candidates(@lengths, @fields, weights?.listed else tuning.usual_weights)
}

fn search(articles: cli.File, query: Str, options: Options) {
  claim before Index.search(_, _, settings) { settings == options.settings() }

  index = Index.new(input.read_catalog(articles))
  hits = index.search(query, options.settings())
  io.write_stdout(report.results(index.catalog, hits.first_items(options.top)))
}

fn compare(articles: cli.File, queries: cli.File, options: Options, own: CompareOptions) {
  // The table and the swaps are for the results that were asked for.
  claim before Comparison.of(_, _, settings) { settings == options.settings() }
  claim before report.moves(_, _, top) { top == options.top }
  claim before Explainer.each_swap(_, top, _) { top == options.top }
  claim before Explainer.new(_, limit) { limit == own.words }

  saved_queries = input.read_queries(queries)
  index = Index.new(input.read_catalog(articles))
  io.with_stdout(add => {
    var changed_count = 0, verdicts = List<Verdict>()
    for saved in saved_queries {
      compared = Comparison.of(index, saved.query, options.settings())
      if compared.changes_top(options.top) { changed_count += 1 }
      add(report.heading(saved.query))
      add(report.moves(index.catalog, compared, options.top))
      for answer in Set.of(saved.good) {
        verdict = answers.verdict(answer, compared.moves, index.catalog)
        add(report.good_answer(answer, verdict))
        verdicts.push(verdict)
      }

      if not own.brief {
        Explainer.new(compared, own.words).each_swap(options.top, text => add(text))
      }

      add("\n")
    }

    add(report.summary(saved_queries.size, changed_count, options.top, verdicts))
  })
}

// Returns whether a candidate won.
fn tune(articles: cli.File, queries: cli.File, options: Options, own: TuneOptions) -> Bool {
  claim before Tuning.of(_, judged, tried, top) {
    last tuning.judged_queries returned kept
      and judged == kept
      and tried == options.candidates(own.weights)
      and top == options.top
  }

  // The report is given the warnings for all of the saved queries, and for this tuning.
  claim before report.choice(reported, _, warned) {
    last warnings.of(checked, known, judged_by) returned found
      and warned == found
      and identical(judged_by, reported)
      and last input.read_queries returned saved_queries
      and checked == saved_queries
      and last input.read_catalog returned catalog
      and identical(known, catalog)
  }

  claim before Explainer.new(_, limit) { limit == own.words }

  saved_queries = input.read_queries(queries)
  catalog = input.read_catalog(articles)
  judged = tuning.judged_queries(queries.text(), saved_queries, catalog)
  index = Index.new(catalog)
  tuned = Tuning.of(index, judged, options.candidates(own.weights), options.top)
  warned = warnings.of(saved_queries, index.catalog, tuned)
  var text = report.choice(tuned, skipped_count: saved_queries.size - judged.size, warned)

  shown = tuned.best() else tuned.rows[0]
  for position in judging.worst_first(shown.outcomes, options.top) {
    saved = judged[position]
    text.add(report.fall(saved.query, shown.outcomes[position]))
    if own.brief { continue }

    // Searching again takes less memory than keeping every query's matches.
    compared = Comparison.of(index, saved.query, shown.settings)
    explainer = Explainer.new(compared, own.words)
    text.add(report.swap(explainer.explain(compared.swap_behind_fall(saved.good))))
  }

  io.write_stdout(text)
  tuned.best() is not none
}

// Returns the exit code.
fn run(options: Options) -> u8 {
  match options.command {
    :search(articles, words) => search(articles, words.join(" "), options)
    :compare(articles, queries, own) => compare(articles, queries, options, own)
    :tune(articles, queries, own) => if not tune(articles, queries, options, own) { return 4 }
  }

  0
}

fn report_error(exit_code: u8, message: Str) -> u8 {
  io.report(exit_code, "truelengths: {system.unquoted_line(message)}")
}

fn main() -> u8 {
  // A disagreement with the old module never goes unnoticed.
  claim if Index.checked_find failed _ { result == 1 }

  options = cli.read<Options>("truelengths") catch e { return cli.report(e) }
  run(options) catch e {
    match e {
      Disagreement(disagreement) => report_error(
        1,
        "the compatibility settings don't give the old ranking for: {disagreement.query}",
      )
      BadInput(bad) => report_error(2, bad.message)
      io.Error(error) => report_error(3, "the output is incomplete: {error}")
    }
  }
}
