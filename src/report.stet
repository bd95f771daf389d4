// The text that the commands print.
import printf
import unicode
import ./answers { Verdict }
import ./catalog { Catalog, Number }
import ./comparison { Comparison, Swap }
import ./explanation { Change, Effect, Explanation }
import ./judging { Outcome, Tally }
import ./old_search { Counts }
import ./ranking { Hit }
import ./scoring { Settings }
import ./tuning { Tuning }
import ./warnings { Warning }

pub fn results(catalog: Catalog, hits: [Hit]) -> Text {
  if hits.is_empty() { return "No article matches.\n" }

  var rows: List<List<Text>> = [["rank", "score", "article", "title"]]
  for position, hit in hits {
    rows.push(["{position + 1}", "{hit.score}", "#{hit.number}", catalog.title(hit.number)])
  }

  unicode.format_table(rows, [:right, :right, :right])
}

pub fn heading(query: Str) -> Text { "== {printf.replace_control_chars(query)}\n" }

// Lists the articles that are among the first `top` results, or used to be.
pub fn moves(catalog: Catalog, compared: Comparison, top: Int) -> Text {
  if compared.moves.is_empty() { return "No article matches.\n" }

  var rows: List<List<Text>> = [["old", "new", "old score", "new score", "article", "title"]]
  for move in compared.moves {
    if not move.is_shown(top) { continue }
    rows.push([
      "{move.before.rank}",
      "{move.after.rank}",
      "{move.before.score}",
      "{move.after.score}",
      "#{move.number}",
      catalog.title(move.number),
    ])
  }

  unicode.format_table(rows, List.filled(5, unicode.Align.right))
}

pub fn good_answer(number: Number, verdict: Verdict) -> Text {
  outcome: Text = match verdict {
    :up(from, to) => "moved up from {from} to {to}"
    :down(from, to) => "moved down from {from} to {to}"
    :same(rank) => "stayed at {rank}"
    :unranked(reason) => reason.description
  }

  "Good answer #{number} {outcome}.\n"
}

pub fn summary(query_count: Int, changed_count: Int, top: Int, verdicts: [Verdict]) -> Text {
  noun = if query_count == 1 { "query" } else { "queries" }
  queries = "The top {top} changed for {changed_count} of {query_count} {noun}.\n"
  if verdicts.is_empty() { return queries }

  up = verdicts.count(verdict => verdict is :up(_, _))
  down = verdicts.count(verdict => verdict is :down(_, _))
  same = verdicts.count(verdict => verdict is :same(_))
  unranked = verdicts.count(verdict => verdict is :unranked(_))
  queries + "Good answers: {up} moved up, {down} moved down, {same} stayed, {unranked} not found.\n"
}

// Says how the old search and each candidate did, and which is best.
pub fn choice(tuned: Tuning, skipped_count: Int, warned: [Warning]) -> Text {
  var rows: List<List<Text>> = [["quality", "found", "better", "worse", "broken", "options"]]
  rows.push(tally_row(tuned.old_row.tally, "--compat"))
  for row in tuned.rows { rows.push(tally_row(row.tally, options_text(row.settings))) }

  best: Text = if tuned.best() is some(row) { options_text(row.settings) } else { "--compat" }
  "Queries: {tuned.judged.size} judged, {skipped_count} skipped.\n"
    + warned.map(warning => warning_line(warning)).join("")
    + unicode.format_table(rows, List.filled(5, unicode.Align.right))
    + "Best: {best}\n"
}

fn warning_line(warning: Warning) -> Text {
  problem: Text = match warning.problem {
    :not_live(number) => "good answer #{number} isn't a live article"
    :unprotected => "this must query is already a miss, so it isn't protected"
  }

  "Line {warning.line}: {problem}.\n"
}

pub fn fall(query: Str, outcome: Outcome) -> Text {
  (some(from), some(to)) = (outcome.before, outcome.after)
    else panic("a worse query had a place, and all settings match the same articles")
  "\n{heading(query)}Fell from {from} to {to}.\n"
}

fn tally_row(tally: Tally, options: Str) -> List<Text> {
  ["{tally.quality}", "{tally.found}", "{tally.better}", "{tally.worse}", "{tally.broken}", options]
}

// A float prints as the fewest digits that read back as the same number.
pub fn options_text(settings: Settings) -> Text {
  "--lengths {settings.lengths.name} --fields {settings.fields.name}"
    + " --title-weight {settings.title_weight}"
}

pub fn swap(explained: Explanation) -> Text {
  // A swap that's reported gets one table, which is its own.
  claim word_table.calls.size == 1
  claim before word_table(shown) { identical(shown, explained) }

  Swap { riser, faller } = explained.swap
  "\n#{riser.number} passed #{faller.number}. {cause_sentence(explained.causes)}\n"
    + indented(word_table(explained))
}

fn cause_sentence(causes: [Change]) -> Text {
  if causes.is_empty() { return "No one change is enough for that." }
  "Enough alone: {causes.map(cause => cause.description).join(", or ")}."
}

fn word_table(explained: Explanation) -> Text {
  Explanation { terms, breakdown, whole, .. } = explained
  up = "#{explained.swap.riser.number}"
  down = "#{explained.swap.faller.number}"
  var rows: List<List<Text>> = [
    ["word", "in {up}", "in {down}", "old {up}", "old {down}", "new {up}", "new {down}", "gain"],
  ]

  for row in breakdown.listed { rows.push(effect_row(terms[row.term].word, row.effect)) }
  if breakdown.other is some(other) { rows.push(effect_row("(other)", other)) }
  rows.push(effect_row("(all)", whole))
  rows.push(["(coded)", coded_text(whole.riser.counts), coded_text(whole.faller.counts)])
  unicode.format_table(rows, [unicode.Align.left] + List.filled(7, unicode.Align.right))
}

fn effect_row(label: Str, effect: Effect) -> List<Text> {
  Effect { riser, faller } = effect
  gain = effect.gain()
  [
    label,
    counts_text(riser.counts),
    counts_text(faller.counts),
    "{riser.before}",
    "{faller.before}",
    "{riser.after}",
    "{faller.after}",
    if gain > 0 { "+{gain}" } else { "{gain}" },
  ]
}

fn counts_text(counts: Counts) -> Text { "{counts.title}+{counts.body}" }

fn coded_text(lengths: Counts) -> Text {
  counts_text(Counts {
    title: scoring.coded_length(lengths.title),
    body: scoring.coded_length(lengths.body),
  })
}

fn indented(text: Str) -> Text { text.lines().map(line => "  {line}\n").join("") }
