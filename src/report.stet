// The text that the commands print.
import printf
import unicode
import ./answers { Verdict }
import ./catalog { Catalog, Number }
import ./comparison { Comparison, Move, Swap, SwapFinder, is_noticed }
import ./explanation { Breakdown, Change, Effect, Share, WordLimit }
import ./judging { Outcome, Tally }
import ./old_search { Counts }
import ./ranking { Hit, Match }
import ./scoring { Settings }
import ./tuning { Tuning }
import ./warnings { Warning }

pub fn results(catalog: Catalog, hits: [Hit]) -> Text {
  if hits.is_empty() { return "No article matches.\n" }

  var rows: List<List<Text>> = [["rank", "score", "article", "title"]]
  for place, hit in hits {
    rows.push(["{place + 1}", "{hit.score}", "#{hit.number}", catalog.title(hit.number)])
  }

  unicode.format_table(rows, [:right, :right, :right])
}

pub fn heading(query: Str) -> Text { "== {printf.replace_control_chars(query)}\n" }

// Lists the articles that are among the first `top` results, or used to be.
pub fn moves(catalog: Catalog, compared: Comparison, top: Int) -> Text {
  if compared.moves.is_empty() { return "No article matches.\n" }

  var rows: List<List<Text>> = [["old", "new", "old score", "new score", "article", "title"]]
  for move in compared.moves {
    if not move.is_shown(top) { continue }
    rows.push([
      "{move.before.rank}",
      "{move.after.rank}",
      "{move.before.score}",
      "{move.after.score}",
      "#{move.number}",
      catalog.title(move.number),
    ])
  }

  unicode.format_table(rows, List.filled(5, unicode.Align.right))
}

pub fn good_answer(number: Number, verdict: Verdict) -> Text {
  outcome: Text = match verdict {
    :up(from, to) => "moved up from {from} to {to}"
    :down(from, to) => "moved down from {from} to {to}"
    :same(rank) => "stayed at {rank}"
    :unranked(reason) => reason.description
  }

  "Good answer #{number} {outcome}.\n"
}

pub fn summary(query_count: Int, changed_count: Int, top: Int, verdicts: [Verdict]) -> Text {
  noun = if query_count == 1 { "query" } else { "queries" }
  queries = "The top {top} changed for {changed_count} of {query_count} {noun}.\n"
  if verdicts.is_empty() { return queries }

  up = verdicts.count(verdict => verdict is :up(_, _))
  down = verdicts.count(verdict => verdict is :down(_, _))
  same = verdicts.count(verdict => verdict is :same(_))
  unranked = verdicts.count(verdict => verdict is :unranked(_))
  queries + "Good answers: {up} moved up, {down} moved down, {same} stayed, {unranked} not found.\n"
}

// Says how the old search and each candidate did, and which is best.
pub fn choice(tuned: Tuning, skipped_count: Int, warned: [Warning]) -> Text {
  var rows: List<List<Text>> = [["quality", "found", "better", "worse", "broken", "options"]]
  rows.push(tally_row(tuned.old_row.tally, "--compat"))
  for row in tuned.rows { rows.push(tally_row(row.tally, options_text(row.settings))) }

  best: Text = if tuned.best() is some(row) { options_text(row.settings) } else { "--compat" }
  "Queries: {tuned.judged.size} judged, {skipped_count} skipped.\n"
    + warned.map(warning => warning_line(warning)).join("")
    + unicode.format_table(rows, List.filled(5, unicode.Align.right))
    + "Best: {best}\n"
}

fn warning_line(warning: Warning) -> Text {
  problem: Text = match warning.problem {
    :not_live(number) => "good answer #{number} isn't a live article"
    :unprotected => "this must query is already a miss, so it isn't protected"
  }

  "Line {warning.line}: {problem}.\n"
}

pub fn fall(query: Str, outcome: Outcome) -> Text {
  (some(from), some(to)) = (outcome.before, outcome.after)
    else panic("a worse query had a place, and all settings match the same articles")
  "\n{heading(query)}Fell from {from} to {to}.\n"
}

fn tally_row(tally: Tally, options: Str) -> List<Text> {
  ["{tally.quality}", "{tally.found}", "{tally.better}", "{tally.worse}", "{tally.broken}", options]
}

// A float prints as the fewest digits that read back as the same number.
pub fn options_text(settings: Settings) -> Text {
  "--lengths {settings.lengths.name} --fields {settings.fields.name}"
    + " --title-weight {settings.title_weight}"
}

// Passes on one swap's explanation at a time, since a large `top` can give very many.
pub fn each_swap<E>(compared: Comparison, top: Int, word_limit: WordLimit?, add: fn(Text) fails E) {
  // It explains each swap once, and nothing else.
  claim before word_table(_, swap, riser, faller, _) {
    compared.moves.has(swap.riser)
      and compared.moves.has(swap.faller)
      and is_noticed(swap.riser, swap.faller, top)
      and not is_explained(swap)
      and riser.number == swap.riser.number
      and faller.number == swap.faller.number
  }

  claim if succeeds { are_explained(compared.moves, top, top) }

  // Causes and shares come from the comparison's own counts and settings.
  claim before explanation.causes(found, riser, faller, settings) {
    identical(found, compared.found)
      and identical(settings, compared.settings)
      and has_swap(compared.moves, riser.number, faller.number, top)
  }

  claim before explanation.shares(found, _, settings) {
    identical(found, compared.found) and identical(settings, compared.settings)
  }

  claim before Breakdown.of(_, _, limit) { limit == word_limit }

  matches = compared.found.matches
  var positions = Map<Int, Size>()
  for position, article in matches {
    invariant every number, at in positions { at < position and matches[at].number == number }

    positions[article.number] = position
  }

  var finder = SwapFinder.new(compared.moves, top)
  while finder.next_swaps() is some(swaps) {
    invariant finder.moves == compared.moves and finder.top == top
    invariant every word_table(_, shown, _, _, _) returned _ {
      shown.riser.after.rank <= finder.done
    }

    invariant are_explained(compared.moves, finder.done, top)

    for at, swap in swaps {
      invariant every word_table(_, shown, _, _, _) returned _ {
        shown.riser.after.rank < finder.done or swaps[..at].has(shown)
      }

      invariant are_explained(compared.moves, finder.done - 1, top)
      invariant every earlier in swaps[..at] { is_explained(earlier) }

      riser = matches[positions.get(swap.riser.number) else panic("a ranked article matched")]
      faller = matches[positions.get(swap.faller.number) else panic("a ranked article matched")]
      add(swap_text(compared, swap, riser, faller, word_limit))
    }
  }
}

// Explains one of the comparison's swaps, just as `each_swap` would.
pub fn one_swap(compared: Comparison, swap: Swap, word_limit: WordLimit?) -> Text {
  claim before Breakdown.of(_, _, limit) { limit == word_limit }

  matches = compared.found.matches
  riser = matches.first_where(article => article.number == swap.riser.number)
    else panic("a ranked article matched")
  faller = matches.first_where(article => article.number == swap.faller.number)
    else panic("a ranked article matched")
  swap_text(compared, swap, riser, faller, word_limit)
}

fn swap_text(
  compared: Comparison,
  swap: Swap,
  riser: Match,
  faller: Match,
  word_limit: WordLimit?,
) -> Text {
  causes = explanation.causes(compared.found, riser, faller, compared.settings)
  "\n#{riser.number} passed #{faller.number}. {cause_sentence(causes)}\n"
    + indented(word_table(compared, swap, riser, faller, word_limit))
}

spec fn has_swap(all_moves: [Move], riser_number: Int, faller_number: Int, top: Int) -> Bool {
  any riser in all_moves {
    any faller in all_moves {
      riser.number == riser_number
        and faller.number == faller_number
        and is_noticed(riser, faller, top)
    }
  }
}

// Each swap whose riser has one of the first `count` ranks has had its table.
spec fn are_explained(all_moves: [Move], count: Int, top: Int) -> Bool {
  every riser in all_moves {
    every faller in all_moves {
      if riser.after.rank <= count and is_noticed(riser, faller, top) {
        is_explained(Swap { riser, faller })
      }
    }
  }
}

spec fn is_explained(swap: Swap) -> Bool {
  any word_table(_, shown, _, _, _) returned _ { shown == swap }
}

fn cause_sentence(causes: [Change]) -> Text {
  if causes.is_empty() { return "No one change is enough for that." }
  "Enough alone: {causes.map(cause => cause.description).join(", or ")}."
}

fn word_table(
  compared: Comparison,
  swap: Swap,
  riser: Match,
  faller: Match,
  word_limit: WordLimit?,
) -> Text {
  claim before Breakdown.of(first, second, _) {
    first == explanation.shares(compared.found, riser, compared.settings)
      and second == explanation.shares(compared.found, faller, compared.settings)
  }

  up = "#{riser.number}"
  down = "#{faller.number}"
  var rows: List<List<Text>> = [
    ["word", "in {up}", "in {down}", "old {up}", "old {down}", "new {up}", "new {down}", "gain"],
  ]

  riser_shares = explanation.shares(compared.found, riser, compared.settings)
  faller_shares = explanation.shares(compared.found, faller, compared.settings)
  breakdown = Breakdown.of(riser_shares, faller_shares, word_limit)
  for row in breakdown.listed {
    rows.push(effect_row(compared.found.terms[row.term].word, row.effect))
  }

  if breakdown.other is some(other) { rows.push(effect_row("(other)", other)) }

  // These totals are the scores that the articles were ranked by, and not sums of the rows.
  whole = Effect {
    riser: Share {
      counts: riser.lengths,
      before: swap.riser.before.score,
      after: swap.riser.after.score,
    },
    faller: Share {
      counts: faller.lengths,
      before: swap.faller.before.score,
      after: swap.faller.after.score,
    },
  }

  rows.push(effect_row("(all)", whole))
  rows.push(["(coded)", coded_text(riser.lengths), coded_text(faller.lengths)])
  unicode.format_table(rows, [unicode.Align.left] + List.filled(7, unicode.Align.right))
}

fn effect_row(label: Str, effect: Effect) -> List<Text> {
  Effect { riser, faller } = effect
  gain = effect.gain()
  [
    label,
    counts_text(riser.counts),
    counts_text(faller.counts),
    "{riser.before}",
    "{faller.before}",
    "{riser.after}",
    "{faller.after}",
    if gain > 0 { "+{gain}" } else { "{gain}" },
  ]
}

fn counts_text(counts: Counts) -> Text { "{counts.title}+{counts.body}" }

fn coded_text(lengths: Counts) -> Text {
  counts_text(Counts {
    title: scoring.coded_length(lengths.title),
    body: scoring.coded_length(lengths.body),
  })
}

fn indented(text: Str) -> Text { text.lines().map(line => "  {line}\n").join("") }
