// Decides which saved queries to judge, tries many settings on them, and chooses the best.
import ./catalog { Catalog }
import ./index { Index }
import ./input { BadInput, SavedQuery }
import ./judging { Outcome, Tally, beats_unrounded, has_fallen, has_lead, is_tally }
import ./ranking { Rank }
import ./scoring { Fields, Lengths, Settings, TitleWeight, compatible }

// A query is judged if it has a live good answer. Skipping a `must` query, or all, is refused.
pub fn judged_queries(file_name: Str, queries: [SavedQuery], catalog: Catalog) -> List<SavedQuery> {
  claim fails
    == (queries.any(saved => saved.is_must and not has_live_answer(saved, catalog))
      or not queries.any(saved => has_live_answer(saved, catalog)))
  claim if succeeds {
    result == queries.filter(saved => has_live_answer(saved, catalog))
  }

  if queries.first_where(saved => saved.is_must and not is_judged(saved, catalog)) is some(saved) {
    fail BadInput {
      message: "{file_name}:{saved.line}: a must query needs a good answer that's a live article",
    }
  }

  judged = queries.filter(saved => is_judged(saved, catalog))
  if judged.is_empty() {
    fail BadInput { message: "{file_name}: no query has a good answer that's a live article" }
  }

  judged
}

spec fn has_live_answer(saved: SavedQuery, catalog: Catalog) -> Bool {
  any number in saved.good { catalog.has_live(number) }
}

fn is_judged(saved: SavedQuery, catalog: Catalog) -> Bool {
  saved.good.any(number => catalog.is_live(number))
}

pub const usual_weights: List<TitleWeight> = [2.0, 1.0, 4.0, 0.5, 8.0]

// Returns every mix once, in the order that settles ties. A part that's none isn't fixed.
pub fn candidates(lengths: Lengths?, fields: Fields?, weights: [TitleWeight]) -> List<Settings> {
  claim every mix in result {
    weights.has(mix.title_weight) and is_allowed(mix.lengths, mix.fields, lengths, fields)
  }

  claim every own_lengths: Lengths {
    every own_fields: Fields {
      every weight in weights {
        if is_allowed(own_lengths, own_fields, lengths, fields) {
          any mix in result {
            mix.lengths == own_lengths and mix.fields == own_fields and mix.title_weight == weight
          }
        }
      }
    }
  }

  var distinct = List<TitleWeight>()
  for done, weight in weights {
    invariant every kept in distinct { weights.has(kept) }
    invariant every seen in weights[..done] { distinct.has(seen) }

    distinct.push_unique(weight)
  }

  all_lengths: List<Lengths> = if lengths is some(fixed) { [fixed] } else { [:exact, :coded] }
  all_fields: List<Fields> = if fields is some(fixed) { [fixed] } else { [:combined, :separate] }
  all_lengths.flat_map(own_lengths => {
    all_fields.flat_map(own_fields => with_each_weight(own_lengths, own_fields, distinct))
  })
}

fn with_each_weight(lengths: Lengths, fields: Fields, weights: [TitleWeight]) -> List<Settings> {
  claim every mix in result {
    mix.lengths == lengths and mix.fields == fields and weights.has(mix.title_weight)
  }

  claim every weight in weights {
    any mix in result { mix.title_weight == weight }
  }

  weights.map(title_weight => Settings { lengths, fields, title_weight })
}

spec fn is_allowed(
  own_lengths: Lengths,
  own_fields: Fields,
  lengths: Lengths?,
  fields: Fields?,
) -> Bool {
  (lengths is none or lengths == own_lengths) and (fields is none or fields == own_fields)
}

// How one choice of settings did. It has an outcome for each judged query, in the file's order.
pub data Row { settings: Settings, outcomes: List<Outcome>, tally: Tally }

// Takes each query's best rank in the old search, and with these settings.
fn Row.of(
  settings: Settings,
  judged: [SavedQuery],
  old_ranks: [Rank?],
  new_ranks: [Rank?],
  top: Int,
) -> Row {
  outcomes = List.filled_by(judged.size, at => Outcome {
    times: judged[at].times,
    is_must: judged[at].is_must,
    before: old_ranks[at],
    after: new_ranks[at],
  })

  Row { settings, tally: Tally.of(outcomes, top), outcomes }
}

pub type Tuning {
  pub readonly judged: List<SavedQuery>,
  pub readonly top: Int,
  pub readonly old_row: Row,
  pub readonly rows: List<Row>,  // The candidates, in the table's order.
}
  claim @old_row.settings == compatible and is_row(@old_row, @judged, @old_row, @top)
  claim every row in @rows { is_row(row, @judged, @old_row, @top) }
  claim every later in 0..@rows.size {
    every earlier in 0..later {
      @rows[earlier].tally.quality >= @rows[later].tally.quality
        and if @rows[earlier].tally.quality == @rows[later].tally.quality {
          @rows[earlier].tally.worse <= @rows[later].tally.worse
        }
    }
  }

// The row's tally is for these queries, against the old search's ranks.
spec fn is_row(row: Row, judged: [SavedQuery], old_row: Row, top: Int) -> Bool {
  row.outcomes.size == judged.size
    and old_row.outcomes.size == judged.size
    and judged.size > 0
    and is_tally(row.tally, row.outcomes, top)
    and every at, outcome in row.outcomes {
      outcome.times == judged[at].times
        and outcome.is_must == judged[at].is_must
        and outcome.before == old_row.outcomes[at].after
    }
}

pub fn Tuning.of(index: Index, judged: [SavedQuery], tried: [Settings], top: Int) -> Tuning {
  require not judged.is_empty() and not tried.is_empty()

  claim fails == (Index.checked_find failed _)
  claim if succeeds { result.judged == judged and result.top == top }
  claim if succeeds { is_permutation(result.rows.map(row => row.settings), tried) }

  // Each row is judged by the ranking that a search with its settings returns.
  claim if succeeds {
    every at, saved in judged {
      any Index.checked_find(_, asked) returned checked {
        asked == saved.query
          and checked.found.has_best_rank(compatible, saved.good, result.old_row.outcomes[at].after)
          and every row in result.rows {
            checked.found.has_best_rank(row.settings, saved.good, row.outcomes[at].after)
          }
      }
    }
  }

  // Each of these has an entry for each query. A query's new ranks are in the order of `tried`.
  var old_ranks = List<Rank?>(), new_ranks = List<List<Rank?>>()
  for done, saved in judged {
    invariant old_ranks.size == done and new_ranks.size == done
    invariant every at, own in new_ranks {
      any Index.checked_find(_, asked) returned checked {
        asked == judged[at].query
          and checked.found.has_best_rank(compatible, judged[at].good, old_ranks[at])
          and own.size == tried.size
          and every column, settings in tried {
            checked.found.has_best_rank(settings, judged[at].good, own[column])
          }
      }
    }

    // A query is looked up and checked just once, however many settings there are.
    checked = index.checked_find(saved.query)
    old_ranks.push(ranking.best_rank(checked.old_hits, saved.good))
    new_ranks.push(checked.found.best_ranks(saved.good, tried))
  }

  var rows = List<Row>()
  for column, settings in tried {
    invariant rows.size == column

    rows.push(Row.of(settings, judged, old_ranks, new_ranks.map(own => own[column]), top))
  }

  rows.sort_with((first, second) => first.tally.is_before(second.tally))
  Tuning { judged, top, old_row: Row.of(compatible, judged, old_ranks, old_ranks, top), rows }
}

// The best is the first row that breaks no `must` query and beats the old search. It's none if the
// old search should stay.
pub fn Tuning.best(self) -> read Row? {
  // The best leads the old search by enough, and makes no `must` query worse.
  claim if result is some(best) { @qualifies(best) }

  // It would still beat the old search if nothing were rounded.
  claim if result is some(best) { beats_unrounded(best.outcomes, @old_row.outcomes, @top) }

  // No row that qualifies is passed over.
  claim every position, row in @rows {
    if @qualifies(row) {
      result is some(best) and any at in 0..=position { identical(@rows[at], best) }
    }
  }

  prove every row in @rows { (row.tally.broken == 0) == not @breaks_a_must(row) }
  prove every row in @rows {
    if has_lead(row.tally, @old_row.tally) {
      beats_unrounded(row.outcomes, @old_row.outcomes, @top)
    }
  } by {
    judging.lead_survives_rounding(row.outcomes, row.tally, @old_row.outcomes, @old_row.tally, @top)
  }

  @rows.first_where(row => row.tally.broken == 0 and row.tally.beats(@old_row.tally))
}

spec fn Tuning.qualifies(self, row: Row) -> Bool {
  has_lead(row.tally, @old_row.tally) and not @breaks_a_must(row)
}

spec fn Tuning.breaks_a_must(self, row: Row) -> Bool {
  any at, saved in @judged {
    saved.is_must
      and at < row.outcomes.size
      and has_fallen(@old_row.outcomes[at].after, row.outcomes[at].after, @top)
  }
}
