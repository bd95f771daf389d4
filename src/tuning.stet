// Tries many settings on the saved queries, and chooses the best.
import ./index { Disagreement, Index }
import ./input { SavedQuery }
import ./judging { Outcome, Tally }
import ./ranking { Rank }
import ./scoring { Fields, Lengths, Settings, TitleWeight, compatible }

pub const usual_weights: List<TitleWeight> = [2.0, 1.0, 4.0, 0.5, 8.0]

// Returns every mix once, in the order that settles ties. A part that's none isn't fixed.
pub fn candidates(lengths: Lengths?, fields: Fields?, weights: [TitleWeight]) -> List<Settings> {
  var distinct = List<TitleWeight>()
  for weight in weights { distinct.push_unique(weight) }

  var mixes = List<Settings>()
  for tried_lengths in [Lengths.exact, :coded] {
    for tried_fields in [Fields.combined, :separate] {
      for title_weight in distinct {
        mixes.push(Settings { lengths: tried_lengths, fields: tried_fields, title_weight })
      }
    }
  }

  mixes.filter(
    mix => mix.lengths == (lengths else mix.lengths) and mix.fields == (fields else mix.fields)
  )
}

// How one choice of settings did. It has an outcome for each judged query, in the file's order.
pub data Row { settings: Settings, outcomes: List<Outcome>, tally: Tally }

pub type Tuning {
  pub readonly judged: List<SavedQuery>,
  pub readonly top: Int,
  pub readonly old_row: Row,
  pub readonly rows: List<Row>,  // The candidates, in the table's order.
}

pub fn Tuning.of(index: Index, judged: [SavedQuery], tried: [Settings], top: Int) -> Tuning {
  require not judged.is_empty() and not tried.is_empty()

  all_settings = [compatible] + tried
  var ranks = List<List<Rank?>>()
  for saved in judged { ranks.push(best_ranks(index, saved, all_settings)) }

  var rows = List<Row>()
  for column, settings in all_settings {
    outcomes = List.filled_by(judged.size, at => Outcome {
      times: judged[at].times,
      is_must: judged[at].is_must,
      before: ranks[at][0],
      after: ranks[at][column],
    })

    rows.push(Row { settings, tally: Tally.of(outcomes, top), outcomes })
  }

  old_row = rows.remove(0)
  rows.sort_with((first, second) => first.tally.is_before(second.tally))
  Tuning { judged, top, old_row, rows }
}

// A query is looked up and checked just once, however many settings there are.
fn best_ranks(index: Index, saved: SavedQuery, all_settings: [Settings]) -> List<Rank?> {
  found = index.find(saved.query)
  if found.rank(compatible) != index.old_hits(saved.query) {
    fail Disagreement { query: saved.query }
  }

  found.best_ranks(saved.good, all_settings)
}

// Returns none if the old search should stay.
pub fn Tuning.best(self) -> read Row? {
  @rows.first_where(row => row.tally.broken == 0 and row.tally.quality > @old_row.tally.quality)
}
