// Finds what counts for less in `tune` than a saved query's author would expect.
import ./catalog { Catalog, Number }
import ./input { SavedQuery }
import ./judging { is_within }
import ./tuning { Tuning }

pub type Problem =
  | not_live(Number)  // This good answer is archived or unknown.
  | unprotected       // It's a `must` query that can't get worse, since it's already a miss.

pub data Warning { line: Int, problem: Problem }

// Takes all of the saved queries, even the skipped ones. The warnings are in the file's order, and
// the sort is stable, so a query's good answers come first.
pub fn of(queries: [SavedQuery], catalog: Catalog, tuned: Tuning) -> List<Warning> {
  claim names_every_not_live(result, queries, catalog) and names_every_missed(result, tuned)
  claim every warning in result {
    is_not_live(warning, queries, catalog) or is_missed(warning, tuned)
  }

  claim every at in 1..result.size { result[at - 1].line <= result[at].line }

  // A row that breaks nothing never lowers a `must` query unannounced, even beyond `--top`.
  claim every row in tuned.rows {
    every at, saved in tuned.judged {
      if row.tally.broken == 0
          and saved.is_must
          and tuned.old_row.outcomes[at].after is some(old_rank)
          and not is_within(row.outcomes[at].after, old_rank) {
        result.has(Warning { line: saved.line, problem: :unprotected })
      }
    }
  }

  (not_live_answers(queries, catalog) + missed_musts(tuned)).sorted_by(warning => warning.line)
}

// A number that's repeated within a query is named once.
fn not_live_answers(queries: [SavedQuery], catalog: Catalog) -> List<Warning> {
  claim names_every_not_live(result, queries, catalog)
  claim every warning in result { is_not_live(warning, queries, catalog) }

  var found = List<Warning>()
  for saved in queries {
    numbers = Set.of(saved.good).keys()
    for at, number in numbers {
      invariant every seen in numbers[..at] {
        catalog.has_live(seen) or found.has(Warning { line: saved.line, problem: :not_live(seen) })
      }

      if not catalog.is_live(number) {
        found.push(Warning { line: saved.line, problem: :not_live(number) })
      }
    }
  }

  found
}

fn missed_musts(tuned: Tuning) -> List<Warning> {
  claim names_every_missed(result, tuned)
  claim every warning in result { is_missed(warning, tuned) }

  var found = List<Warning>()
  for at, saved in tuned.judged {
    if saved.is_must and judging.place(tuned.old_row.outcomes[at].after, tuned.top) is none {
      found.push(Warning { line: saved.line, problem: :unprotected })
    }
  }

  found
}

spec fn names_every_not_live(warned: [Warning], queries: [SavedQuery], catalog: Catalog) -> Bool {
  every saved in queries {
    every number in saved.good {
      catalog.has_live(number)
        or warned.has(Warning { line: saved.line, problem: :not_live(number) })
    }
  }
}

spec fn is_not_live(warning: Warning, queries: [SavedQuery], catalog: Catalog) -> Bool {
  warning.problem is :not_live(number)
    and not catalog.has_live(number)
    and any saved in queries { saved.line == warning.line and saved.good.has(number) }
}

spec fn names_every_missed(warned: [Warning], tuned: Tuning) -> Bool {
  every at, saved in tuned.judged {
    if is_missed_must(tuned, at) {
      warned.has(Warning { line: saved.line, problem: :unprotected })
    }
  }
}

spec fn is_missed(warning: Warning, tuned: Tuning) -> Bool {
  warning.problem is :unprotected
    and any at, saved in tuned.judged { saved.line == warning.line and is_missed_must(tuned, at) }
}

spec fn is_missed_must(tuned: Tuning, at: Int) -> Bool {
  tuned.judged[at].is_must and not is_within(tuned.old_row.outcomes[at].after, tuned.top)
}
