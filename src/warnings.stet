// Finds what counts for less in `tune` than a saved query's author would expect.
import ./catalog { Catalog, Number }
import ./input { SavedQuery }
import ./judging
import ./tuning { Tuning }

pub type Problem =
  | not_live(Number)  // This good answer is archived or unknown.
  | unprotected       // It's a `must` query that can't get worse, since it's already a miss.

pub data Warning { line: Int, problem: Problem }

// Takes all of the saved queries, even the skipped ones. The warnings are in the file's order, and
// the sort is stable, so a query's good answers come first.
pub fn of(queries: [SavedQuery], catalog: Catalog, tuned: Tuning) -> List<Warning> {
  (not_live_answers(queries, catalog) + unprotected_musts(tuned)).sorted_by(warning => warning.line)
}

// A number that's repeated within a query is named once.
fn not_live_answers(queries: [SavedQuery], catalog: Catalog) -> List<Warning> {
  queries.flat_map(saved => {
    Set.of(saved.good)
      .keys()
      .filter(number => catalog.status(number) is not some(:live(_)))
      .map(number => Warning { line: saved.line, problem: :not_live(number) })
  })
}

fn unprotected_musts(tuned: Tuning) -> List<Warning> {
  var found = List<Warning>()
  for at, saved in tuned.judged {
    if saved.is_must and judging.place(tuned.old_row.outcomes[at].after, tuned.top) is none {
      found.push(Warning { line: saved.line, problem: :unprotected })
    }
  }

  found
}
