// Finds what counts for less in `tune` than a saved query's author would expect.
import ./catalog { Catalog, Number }
import ./input { SavedQuery }

pub type Problem = not_live(Number)

pub data Warning { line: Int, problem: Problem }

// Goes through skipped queries too. A number that's repeated within a query is named once.
pub fn of(queries: [SavedQuery], catalog: Catalog) -> List<Warning> {
  queries.flat_map(saved => {
    Set.of(saved.good)
      .keys()
      .filter(number => catalog.status(number) is not some(:live(_)))
      .map(number => Warning { line: saved.line, problem: :not_live(number) })
  })
}
